// Pieces for the tests that need no files. Each key is one letter.
import ./runs { Piece, TableFile }
import ./tables { Identity, Mark }

pub type Letter = u8 where 'a' <= it <= 'h'

pub fn mark(letter: u8) -> Mark { Mark { key: [letter], row: Int(letter) } }

// The piece from one letter to the other, in whichever order they come.
pub fn piece(a: u8, b: u8, number: Size = 1) -> Piece {
  file = TableFile { number, identity: Identity { size: 256, checksum: 0 }, row_count: 256 }
  Piece { file, first: mark(min(a, b)), last: mark(max(a, b)) }
}
