// Converts between lines of text and sorted files.
import io
import ./failures { Refused }
import ./notation { quoted }
import ./own_folders
import ./rows { Row }
import ./table_writer { TableWriter }
import ./tables

// Passes on each line's row and number. Reads standard input if there's no path.
pub fn each_input_row<E>(input: Path?, visit: fn(Row, Int) fails E) {
  var line_number = 0
  io.reader_or_stdin(input).each_line(line => {
    line_number += 1
    parsed = notation.parse_line(line) catch mistake {
      fail Refused { reason: "line {line_number}: {mistake.message}" }
    }

    visit(parsed.row(), line_number)
  })
}

// Prints each row that `produce` passes to its argument.
pub fn print_rows<E>(produce: fn(fn(Row) fails io.Error) fails E | io.Error) {
  var line = List<u8>()
  io.with_stdout(print => produce(row => {
    line.clear()
    notation.add_line(row, edit line)
    print(line)
  }))
}

pub fn build(output: Path, input: Path?) {
  own_folders.ensure_can_build(output)
  if input is some(path) and io.is_same_file(path, output) {
    fail Refused { reason: "the output would overwrite the input" }
  }

  io.save_with(output, write => {
    var writer = TableWriter()
    each_input_row(input, (row, line_number) => {
      if not writer.accepts(row.key) {
        fail Refused {
          reason: "line {line_number}: {quoted(row.key)} doesn't sort after the key before it",
        }
      }

      writer.add(row, write)
    })

    _ = writer.finish(write)
  })
}

pub fn dump(path: Path) {
  opened = tables.in_file(io.open(path), path.display())
  print_rows(print => opened.each_row(print))
}
