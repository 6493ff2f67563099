// Rows as lines of text: a key, a tab and a value, with backslash escapes for awkward bytes.
import ./rows { Row }

// Stands in place of the value in a row that deletes its key.
const deletion_mark = `\D`

const plain = ascii_set_where(c => c is ' '..='~' and c != '\\')

pub table Mistake | message: Str {
  no_tab          | "expected a key, a tab and a value"
  extra_tab       | `a tab in a value has to be written as \t`
  bad_escape      | `a backslash has to begin \\, \t, \n, \r or \xHH`
}

pub data ParsedRow { key: List<u8>, value: List<u8>? }

pub fn ParsedRow.row(self) -> Row {
  Row { key: @key, value: if @value is some(value) { value[..] } else { none } }
}

pub fn parse_line(line: [u8]) -> ParsedRow {
  (key, some(value)) = line.cut('\t') else fail Mistake.no_tab
  if value.has('\t') { fail Mistake.extra_tab }
  if value == deletion_mark.bytes { return ParsedRow { key: unescape(key), value: none } }
  ParsedRow { key: unescape(key), value: unescape(value) }
}

pub fn add_line(row: Row, edit out: List<u8>) {
  escape(row.key, edit out)
  out.push('\t')
  if row.value is some(value) { escape(value, edit out) } else { out.extend(deletion_mark) }
  out.push('\n')
}

pub fn unescape(text: [u8]) -> List<u8> {
  var out = List<u8>(), rest = text
  loop {
    (literal, escaped) = rest.cut('\\')
    out.extend(literal)
    code = escaped else return out
    (byte, size) = read_escape(code) else fail Mistake.bad_escape
    out.push(byte)
    rest = code[size..]
  }
}

// Reads what follows a backslash, and returns the byte that it stands for and its own size.
fn read_escape(code: [u8]) -> (u8, Size)? {
  match code {
    ['\\', ..] => ('\\', 1)
    ['t', ..] => ('\t', 1)
    ['n', ..] => ('\n', 1)
    ['r', ..] => ('\r', 1)
    ['x', high, low, ..] => (u8(16 * try high.to_digit(16) + try low.to_digit(16)), 3)
    else => none
  }
}

// What this adds is always UTF-8, and is safe to show on a terminal.
pub fn escape(raw: [u8], edit out: List<u8>) {
  var at = 0
  loop {
    end = raw.skip(at, plain)
    out.extend(raw[at..end])
    if end == raw.size { return }
    if raw.decode_char(end) is some((char, size)) and is_shown_as_is(char) {
      out.extend(raw[end..end + size])
      at = end + size
    } else {
      out.extend(escape_of(raw[end]))
      at = end + 1
    }
  }
}

// A byte-order mark is escaped because it would be dropped from the start of an input.
fn is_shown_as_is(char: Char) -> Bool {
  char != '\\' and char != '\u{feff}' and not char.is_unsafe_to_print()
}

fn escape_of(byte: u8) -> Text {
  match byte {
    '\\' => `\\`
    '\t' => `\t`
    '\n' => `\n`
    '\r' => `\r`
    else => "\\x{byte.hex(2)}"
  }
}

// A key as it's shown in a message.
pub fn quoted(key: [u8]) -> Text {
  var out = List<u8>()
  escape(key, edit out)
  "\"{out.utf8_lossy().replace(`"`, `\x22`)}\""
}
