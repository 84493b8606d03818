// The character sets that address books are exported in.
import ./damage { Damage }

// Drops a byte-order mark, and converts UTF-16 to UTF-8. Returns none for damaged UTF-16.
pub fn without_byte_order_mark(bytes: [u8]) -> List<u8>? {
  match bytes {
    [0xff, 0xfe, ..] => from_utf16(bytes[2..], pair => pair.le16(0))
    [0xfe, 0xff, ..] => from_utf16(bytes[2..], pair => pair.be16(0))
    else => copy (bytes.strip_prefix("\u{feff}") else bytes)
  }
}

pub fn has_byte_order_mark(bytes: [u8]) -> Bool {
  bytes is [0xff, 0xfe, ..] | [0xfe, 0xff, ..] | [0xef, 0xbb, 0xbf, ..]
}

// Decodes a whole CSV file.
pub fn sheet_text(contents: [u8]) -> Text {
  bytes = without_byte_order_mark(contents) else fail Damage { line: 1, reason: :bad_encoding }

  // Guessing at a marked file would garble all of it for one bad byte.
  if contents.starts_with("\u{feff}")
      and bytes.split('\n').list().find_where(line => line.utf8() is none) is some(at) {
    fail Damage { line: at + 1, reason: :bad_encoding }
  }

  // Where files were concatenated, a line may start with the next one's byte-order mark.
  bytes.split_bytes("\n\u{feff}").map(guess).join("\n")
}

fn from_utf16(bytes: [u8], unit: fn([u8]) -> u16?) -> List<u8>? {
  var units = List<u16>()
  for pair in bytes.chunks(2) { units.push(try unit(pair)) }
  text = Text.from_utf16(units)
  if text.to_utf16() == units { text.into_bytes() } else { none }
}

// Returns none if the bytes aren't in that character set, or it's one that we don't know. The name
// has to be in lower case, and is empty if the file didn't give one.
pub fn decode(bytes: [u8], charset: Str) -> Text? {
  if charset == "" or bytes.is_ascii() { return guess(bytes) }
  match charset {
    "utf-8" => bytes.utf8()
    "windows-1252" | "iso-8859-1" => from_windows_1252(bytes)
    else => none
  }
}

// Text that isn't UTF-8 is most likely to be from Outlook, in Windows-1252.
pub fn guess(bytes: [u8]) -> Text { bytes.utf8() else from_windows_1252(bytes) }

// Windows-1252 differs from Latin-1 only from 0x80 to 0x9f.
const windows_chars: List<Char> =
  "€\u{81}‚ƒ„…†‡ˆ‰Š‹Œ\u{8d}Ž\u{8f}\u{90}‘’“”•–—˜™š›œ\u{9d}žŸ".char_list()

fn from_windows_1252(bytes: [u8]) -> Text {
  var text = ""
  for byte in bytes {
    text.push_char(if byte is 0x80..=0x9f { windows_chars[byte - 0x80] } else { Char(byte) })
  }

  text
}
