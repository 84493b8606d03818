// Cards, files and helpers for other tests to use.
import csv
import ./card { Card, Source }
import ./detail { Detail, Label }
import ./input { Input }
import ./vcard

// A value with an @ is an email, and any other is a phone.
pub fn card_with(name: Str, values: [Text]) -> Card {
  details =
    values.map(value => Detail(if value.has('@') { :email } else { :phone }, value, :unlabeled))
  Card { source: Source { file: "a.vcf", line: 1 }, name, details }
}

// Each body has a card's lines, with | between them.
pub fn vcards(bodies: [Text]) -> Text {
  bodies.map(body => "BEGIN:VCARD\n{body.replace("|", "\n")}\nEND:VCARD\n").join("")
}

pub fn input_of(text: Str, file: Str) -> Input { Input { contents: copy text.bytes, file } }

pub fn book_of(bodies: [Text], file: Str = "a.vcf") -> Input { input_of(vcards(bodies), file) }

pub fn cards_from(bodies: [Text]) -> List<Card> { vcard.read_cards("a.vcf", vcards(bodies), none) }

// Values are drawn from pieces, many of which mean something in one format or the other.
pub table Piece | text: Str {
  number        | "555 0100"
  email         | "ann@x.test"
  street        | "1 High St"
  accent        | "é"
  chinese       | "王"
  space         | " "
  line_break    | "\n"
  semicolon     | ";"
  comma         | ","
  colon         | ": "
  quote         | "\""
  backslash     | "\\"
  letter_n      | "n"
  equals        | "="
  hex           | "41"
  no_gender     | "Unspecified"
  no_date       | "0/0/00"
}

pub data Value { first: Piece, second: Piece?, third: Piece? }

pub fn Value.text(self) -> Text { "{@first.text}{@second?.text else ""}{@third?.text else ""}" }

pub table Caption | text: Str | label: Label {
  cell            | "Cell"    | :mobile
  work            | "Work"    | :work
  home            | "Home"    | :home
  fax             | "Fax"     | :fax
  other           | "Other"   | :unlabeled
}

// Windows-1252 has only Latin-1's letters here.
pub type Charset = utf8 | marked_utf8 | windows_1252 | utf16

// Returns a whole file, which starts with a byte-order mark if its character set has one.
pub fn Charset.file_of(self, text: Str) -> List<u8> {
  @encode(if self is :marked_utf8 | :utf16 { "\u{feff}{text}" } else { text })
}

pub fn Charset.encode(self, text: Str) -> List<u8> {
  match self {
    :utf8 | :marked_utf8 => copy text.bytes
    :windows_1252 => text.char_list().map(c => u8(Int(c)))
    :utf16 => text.to_utf16().flat_map(unit => copy unit.le_bytes()[..])
  }
}

// Each row of an output file below its header, with | between the cells that aren't empty.
pub fn shown_rows(sheet: Str, first_column: Int = 0) -> List<Text> {
  csv.rows(sheet, ',')[1..].map(row => row[first_column..].filter(cell => cell != "").join("|"))
}
