// Cards for other tests to use.
import ./card { Card, Source }
import ./detail { Detail, Label }
import ./vcard

// A value with an @ is an email, and any other is a phone.
pub fn card_with(name: Str, values: [Text]) -> Card {
  details =
    values.map(value => Detail(if value.has('@') { :email } else { :phone }, value, :unlabeled))
  Card { source: Source { file: "a.vcf", line: 1 }, name, details }
}

// Each body has a card's lines, with | between them.
pub fn vcards(bodies: [Text]) -> Text {
  bodies.map(body => "BEGIN:VCARD\n{body.replace("|", "\n")}\nEND:VCARD\n").join("")
}

pub fn cards_from(bodies: [Text]) -> List<Card> { vcard.read_cards("a.vcf", vcards(bodies), none) }

// Values are drawn from pieces, many of which mean something in one format or the other.
pub table Piece | text: Str {
  number        | "555 0100"
  email         | "ann@x.test"
  street        | "1 High St"
  accent        | "é"
  chinese       | "王"
  space         | " "
  line_break    | "\n"
  semicolon     | ";"
  comma         | ","
  colon         | ": "
  quote         | "\""
  backslash     | "\\"
  letter_n      | "n"
  equals        | "="
  hex           | "41"
  no_gender     | "Unspecified"
  no_date       | "0/0/00"
}

pub data Value { first: Piece, second: Piece?, third: Piece? }

pub fn Value.text(self) -> Text { "{@first.text}{@second?.text else ""}{@third?.text else ""}" }

pub table Caption | text: Str | label: Label {
  cell            | "Cell"    | :mobile
  work            | "Work"    | :work
  home            | "Home"    | :home
  fax             | "Fax"     | :fax
  other           | "Other"   | :unlabeled
}

pub fn encoded(text: Str, is_utf16: Bool) -> List<u8> {
  if is_utf16 {
    text.to_utf16().flat_map(unit => copy unit.le_bytes()[..])
  } else {
    copy text.bytes
  }
}
