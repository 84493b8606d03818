// Cards for other tests to use.
import ./card { Card, Source }
import ./detail { Detail }
import ./vcard

// A value with an @ is an email, and any other is a phone.
pub fn card_with(name: Str, values: [Text]) -> Card {
  details =
    values.map(value => Detail(if value.has('@') { :email } else { :phone }, value, :unlabeled))
  Card { source: Source { file: "a.vcf", line: 1 }, name, details }
}

// Each body has a card's lines, with | between them.
pub fn vcards(bodies: [Text]) -> Text {
  bodies.map(body => "BEGIN:VCARD\n{body.replace("|", "\n")}\nEND:VCARD\n").join("")
}

pub fn cards_from(bodies: [Text]) -> List<Card> { vcard.read_cards("a.vcf", vcards(bodies), none) }
