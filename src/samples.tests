// Cards for other tests to use.
import ./card { Card, Source }
import ./detail { Detail }

// A value with an @ is an email, and any other is a phone.
pub fn card_with(name: Str, values: [Text]) -> Card {
  details =
    values.map(value => Detail(if value.has('@') { :email } else { :phone }, value, :unlabeled))
  Card { source: Source { file: "a.vcf", line: 1 }, name, details }
}
