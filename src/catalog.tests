import ./card { Source }

fn card_at(file: Str, line: Int, name: Str) -> Card { Card { source: Source { file, line }, name } }

// Shows the card's position, or why there's none.
fn found(name: Str, cell: Str) -> Text {
  cards = [
    card_at("a.vcf", 1, "Ann Lee"),
    card_at("a.vcf", 5, "Bo Ek"),
    card_at("a.vcf", 9, "Bo Ek\u{200e}"),
    card_at("a.vcf", 13, ""),
    card_at("a.vcf", 17, "=Cy"),
    card_at("a.vcf", 21, "'Di'"),
    card_at("a.vcf:old", 1, "Ann Lee"),
  ]

  var books = Map.of(cards, one => (one.source.file, one.source.file))
  books["copy.vcf"] = "a.vcf"
  "{Catalog(cards, books).find(Mention { name, card: cell })}" catch e { "{e.miss}" }
}

test "the line isn't looked at if the book has one card of that name" {
  expect found("Ann Lee", "{each("a.vcf", "copy.vcf")}{each("", ":1", ":5", ":999", ":", ":x")}")
    == "0"
  expect found("", "a.vcf:1") == "3"
}

test "the line singles out one of several" {
  expect (found("Bo Ek", "a.vcf:5"), found("Bo Ek", "copy.vcf:9")) == ("1", "2")
  expect found("Bo Ek", each("a.vcf", "a.vcf:1", "a.vcf:6", "a.vcf:x")) == "several_cards"
}

test "the book and the name have to be right" {
  expect found("Ann Lee", each("", "b.vcf:1", "./a.vcf:1", ":1")) == "no_book"
  expect found(each("Ann", "ann lee", "Lee, Ann"), "a.vcf:1") == "no_card"
}

test "spacing and a spreadsheet's marks don't count" {
  expect found(" Ann  Lee ", " a.vcf: 1 ") == "0"
  expect found(each("'=Cy", "=Cy"), "a.vcf") == "4" and found("'Di'", "a.vcf") == "5"
}

test "a book's name may have a colon" {
  expect found("Ann Lee", each("a.vcf:old", "a.vcf:old:1")) == "6"
}
