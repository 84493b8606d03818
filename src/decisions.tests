import ./directory { Directory }
import ./pooling { Settings }
import ./samples { book_of, input_of, shown_rows }
import ./sheets

// Pools one book, a.vcf, with these rows of decisions.
fn pooled(bodies: [Text], rows: [Text]) -> Directory {
  sheet = "Decision,Name,Card,Other name,Other card,Value\n{rows.join("\n")}"
  pooling.pool([book_of(bodies)], Settings { country: :gb, shared_at: 3 }, [
    input_of(sheet, "d.csv"),
  ])
}

// Leaves out the contacts' numbers.
fn Directory.rows(self) -> List<Text> { shown_rows(sheets.directory(@contacts), first_column: 1) }

// Returns the line and the message.
fn refusal(bodies: [Text], rows: [Text]) -> Text {
  _ = pooled(bodies, rows) catch BadDecision(bad) {
    return "{bad.row.line}: {bad.problem.message()}"
  }

  "obeyed"
}

test "a number that's decided shared joins nobody, and is labeled, ranked and counted so" {
  value = each("020 7946 0000", "'+442079460000", " tel:+44 (0)20-7946-0000")
  found = pooled(
    ["FN:Ann|TEL;CELL:020 7946 0000|TEL:1", "FN:Ann|TEL;CELL:020 7946 0000"],
    ["{each("shared", " SHARED")},Nobody,gone.vcf,,,{value}"],
  )
  expect found.rows() == ["Ann|1|+442079460000|shared mobile", "Ann|+442079460000|shared mobile"]
  expect found.shared_count == 1 and found.duplicates.map(row => row.reason) == [:same_name]
}

test "a mailbox that's decided shared is so even on one card, and not on none" {
  found =
    pooled(["FN:Ann|EMAIL:a@x"], ["shared,,,,,Sales <A@X>", "shared,,,,,a@x", "shared,,,,,b@x"])
  expect found.rows() == ["Ann|a@x|shared"] and found.shared_count == 1
}

test "an unknown decision or an invalid value is refused" {
  expect refusal([], [",", "maybe"]) == "3: expected same, different or shared, and not \"maybe\""
  value = each("Acme", "", "1 High St", "a@", "4.42079E+11")
  expect refusal([], ["shared,,,,,{value}"]) == "2: \"{value}\" isn't a valid phone or email"
}

test "same joins two cards whatever their names, with the cards joined to each" {
  found = pooled(
    ["FN:Sue Park|TEL:1", "FN:S. Park|TEL:1", "FN:Sue Hart|TEL:2", "FN:Susan Hart|TEL:2"],
    ["Same,S. Park,a.vcf,Sue Hart,a.vcf"],
  )
  expect found.rows() == ["Susan Hart|1|2|Name: Sue Park\nName: S. Park\nName: Sue Hart"]
}

test "same for a card and itself does nothing" {
  expect pooled(["FN:Ann", "FN:Bo"], ["same,Ann,a.vcf,Ann,a.vcf"]).rows() == ["Ann", "Bo"]
}

test "a number is no longer shared once it's on one contact, unless that's decided" {
  cards: List<Text> = ["FN:Ann|TEL:1|TEL:2", "FN:Bo|TEL:1", "FN:Cy|TEL:1"]
  both: List<Text> = ["same,Ann,a.vcf,Bo,a.vcf", "same,Cy,a.vcf,Bo,a.vcf"]
  (rows, phones, count) = each(
    (copy both[..1], "2|1|shared", 1),
    (both, "1|2", 0),
    (both + ["shared,,,,,1"], "2|1|shared", 1),
  )
  found = pooled(cards, rows)
  expect found.rows()[0].starts_with("Ann|{phones}|Name: Bo") and found.shared_count == count
}

test "same doesn't make a switchboard join anyone else" {
  cards: List<Text> = ["FN:Ann|TEL:1", "FN:Bo|TEL:1", "FN:Cy|TEL:1", "FN:Cy|TEL:1"]
  expect pooled(cards, ["same,Ann,a.vcf,Bo,a.vcf"]).contacts.size == 3
}

test "a card that can't be found is refused" {
  expect refusal(["FN:Ann"], ["same,Ann,a.vcf,Bo,a.vcf:1"])
    == "2: can't find \"Bo\" in \"a.vcf:1\": that book has no card with that name"
}

test "a card that fits two different cards joins one, by email before phone" {
  cards: List<Text> = ["FN:Ann Lee|TEL:1", "FN:Ann|TEL:1|EMAIL:a@x", "FN:A. Lee|EMAIL:a@x"]
  found = pooled(cards, ["DIFFERENT,Ann Lee,a.vcf,A. Lee,a.vcf"])
  expect found.rows() == ["A. Lee|1|a@x|Name: Ann", "Ann Lee|1"] and found.duplicates.is_empty()
}

test "cards that are kept from one user of a number still join each other" {
  cards: List<Text> = ["FN:Robert Smith|TEL:1", "FN:Bob Smith|TEL:1", "FN:Rob Smith|TEL:1"]
  rows: List<Text> = ["Bob", "Rob"].map(given => "different,Robert Smith,a.vcf,{given} Smith,a.vcf")
  expect pooled(cards, rows).rows() == ["Bob Smith|1|Name: Rob Smith", "Robert Smith|1"]
}

test "the program's own join gives way where same would carry it to a different card" {
  var rows: List<Text> = ["same,Ann,a.vcf,Bo,a.vcf", "different,Bo,a.vcf,Ann Lee,a.vcf"]
  if each(false, true) { rows.reverse() }
  expect pooled(["FN:Ann Lee|TEL:1", "FN:Ann|TEL:1", "FN:Bo"], rows).rows()
    == ["Ann|1|Name: Bo", "Ann Lee|1"]
}

test "a contact that's different from its first match is listed against the next" {
  found = pooled(List.filled(3, "FN:Ann|ORG:Acme"), ["different,Ann,a.vcf:1,Ann,a.vcf:9"])
  expect found.duplicates.map(row => (row.contact, row.other)) == [(1, 0), (2, 1)]
}

test "a card can't be different from itself" {
  expect refusal(["FN:Ann"], ["different,Ann,a.vcf:1,Ann,a.vcf:9"])
    == "2: a card can't be different from itself"
}
