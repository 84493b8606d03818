import ./pooling { Directory, Export, Settings }
import ./samples { vcards }
import ./sheets

// Pools one book, a.vcf, with these rows of decisions.
fn pooled(bodies: [Text], rows: [Text]) -> Directory {
  sheet = "Decision,Name,Card,Other name,Other card,Value\n{rows.join("\n")}"
  pooling.pool(
    [Export { contents: vcards(bodies).into_bytes(), file: "a.vcf" }],
    Settings { country: :gb, shared_at: 3 },
    [Export { contents: sheet.into_bytes(), file: "d.csv" }],
  )
}

// Each row of the directory, with | between the cells that aren't empty.
fn Directory.rows(self) -> List<Text> {
  csv.rows(sheets.directory(@contacts), ',')[1..]
    .map(row => row[1..].filter(cell => cell != "").join("|"))
}

// Returns the line and the message.
fn refusal(bodies: [Text], rows: [Text]) -> Text {
  _ = pooled(bodies, rows) catch BadDecision(bad) {
    return "{bad.row.line}: {bad.problem.message()}"
  }

  "obeyed"
}

test "a number that's decided shared joins nobody, and is labeled, ranked and counted so" {
  value = each("020 7946 0000", "'+442079460000", " tel:+44 (0)20-7946-0000")
  found = pooled(
    ["FN:Ann|TEL;CELL:020 7946 0000|TEL:1", "FN:Ann|TEL;CELL:020 7946 0000"],
    ["{each("shared", " SHARED")},Nobody,gone.vcf,,,{value}"],
  )
  expect found.rows() == ["Ann|1|+442079460000|shared mobile", "Ann|+442079460000|shared mobile"]
  expect found.shared_count == 1 and found.duplicates.map(row => row.reason) == [:same_name]
}

test "a mailbox that's decided shared is so even on one card, and not on none" {
  found =
    pooled(["FN:Ann|EMAIL:a@x"], ["shared,,,,,Sales <A@X>", "shared,,,,,a@x", "shared,,,,,b@x"])
  expect found.rows() == ["Ann|a@x|shared"] and found.shared_count == 1
}

test "an unknown decision or an invalid value is refused" {
  expect refusal([], [",", "maybe"]) == "3: expected same, different or shared, and not \"maybe\""
  value = each("Acme", "", "1 High St", "a@", "4.42079E+11")
  expect refusal([], ["shared,,,,,{value}"]) == "2: \"{value}\" isn't a valid phone or email"
}
