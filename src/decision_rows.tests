import random
import ./samples { Charset }

fn shown(contents: [u8]) -> List<Text> {
  read_rows("d.csv", contents).map(row => {
    cells = [row.decision, row.one.name, row.one.card, row.other.name, row.other.card, row.value]
    "{row.source.line}: {cells.join("|")}"
  })
}

test "columns are found by heading, and any but Decision may be absent" {
  expect shown("Value,Notes, DECISION \n1,x, Shared\n") == ["2: Shared|||||1"]
  expect shown("Decision\nsame\n") == ["2: same|||||"]
}

test "rows with no decision and repeated headers are skipped, and short rows are read" {
  expect shown("Decision,Name,Card\n,\"Ann\nLee\",a\n\n ,,\nDecision,Name,Card\nsame,Bo\n")
    == ["7: same|Bo||||"]
}

test "a file that has no Decision column, or can't be read as CSV, is refused" {
  contents = each("", "Name,Card\nAnn,a.vcf\n", "same,Ann,a.vcf,Bo,a.vcf\n")
  expect shown(contents) fails Damage { line: 1, reason: :no_decisions }
  expect shown("Decision,Name\n,Ann\nsame,\"Bo\n") fails Damage { line: 3, reason: :bad_row }
}

test "a row reads the same, however a spreadsheet saves it" (seed: u32, charset: Charset) {
  var columns: List<(Text, Text)> = [
    ("Decision", "same"),
    ("Name", "Lee, Zoë"),
    ("Card", "a;b.vcf:1"),
    ("Other name", "\"Bo\" | Ek"),
    ("Other card", "c.csv"),
    ("Value", "'+44"),
    ("Reason, or why; mine", "own detail"),
  ]

  var rng = random.new(seed)
  rng.shuffle(edit columns)
  separators: [csv.Separator; 4] = [',', ';', '\t', '|']
  var sheet = csv.Writer.for_programs(separators[rng.below(4)])
  sheet.write_row(columns.map(column => column.0))
  sheet.write_row(columns.map(column => column.1))
  expect shown(charset.file_of(sheet.take_text()))
    == ["2: same|Lee, Zoë|a;b.vcf:1|\"Bo\" | Ek|c.csv|'+44"]
}
