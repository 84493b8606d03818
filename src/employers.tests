// These tests know where each card's person works, and go through the readers.
import ./input { Input }
import ./pooling { Settings }
import ./samples { book_of, input_of }

// A comma in a firm's own name doesn't start a department.
table Firm | text: Str {
  acme     | "Acme"
  acme_inc | "Acme, Inc."
  beta     | "Beta"
  sales    | "Sales"
}

// What a vCard has around the firm, and the heading that a sheet has over it.
table Field  | before: Str      | after: Str             | heading: Str {
  plain      | "ORG:"           | ""                     | "Company"
  labeled    | "ORG;TYPE=work:" | ";"                    | "Organization Name"
  department | "ORG:"           | ";Sales"               | "Organization 1 - Name"
  team       | "org;HOME:"      | ";Sales;North"         | "Organization 2 - Name"
  grouped    | "a.ORG:"         | ";;IT|a.X-ABLabel:Old" | "ORGANIZATION 10 - NAME"
}

data Career { jobs: [(Firm, Field)?; 3], is_sheet: Bool }

fn Career.firms(self) -> Set<Firm> { Set.of(@jobs.filter_map(job => job.map(held => held.0))) }

fn Career.export(self, file: Str) -> Input {
  var card = "FN:Ann Lee|NOTE:{file}", header = "Name,Notes", row = "Ann Lee,{file}"
  for (firm, field) in @jobs.filter_map(job => job) {
    card.add("|{field.before}{firm.text}{field.after}")
    header.add(",{field.heading}")
    row.add(",\"{firm.text}\"")
  }

  if @is_sheet { input_of("{header}\n{row}\n", file) } else { book_of([card], file) }
}

test "namesakes are listed, or joined, just if they have a firm in common, however it's written" (
  one: Career,
  other: Career,
) {
  exports: List<Input> = [one.export("a"), other.export("b")]
  in_common = Int(one.firms().has_any(other.firms()))
  usual = Settings { country: none, shared_at: 3 }
  expect pooling.pool(exports, usual).duplicates.size == in_common
  expect pooling.pool(exports, Settings { ..usual, join_namesakes: true }).contacts.size
    == 2 - in_common
}
