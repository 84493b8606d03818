// Writes the directory, the loss report and the list of duplicates as CSV. They all number the
// contacts from 1.
import csv
import ./card { Source }
import ./contact { Contact }
import ./detail { Kind }
import ./duplicates { Duplicate }
import ./slots { Candidate }

table Reason | is_in_notes: Bool | text: Str {
  no_slot    | true              | "no slot left"
  invalid    | true              | "not valid"
  no_column  | true              | "no column for it"
  attachment | false             | "notes can't hold it"
}

// Something that got no slot or column. The notes and the report are both made from these, so they
// can't disagree.
data Loss { field: Text, label: Text = "", value: Text, reason: Reason, sources: List<Source> }

// This is for importing, so its cells are exact, with nothing added for a spreadsheet's sake.
pub fn directory(contacts: [Contact]) -> Text {
  claim is_directory_of(result, contacts)

  var sheet = csv.Writer.for_programs(',')
  spec var rows = List<List<Text>>()
  add_row(edit sheet, directory_header(), proof_only(rows))
  spec rows = rows + [directory_header()]
  for at, person in contacts {
    invariant rows.size == at + 1 and csv.has_valid_row_sizes(rows)
    invariant every done in 0..at {
      is_row_for(rows[done + 1].map(cell => cell.bytes), done + 1, contacts[done])
    }

    row = directory_row(at + 1, person)
    add_row(edit sheet, row, proof_only(rows))
    spec rows = rows + [row]
  }

  proof csv.written_table_reads_back(sheet.pending_text(), rows, ',', false)
  sheet.take_text()
}

// This is for a spreadsheet, which mustn't run a cell as a formula or round a phone number.
pub fn loss_report(contacts: [Contact]) -> Text {
  claim is_report_of(result, contacts)

  var sheet = csv.Writer.for_people(',', [:general, :words, :words, :words, :words])
  header: List<Text> = [
    "Contact", "Name", "Field", "Label", "Value", "Outcome", "Reason", "Sources",
  ]
  spec var rows = List<List<Text>>()
  add_row(edit sheet, header, proof_only(rows))
  spec rows = rows + [header]
  for at, person in contacts {
    invariant has_written(sheet, rows)
      and sheet.escapes_formulas()
      and csv.has_valid_row_sizes(rows)
    invariant reports_overflow(rows, contacts[..at])

    all = losses(person)
    for loss in all {
      row = report_row(at + 1, person, loss)
      add_row(edit sheet, row, proof_only(rows))
      spec rows = rows + [row]
    }
  }

  proof csv.written_table_reads_back(sheet.pending_text(), rows, ',', true)
  text = sheet.take_text()
  prove csv.without_bom("\u{feff}{text}", true) == text
  "\u{feff}{text}"
}

fn report_row(number: Int, person: Contact, loss: Loss) -> List<Text> {
  outcome = if loss.reason.is_in_notes { "in notes" } else { "left out" }
  [
    "{number}",
    person.heading.name,
    loss.field,
    loss.label,
    loss.value,
    outcome,
    loss.reason.text,
    cite(loss.sources),
  ]
}

// This is for a spreadsheet too, where the office fills in its first column.
pub fn duplicate_list(found: [Duplicate], contacts: [Contact]) -> Text {
  var side: List<Text> = ["Contact", "Organization"]
  for kind in Kind.all {
    side += List.filled_by(kind.slots, at => slot_heading(kind, at + 1))
  }

  var header: List<Text> = [
    "Decision", "Name", "Card", "Other name", "Other card", "Value", "Reason",
  ]
  header += side + side.map(heading => "Other {heading.lower_ascii()}")

  var sheet = csv.Writer.for_people(',', List.filled(header.size, :words))
  sheet.write_row(header)
  for one in found { sheet.write_row(duplicate_row(one, contacts)) }
  "\u{feff}{sheet.take_text()}"
}

fn duplicate_row(found: Duplicate, contacts: [Contact]) -> List<Text> {
  (one, other) = (contacts[found.contact], contacts[found.other])
  cells: List<Text> = [
    "",
    one.heading.name,
    cite([one.source]),
    other.heading.name,
    cite([other.source]),
    found.value,
    found.reason.text,
  ]
  cells + side_cells(found.contact + 1, one) + side_cells(found.other + 1, other)
}

fn side_cells(number: Int, person: Contact) -> List<Text> {
  var cells: List<Text> = ["{number}", person.heading.organization]
  for kind in Kind.all {
    for slot in 0..kind.slots {
      cells.push(person.slots(kind).get(slot)?.detail.value else "")
    }
  }

  cells
}

// `rows` are the ones that the sheet has so far.
fn add_row(edit sheet: csv.Writer, row: [Text], rows: ProofOnly<List<List<Text>>>) {
  proved require row.size > 0 and has_written(sheet, rows)

  claim has_written(sheet, rows + [row])
  claim sheet.escapes_formulas() == (old sheet).escapes_formulas()

  spec before = sheet.pending_text()
  sheet.write_row(row)
  proof csv.written_table_grows(sheet.pending_text(), before, rows + [row], rows.size, sheet)
}

spec fn has_written(sheet: csv.Writer, rows: [List<Text>]) -> Bool {
  sheet.separator_byte() == ','
    and csv.is_written_table(sheet.pending_text(), rows, ',', sheet.escapes_formulas())
}

fn directory_header() -> List<Text> {
  claim result.size > 0

  var cells: List<Text> = ["Contact", "Name", "Organization", "Job title"]
  for kind in Kind.all {
    for slot in 1..=kind.slots {
      column = slot_heading(kind, slot)
      cells += [column, "{column} label"]
    }
  }

  cells + ["Notes"]
}

fn slot_heading(kind: Kind, slot: Int) -> Text {
  if kind.slots == 1 { kind.title } else { "{kind.title} {slot}" }
}

fn directory_row(number: Int, person: Contact) -> List<Text> {
  claim is_row_for(result.map(cell => cell.bytes), number, person)

  heading = person.heading
  var cells: List<Text> = ["{number}", heading.name, heading.organization, heading.job_title]
  for kind in Kind.all { cells += slot_cells(person.slots(kind), kind.slots) }
  cells + [notes_cell(person)]
}

// Each slot has a cell for its value, and then one for its label.
fn slot_cells(filled: [Candidate], slots: Size) -> List<Text> {
  claim if filled.size <= slots {
    result.size == 2 * slots and every at in 0..slots { result[2 * at] == value_in(filled, at) }
  }

  var cells = List<Text>()
  for kept in filled { cells += [kept.detail.value, label_of(kept)] }
  for _ in filled.size..slots { cells += ["", ""] }
  cells
}

fn notes_cell(person: Contact) -> Text {
  claim every pushed in person.overflow { ends_a_line(result, ": " + pushed.detail.value) }

  lines = losses(person).filter(loss => loss.reason.is_in_notes).map(note_line) + person.notes

  prove every pushed in person.overflow {
    ends_a_line(lines.join("\n"), ": " + pushed.detail.value)
  } by {
    joining_keeps_endings(lines, ": " + pushed.detail.value)
  }

  lines.join("\n")
}

fn losses(person: Contact) -> List<Loss> {
  claim every pushed in person.overflow {
    result.any(loss => loss.value == pushed.detail.value and loss.reason.is_in_notes)
  }

  var all = person.overflow.map(pushed => Loss {
    field: pushed.detail.id.kind.title,
    label: label_of(pushed),
    value: pushed.detail.value,
    reason: if pushed.detail.is_valid { :no_slot } else { :invalid },
    sources: pushed.sources,
  })

  for extra, sources in person.extras {
    all.push(Loss { field: extra.field, value: extra.value, reason: :no_column, sources })
  }

  for field, sources in person.attachments {
    all.push(Loss { field, value: "", reason: :attachment, sources })
  }

  all
}

fn note_line(loss: Loss) -> Text {
  claim result.ends_with(": " + loss.value)

  if loss.label == "" {
    "{loss.field}: {loss.value}"
  } else {
    "{loss.field} ({loss.label}): {loss.value}"
  }
}

fn label_of(candidate: Candidate) -> Text {
  caption = candidate.detail.label.caption()
  if candidate.is_shared { "shared {caption}".trim() } else { caption }
}

fn cite(sources: [Source]) -> Text {
  var distinct = sources.sorted()
  distinct.dedup()
  distinct.map(source => "{source.file}:{source.line}").join("; ")
}

// Read as CSV, the file has a header and then each contact's row.
pub spec fn is_directory_of(file: [u8], contacts: [Contact]) -> Bool {
  rows = csv.table_of(file, ',')
  rows.size == contacts.size + 1
    and every at, person in contacts { is_row_for(rows[at + 1], at + 1, person) }
}

// Each slot is in its column, and what missed a slot is on a line of the notes.
spec fn is_row_for(row: [List<u8>], number: Int, person: Contact) -> Bool {
  row.size == 17
    and row[0] == signed_decimal(number)
    and row[1] == person.heading.name
    and row[4] == value_in(person.phones, 0)
    and row[6] == value_in(person.phones, 1)
    and row[8] == value_in(person.phones, 2)
    and row[10] == value_in(person.emails, 0)
    and row[12] == value_in(person.emails, 1)
    and row[14] == value_in(person.addresses, 0)
    and person.overflow.all(pushed => ends_a_line(row[16], ": " + pushed.detail.value))
}

spec fn value_in(slots: [Candidate], at: Int) -> [u8] {
  if slots.get(at) is some(kept) { kept.detail.value } else { "" }
}

spec fn ends_a_line(text: [u8], ending: [u8]) -> Bool { (text + "\n").contains(ending + "\n") }

// Read as CSV, and without the marks that are for a spreadsheet, the file has a row for each detail
// that missed a slot, with its contact's number.
pub spec fn is_report_of(file: [u8], contacts: [Contact]) -> Bool {
  rows = csv.table_of(csv.without_bom(file, true), ',')
  every at, person in contacts {
    every pushed in person.overflow {
      any row in rows {
        row.size == 8
          and csv.reads_back_as(row[0], "{at + 1}", true)
          and csv.reads_back_as(row[4], pushed.detail.value, true)
          and csv.reads_back_as(row[5], "in notes", true)
      }
    }
  }
}

spec fn reports_overflow(rows: [List<Text>], contacts: [Contact]) -> Bool {
  every at, person in contacts {
    every pushed in person.overflow { has_note(rows, "{at + 1}", pushed.detail.value) }
  }
}

spec fn has_note(rows: [List<Text>], number: [u8], value: [u8]) -> Bool {
  rows.any(row => row.size == 8 and row[0] == number and row[4] == value and row[5] == "in notes")
}

proof fn joining_keeps_endings(lines: [Text], ending: [u8]) {
  require lines.any(line => line.bytes.ends_with(ending))
  decreases lines.size

  claim ends_a_line(lines.join("\n"), ending)

  if not lines[lines.size - 1].bytes.ends_with(ending) {
    joining_keeps_endings(lines[..lines.size - 1], ending)
  }
}
