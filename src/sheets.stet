// Writes the directory and the loss report as CSV. Both number the contacts from 1.
import csv
import ./card { Source }
import ./contact { Contact }
import ./detail { Kind }
import ./slots { Candidate }

table Reason | is_in_notes: Bool | text: Str {
  no_slot    | true              | "no slot left"
  invalid    | true              | "not valid"
  no_column  | true              | "no column for it"
  attachment | false             | "notes can't hold it"
}

// Something that got no slot or column. The notes and the report are both made from these, so they
// can't disagree.
data Loss { field: Text, label: Text = "", value: Text, reason: Reason, sources: List<Source> }

// This is for importing, so its cells are exact, with nothing added for a spreadsheet's sake.
pub fn directory(contacts: [Contact]) -> Text {
  var sheet = csv.Writer.for_programs(',')
  sheet.write_row(directory_header())
  for at, person in contacts { sheet.write_row(directory_row(at + 1, person)) }
  sheet.take_text()
}

// This is for a spreadsheet, which mustn't run a cell as a formula or round a phone number.
pub fn loss_report(contacts: [Contact]) -> Text {
  var sheet = csv.Writer.for_people(',', [:general, :words, :words, :words, :words])
  sheet.write_row(["Contact", "Name", "Field", "Label", "Value", "Outcome", "Reason", "Sources"])
  for at, person in contacts {
    for loss in losses(person) {
      outcome = if loss.reason.is_in_notes { "in notes" } else { "left out" }
      sheet.write_row([
        "{at + 1}",
        person.heading.name,
        loss.field,
        loss.label,
        loss.value,
        outcome,
        loss.reason.text,
        cite(loss.sources),
      ])
    }
  }

  "\u{feff}{sheet.take_text()}"
}

fn directory_header() -> List<Text> {
  var cells: List<Text> = ["Contact", "Name", "Organization", "Job title"]
  for kind in Kind.all {
    for slot in 1..=kind.slots {
      column: Text = if kind.slots == 1 { kind.title } else { "{kind.title} {slot}" }
      cells += [column, "{column} label"]
    }
  }

  cells + ["Notes"]
}

fn directory_row(number: Int, person: Contact) -> List<Text> {
  heading = person.heading
  var cells: List<Text> = ["{number}", heading.name, heading.organization, heading.job_title]
  for kind in Kind.all {
    filled = person.slots(kind)
    for kept in filled { cells += [kept.detail.value, label_of(kept)] }
    for _ in filled.size..kind.slots { cells += ["", ""] }
  }

  pushed = losses(person).filter(loss => loss.reason.is_in_notes).map(note_line)
  cells + [(pushed + person.notes).join("\n")]
}

fn losses(person: Contact) -> List<Loss> {
  var all = person.overflow.map(pushed => Loss {
    field: pushed.detail.id.kind.title,
    label: label_of(pushed),
    value: pushed.detail.value,
    reason: if pushed.detail.is_valid { :no_slot } else { :invalid },
    sources: pushed.sources,
  })

  for extra, sources in person.extras {
    all.push(Loss { field: extra.field, value: extra.value, reason: :no_column, sources })
  }

  for field, sources in person.attachments {
    all.push(Loss { field, value: "", reason: :attachment, sources })
  }

  all
}

fn note_line(loss: Loss) -> Text {
  if loss.label == "" {
    "{loss.field}: {loss.value}"
  } else {
    "{loss.field} ({loss.label}): {loss.value}"
  }
}

fn label_of(candidate: Candidate) -> Text {
  caption = candidate.detail.label.caption()
  if candidate.is_shared { "shared {caption}".trim() } else { caption }
}

fn cite(sources: [Source]) -> Text {
  var distinct = sources.sorted()
  distinct.dedup()
  distinct.map(source => "{source.file}:{source.line}").join("; ")
}
