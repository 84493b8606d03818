// Turns the rows of a CSV export into cards.
import csv
import ./card { Card, Source, join_parts }
import ./column { Column, label_of_group }
import ./damage { Damage }
import ./detail { Label, single_spaced }
import ./phone { Country }

// A cell that isn't blank.
data Cell { heading: Text, column: Column, text: Text }

// Google puts this between several values in one cell.
const value_separator = ":::"

pub fn read_cards(file: Str, text: Str, country: Country?) -> List<Card> {
  var rows = csv.reader(text, separator_of(text))
  has_header = rows.next() catch csv.ParseError { .. } { false }
  headings = rows.row
  columns = headings.map(heading => Column.from_heading(heading))
  if not has_header or not columns.any(meaning => meaning is :full_name | :name_part(_)) {
    fail Damage { line: 1, reason: :unknown_format }
  }

  var cards = List<Card>()
  while next_row(edit rows) {
    if rows.row.size != columns.size { fail Damage { line: rows.line, reason: :bad_row } }
    var cells = List<Cell>()
    for at, written in rows.row {
      if not is_blank(written, columns[at]) {
        cells.push(Cell { heading: headings[at], column: columns[at], text: written })
      }
    }

    if cells.is_empty() { continue }
    cards.push(build_card(Source { file, line: rows.line }, cells, country))
  }

  cards
}

// Goes by the header alone, since the cells below it may be full of other separators.
fn separator_of(text: Str) -> csv.Separator {
  choices: [csv.Separator; 4] = [',', ';', '\t', '|']
  choices.max_by(separator => known_headings(text, separator)) else ','
}

fn known_headings(text: Str, separator: csv.Separator) -> Int {
  var rows = csv.reader(text, separator)
  _ = rows.next() catch csv.ParseError { .. } { return 0 }
  rows.row.count(heading => Column.from_heading(heading) is not :other)
}

fn next_row(edit rows: csv.Reader) -> Bool {
  rows.next() catch e { fail Damage { line: e.line, reason: :bad_row } }
}

// Outlook has its own words for no date and no gender. In a column that we know, someone typed
// them.
fn is_blank(written: Str, meaning: Column) -> Bool {
  written.trim() == "" or (meaning is :other and written.trim() is "0/0/00" | "Unspecified")
}

fn build_card(source: Source, cells: [Cell], country: Country?) -> Card {
  var built = Card { source }
  var name_parts = List<(Int, Text)>(), addresses = Map<Text, List<(Int, Text)>>()
  for cell in cells {
    match cell.column {
      :full_name if built.name == "" => built.name = single_spaced(cell.text)
      :organization if built.organization == "" => built.organization = single_spaced(cell.text)
      :job_title if built.job_title == "" => built.job_title = single_spaced(cell.text)
      :name_part(order) => name_parts.push((order, cell.text))
      :address_part(group, order) => addresses.get_or_insert(group, []).push((order, cell.text))
      :value(group, kind) => for written in cell.text.split_text(value_separator) {
        built.add_detail(kind, written, label_of(group, cells), country)
      }
      :notes => built.add_note(cell.text)
      :label(_) | :bookkeeping => {}
      :full_name | :organization | :job_title | :other => built.add_extra(cell.heading, cell.text)
    }
  }

  built.add_spelled_name(in_order(name_parts).join(" "))
  for group, parts in addresses {
    for written in assemble_addresses(in_order(parts)) {
      built.add_detail(:address, written, label_of(group, cells), country)
    }
  }

  built
}

// Google marks the label of a preferred value with a star.
fn label_of(group: Str, cells: [Cell]) -> Label {
  cell = cells.first_where(each => each.column == :label(group)) else return label_of_group(group)
  Label.from_caption(cell.text.trim_prefix("*"))
}

fn in_order(parts: [(Int, Text)]) -> List<Text> {
  parts.sorted_by(part => part.0).map(part => part.1)
}

// If a group has several addresses, each of its cells has one part of them all.
fn assemble_addresses(cells: [Text]) -> List<Text> {
  var addresses = List<List<Text>>()
  for cell in cells {
    for at, part in cell.split_text(value_separator).list() {
      if at == addresses.size { addresses.push([]) }
      addresses[at].push(part.trim())
    }
  }

  addresses.map(parts => join_parts(parts, ", "))
}
