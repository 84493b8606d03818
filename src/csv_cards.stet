// Turns the rows of a CSV export into cards.
import csv
import unicode
import ./card { Card, Source, join_parts }
import ./column { Column, is_name_heading, label_of_group }
import ./csv_rows { best_separator, next_row }
import ./damage { Damage }
import ./detail { Kind, Label, have_same_words, single_spaced }
import ./phone { Country }

// A cell that's kept.
data Cell { heading: Text, column: Column, text: Text }

// Google puts this between several values in one cell.
const value_separator = ":::"

pub fn read_cards(file: Str, text: Str, country: Country?) -> List<Card> {
  // Unless the file is refused, the phones, emails and addresses in each row are on one card, if
  // the row doesn't just repeat the header.
  claim if succeeds and csv.rows(text, separator_of(text)) returns all {
    every at in 1..all.size {
      all[at] == all[0] or is_on_a_card(all[at], columns_of(all[0]), result, country)
    }
  }

  separator = separator_of(text)
  var rows = csv.reader(text, separator)
  has_header = rows.next() catch csv.ParseError { .. } { false }
  headings = rows.row
  columns = columns_of(headings)
  if not has_header or not headings.any(heading => is_name_heading(heading)) {
    fail Damage { line: 1, reason: :unknown_format }
  }

  var cards = List<Card>()
  spec whole = csv.table_of(csv.without_bom(text, true), separator)
  spec var done = 1
  prove if csv.rows(text, separator) returns all { all.size > 0 and all[0] == headings }
  while next_row(edit rows) {
    invariant rows.separator_byte() == separator and not rows.is_exact()
    invariant 0 < done <= whole.size and whole[done..] == csv.table_of(rows.remaining(), separator)
    invariant if csv.rows(text, separator) returns all {
      every at in 1..done {
        all[at] == headings or is_on_a_card(all[at], columns, cards, country)
      }
    }

    prove if csv.rows(text, separator) returns all { done < all.size and all[done] == rows.row }
    spec done += 1
    if rows.row.size != columns.size { fail Damage { line: rows.line, reason: :bad_row } }
    if rows.row == headings { continue }
    if is_header(rows.row, columns) { fail Damage { line: rows.line, reason: :second_header } }

    source = Source { file, line: rows.line }
    if read_row(source, rows.row, headings, columns, country) is some(one) { cards.push(one) }
  }

  cards
}

fn columns_of(headings: [Text]) -> List<Column> {
  headings.map(heading => Column.from_heading(heading))
}

// Tells another export's header from a row under `columns`. A contact's cell may well say "Mobile".
fn is_header(row: [Text], columns: [Column]) -> Bool {
  require row.size == columns.size

  for at, written in row {
    if columns[at].content_of(written) is :blank { return false }
  }

  row.any(written => is_name_heading(written))
    and columns_of(row).any(meaning => meaning is :value(_, _) | :address_part(_, _))
}

// Returns none for a blank row.
fn read_row(
  source: Source,
  row: [Text],
  headings: [Text],
  columns: [Column],
  country: Country?,
) -> Card? {
  require row.size == columns.size

  claim if result is some(one) {
    has_row(one, row, columns, country)
  } else {
    has_no_details(row, columns)
  }

  var cells = List<Cell>(), is_blank = true
  for at, written in row {
    invariant not is_blank or cells.is_empty()
    invariant every done in 0..at {
      if is_detail(row[done], columns[done]) {
        cells.any(cell => cell.text == row[done] and cell.column == columns[done])
      }
    }

    content = columns[at].content_of(written)
    if content is not :blank { is_blank = false }
    if content is :kept {
      cells.push(Cell { heading: headings[at], column: columns[at], text: written })
    }
  }

  if is_blank { none } else { build_card(source, cells, country) }
}

fn separator_of(text: Str) -> csv.Separator {
  best_separator(text, heading => Column.from_heading(heading) is not :other)
}

fn build_card(source: Source, cells: [Cell], country: Country?) -> Card {
  claim every cell in cells { has_cell(result, cell.text, cell.column, country) }

  var built = Card { source }
  var name_parts = List<(Int, Text)>(), addresses = Map<Text, List<(Int, Text)>>()
  for at, cell in cells {
    invariant every done in cells[..at] {
      if done.column is :value(_, kind) { has_values(built, done.text, kind, country) }
    }

    invariant every done in cells[..at] {
      if done.column is :address_part(group, order) {
        addresses.get(group) is some(parts) and parts.has((order, done.text))
      }
    }

    match cell.column {
      :full_name if built.name == "" => built.name = single_spaced(cell.text)
      :organization | :other_organization => add_organization(edit built, cell)
      :job_title if built.job_title == "" => built.job_title = single_spaced(cell.text)
      :name_part(order) => name_parts.push((order, cell.text))
      :address_part(group, order) => addresses.get_or_insert(group, []).push((order, cell.text))
      :value(group, kind) =>
        add_values(edit built, kind, cell.text, label_of(group, cells), country)
      :notes => built.add_note(cell.text)
      :name_prefix | :name_suffix | :label(_) => {}
      :full_name | :job_title | :private_flag | :bookkeeping | :other =>
        built.add_extra(cell.heading, cell.text)
    }
  }

  (prefix, suffix) = (text_under(:name_prefix, cells), text_under(:name_suffix, cells))
  built.add_spelled_name(prefix, in_order(name_parts).join(" "), suffix)
  for group, parts in addresses {
    invariant every cell in cells {
      if cell.column is :value(_, kind) { has_values(built, cell.text, kind, country) }
    }

    invariant every cell in cells {
      if cell.column is :address_part(own, _) {
        _rest.has(own) or has_address_parts(built, cell.text, country)
      }
    }

    formatted = formatted_in(group, cells)
    add_addresses(edit built, in_order(parts), formatted, label_of(group, cells), country)
  }

  built
}

fn add_organization(edit built: Card, cell: Cell) {
  firms: List<Str> = if cell.text.contains(value_separator) { values_in(cell.text) } else { [] }
  may_head = cell.column is :organization
  built.add_organization(cell.text, firms, field: cell.heading, noted: cell.text, may_head)
}

fn text_under(meaning: Column, cells: [Cell]) -> Text {
  cells.filter(cell => cell.column == meaning).map(cell => cell.text).join(" ")
}

fn add_values(edit built: Card, kind: Kind, cell: Str, label: Label, country: Country?) {
  claim has_values(built, cell, kind, country) and (old built.details).is_prefix_of(built.details)

  for written in values_in(cell) { built.add_detail(kind, written, label, country) }
}

// `formatted` has the same addresses as Google writes them out, which are on the card already.
fn add_addresses(
  edit built: Card,
  cells: [Text],
  formatted: [Str],
  label: Label,
  country: Country?,
) {
  proved require every written in formatted { built.has_read(:address, written, country) }

  claim every cell in cells { has_address_parts(built, cell, country) }
  claim (old built.details).is_prefix_of(built.details)

  addresses = assemble_addresses(cells)
  for at, parts in addresses {
    invariant every done in addresses[..at] { has_address(built, done, country) }

    written = join_parts(parts, ", ")
    if formatted.get(at) is some(own) and stands_for(own, written) { continue }
    built.add_detail(:address, written, label, country)
  }
}

fn formatted_in(group: Str, cells: [Cell]) -> List<Str> {
  cell = cells.first_where(each => each.column == :value(group, :address)) else return []
  values_in(cell.text)
}

fn stands_for(formatted: Str, from_parts: Str) -> Bool {
  unicode.trim(formatted) != "" and have_same_words(formatted, from_parts)
}

// Google marks the label of a preferred value with a star.
fn label_of(group: Str, cells: [Cell]) -> Label {
  cell = cells.first_where(each => each.column == :label(group)) else return label_of_group(group)
  Label.from_caption(cell.text.trim_prefix("*"))
}

fn in_order(parts: [(Int, Text)]) -> List<Text> {
  claim every part in parts { result.has(part.1) }

  parts.sorted_by(part => part.0).map(part => part.1)
}

// If a group has several addresses, each of its cells has one part of them all.
fn assemble_addresses(cells: [Text]) -> List<List<Text>> {
  claim every cell in cells {
    values_in(cell) returns _
      and every part in values_in(cell) { result.any(parts => parts.has(part)) }
  }

  var addresses = List<List<Text>>()
  for cell in cells {
    for at, part in values_in(cell) {
      if at == addresses.size { addresses.push([]) }
      addresses[at].push(part)
    }
  }

  addresses
}

fn values_in(cell: Str) -> List<Str> { cell.split_text(value_separator).map(value => value.trim()) }

spec fn is_on_a_card(row: [Text], columns: [Column], cards: [Card], country: Country?) -> Bool {
  has_no_details(row, columns) or cards.any(one => has_row(one, row, columns, country))
}

spec fn is_detail(cell: [u8], meaning: Column) -> Bool {
  cell.trim() != "" and meaning is :value(_, _) | :address_part(_, _)
}

spec fn has_no_details(row: [Text], columns: [Column]) -> Bool {
  row.size == columns.size and every at in 0..row.size { not is_detail(row[at], columns[at]) }
}

spec fn has_row(one: Card, row: [Text], columns: [Column], country: Country?) -> Bool {
  row.size == columns.size and every at in 0..row.size {
    if is_detail(row[at], columns[at]) { has_cell(one, row[at], columns[at], country) }
  }
}

spec fn has_cell(one: Card, cell: Str, meaning: Column, country: Country?) -> Bool {
  match meaning {
    :value(_, kind) => has_values(one, cell, kind, country)
    :address_part(_, _) => has_address_parts(one, cell, country)
    else => true
  }
}

spec fn has_values(one: Card, cell: Str, kind: Kind, country: Country?) -> Bool {
  cell.size <= Size.max_items()
    and values_in(cell) returns _
    and every written in values_in(cell) { one.has_read(kind, written, country) }
}

spec fn has_address_parts(one: Card, cell: Str, country: Country?) -> Bool {
  cell.size <= Size.max_items() and values_in(cell) returns _ and every part in values_in(cell) {
    any parts: List<Text> { parts.has(part) and has_address(one, parts, country) }
  }
}

// The card has the address as its parts give it, or another with the same words.
spec fn has_address(one: Card, parts: [Text], country: Country?) -> Bool {
  join_parts(parts, ", ") returns _
    and (one.has_read(:address, join_parts(parts, ", "), country)
      or has_same_words(one, join_parts(parts, ", "), country))
}

spec fn has_same_words(one: Card, address: Str, country: Country?) -> Bool {
  any other: Text {
    stands_for(other, address) returns _
      and stands_for(other, address)
      and one.has_read(:address, other, country)
  }
}
