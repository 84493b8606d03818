// Reads a file of decisions, as a spreadsheet saves it or as someone types it.
import csv
import unicode
import ./card { Source }
import ./damage { Damage }
import ./encoding
import ./input { BadInput, Input }

// The cells are as they were written, with any marks that the list has for a spreadsheet.
pub data Row { source: Source, decision: Text, one: Mention, other: Mention, value: Text }
pub data Mention { name: Text, card: Text }

const known_headings: List<Text> = ["decision", "name", "card", "other name", "other card", "value"]

// Returns the rows whose Decision isn't blank.
pub fn read_all(sheets: [Input]) -> List<Row> {
  sheets.flat_map(sheet => {
    read_rows(sheet.file, sheet.contents) catch damage {
      fail BadInput { file: sheet.file, damage }
    }
  })
}

fn read_rows(file: Str, contents: [u8]) -> List<Row> {
  text = encoding.sheet_text(contents)
  separators: [csv.Separator; 4] = [',', ';', '\t', '|']
  separator = separators.max_by(choice => known_count(text, choice)) else ','

  var reader = csv.reader(text, separator), rows = List<Row>()
  _ = next_row(edit reader)
  headings = as_headings(reader.row)
  if not headings.has("decision") { fail Damage { line: 1, reason: :no_decisions } }

  header = reader.row
  while next_row(edit reader) {
    cells = reader.row
    decision = unicode.trim(under("decision", headings, cells))
    if decision == "" or cells == header { continue }

    rows.push(Row {
      source: Source { file, line: reader.line },
      decision,
      one: Mention { name: under("name", headings, cells), card: under("card", headings, cells) },
      other: Mention {
        name: under("other name", headings, cells),
        card: under("other card", headings, cells),
      },
      value: under("value", headings, cells),
    })
  }

  rows
}

fn known_count(text: Str, separator: csv.Separator) -> Int {
  var reader = csv.reader(text, separator)
  _ = reader.next() catch csv.ParseError { .. } { return 0 }
  as_headings(reader.row).count(heading => known_headings.has(heading))
}

fn as_headings(cells: [Text]) -> List<Text> { cells.map(cell => unicode.trim(cell).lower_ascii()) }

fn next_row(edit reader: csv.Reader) -> Bool {
  reader.next() catch e { fail Damage { line: e.line, reason: :bad_row } }
}

// A cell is blank if its column is absent, or its row stops short of it.
fn under(heading: Str, headings: [Text], cells: [Text]) -> Text {
  at = headings.find_where(each => each == heading) else return ""
  cells.get(at) else ""
}
