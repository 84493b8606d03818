// Reads a file of decisions, as a spreadsheet saves it or as someone types it.
import csv
import unicode
import ./card { Source }
import ./csv_rows { best_separator, next_row }
import ./damage { Damage }
import ./encoding
import ./input { BadInput, Input }

// The cells are as they were written, with any marks that the list has for a spreadsheet.
pub data Row { source: Source, decision: Text, one: Mention, other: Mention, value: Text }
pub data Mention { name: Text, card: Text }

const known_headings: List<Text> = ["decision", "name", "card", "other name", "other card", "value"]

// Returns the rows whose Decision isn't blank.
pub fn read_all(sheets: [Input]) -> List<Row> {
  sheets.flat_map(sheet => {
    read_rows(sheet.file, sheet.contents) catch damage {
      fail BadInput { file: sheet.file, damage }
    }
  })
}

fn read_rows(file: Str, contents: [u8]) -> List<Row> {
  text = encoding.sheet_text(contents)
  separator = best_separator(text, cell => known_headings.has(as_heading(cell)))
  var reader = csv.reader(text, separator), rows = List<Row>()
  _ = next_row(edit reader)
  headings = reader.row.map(as_heading)
  if not headings.has("decision") { fail Damage { line: 1, reason: :no_decisions } }

  header = reader.row
  while next_row(edit reader) {
    cells = reader.row
    decision = unicode.trim(under("decision", headings, cells))
    if decision == "" or cells == header { continue }

    rows.push(Row {
      source: Source { file, line: reader.line },
      decision,
      one: Mention { name: under("name", headings, cells), card: under("card", headings, cells) },
      other: Mention {
        name: under("other name", headings, cells),
        card: under("other card", headings, cells),
      },
      value: under("value", headings, cells),
    })
  }

  rows
}

fn as_heading(cell: Str) -> Text { unicode.trim(cell).lower_ascii() }

// A cell is blank if its column is absent, or its row stops short of it.
fn under(heading: Str, headings: [Text], cells: [Text]) -> Text {
  at = headings.find_where(each => each == heading) else return ""
  cells.get(at) else ""
}
