// What the readers of CSV exports and of decisions files have in common.
import csv
import ./damage { Damage }

// Chooses the separator that gives the most known headings. It goes by the header alone, since the
// cells below it may be full of other separators.
pub fn best_separator(text: Str, is_known: fn(Str) -> Bool) -> csv.Separator {
  choices: [csv.Separator; 4] = [',', ';', '\t', '|']
  choices.max_by(separator => {
    var rows = csv.reader(text, separator)
    _ = rows.next() catch csv.ParseError { .. } { return 0 }
    rows.row.count(heading => is_known(heading))
  }) else ','
}

pub fn next_row(edit rows: csv.Reader) -> Bool {
  rows.next() catch e { fail Damage { line: e.line, reason: :bad_row } }
}
