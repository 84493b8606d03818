// Works out which cards, phones and emails the office's decisions are about.
import csv
import ./card { Source }
import ./decision_rows { Row }
import ./detail { Detail, Id }
import ./phone { Country }

pub data Decisions { shared: Set<Id> = Set() }

// Why a decision can't be obeyed.
pub type Problem = unknown_decision(Text) | invalid_value(Text)

pub fn Problem.message(self) -> Text {
  match self {
    :unknown_decision(written) => "expected same, different or shared, and not \"{written}\""
    :invalid_value(written) => "\"{written}\" isn't a valid phone or email"
  }
}

pub data BadDecision { row: Source, problem: Problem }

pub fn resolve(rows: [Row], country: Country?) -> Decisions {
  var decided = Decisions {}
  for row in rows {
    decided.add(row, country) catch problem { fail BadDecision { row: row.source, problem } }
  }

  decided
}

fn Decisions.add(edit self, row: Row, country: Country?) {
  match row.decision.lower_ascii() {
    "shared" => @shared.add(id_of(row.value, country))
    else => fail Problem.unknown_decision(row.decision)
  }
}

fn id_of(cell: Str, country: Country?) -> Id {
  written = csv.unescape_formula(cell)
  found = Detail(if written.has('@') { :email } else { :phone }, written, :unlabeled, country)
  if not found.is_valid { fail Problem.invalid_value(written) }
  found.id
}
