// Works out which cards, phones and emails the office's decisions are about.
import csv
import ./card { Card, Source }
import ./catalog { Catalog, NotFound, is_unique }
import ./decision_rows { Row }
import ./detail { Detail, Id }
import ./phone { Country }

pub data Decisions { same: List<Pair> = [], different: List<Pair> = [], shared: Set<Id> = Set() }

// Two cards, by position, and the row that mentions them.
pub data Pair { a: Size, b: Size, row: Source }

pub spec fn Decisions.are_within(self, card_count: Int) -> Bool {
  @same.all(pair => pair.a < card_count and pair.b < card_count)
    and @different.all(pair => pair.a < card_count and pair.b < card_count)
}

// Each card that a decision mentions is just one of these.
pub spec fn Decisions.are_about(self, cards: [Card]) -> Bool {
  @same.all(pair => is_unique(pair.a, cards) and is_unique(pair.b, cards))
    and @different.all(pair => is_unique(pair.a, cards) and is_unique(pair.b, cards))
}

pub spec fn none_cross(pairs: [Pair], side: [Int]) -> Bool {
  every pair in pairs { side.has(pair.a) == side.has(pair.b) }
}

// Why a decision can't be obeyed.
pub type Problem =
  | unknown_decision(Text)
  | invalid_value(Text)
  | not_found(NotFound)
  | one_card
  | linked

pub fn Problem.message(self) -> Text {
  match self {
    :unknown_decision(written) => "expected same, different or shared, and not \"{written}\""
    :invalid_value(written) => "\"{written}\" isn't a valid phone or email"
    :not_found(lost) =>
      "can't find \"{lost.mention.name}\" in \"{lost.mention.card}\": {lost.miss.message}"
    :one_card => "a card can't be different from itself"
    :linked => "these cards can't be different, since \"same\" decisions link them"
  }
}

pub data BadDecision { row: Source, problem: Problem }

// `books` is as a Catalog takes it.
pub fn resolve(rows: [Row], cards: [Card], books: Map<Text, Text>, country: Country?) -> Decisions {
  claim if succeeds { result.are_about(cards) }

  var decided = Decisions {}
  if rows.is_empty() { return decided }

  known = Catalog(cards, books)
  for row in rows {
    decided.add(row, known, country) catch problem { fail BadDecision { row: row.source, problem } }
  }

  decided
}

fn Decisions.add(edit self, row: Row, known: Catalog, country: Country?) {
  match row.decision.lower_ascii() {
    "same" => @same.push(pair_in(row, known))
    "different" => @different.push(pair_in(row, known))
    "shared" => @shared.add(id_of(row.value, country))
    else => fail Problem.unknown_decision(row.decision)
  }
}

fn pair_in(row: Row, known: Catalog) -> Pair {
  (a, b) = (known.find(row.one), known.find(row.other)) catch lost { fail Problem.not_found(lost) }
  Pair { a, b, row: row.source }
}

fn id_of(cell: Str, country: Country?) -> Id {
  written = csv.unescape_formula(cell)
  found = Detail(if written.has('@') { :email } else { :phone }, written, :unlabeled, country)
  if not found.is_valid { fail Problem.invalid_value(written) }
  found.id
}
