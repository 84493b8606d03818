// Puts cards together in contacts, as far as the office's decisions allow.
import graph { UnionFind }
import ./decisions { BadDecision, Decisions }

// A contact is numbered by its first card, where `apart_from` has the cards that it can't take in.
pub type Grouping {
  sets: UnionFind,
  apart_from: List<List<Size>>,
  pub readonly decided: ProofOnly<Decisions>,
}
  claim every pair in @decided.same { @contact_of(pair.a) == @contact_of(pair.b) }
  claim every pair in @decided.different { @contact_of(pair.a) != @contact_of(pair.b) }
  claim every pair in @decided.different {
    @keeps_out(pair.a, pair.b) and @keeps_out(pair.b, pair.a)
  }

pub spec fn Grouping.contact_of(self, at: Int) -> Int { @sets.smallest_in_set(at) }

spec fn Grouping.keeps_out(self, at: Int, other: Size) -> Bool {
  @apart_from.get(@contact_of(at)) is some(others) and others.has(other)
}

// Starts with just the joins that `same` makes, so that the decisions' order doesn't matter.
pub fn Grouping.new(card_count: Size, decided: Decisions) -> Grouping {
  var sets = UnionFind.new()
  for pair in decided.same { _ = sets.union(pair.a, pair.b) }

  var apart_from = List.filled(card_count, List<Size>())
  for pair in decided.different {
    (a, b) = (sets.find(pair.a), sets.find(pair.b))
    if a == b {
      fail BadDecision {
        row: pair.row,
        problem: if pair.a == pair.b { :one_card } else { :linked },
      }
    }

    apart_from[a].push(pair.b)
    apart_from[b].push(pair.a)
  }

  Grouping { sets, apart_from, decided: proof_only(decided) }
}

// Returns false, and joins nothing, if a `different` is in the way.
pub fn Grouping.try_join(edit self, one: Size, other: Size) -> Bool {
  (a, b) = (@sets.find(one), @sets.find(other))
  if a == b { return true }

  // Only the shorter list is read and moved, since one contact may have thousands of decisions.
  (short, long) = if @apart_from[a].size <= @apart_from[b].size { (a, b) } else { (b, a) }
  for at in @apart_from[short] {
    if @sets.find(at) == long { return false }
  }

  _ = @sets.union(a, b)
  var both = replace(edit @apart_from[long], [])
  both.append(replace(edit @apart_from[short], []))
  @apart_from[min(a, b)] = both
  true
}

// Returns the contact of each card.
pub fn Grouping.labels(self) -> List<Size> { @sets.labels(@apart_from.size) }
