// Puts cards together in contacts, as far as the office's decisions allow.
import graph { UnionFind }
import ./decisions { BadDecision, Decisions, none_cross }

// A contact is numbered by its first card, where `apart_from` has the cards that it can't take in.
pub type Grouping {
  sets: UnionFind,
  apart_from: List<List<Size>>,
  pub readonly decided: ProofOnly<Decisions>,
}
  claim every pair in @decided.same { @contact_of(pair.a) == @contact_of(pair.b) }
  claim every pair in @decided.different { @contact_of(pair.a) != @contact_of(pair.b) }
  claim every pair in @decided.different {
    is_kept_out(pair.b, @contact_of(pair.a), @apart_from)
      and is_kept_out(pair.a, @contact_of(pair.b), @apart_from)
  }

pub spec fn Grouping.contact_of(self, at: Int) -> Int { @sets.smallest_in_set(at) }

pub spec fn Grouping.card_count(self) -> Int { @apart_from.size }

// No contact has cards both on this side and off it.
pub spec fn Grouping.keeps_to(self, side: [Int]) -> Bool {
  every at: Int { side.has(@contact_of(at)) == side.has(at) }
}

// Cards that were in one contact still are.
pub spec fn Grouping.has_joins_of(self, earlier: Grouping) -> Bool {
  every a: Int {
    every b: Int {
      if earlier.contact_of(a) == earlier.contact_of(b) { @contact_of(a) == @contact_of(b) }
    }
  }
}

// Some `same` is about this card's contact.
pub spec fn Grouping.has_same(self, at: Int) -> Bool {
  @decided.same.any(pair => @contact_of(pair.a) == @contact_of(at))
}

spec fn is_kept_out(at: Size, contact: Int, apart_from: [List<Size>]) -> Bool {
  0 <= contact < apart_from.size and apart_from[contact].has(at)
}

// Starts with just the joins that `same` makes, so that the decisions' order doesn't matter.
pub fn Grouping.new(card_count: Size, decided: Decisions) -> Grouping {
  claim if decided.different.is_empty() { succeeds }
  claim if succeeds {
    result.decided == decided and result.card_count() == card_count
  }

  // A card is with another only if `same` links them.
  claim every side: List<Int> {
    if succeeds and none_cross(decided.same, side) { result.keeps_to(side) }
  }

  claim every at: Int {
    if succeeds { result.contact_of(at) == at or result.has_same(at) }
  }

  var sets = UnionFind.new()
  for pair in decided.same {
    invariant every side: List<Int> {
      if none_cross(decided.same, side) {
        every at: Int { side.has(sets.smallest_in_set(at)) == side.has(at) }
      }
    }

    invariant every at: Int {
      sets.smallest_in_set(at) == at
        or decided.same.any(each => sets.smallest_in_set(each.a) == sets.smallest_in_set(at))
    }

    _ = sets.union(pair.a, pair.b)
  }

  var apart_from = List.filled(card_count, List<Size>())
  spec by_same = sets
  for next, pair in decided.different {
    invariant every at: Int { sets.smallest_in_set(at) == by_same.smallest_in_set(at) }
    invariant every done in decided.different[..next] {
      by_same.smallest_in_set(done.a) != by_same.smallest_in_set(done.b)
        and is_kept_out(done.b, by_same.smallest_in_set(done.a), apart_from)
        and is_kept_out(done.a, by_same.smallest_in_set(done.b), apart_from)
    }

    (a, b) = (sets.find(pair.a), sets.find(pair.b))
    if a == b {
      fail BadDecision {
        row: pair.row,
        problem: if pair.a == pair.b { :one_card } else { :linked },
      }
    }

    apart_from[a].push(pair.b)
    apart_from[b].push(pair.a)
  }

  Grouping { sets, apart_from, decided: proof_only(decided) }
}

// Returns false, and joins nothing, if a `different` is in the way.
pub fn Grouping.try_join(edit self, one: Size, other: Size) -> Bool {
  claim @decided == old @decided and @card_count() == (old self).card_count()
  spec ours = (old self).contact_of(one)
  spec theirs = (old self).contact_of(other)
  claim every at: Int {
    had = (old self).contact_of(at)
    @contact_of(at)
      == if result and (had == ours or had == theirs) { min(ours, theirs) } else { had }
  }

  (a, b) = (@sets.find(one), @sets.find(other))
  if a == b { return true }

  // Only the shorter list is read and moved, since one contact may have thousands of decisions.
  (short, long) = if @apart_from[a].size <= @apart_from[b].size { (a, b) } else { (b, a) }
  for next, at in @apart_from[short] {
    invariant every each: Int { @contact_of(each) == (old self).contact_of(each) }
    invariant every done in @apart_from[short][..next] { (old self).contact_of(done) != long }

    if @sets.find(at) == long { return false }
  }

  _ = @sets.union(a, b)
  var both = replace(edit @apart_from[long], [])
  both.append(replace(edit @apart_from[short], []))
  @apart_from[min(a, b)] = both
  true
}

pub fn Grouping.find(edit self, one: Size) -> Size {
  claim @decided == old @decided and @card_count() == (old self).card_count()
  claim result == @contact_of(one)
    and every at: Int { @contact_of(at) == (old self).contact_of(at) }

  @sets.find(one)
}

// Returns the contact of each card.
pub fn Grouping.labels(self) -> List<Size> {
  claim result.size == @card_count()
    and every at in 0..result.size { result[at] == @contact_of(at) }

  @sets.labels(@apart_from.size)
}
