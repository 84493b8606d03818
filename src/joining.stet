// Decides which cards are one person.
import graph { UnionFind }
import ./card { Card }
import ./decisions { Decisions, Pair, none_cross }
import ./detail { Id }
import ./grouping { Grouping }
import ./name { Name, agree }
import ./namesakes { are_namesakes, have_one_place }
import ./rosters { Rosters, share_a_contact }
import ./sharing { Link, Threshold, is_marked_switchboard, is_shared }

// `person` has a number for each card, which is the same for cards that were joined.
pub data Joined { person: List<Size>, shared: Set<Id> }

pub fn join(
  cards: [Card],
  shared_at: Threshold,
  decided: Decisions = Decisions {},
  join_namesakes: Bool = false,
) -> Joined {
  proved require decided.are_within(cards.size)

  claim if decided.different.is_empty() { succeeds }
  claim if succeeds {
    result.person.size == cards.size and obeys(result.person, decided)
  }

  // Split the cards into two sides in any way. If the sides have no valid phone or email in common
  // but shared ones and marked switchboards, and no `same`, then no person has cards on both. With
  // `join_namesakes`, they also mustn't have namesakes at one organization or address.
  claim every side: List<Int> {
    if succeeds
        and have_only_shared_details(side, cards, result.shared)
        and none_cross(decided.same, side)
        and (not join_namesakes or splits_no_namesakes(side, cards)) {
      stay_apart(side, result.person)
    }
  }

  // Whatever enough different names use is shared, and so is what the office says is.
  claim every id: Id {
    if succeeds and is_shared(id, cards, shared_at, decided.shared) { result.shared.has(id) }
  }

  // People with different names are joined only by `same`, even through other cards.
  claim if succeeds {
    names_agree_within(result.person, cards.map(one => one.who()), decided.same)
  }

  // The option only adds to the joins that are made without it.
  claim succeeds == (by_details(cards, shared_at, decided) succeeds)
  claim if succeeds {
    first = by_details(cards, shared_at, decided).joins.contacts.labels()
    stay_together(first, result.person) and (join_namesakes or result.person == first)
  }

  // Nor does it bring different names together, whatever is decided.
  claim if succeeds {
    first = by_details(cards, shared_at, decided).joins.contacts.labels()
    mixes_no_names(first, result.person, cards.map(one => one.who()))
  }

  var found = by_details(cards, shared_at, decided)
  if join_namesakes { found.joins.add_namesakes(cards, found.names, found.shared) }
  Joined { person: found.joins.labels(), shared: found.shared }
}

data ByDetails { joins: Joins, names: List<Name?>, shared: Set<Id> }

fn by_details(cards: [Card], shared_at: Threshold, decided: Decisions) -> ByDetails {
  proved require decided.are_within(cards.size)

  names = cards.map(one => one.who())
  found = sharing.survey(cards, names, shared_at, decided.shared)

  // A card that could be either of two people goes by its email, which is the better evidence.
  links = found.links.sorted_by(link => (link.through.kind is not :email, link.through.key[..]))
  ByDetails { joins: follow(links, names, decided), names, shared: found.shared }
}

// Cards that are joined without the option still are with it.
pub proof fn namesakes_part_nobody(cards: [Card], shared_at: Threshold, decided: Decisions) {
  require decided.are_within(cards.size)

  claim if join(cards, shared_at, decided, false) returns without {
    if join(cards, shared_at, decided, true) returns with_option {
      stay_together(without.person, with_option.person)
    }
  }
}

pub spec fn stay_together(before: [Size], after: [Size]) -> Bool {
  before.size == after.size and every a in 0..before.size {
    every b in 0..before.size {
      if before[a] == before[b] { after[a] == after[b] }
    }
  }
}

// Any two differing names that share a contact afterward already shared one before.
pub spec fn mixes_no_names(before: [Size], after: [Size], names: [Name?]) -> Bool {
  every one: Name {
    every other: Name {
      if share_a_contact(one, other, after, names) {
        agree(one, other) or share_a_contact(one, other, before, names)
      }
    }
  }
}

pub spec fn splits_no_namesakes(side: [Int], cards: [Card]) -> Bool {
  every a in 0..cards.size {
    every b in 0..cards.size {
      if are_namesakes(cards[a], cards[b]) and have_one_place(cards[a], cards[b]) {
        side.has(a) == side.has(b)
      }
    }
  }
}

pub spec fn have_only_shared_details(side: [Int], cards: [Card], shared: Set<Id>) -> Bool {
  every link: Link {
    if sharing.joins_users(link, cards) and crosses(link, side) {
      shared.has(link.through) or is_marked_switchboard(link.through, cards)
    }
  }
}

pub spec fn crosses(link: Link, side: [Int]) -> Bool { side.has(link.a) != side.has(link.b) }

pub spec fn obeys(person: [Size], decided: Decisions) -> Bool {
  decided.same.all(pair => person.get(pair.a) == person.get(pair.b))
    and decided.different.all(pair => person.get(pair.a) != person.get(pair.b))
}

pub spec fn stay_apart(side: [Int], person: [Size]) -> Bool {
  every a in 0..person.size {
    every b in 0..person.size {
      if person[a] == person[b] { side.has(a) == side.has(b) }
    }
  }
}

pub spec fn names_agree_within(person: [Size], names: [Name?], same: [Pair]) -> Bool {
  person.size == names.size and every a in 0..names.size {
    every b in 0..names.size {
      if a != b and person[a] == person[b] and names[a] is some(one) and names[b] is some(other) {
        agree(one, other) or same.any(pair => person.get(pair.a) == person[a])
      }
    }
  }
}

// Follows each link in turn, unless that would give one person two names that disagree, or go
// against a `different`. The names that `same` brings together don't count, so it costs a card none
// of its other joins.
fn follow(links: [Link], names: [Name?], decided: Decisions) -> Joins {
  proved require decided.are_within(names.size)

  claim if decided.different.is_empty() { succeeds }
  claim if succeeds { result.names == names and result.contacts.decided == decided }

  claim every side: List<Int> {
    if succeeds and links.all(link => not crosses(link, side)) and none_cross(decided.same, side) {
      result.contacts.keeps_to(side)
    }
  }

  var joins = Joins {
    people: UnionFind.new(),
    known_as: names.map(as_list),
    contacts: Grouping(names.size, decided),
    names: proof_only(names),
  }

  // All of a detail's links lead to one card. Those that are kept from it may still fit each other.
  var kept_from = Map<(Size, Id), List<Size>>()
  for link in links {
    invariant every side: List<Int> {
      if links.all(each => not crosses(each, side)) and none_cross(decided.same, side) {
        joins.contacts.keeps_to(side) and every key, others in kept_from {
          every other in others { side.has(other) == side.has(key.0) }
        }
      }
    }

    if joins.try_join(link.a, link.b) is not :kept_apart { continue }

    edit others = kept_from.get_or_insert((link.a, link.through), [])
    if not joins.try_each(others, link.b) { others.push(link.b) }
  }

  joins
}

// `people` has the program's own joins, and `contacts` has those and the office's. A person is
// numbered by their first card, where `known_as` keeps all of their names.
type Joins {
  people: UnionFind,
  known_as: List<List<Name>>,
  contacts: Grouping,
  names: ProofOnly<List<Name?>>,
}
  claim @known_as.size == @names.size and @contacts.card_count() == @names.size
  claim every at in 0..@names.size {
    if @names[at] is some(own) { @known_as[@people.smallest_in_set(at)].has(own) }
  }
  claim every known in @known_as {
    every one in known {
      every other in known { agree(one, other) }
    }
  }

  // A contact is one person, unless there's a `same` about it.
  claim every at: Int {
    @contacts.has_same(at) or @contacts.contact_of(at) == @people.smallest_in_set(at)
  }
  claim every at: Int {
    @contacts.contact_of(@people.smallest_in_set(at)) == @contacts.contact_of(at)
  }

// Namesakes are a `misfit` if just the names that `same` brought are in the way.
type Outcome = joined | names_differ | kept_apart | misfit

fn Joins.try_join(edit self, one: Size, other: Size) -> Outcome {
  claim @names == old @names and @contacts.decided == old @contacts.decided
  claim @contacts.has_joins_of(old @contacts)
  claim every side: List<Int> {
    if (old @contacts).keeps_to(side) and side.has(one) == side.has(other) {
      @contacts.keeps_to(side)
    }
  }

  claim every at: Int {
    had = (old @contacts).contact_of(at)
    (first, second) = ((old @contacts).contact_of(one), (old @contacts).contact_of(other))
    @contacts.contact_of(at)
      == if result is :joined and (had == first or had == second) {
        min(first, second)
      } else {
        had
      }
  }

  // This is why it's enough to compare two people's names in one direction.
  prove every ours: Name {
    every theirs: Name { agree(ours, theirs) == agree(theirs, ours) }
  }

  (a, b) = (@people.find(one), @people.find(other))
  if a == b { return :joined }
  if not all_agree(@known_as[a], @known_as[b]) { return :names_differ }
  if not @contacts.try_join(one, other) { return :kept_apart }

  spec before = @known_as
  prove before[a].all(ours => before[b].all(theirs => agree(ours, theirs) and agree(theirs, ours)))
  _ = @people.union(a, b)
  @known_as[min(a, b)] = union(@known_as[a], @known_as[b])
  prove every at in 0..@names.size {
    if @names[at] is some(own) { @known_as[@people.smallest_in_set(at)].has(own) }
  }

  prove every ours in @known_as[min(a, b)] {
    every theirs in @known_as[min(a, b)] { agree(ours, theirs) }
  }

  :joined
}

// Joins a card to the first of the others that it can be, if any.
fn Joins.try_each(edit self, others: [Size], one: Size) -> Bool {
  claim @names == old @names and @contacts.decided == old @contacts.decided
  claim @contacts.has_joins_of(old @contacts)
  claim every side: List<Int> {
    if (old @contacts).keeps_to(side) and others.all(other => side.has(other) == side.has(one)) {
      @contacts.keeps_to(side)
    }
  }

  for other in others {
    if @try_join(other, one) is :joined { return true }
  }

  false
}

fn Joins.add_namesakes(edit self, cards: [Card], names: [Name?], shared: Set<Id>) {
  proved require names == @names

  claim mixes_no_names((old @contacts).labels(), @contacts.labels(), names)
  claim @names == old @names and @contacts.decided == old @contacts.decided
  claim @contacts.has_joins_of(old @contacts)
  claim every side: List<Int> {
    if (old @contacts).keeps_to(side)
        and have_only_shared_details(side, cards, shared)
        and splits_no_namesakes(side, cards) {
      @contacts.keeps_to(side)
    }
  }

  switchboards = shared.union(sharing.marked_switchboards(cards))
  groups = namesakes.groups(cards, switchboards)
  prove every side: List<Int> {
    if have_only_shared_details(side, cards, shared) and splits_no_namesakes(side, cards) {
      every group in groups { is_on_one_side(group, side) }
    }
  } by {
    prove every a in 0..cards.size {
      every b in 0..cards.size {
        every through: Id {
          link = Link { a, b, through }
          if sharing.uses(cards[a], through) and sharing.uses(cards[b], through) {
            sharing.joins_users(link, cards)
              and (switchboards.has(through) or not crosses(link, side))
          }
        }
      }
    }
  }

  // Two contacts whose names don't fit may do so later, once one has taken in the other's names.
  var known = Rosters(@contacts.labels(), names)
  loop {
    invariant known.first == (old @contacts).labels() and @is_listed_in(known)

    merge_count = known.merge_count
    var has_misfits = false
    for group in groups {
      if @try_all(group, edit known) { has_misfits = true }
    }

    if not has_misfits or known.merge_count == merge_count { break }
  }

  proof listed_names_are_unmixed(@contacts.labels(), known)
}

proof fn listed_names_are_unmixed(person: [Size], known: Rosters) {
  require person.size == known.names.size
  require every at in 0..person.size {
    if known.names[at] is some(own) { known.has(person[at], own) }
  }

  claim mixes_no_names(known.first, person, known.names)
}

spec fn Joins.is_listed_in(self, known: Rosters) -> Bool {
  known.names == @names and every at in 0..@names.size {
    if @names[at] is some(own) { known.has(@contacts.contact_of(at), own) }
  }
}

// Joins each two of these cards that can be, for which it's enough to try one card of each person.
// Returns true if it met a misfit.
fn Joins.try_all(edit self, group: [Size], edit known: Rosters) -> Bool {
  proved require @is_listed_in(known)

  claim @is_listed_in(known) and known.first == old known.first
  claim @names == old @names and @contacts.decided == old @contacts.decided
  claim @contacts.has_joins_of(old @contacts)
  claim every side: List<Int> {
    if (old @contacts).keeps_to(side) and is_on_one_side(group, side) { @contacts.keeps_to(side) }
  }

  var firsts = List<Size>(), has_misfits = false
  for one in group {
    invariant every first in firsts { group.has(first) }

    var is_joined = false
    for first in firsts {
      outcome = @try_namesakes(first, one, edit known)
      if outcome is :misfit { has_misfits = true }
      is_joined = outcome is :joined
      if is_joined { break }
    }

    if not is_joined { firsts.push(one) }
  }

  has_misfits
}

// Unlike other joins, this one also counts the names that `same` has brought to each side.
fn Joins.try_namesakes(edit self, one: Size, other: Size, edit known: Rosters) -> Outcome {
  proved require @is_listed_in(known)

  claim @is_listed_in(known) and known.first == old known.first
  claim @names == old @names and @contacts.decided == old @contacts.decided
  claim @contacts.has_joins_of(old @contacts)
  claim every side: List<Int> {
    if (old @contacts).keeps_to(side) and side.has(one) == side.has(other) {
      @contacts.keeps_to(side)
    }
  }

  // This is much quicker than the rosters, and its refusal is final.
  (ours, theirs) = (@people.find(one), @people.find(other))
  if ours != theirs and not all_agree(@known_as[ours], @known_as[theirs]) { return :names_differ }

  (a, b) = (@contacts.find(one), @contacts.find(other))
  if a != b and not known.fit(a, b) { return :misfit }

  outcome = @try_join(one, other)
  if a != b and outcome is :joined { known.merge(a, b) }
  outcome
}

spec fn is_on_one_side(group: [Size], side: [Int]) -> Bool {
  every a in group {
    every b in group { side.has(a) == side.has(b) }
  }
}

// Returns the contact of each card.
fn Joins.labels(self) -> List<Size> {
  claim result == @contacts.labels()
  claim if @contacts.decided.are_within(@names.size) {
    names_agree_within(result, @names, @contacts.decided.same) and obeys(result, @contacts.decided)
  }

  claim every side: List<Int> {
    if @contacts.keeps_to(side) { stay_apart(side, result) }
  }

  @contacts.labels()
}

fn as_list(spelling: Name?) -> List<Name> {
  if spelling is some(known) { [known] } else { [] }
}

fn all_agree(ours: [Name], theirs: [Name]) -> Bool {
  ours.all(one => theirs.all(other => agree(one, other)))
}

fn union(ours: [Name], theirs: [Name]) -> List<Name> {
  claim every one: Name { result.has(one) == (ours.has(one) or theirs.has(one)) }

  ours + theirs.filter(other => not ours.has(other))
}
