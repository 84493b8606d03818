// Decides which cards are one person.
import graph { UnionFind }
import ./card { Card }
import ./decisions { Decisions, Pair }
import ./detail { Id }
import ./grouping { Grouping }
import ./name { Name, agree }
import ./sharing { Link, Threshold, is_marked_switchboard, is_shared }

// `person` has a number for each card, which is the same for cards that were joined.
pub data Joined { person: List<Size>, shared: Set<Id> }

pub fn join(cards: [Card], shared_at: Threshold, decided: Decisions = Decisions {}) -> Joined {
  claim if decided.different.is_empty() { succeeds }
  claim if succeeds {
    result.person.size == cards.size and obeys(result.person, decided)
  }

  // Split the cards into two sides in any way. If the sides have no valid phone or email in common
  // but shared ones and marked switchboards, and no `same`, then no person has cards on both.
  claim every side: List<Int> {
    if succeeds
        and have_only_shared_details(side, cards, result.shared)
        and none_cross(decided.same, side) {
      stay_apart(side, result.person)
    }
  }

  // Whatever enough different names use is shared, and so is what the office says is.
  claim every id: Id {
    if succeeds and is_shared(id, cards, shared_at, decided.shared) { result.shared.has(id) }
  }

  // People with different names are joined only by `same`, even through other cards.
  claim if succeeds {
    names_agree_within(result.person, cards.map(one => one.who()), decided.same)
  }

  names = cards.map(one => one.who())
  found = sharing.survey(cards, names, shared_at, decided.shared)

  // A card that could be either of two people goes by its email, which is the better evidence.
  links = found.links.sorted_by(link => (link.through.kind is not :email, link.through.key[..]))
  Joined { person: follow(links, names, decided), shared: found.shared }
}

pub spec fn have_only_shared_details(side: [Int], cards: [Card], shared: Set<Id>) -> Bool {
  every link: Link {
    if sharing.joins_users(link, cards) and crosses(link, side) {
      shared.has(link.through) or is_marked_switchboard(link.through, cards)
    }
  }
}

pub spec fn crosses(link: Link, side: [Int]) -> Bool { side.has(link.a) != side.has(link.b) }

pub spec fn none_cross(pairs: [Pair], side: [Int]) -> Bool {
  every pair in pairs { side.has(pair.a) == side.has(pair.b) }
}

pub spec fn obeys(person: [Size], decided: Decisions) -> Bool {
  decided.same.all(pair => person.get(pair.a) == person.get(pair.b))
    and decided.different.all(pair => person.get(pair.a) != person.get(pair.b))
}

pub spec fn stay_apart(side: [Int], person: [Size]) -> Bool {
  every a in 0..person.size {
    every b in 0..person.size {
      if person[a] == person[b] { side.has(a) == side.has(b) }
    }
  }
}

pub spec fn names_agree_within(person: [Size], names: [Name?], same: [Pair]) -> Bool {
  person.size == names.size and every a in 0..names.size {
    every b in 0..names.size {
      if a != b and person[a] == person[b] and names[a] is some(one) and names[b] is some(other) {
        agree(one, other) or same.any(pair => person.get(pair.a) == person[a])
      }
    }
  }
}

// Follows each link in turn, unless that would give one person two names that disagree, or go
// against a `different`. The names that `same` brings together don't count, so it costs a card none
// of its other joins.
fn follow(links: [Link], names: [Name?], decided: Decisions) -> List<Size> {
  claim if succeeds {
    names_agree_within(result, names, decided.same) and obeys(result, decided)
  }

  claim every side: List<Int> {
    if succeeds and links.all(link => not crosses(link, side)) and none_cross(decided.same, side) {
      stay_apart(side, result)
    }
  }

  // This is why it's enough to compare two people's names in one direction.
  prove every one: Name {
    every other: Name { agree(one, one) and agree(one, other) == agree(other, one) }
  }

  var joins = Joins {
    people: UnionFind.new(),
    known_as: names.map(as_list),
    contacts: Grouping(names.size, decided),
  }

  // All of a detail's links lead to one card. Those that are kept from it may still fit each other.
  var kept_from = Map<(Size, Id), List<Size>>()
  for link in links {
    if joins.try_join(link.a, link.b) is not :kept_apart { continue }

    edit others = kept_from.get_or_insert((link.a, link.through), [])
    if not joins.try_each(others, link.b) { others.push(link.b) }
  }

  joins.contacts.labels()
}

// `people` has the program's own joins, and `contacts` has those and the office's. A person is
// numbered by their first card, where `known_as` keeps all of their names.
type Joins { people: UnionFind, known_as: List<List<Name>>, contacts: Grouping }

type Outcome = joined | names_differ | kept_apart

fn Joins.try_join(edit self, one: Size, other: Size) -> Outcome {
  (a, b) = (@people.find(one), @people.find(other))
  if a == b { return :joined }
  if not all_agree(@known_as[a], @known_as[b]) { return :names_differ }
  if not @contacts.try_join(one, other) { return :kept_apart }

  _ = @people.union(a, b)
  @known_as[min(a, b)] = union(@known_as[a], @known_as[b])
  :joined
}

// Joins a card to the first of the others that it can be, if any.
fn Joins.try_each(edit self, others: [Size], one: Size) -> Bool {
  for other in others {
    if @try_join(other, one) is :joined { return true }
  }

  false
}

fn as_list(spelling: Name?) -> List<Name> {
  if spelling is some(known) { [known] } else { [] }
}

fn all_agree(ours: [Name], theirs: [Name]) -> Bool {
  ours.all(one => theirs.all(other => agree(one, other)))
}

fn union(ours: [Name], theirs: [Name]) -> List<Name> {
  ours + theirs.filter(other => not ours.has(other))
}
