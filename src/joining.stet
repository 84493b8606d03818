// Decides which cards are one person. The first pass is here, and joins cards by their own phones
// and emails. With --join-namesakes, a second follows in namesakes.stet.
import ./card { Card }
import ./decisions { Decisions, none_cross }
import ./detail { Id }
import ./name { Name }
import ./namesakes { mixes_no_names, splits_no_namesakes }
import ./people { People, names_agree_within, obeys, stay_apart }
import ./sharing { Link, Threshold, crosses, have_only_shared_details, is_shared }

// `person` has a number for each card, which is the same for cards that were joined.
pub data Joined { person: List<Size>, shared: Set<Id> }

pub fn join(
  cards: [Card],
  shared_at: Threshold,
  decided: Decisions = Decisions {},
  join_namesakes: Bool = false,
) -> Joined {
  proved require decided.are_within(cards.size)

  claim if decided.different.is_empty() { succeeds }
  claim if succeeds {
    result.person.size == cards.size and obeys(result.person, decided)
  }

  // Split the cards into two sides in any way. If the sides have no valid phone or email in common
  // but shared ones and marked switchboards, and no `same`, then no person has cards on both. With
  // `join_namesakes`, they also mustn't have namesakes at one organization or address.
  claim every side: List<Int> {
    if succeeds
        and have_only_shared_details(side, cards, result.shared)
        and none_cross(decided.same, side)
        and (not join_namesakes or splits_no_namesakes(side, cards)) {
      stay_apart(side, result.person)
    }
  }

  // Whatever enough different names use is shared, and so is what the office says is.
  claim every id: Id {
    if succeeds and is_shared(id, cards, shared_at, decided.shared) { result.shared.has(id) }
  }

  // People with different names are joined only by `same`, even through other cards.
  claim if succeeds {
    names_agree_within(result.person, cards.map(one => one.who()), decided.same)
  }

  // The option only adds to the joins that are made without it.
  claim succeeds == (by_details(cards, shared_at, decided) succeeds)
  claim if succeeds {
    first = by_details(cards, shared_at, decided).people.contacts.labels()
    stay_together(first, result.person) and (join_namesakes or result.person == first)
  }

  // Nor does it bring different names together, whatever is decided.
  claim if succeeds {
    first = by_details(cards, shared_at, decided).people.contacts.labels()
    mixes_no_names(first, result.person, cards.map(one => one.who()))
  }

  var found = by_details(cards, shared_at, decided)
  if join_namesakes {
    found.people = namesakes.join(take found.people, cards, found.names, found.shared)
  }

  Joined { person: found.people.labels(), shared: found.shared }
}

data ByDetails { people: People, names: List<Name?>, shared: Set<Id> }

fn by_details(cards: [Card], shared_at: Threshold, decided: Decisions) -> ByDetails {
  proved require decided.are_within(cards.size)

  names = cards.map(one => one.who())
  found = sharing.survey(cards, names, shared_at, decided.shared)

  // A card that could be either of two people goes by its email, which is the better evidence.
  links = found.links.sorted_by(link => (link.through.kind is not :email, link.through.key[..]))
  ByDetails { people: follow(links, names, decided), names, shared: found.shared }
}

// Cards that are joined without the option still are with it.
pub proof fn namesakes_part_nobody(cards: [Card], shared_at: Threshold, decided: Decisions) {
  require decided.are_within(cards.size)

  claim if join(cards, shared_at, decided, false) returns without {
    if join(cards, shared_at, decided, true) returns with_option {
      stay_together(without.person, with_option.person)
    }
  }
}

pub spec fn stay_together(before: [Size], after: [Size]) -> Bool {
  before.size == after.size and every a in 0..before.size {
    every b in 0..before.size {
      if before[a] == before[b] { after[a] == after[b] }
    }
  }
}

// Follows each link in turn, unless that would give one person two names that disagree, or go
// against a `different`. The names that `same` brings together don't count, so it costs a card none
// of its other joins.
fn follow(links: [Link], names: [Name?], decided: Decisions) -> People {
  proved require decided.are_within(names.size)

  claim if decided.different.is_empty() { succeeds }
  claim if succeeds { result.names == names and result.contacts.decided == decided }

  claim every side: List<Int> {
    if succeeds and links.all(link => not crosses(link, side)) and none_cross(decided.same, side) {
      result.contacts.keeps_to(side)
    }
  }

  var people = People(names, decided)

  // All of a detail's links lead to one card. Those that a `different` keeps from it may still fit
  // each other.
  var kept_from = Map<(Size, Id), List<Size>>()
  for link in links {
    invariant every side: List<Int> {
      if links.all(each => not crosses(each, side)) and none_cross(decided.same, side) {
        people.contacts.keeps_to(side) and every key, others in kept_from {
          every other in others { side.has(other) == side.has(key.0) }
        }
      }
    }

    if not people.names_agree(link.a, link.b) { continue }
    if people.join(link.a, link.b) { continue }

    edit others = kept_from.get_or_insert((link.a, link.through), [])
    if not join_first_that_fits(edit people, others, link.b) { others.push(link.b) }
  }

  people
}

fn join_first_that_fits(edit people: People, others: [Size], one: Size) -> Bool {
  claim people.only_joins(old people, others + [one])

  for other in others {
    if people.names_agree(other, one) and people.join(other, one) { return true }
  }

  false
}
