// Makes the directory's contacts from the cards, and states the rules that they all keep.
import text_search
import ./card { Card }
import ./contact { Contact }
import ./decisions { Decisions, Pair }
import ./detail { Id }
import ./duplicates { Duplicate }
import ./joining
import ./name { Name, agree }
import ./namesakes { are_namesakes, have_one_place }
import ./people
import ./sharing { Threshold, is_marked_switchboard, is_shared, uses }

pub type Directory {
  pub readonly contacts: List<Contact>,
  pub readonly duplicates: List<Duplicate>,
  pub readonly card_count: Size,
  pub readonly shared_count: Size,
  pub readonly cards: ProofOnly<List<Card>>,  // all that were read
  pub readonly shared_at: ProofOnly<Threshold>,
  pub readonly decided: ProofOnly<Decisions>,
  pub readonly join_namesakes: ProofOnly<Bool>,
}
  // Each card went into exactly one contact, and no contact was made from anything else.
  claim every one: Card {
    @contacts.sum(person => person.cards.count_of(one)) == @cards.count_of(one)
  }
  claim every one in @cards { @contacts.any(person => person.cards.has(one)) }
  claim every person in @contacts { person.cards.size > 0 }

  // A switchboard or a team mailbox is never enough to join two people. Split the cards into two
  // sides in any way. If those are all that the sides have in common, and no `same` crosses them,
  // no contact has cards of both. Namesakes count only if they were asked for, and then only at one
  // organization or address.
  claim every side: List<Card> {
    if have_only_switchboards(side, @cards, @shared_at, @decided.shared)
        and splits_no_pair(side, @cards, @decided.same)
        and (not @join_namesakes or splits_no_namesakes(side, @cards)) {
      every person in @contacts { is_on_one_side(person.cards, side) }
    }
  }

  // Only `same` puts people with different names in one contact.
  claim every person in @contacts {
    have_agreeing_names(person.cards)
      or @decided.same.any(pair => has_both(person.cards, pair, @cards))
  }

  // Every decision about two cards is obeyed.
  claim @decided.are_about(@cards)
  claim every pair in @decided.same {
    @contacts.any(person => has_both(person.cards, pair, @cards))
  }

  claim every pair in @decided.different {
    not @contacts.any(person => has_both(person.cards, pair, @cards))
  }

pub fn Directory.new(
  cards: [Card],
  shared_at: Threshold,
  decided: Decisions,
  join_namesakes: Bool,
) -> Directory {
  proved require decided.are_about(cards)

  claim if succeeds {
    identical(result.cards, cards)
      and result.shared_at == shared_at
      and identical(result.decided, decided)
      and result.join_namesakes == join_namesakes
  }

  // Cards that were joined are in one contact.
  claim if succeeds and joining.join(cards, shared_at, decided, join_namesakes) returns joined {
    every a in 0..cards.size {
      every b in 0..cards.size {
        if joined.person[a] == joined.person[b] {
          result.contacts.any(person => person.cards.has(cards[a]) and person.cards.has(cards[b]))
        }
      }
    }
  }

  // No other cards are.
  claim if succeeds and joining.join(cards, shared_at, decided, join_namesakes) returns joined {
    every person in result.contacts {
      any number: Size { have_number(person.cards, number, cards, joined.person) }
    }
  }

  // Every phone, email and address is in some contact's slots or overflow.
  claim every one in cards {
    every listed in one.details {
      if succeeds { result.contacts.any(person => person.keeps(listed.id)) }
    }
  }

  joined = joining.join(cards, shared_at, decided, join_namesakes)
  shared = sharing.still_shared(joined.shared, decided.shared, cards, joined.person)
  contacts = sorted_contacts(cards, joined.person, shared)
  proof switchboards_join_nobody(contacts, cards, shared_at, decided, join_namesakes)
  proof only_same_mixes_names(contacts, cards, joined.person, decided)

  Directory {
    duplicates: likely_duplicates(contacts, cards, joined.person, decided),
    contacts,
    card_count: cards.size,
    shared_count: shared.size,
    cards: proof_only(cards),
    shared_at: proof_only(shared_at),
    decided: proof_only(decided),
    join_namesakes: proof_only(join_namesakes),
  }
}

// Makes a contact of each number's cards. `person` has a number for each card.
fn sorted_contacts(cards: [Card], person: [Size], shared: Set<Id>) -> List<Contact> {
  require person.size == cards.size

  claim every one: Card {
    result.sum(made => made.cards.count_of(one)) == cards.count_of(one)
  }

  claim are_grouped(result, cards, person)

  groups = cards_by_person(cards, person)
  var contacts = List<Contact>()
  for at, group in groups {
    invariant contacts.size == at and every done in 0..at {
      contacts[done].cards == groups[done].value and contacts[done].person == groups[done].key
    }

    invariant every one: Card {
      contacts.sum(made => made.cards.count_of(one))
        == groups[..at].sum(each => each.value.count_of(one))
    }

    contacts.push(Contact(group.value, shared, group.key))
  }

  contacts.sort_by(made => (made.heading.name == "", text_search.fold(made.heading.name)))

  // Sorting loses no group's contact.
  prove every group in groups { contacts.any(made => made.person == group.key) }
  contacts
}

fn cards_by_person(cards: [Card], person: [Size]) -> List<MapEntry<Size, List<Card>>> {
  require person.size == cards.size

  claim every one: Card {
    result.sum(group => group.value.count_of(one)) == cards.count_of(one)
  }

  claim every group in result { is_group(group.value, group.key, cards, person) }
  claim every number in person { result.any(group => group.key == number) }

  var groups = Map<Size, List<Card>>()
  for at, one in cards {
    invariant every number, own in groups {
      own.size > 0 and have_number(own, number, cards, person)
    }

    invariant every done in 0..at {
      groups.get(person[done]) is some(own) and own.has(cards[done])
    }

    invariant every each: Card {
      groups.values().sum(own => own.count_of(each)) == cards[..at].count_of(each)
    }

    groups.get_or_insert(person[at], []).push(one)
  }

  groups.entry_list()
}

fn likely_duplicates(
  contacts: [Contact],
  cards: [Card],
  person: [Size],
  decided: Decisions,
) -> List<Duplicate> {
  apart = decided.different.map(pair => (person[pair.a], person[pair.b]))
  duplicates.find(contacts, sharing.marked_switchboards(cards), decided.shared, apart)
}

// Joining's claims are about the cards' positions. These two lemmas carry them over to contacts.

proof fn switchboards_join_nobody(
  contacts: [Contact],
  cards: [Card],
  shared_at: Threshold,
  decided: Decisions,
  join_namesakes: Bool,
) {
  require decided.are_within(cards.size)
  require joining.join(cards, shared_at, decided, join_namesakes) returns joined
    and are_grouped(contacts, cards, joined.person)

  claim every side: List<Card> {
    if have_only_switchboards(side, cards, shared_at, decided.shared)
        and splits_no_pair(side, cards, decided.same)
        and (not join_namesakes or splits_no_namesakes(side, cards)) {
      every made in contacts { is_on_one_side(made.cards, side) }
    }
  } by {
    spec joined = joining.join(cards, shared_at, decided, join_namesakes)
    spec positions = range_list(0, cards.size).filter(at => side.has(cards[at]))
    prove every at in 0..cards.size { positions.has(at) == side.has(cards[at]) }
    prove sharing.have_only_shared_details(positions, cards, joined.shared)
    prove not join_namesakes or namesakes.splits_no_namesakes(positions, cards)
    prove people.stay_apart(positions, joined.person)
  }
}

proof fn only_same_mixes_names(
  contacts: [Contact],
  cards: [Card],
  person: [Size],
  decided: Decisions,
) {
  require are_grouped(contacts, cards, person) and decided.are_within(cards.size)
  require people.obeys(person, decided)
  require people.names_agree_within(person, cards.map(one => one.who()), decided.same)

  claim every made in contacts {
    have_agreeing_names(made.cards) or decided.same.any(pair => has_both(made.cards, pair, cards))
  }

  prove every one: Name { agree(one, one) } by { name.agreement_is_mutual(one, one) }
}

// Each number has a contact, and each contact has its own number's cards.
spec fn are_grouped(contacts: [Contact], cards: [Card], person: [Size]) -> Bool {
  person.size == cards.size
    and contacts.all(made => is_group(made.cards, made.person, cards, person))
    and person.all(number => contacts.any(made => made.person == number))
}

// These are the cards with this number, and there's at least one.
spec fn is_group(own: [Card], number: Int, cards: [Card], person: [Size]) -> Bool {
  own.size > 0 and have_number(own, number, cards, person) and every at in 0..cards.size {
    if person.get(at) == number { own.has(cards[at]) }
  }
}

spec fn have_number(own: [Card], number: Int, cards: [Card], person: [Size]) -> Bool {
  every one in own {
    any at in 0..cards.size { cards[at] == one and person.get(at) == number }
  }
}

spec fn has_both(own: [Card], pair: Pair, cards: [Card]) -> Bool {
  pair.a < cards.size and pair.b < cards.size and own.has(cards[pair.a]) and own.has(cards[pair.b])
}

spec fn splits_no_pair(side: [Card], cards: [Card], pairs: [Pair]) -> Bool {
  every pair in pairs {
    pair.a < cards.size
      and pair.b < cards.size
      and side.has(cards[pair.a]) == side.has(cards[pair.b])
  }
}

spec fn splits_no_namesakes(side: [Card], cards: [Card]) -> Bool {
  every one in cards {
    every other in cards {
      if are_namesakes(one, other) and have_one_place(one, other) {
        side.has(one) == side.has(other)
      }
    }
  }
}

spec fn have_only_switchboards(
  side: [Card],
  cards: [Card],
  shared_at: Int,
  decided: Set<Id>,
) -> Bool {
  every id: Id {
    if cards.any(one => side.has(one) and uses(one, id))
        and cards.any(other => not side.has(other) and uses(other, id)) {
      is_shared(id, cards, shared_at, decided) or is_marked_switchboard(id, cards)
    }
  }
}

spec fn is_on_one_side(own: [Card], side: [Card]) -> Bool {
  every one in own {
    every other in own { side.has(one) == side.has(other) }
  }
}

spec fn have_agreeing_names(own: [Card]) -> Bool {
  every one in own {
    every other in own {
      if one.who() is some(a) and other.who() is some(b) { agree(a, b) }
    }
  }
}
