// The whole job, from the exports' bytes to the directory's contacts.
import text_search
import ./card { Card }
import ./contact { Contact }
import ./csv_cards
import ./damage { Damage }
import ./decision_rows { Row }
import ./decisions { Decisions, Pair }
import ./detail { Id }
import ./duplicates { Duplicate }
import ./encoding
import ./joining
import ./name { Name, agree }
import ./namesakes { are_namesakes, have_one_place }
import ./people
import ./phone { Country }
import ./sharing { Threshold, is_marked_switchboard, is_shared, uses }
import ./vcard

// The contents come first, so that what a file is called can't settle a tie between cards.
pub data Export { contents: List<u8>, file: Text }

Export is Ordered

pub data Settings { country: Country?, shared_at: Threshold, join_namesakes: Bool = false }
pub data BadExport { file: Text, damage: Damage }

pub type Directory {
  pub readonly contacts: List<Contact>,
  pub readonly duplicates: List<Duplicate>,
  pub readonly card_count: Size,
  pub readonly shared_count: Size,
  pub readonly cards: ProofOnly<List<Card>>,  // all that were read
  pub readonly shared_at: ProofOnly<Threshold>,
  pub readonly decided: ProofOnly<Decisions>,
  pub readonly join_namesakes: ProofOnly<Bool>,
}
  // Each card went into exactly one contact, and no contact was made from anything else.
  claim every one: Card {
    @contacts.sum(person => person.cards.count_of(one)) == @cards.count_of(one)
  }
  claim every one in @cards { @contacts.any(person => person.cards.has(one)) }
  claim every person in @contacts { person.cards.size > 0 }

  // A switchboard or a team mailbox is never enough to join two people. Split the cards into two
  // sides in any way. If those are all that the sides have in common, and no `same` crosses them,
  // no contact has cards of both. Namesakes count only if they were asked for, and then only at one
  // organization or address.
  claim every side: List<Card> {
    if have_only_switchboards(side, @cards, @shared_at, @decided.shared)
        and splits_no_pair(side, @cards, @decided.same)
        and (not @join_namesakes or splits_no_namesakes(side, @cards)) {
      every person in @contacts { is_on_one_side(person.cards, side) }
    }
  }

  // Only `same` puts people with different names in one contact.
  claim every person in @contacts {
    have_agreeing_names(person.cards)
      or @decided.same.any(pair => has_both(person.cards, pair, @cards))
  }

  // Every decision about two cards is obeyed.
  claim @decided.are_about(@cards)
  claim every pair in @decided.same {
    @contacts.any(person => has_both(person.cards, pair, @cards))
  }

  claim every pair in @decided.different {
    not @contacts.any(person => has_both(person.cards, pair, @cards))
  }

spec fn has_both(own: [Card], pair: Pair, cards: [Card]) -> Bool {
  pair.a < cards.size and pair.b < cards.size and own.has(cards[pair.a]) and own.has(cards[pair.b])
}

spec fn splits_no_pair(side: [Card], cards: [Card], pairs: [Pair]) -> Bool {
  every pair in pairs {
    pair.a < cards.size
      and pair.b < cards.size
      and side.has(cards[pair.a]) == side.has(cards[pair.b])
  }
}

spec fn splits_no_namesakes(side: [Card], cards: [Card]) -> Bool {
  every one in cards {
    every other in cards {
      if are_namesakes(one, other) and have_one_place(one, other) {
        side.has(one) == side.has(other)
      }
    }
  }
}

spec fn have_only_switchboards(
  side: [Card],
  cards: [Card],
  shared_at: Int,
  decided: Set<Id>,
) -> Bool {
  every id: Id {
    if cards.any(one => side.has(one) and uses(one, id))
        and cards.any(other => not side.has(other) and uses(other, id)) {
      is_shared(id, cards, shared_at, decided) or is_marked_switchboard(id, cards)
    }
  }
}

spec fn is_on_one_side(own: [Card], side: [Card]) -> Bool {
  every one in own {
    every other in own { side.has(one) == side.has(other) }
  }
}

spec fn have_agreeing_names(own: [Card]) -> Bool {
  every one in own {
    every other in own {
      if one.who() is some(a) and other.who() is some(b) { agree(a, b) }
    }
  }
}

pub fn pool(
  take exports: List<Export>,
  settings: Settings,
  decision_files: [Export] = [],
) -> Directory {
  claim if succeeds { result.shared_at == settings.shared_at }
  claim if succeeds { result.join_namesakes == settings.join_namesakes }

  // The directory is made from all the cards of all the exports, and no others. Of those with the
  // same bytes, it reads only the one whose name sorts first.
  claim if succeeds {
    are_read_from(
      result.cards,
      (old exports).filter(export => is_first_copy(export, old exports)),
      settings.country,
    )
  }

  // Everything after this sees the same list, whatever order the files were given in.
  exports.sort()
  books = cited_names(exports)
  distinct = without_copies(exports)
  prove every export: Export {
    distinct.has(export) == ((old exports).has(export) and is_first_copy(export, old exports))
  }

  pool_in_order(distinct, books, settings, decision_files)
}

// Gives each file the name of its first copy.
fn cited_names(sorted: [Export]) -> Map<Text, Text> {
  var books = Map<Text, Text>()
  for copies in sorted.chunks_by(export => export.contents[..]) {
    for export in copies { books[export.file] = copies[0].file }
  }

  books
}

fn without_copies(take exports: List<Export>) -> List<Export> {
  proved require exports.is_sorted()

  claim result.strictly_sorted((a, b) => a < b)
  claim every export: Export {
    result.has(export) == ((old exports).has(export) and is_first_copy(export, old exports))
  }

  // The first of each run of copies has the name that sorts first.
  prove every a in 0..exports.size {
    every b in a..exports.size {
      exports[a].contents <= exports[b].contents
        and (exports[a].contents != exports[b].contents or exports[a].file <= exports[b].file)
    }
  }

  exports.dedup_by(export => export.contents)
  prove every export in exports { (old exports).has(export) }
  prove every export in exports { is_first_copy(export, old exports) }
  exports
}

spec fn is_first_copy(export: Export, exports: [Export]) -> Bool {
  every other in exports {
    if other.contents == export.contents { export.file <= other.file }
  }
}

fn pool_in_order(
  exports: [Export],
  books: Map<Text, Text>,
  settings: Settings,
  decision_files: [Export],
) -> Directory {
  claim if succeeds { result.shared_at == settings.shared_at }
  claim if succeeds { result.join_namesakes == settings.join_namesakes }
  claim if succeeds { are_read_from(result.cards, exports, settings.country) }

  cards = exports.flat_map(export => read_export(export, settings.country))
  prove are_read_from(cards, exports, settings.country)

  rows = decision_files.flat_map(sheet => read_decisions(sheet))
  decided = decisions.resolve(rows, cards, books, settings.country)
  combine(cards, settings.shared_at, decided, settings.join_namesakes)
}

spec fn are_read_from(cards: [Card], exports: [Export], country: Country?) -> Bool {
  exports.all(export => read_export(export, country) returns own and own.all(one => cards.has(one)))
    and cards.all(
      one => exports.any(export => read_export(export, country) returns own and own.has(one))
    )
}

pub proof fn order_changes_nothing(
  one: List<Export>,
  other: List<Export>,
  settings: Settings,
  decision_files: [Export],
) {
  require is_permutation(one, other)

  claim if pool(one, settings, decision_files) returns directory {
    identical(pool(other, settings, decision_files), directory)
  }

  permutation_sorted(one.sorted(), other.sorted(), (a, b) => a < b)
}

fn read_export(export: Export, country: Country?) -> List<Card> {
  read_cards(export, country) catch damage { fail BadExport { file: export.file, damage } }
}

fn read_decisions(sheet: Export) -> List<Row> {
  decision_rows.read_rows(sheet.file, sheet.contents) catch damage {
    fail BadExport { file: sheet.file, damage }
  }
}

fn read_cards(export: Export, country: Country?) -> List<Card> {
  bytes = encoding.without_byte_order_mark(export.contents)
    else fail Damage { line: 1, reason: :bad_encoding }
  if is_vcard(bytes) {
    is_marked = encoding.has_byte_order_mark(export.contents)
    return vcard.read_cards(export.file, bytes, country, is_marked)
  }

  csv_cards.read_cards(export.file, encoding.sheet_text(export.contents), country)
}

// An empty address book is exported as an empty file.
fn is_vcard(bytes: [u8]) -> Bool {
  start = bytes.trim_start().first_items(6)
  start.is_empty() or start.equals_no_case_ascii("begin:")
}

fn combine(
  cards: [Card],
  shared_at: Threshold,
  decided: Decisions,
  join_namesakes: Bool,
) -> Directory {
  proved require decided.are_about(cards)

  claim if succeeds {
    identical(result.cards, cards)
      and result.shared_at == shared_at
      and identical(result.decided, decided)
      and result.join_namesakes == join_namesakes
  }

  // Cards that were joined are in one contact.
  claim if succeeds and joining.join(cards, shared_at, decided, join_namesakes) returns joined {
    every a in 0..cards.size {
      every b in 0..cards.size {
        if joined.person[a] == joined.person[b] {
          result.contacts.any(person => person.cards.has(cards[a]) and person.cards.has(cards[b]))
        }
      }
    }
  }

  // No other cards are.
  claim if succeeds and joining.join(cards, shared_at, decided, join_namesakes) returns joined {
    every person in result.contacts {
      any number: Size { have_number(person.cards, number, cards, joined.person) }
    }
  }

  // Every phone, email and address is in some contact's slots or overflow.
  claim every one in cards {
    every listed in one.details {
      if succeeds { result.contacts.any(person => person.keeps(listed.id)) }
    }
  }

  joined = joining.join(cards, shared_at, decided, join_namesakes)
  groups = cards_by_person(cards, joined.person)
  prove every side: List<Card> {
    if have_only_switchboards(side, cards, shared_at, decided.shared)
        and splits_no_pair(side, cards, decided.same)
        and (not join_namesakes or splits_no_namesakes(side, cards)) {
      every own in groups { is_on_one_side(own, side) }
    }
  } by {
    spec positions = range_list(0, cards.size).filter(at => side.has(cards[at]))
    prove every at in 0..cards.size { positions.has(at) == side.has(cards[at]) }
    prove sharing.have_only_shared_details(positions, cards, joined.shared)
    prove not join_namesakes or namesakes.splits_no_namesakes(positions, cards)
    prove people.stay_apart(positions, joined.person)
  }

  prove every one: Name { agree(one, one) } by { name.agreement_is_mutual(one, one) }
  prove every own in groups {
    have_agreeing_names(own) or decided.same.any(pair => has_both(own, pair, cards))
  }

  shared = sharing.still_shared(joined.shared, decided.shared, cards, joined.person)
  numbers = Set.of(joined.person).keys()  // These are in the groups' order.
  var contacts = List<Contact>()
  for at, own in groups {
    invariant contacts.size == at and every done in 0..at { contacts[done].cards == groups[done] }
    invariant every one: Card {
      contacts.sum(person => person.cards.count_of(one))
        == groups[..at].sum(each => each.count_of(one))
    }

    contacts.push(Contact(own, shared, numbers[at]))
  }

  contacts.sort_by(person => (person.heading.name == "", text_search.fold(person.heading.name)))

  // Sorting loses no group's contact.
  prove every own in groups { contacts.any(person => person.cards == own) }

  apart = decided.different.map(pair => (joined.person[pair.a], joined.person[pair.b]))
  likely = duplicates.find(contacts, sharing.marked_switchboards(cards), decided.shared, apart)
  Directory {
    contacts,
    duplicates: likely,
    card_count: cards.size,
    shared_count: shared.size,
    cards: proof_only(cards),
    shared_at: proof_only(shared_at),
    decided: proof_only(decided),
    join_namesakes: proof_only(join_namesakes),
  }
}

fn cards_by_person(cards: [Card], person: [Size]) -> List<List<Card>> {
  require person.size == cards.size

  claim every one in cards { result.any(own => own.has(one)) }
  claim every one: Card { result.sum(own => own.count_of(one)) == cards.count_of(one) }
  claim every own in result {
    own.size > 0 and any number: Size { is_group(own, number, cards, person) }
  }

  claim every a in 0..cards.size {
    every b in 0..cards.size {
      if person[a] == person[b] { result.any(own => own.has(cards[a]) and own.has(cards[b])) }
    }
  }

  var groups = Map<Size, List<Card>>()
  for at, one in cards {
    invariant every number, own in groups {
      own.size > 0 and have_number(own, number, cards, person)
    }

    invariant every done in 0..at {
      groups.get(person[done]) is some(own) and own.has(cards[done])
    }

    invariant every each: Card {
      groups.values().sum(own => own.count_of(each)) == cards[..at].count_of(each)
    }

    groups.get_or_insert(person[at], []).push(one)
  }

  groups.values()
}

// These are the cards with this number.
spec fn is_group(own: [Card], number: Int, cards: [Card], person: [Size]) -> Bool {
  have_number(own, number, cards, person) and every at in 0..cards.size {
    if person.get(at) == number { own.has(cards[at]) }
  }
}

spec fn have_number(own: [Card], number: Int, cards: [Card], person: [Size]) -> Bool {
  every one in own {
    any at in 0..cards.size { cards[at] == one and person.get(at) == number }
  }
}
