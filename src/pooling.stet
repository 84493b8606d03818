// The whole job, from the exports' bytes to the directory's contacts.
import text_search
import ./card { Card }
import ./contact { Contact }
import ./csv_cards
import ./damage { Damage }
import ./encoding
import ./joining
import ./phone { Country }
import ./sharing { Threshold }
import ./vcard

// The contents come first, so that what a file is called can't settle a tie between cards.
pub data Export { contents: List<u8>, file: Text }

Export is Ordered

pub data Settings { country: Country?, shared_at: Threshold }
pub data Directory { contacts: List<Contact>, card_count: Size, shared_count: Size }
pub data BadExport { file: Text, damage: Damage }

pub fn pool(take exports: List<Export>, settings: Settings) -> Directory {
  pool_in_order(in_fixed_order(exports), settings)
}

// Everything after this sees the same list, whatever order the files were given in.
fn in_fixed_order(take exports: List<Export>) -> List<Export> {
  claim result.strictly_sorted((a, b) => a < b)
  claim every export: Export { result.has(export) == (old exports).has(export) }

  exports.sort()
  exports.dedup()  // A file may be named twice, as by overlapping patterns.
  exports
}

fn pool_in_order(exports: [Export], settings: Settings) -> Directory {
  combine(exports.flat_map(export => read_export(export, settings.country)), settings.shared_at)
}

pub proof fn order_changes_nothing(one: List<Export>, other: List<Export>, settings: Settings) {
  require is_permutation(one, other)

  claim if pool(one, settings) returns directory { identical(pool(other, settings), directory) }

  if in_fixed_order(one) returns first and in_fixed_order(other) returns second {
    same_members_sorted(first, second, (a, b) => a < b)
  }
}

fn read_export(export: Export, country: Country?) -> List<Card> {
  read_cards(export, country) catch damage { fail BadExport { file: export.file, damage } }
}

fn read_cards(export: Export, country: Country?) -> List<Card> {
  bytes = encoding.without_byte_order_mark(export.contents)
    else fail Damage { line: 1, reason: :bad_encoding }
  if is_vcard(bytes) { return vcard.read_cards(export.file, bytes, country) }
  csv_cards.read_cards(export.file, encoding.guess(bytes), country)
}

// An empty address book is exported as an empty file.
fn is_vcard(bytes: [u8]) -> Bool {
  start = bytes.trim_start().first_items(6)
  start.is_empty() or start.equals_no_case_ascii("begin:")
}

fn combine(cards: [Card], shared_at: Threshold) -> Directory {
  // Every phone, email and address is in some contact's slots or overflow.
  claim every one in cards {
    every listed in one.details { result.contacts.any(person => person.keeps(listed.id)) }
  }

  joined = joining.join(cards, shared_at)
  var contacts = List<Contact>()
  for own in cards_by_person(cards, joined.person) { contacts.push(Contact(own, joined.shared)) }
  contacts.sort_by(person => (person.heading.name == "", text_search.fold(person.heading.name)))
  Directory { contacts, card_count: cards.size, shared_count: joined.shared.size }
}

fn cards_by_person(cards: [Card], person: [Size]) -> List<List<Card>> {
  claim every one in cards { result.any(own => own.has(one)) }

  var groups = Map<Size, List<Card>>()
  for at, one in cards { groups.get_or_insert(person[at], []).push(one) }
  groups.values()
}
