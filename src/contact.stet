// Merges one person's cards into their entry in the directory.
import unicode
import ./card { Card, Extra, Source, newest_first }
import ./detail { Id, Kind }
import ./name { Name }
import ./organization { Organization, firms_last }
import ./slots { Candidate, candidates, fill, has_the_best, holds, is_listed }

pub type Contact {
  pub readonly person: Size,  // the number that joining gave its cards
  pub readonly heading: Heading,
  pub readonly shown_as: Name?,  // the heading's name, as the card that it cites reads it
  pub readonly source: Source,
  pub readonly phones: List<Candidate>,
  pub readonly emails: List<Candidate>,
  pub readonly addresses: List<Candidate>,
  pub readonly overflow: List<Candidate>,
  pub readonly organizations: List<Organization>,  // all of its cards'
  pub readonly notes: List<Text>,
  pub readonly extras: Map<Extra, List<Source>>,
  pub readonly attachments: Map<Text, List<Source>>,
  pub readonly cards: ProofOnly<List<Card>>,  // the ones that it was made from
}
  claim @phones.size <= 3 and @emails.size <= 2 and @addresses.size <= 1

  // Nothing usable overflows while a slot is free, or holds something that it outranks.
  claim has_the_best(@phones, :phone, 3, @overflow)
  claim has_the_best(@emails, :email, 2, @overflow)
  claim has_the_best(@addresses, :address, 1, @overflow)

  // It has every phone, email and address on its own cards, and nobody else's.
  claim every one in @cards {
    every listed in one.details { @keeps(listed.id) }
  }
  claim every kept in @phones + @emails + @addresses + @overflow { is_listed(kept.detail, @cards) }

  // It goes by the name on one of them, which it cites.
  claim @cards.any(one => one.name == @heading.name and one.source == @source)

pub data Heading { name: Text, organization: Text, job_title: Text }

pub spec fn Contact.keeps(self, id: Id) -> Bool {
  holds(@phones, id) or holds(@emails, id) or holds(@addresses, id) or holds(@overflow, id)
}

pub fn Contact.new(cards: [Card], shared: Set<Id>, person: Size = 0) -> Contact {
  claim result.cards == cards and result.person == person

  all = candidates(cards, shared)
  (phones, emails, addresses) = (fill(all, :phone), fill(all, :email), fill(all, :address))
  spec pushed = phones.overflow + emails.overflow + addresses.overflow
  prove every one in all {
    phones.slots.has(one) or emails.slots.has(one) or addresses.slots.has(one) or pushed.has(one)
  }

  prove every one in phones.slots + emails.slots + addresses.slots + pushed { all.has(one) }

  by_age = cards.sorted_by(one => newest_first(one.revised))
  heading = choose_heading(by_age)
  bearer = by_age.first_where(one => one.name == heading.name) else panic("a card has its name")
  Contact {
    person,
    heading,
    shown_as: bearer.shown_as(),
    source: bearer.source,
    phones: phones.slots,
    emails: emails.slots,
    addresses: addresses.slots,
    overflow: phones.overflow + emails.overflow + addresses.overflow,
    organizations: organizations_of(by_age, heading),
    notes: Set.of(by_age.flat_map(one => one.notes)).keys(),
    extras: with_sources(by_age, one => displaced(one, heading) + one.extras),
    attachments: with_sources(by_age, one => one.attachments),
    cards: proof_only(cards),
  }
}

pub fn Contact.slots(self, kind: Kind) -> [Candidate] {
  match kind {
    :phone => @phones
    :email => @emails
    :address => @addresses
  }
}

// Takes the fullest name, the newest organization, and the newest job title held there.
fn choose_heading(by_age: [Card]) -> Heading {
  fullest = by_age.min_by(one => (one.name == "", (one.shown_as() else Name {}).fullest_first()))
  employer = by_age.first_where(one => one.organization() != "")?.organization() else ""
  titled =
    by_age.first_where(one => one.job_title != "" and not differs(one.organization(), employer))
  Heading {
    name: fullest?.name else "",
    organization: employer,
    job_title: titled?.job_title else "",
  }
}

// The heading's comes first, so that the list cites it as the directory writes it.
fn organizations_of(by_age: [Card], chosen: Heading) -> List<Organization> {
  var all = Set<Organization>()
  if chosen.organization != "" {
    all.add(Organization { name: chosen.organization, role: :heading })
  }

  for one in by_age { all.extend(one.organizations) }
  firms_last(all.keys())
}

// Returns the parts of a card's heading that lost to another card's.
fn displaced(one: Card, chosen: Heading) -> List<Extra> {
  var extras = List<Extra>()
  if differs(one.name, chosen.name) { extras.push(Extra { field: "Name", value: one.name }) }
  if differs(one.organization(), chosen.organization) {
    extras.push(Extra { field: "Organization", value: one.organization() })
  }

  if differs(one.job_title, chosen.job_title) {
    extras.push(Extra { field: "Job title", value: one.job_title })
  }

  extras
}

fn differs(written: Str, chosen: Str) -> Bool {
  written != "" and unicode.name_key(written) != unicode.name_key(chosen)
}

// Returns each distinct item, with the cards that have it.
fn with_sources<T: Key + Copy>(cards: [Card], items: fn(Card) -> List<T>) -> Map<T, List<Source>> {
  var sources = Map<T, List<Source>>()
  for one in cards {
    for item in items(one) { sources.get_or_insert(item, []).push(one.source) }
  }

  sources
}
