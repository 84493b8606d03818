// Finds the contacts that may be one person, for the office to decide on.
import ./contact { Contact }
import ./detail { Id, Kind, as_seen }
import ./name { Name, agree }
import ./name_groups
import ./namesakes { name_key }
import ./slots { Candidate }

// The strongest comes first.
pub table Reason | text: Str {
  own_detail     | "own detail"
  same_name      | "same name"
  similar_name   | "similar name"
}

// Two contacts, by position, and one thing that they have in common.
pub data Duplicate { contact: Size, other: Size, reason: Reason, value: Text }

// A contact's phone, email, address or organization. It's the same as another with its `key`.
// `is_own` says that it's enough for a match, whatever the names, if the other's is too.
data Holding { contact: Size, key: Text, value: Text, is_own: Bool = false }

// Each list has an item for each contact. `apart` has the pairs that can't match, both ways round.
type Search {
  name_keys: List<Text>,
  names: List<Name?>,
  apart: Set<(Size, Size)>,
  best: List<Duplicate?>,
}

// `marked` has the numbers that are marked as switchboards, and `decided` what the office says is
// shared. `apart` has the people that it says are different.
pub fn find(
  contacts: [Contact],
  marked: Set<Id>,
  decided: Set<Id>,
  apart: [(Size, Size)],
) -> List<Duplicate> {
  var search = Search {
    name_keys: contacts.map(person => name_key(person.heading.name)),
    names: contacts.map(person => person.shown_as),
    apart: by_position(apart, contacts),
    best: List.filled(contacts.size, none),
  }

  for kind in Kind.all { search.compare(details(contacts, kind, marked, decided)) }
  search.compare(organizations(contacts))
  search.best.filter_map(found => found)
}

fn by_position(people: [(Size, Size)], contacts: [Contact]) -> Set<(Size, Size)> {
  var positions = Map<Size, Size>(), pairs = Set<(Size, Size)>()
  for at, one in contacts { positions[one.person] = at }
  for (a, b) in people {
    pairs.extend([(positions[a], positions[b]), (positions[b], positions[a])])
  }

  pairs
}

fn details(contacts: [Contact], kind: Kind, marked: Set<Id>, decided: Set<Id>) -> List<Holding> {
  var all = List<Holding>()
  for at, person in contacts {
    for held in [person.slots(kind), person.overflow[..]] {
      for one in held {
        if one.detail.id.kind != kind or not one.detail.is_valid { continue }
        (key, value) = (one.detail.id.key, one.detail.value)
        all.push(Holding { contact: at, key, value, is_own: is_own(one, marked, decided) })
      }
    }
  }

  all
}

// Three spellings of one name can make a mobile look shared.
fn is_own(one: Candidate, marked: Set<Id>, decided: Set<Id>) -> Bool {
  if one.detail.id.kind is :address or decided.has(one.detail.id) { return false }
  one.detail.label is :mobile or not (one.is_shared or marked.has(one.detail.id))
}

fn organizations(contacts: [Contact]) -> List<Holding> {
  var all = List<Holding>(), firms = Set<Text>()
  for at, person in contacts {
    for one in person.organizations {
      key = one.key()
      if key == "" { continue }
      if one.role is :firm { firms.add(key) }
      all.push(Holding { contact: at, key, value: one.name })
    }
  }

  // A department in common says more than its firm alone, so it's found first.
  all.sort_by_int(one => Int(firms.has(one.key)))
  all
}

// The holdings have to be in their contacts' order.
fn Search.compare(edit self, all: [Holding]) {
  for _, holders in all.group_by(one => one.key[..]) {
    if holders.size == 1 { continue }

    owners = holders.filter(one => one.is_own).map(one => one.contact)
    namesakes = holders.map(one => one.contact).group_by(at => copy @name_keys[at])
    for one in holders {
      if one.is_own { @try_match(one, owners, :own_detail) }
      @try_match(one, namesakes[@name_keys[one.contact]], :same_name)
    }

    named = holders.filter(one => @names[one.contact] is not none)
    for group in name_groups.groups(named.filter_map(one => @names[one.contact])) {
      others = group.filed.map(at => named[at].contact)
      for at in group.seekers { @try_match(named[at], others, :similar_name) }
    }
  }
}

// Matches a contact with the first of the others that fits, unless it has as good a match already.
fn Search.try_match(edit self, one: Holding, others: [Size], reason: Reason) {
  for other in others {
    if other >= one.contact { return }
    if @best[one.contact] is some(had) and (Int(had.reason), had.other) <= (Int(reason), other) {
      return
    }

    if reason is :similar_name and not @names_agree(one.contact, other) { continue }
    if @apart.has((one.contact, other)) { continue }
    @best[one.contact] = Duplicate { contact: one.contact, other, reason, value: one.value }
    return
  }
}

fn Search.names_agree(self, a: Size, b: Size) -> Bool {
  @names[a] is some(one) and @names[b] is some(other) and agree(one, other)
}
