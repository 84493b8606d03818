// Tells personal phones and emails from switchboards and team mailboxes, by how many different
// names use them and how they're listed, and finds the pairs of cards that the personal ones link.
import ./card { Card }
import ./detail { Id }
import ./name { Name, agree }

// The number of different names that makes a phone or an email shared.
pub type Threshold = Int where it >= 2

// Two cards, by position, and the personal detail that they have in common.
pub data Link { a: Size, b: Size, through: Id }

pub data Survey { shared: Set<Id>, links: List<Link> }

// `names` has the name of each card, and `decided` what's shared however few names use it.
pub fn survey(cards: [Card], names: [Name?], shared_at: Threshold, decided: Set<Id>) -> Survey {
  require names.size == cards.size
  proved require every at in 0..cards.size { names[at] == cards[at].who() }

  claim every link in result.links {
    joins_users(link, cards) and not result.shared.has(link.through)
  }

  claim every link in result.links { not is_marked_switchboard(link.through, cards) }

  // No switchboard or team mailbox is missed.
  claim every id: Id {
    if is_shared(id, cards, shared_at, decided) { result.shared.has(id) }
  }

  usage = users_by_detail(cards)
  marked = marked_switchboards(cards)
  var shared = Set<Id>(), links = List<Link>()
  for id, users in usage {
    invariant every link in links {
      joins_users(link, cards) and not shared.has(link.through) and not _rest.has(link.through)
    }

    invariant every done in shared { not _rest.has(done) }
    invariant every done: Id {
      if is_shared(done, cards, shared_at, decided) { shared.has(done) or _rest.has(done) }
    }

    spellings = different_names(users.filter_map(at => names[at]), shared_at)
    if spellings.size >= shared_at or decided.has(id) {
      shared.add(id)
      continue
    }

    if not marked.has(id) { links += link_users(id, users, cards, names, spellings) }
  }

  Survey { shared, links }
}

// Leaves out what turned out to be one person's, unless it was decided to be shared. `person` has a
// number for each card.
pub fn still_shared(shared: Set<Id>, decided: Set<Id>, cards: [Card], person: [Size]) -> Set<Id> {
  require person.size == cards.size

  claim every id: Id {
    result.has(id) == (shared.has(id) and (decided.has(id) or has_two_users(id, cards, person)))
  }

  var first_users = Map<Id, Size>(), found = Set<Id>()
  for at, one in cards {
    invariant every id, first in first_users { lists(cards, first, id) }
    invariant every id in found { shared.has(id) and has_two_users(id, cards, person) }
    invariant every id in shared {
      every done in 0..at {
        if uses(cards[done], id) { is_counted(id, person[done], found, first_users, person) }
      }
    }

    for next, listed in one.details {
      invariant every id, first in first_users { lists(cards, first, id) }
      invariant every id in found { shared.has(id) and has_two_users(id, cards, person) }
      invariant every id in shared {
        every done in 0..at {
          if uses(cards[done], id) { is_counted(id, person[done], found, first_users, person) }
        }
      }

      invariant every seen in one.details[..next] {
        if seen.is_valid and seen.id.kind is not :address and shared.has(seen.id) {
          is_counted(seen.id, person[at], found, first_users, person)
        }
      }

      if not listed.is_valid or listed.id.kind is :address or not shared.has(listed.id) { continue }
      first = first_users.get_or_insert(listed.id, at)
      if person[first] != person[at] { found.add(listed.id) }
    }
  }

  found.union(shared.intersection(decided))
}

spec fn has_two_users(id: Id, cards: [Card], person: [Size]) -> Bool {
  any a in 0..cards.size {
    any b in 0..cards.size {
      uses(cards[a], id) and uses(cards[b], id) and person.get(a) != person.get(b)
    }
  }
}

spec fn is_counted(
  id: Id,
  user: Size,
  found: Set<Id>,
  first_users: Map<Id, Size>,
  person: [Size],
) -> Bool {
  found.has(id) or (first_users.get(id) is some(first) and person.get(first) == user)
}

pub spec fn is_shared(id: Id, cards: [Card], count: Int, decided: Set<Id>) -> Bool {
  has_many_users(id, cards, count) or (decided.has(id) and cards.any(one => uses(one, id)))
}

// What the spec calls a switchboard or a team mailbox: `count` different names use it.
pub spec fn has_many_users(id: Id, cards: [Card], count: Int) -> Bool {
  any people: List<Name> {
    people.size >= count and all_differ(people) and every person in people {
      any one in cards { uses(one, id) and one.who() == person }
    }
  }
}

// However few names use it, a number with no extension is a switchboard if some card labels it main
// or lists it with an extension. In a valid number, only an extension follows a space.
pub spec fn is_marked_switchboard(id: Id, cards: [Card]) -> Bool {
  id.kind is :phone and not id.key.has(' ') and any one in cards {
    any listed in one.details {
      listed.is_valid
        and listed.id.kind is :phone
        and ((listed.id == id and listed.label is :main)
          or listed.id.key.bytes.starts_with(id.key + " "))
    }
  }
}

pub spec fn all_differ(people: [Name]) -> Bool {
  every a in 0..people.size {
    every b in 0..a { not agree(people[a], people[b]) }
  }
}

// The card lists this as a valid phone or email.
pub spec fn uses(one: Card, id: Id) -> Bool {
  id.kind is not :address and one.details.any(listed => listed.id == id and listed.is_valid)
}

pub spec fn joins_users(link: Link, cards: [Card]) -> Bool {
  lists(cards, link.a, link.through) and lists(cards, link.b, link.through)
}

// The two sides have no valid phone or email in common but shared ones and marked switchboards.
pub spec fn have_only_shared_details(side: [Int], cards: [Card], shared: Set<Id>) -> Bool {
  every link: Link {
    if joins_users(link, cards) and crosses(link, side) {
      shared.has(link.through) or is_marked_switchboard(link.through, cards)
    }
  }
}

pub spec fn crosses(link: Link, side: [Int]) -> Bool { side.has(link.a) != side.has(link.b) }

pub spec fn lists(cards: [Card], at: Int, id: Id) -> Bool {
  0 <= at < cards.size and uses(cards[at], id)
}

// Addresses are left out, since living or working in one place doesn't make two cards one person.
fn users_by_detail(cards: [Card]) -> Map<Id, List<Size>> {
  claim every id, users in result {
    every at in users { lists(cards, at, id) }
  }

  claim every id: Id {
    every at in 0..cards.size {
      if uses(cards[at], id) { result.get(id) is some(users) and users.has(at) }
    }
  }

  var users = Map<Id, List<Size>>()
  for at, one in cards {
    for listed in one.details {
      if listed.is_valid and listed.id.kind is not :address {
        users.get_or_insert(listed.id, []).push(at)
      }
    }
  }

  users
}

// These join nobody, but it still takes enough names to call one shared.
pub fn marked_switchboards(cards: [Card]) -> Set<Id> {
  claim every id: Id { result.has(id) == is_marked_switchboard(id, cards) }

  var marked = Set<Id>()
  for one in cards {
    for listed in one.details {
      if not listed.is_valid or listed.id.kind is not :phone { continue }
      (number, extension) = listed.id.key.cut(' ')
      if extension is not none or listed.label is :main {
        marked.add(Id { kind: :phone, key: number })
      }
    }
  }

  marked
}

// Returns the spellings of each different name, fullest first. It stops at `limit` names, so that a
// switchboard's thousands aren't all compared with each other.
fn different_names(names: [Name], limit: Threshold) -> List<List<Name>> {
  claim every people: List<Name> {
    if all_differ(people) and people.all(person => names.has(person)) {
      result.size >= min(people.size, limit)
    }
  } by {
    if result.size < limit { each_needs_a_group(people, result) }
  }

  var distinct = names.sorted_by(spelling => (spelling.fullest_first(), spelling))
  distinct.dedup()

  var groups = List<List<Name>>()
  for done, spelling in distinct {
    invariant every seen in distinct[..done] { groups.any(group => group.has(seen)) }

    if groups.find_where(group => group.all(other => agree(other, spelling))) is some(at) {
      groups[at].push(spelling)
    } else {
      groups.push([spelling])
      if groups.size == limit { break }
    }
  }

  groups
}

spec fn all_agree(group: [Name]) -> Bool {
  every a in 0..group.size {
    every b in a + 1..group.size { agree(group[a], group[b]) }
  }
}

// No group can hold two names that differ.
proof fn each_needs_a_group(people: [Name], groups: [List<Name>]) {
  require groups.all(group => all_agree(group))

  claim if all_differ(people) and people.all(person => groups.any(group => group.has(person))) {
    people.size <= groups.size
  }

  if all_differ(people) and people.all(person => groups.any(group => group.has(person))) {
    prove every one: Name {
      every other: Name { agree(one, one) and agree(one, other) == agree(other, one) }
    }

    pigeonhole_in_range(
      people,
      person => groups.find_where(group => group.has(person)) else 0,
      0,
      groups.size,
    )
  }
}

// Links each user of a detail to the most fully named user who seems to be the same person.
fn link_users(
  id: Id,
  users: [Size],
  cards: [Card],
  names: [Name?],
  spellings: [List<Name>],
) -> List<Link> {
  claim every link in result {
    users.has(link.a) and users.has(link.b) and link.through == id
  }

  var first_users = Map<Owner, Size>(), links = List<Link>()
  for at in users.sorted_by(at => (names[at] else Name {}).fullest_first()) {
    invariant every _, first in first_users { users.has(first) }

    owner = owner_of(cards[at], names[at], spellings) else continue
    if first_users.get(owner) is some(first) {
      links.push(Link { a: first, b: at, through: id })
    } else {
      first_users[owner] = at
    }
  }

  links
}

type Owner = sole | spelled(Name)

// Says which of a detail's owners a card is for, or returns none if that's in doubt.
fn owner_of(user: Card, user_name: Name?, spellings: [List<Name>]) -> Owner? {
  // Nameless cards aren't counted, so any number of people could be behind them. One may only join
  // if it brings no other details along.
  spelling = user_name else {
    return if spellings.size <= 1 and user.details.size == 1 { :sole } else { none }
  }

  if spellings.size == 1 { return :sole }

  // Someone else uses it too, so it takes the very same name, and one that can't be theirs.
  possible_owners = spellings.count(group => agree(group[0], spelling))
  if possible_owners == 1 { :spelled(spelling) } else { none }
}
