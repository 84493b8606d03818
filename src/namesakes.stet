// Joining's second pass, for --join-namesakes. It finds the groups of cards that bear one name and
// have something in common, and joins each group's cards as far as their names allow.
import text_search
import unicode
import ./card { Card }
import ./detail { Detail, Id, as_seen }
import ./name { Name, agree }
import ./organization { firms_last }
import ./people { People, is_on_one_side }
import ./sharing { Link, crosses, have_only_shared_details, uses }

// `people` has the first pass's joins, `names` the name of each card, and `shared` the phones and
// emails that the first pass found to be shared.
pub fn join(take people: People, cards: [Card], names: [Name?], shared: Set<Id>) -> People {
  proved require names == people.names

  claim result.follows(old people)
  claim mixes_no_names((old people).contacts.labels(), result.contacts.labels(), names)
  claim every side: List<Int> {
    if (old people).contacts.keeps_to(side)
        and have_only_shared_details(side, cards, shared)
        and splits_no_namesakes(side, cards) {
      result.contacts.keeps_to(side)
    }
  }

  switchboards = shared.union(sharing.marked_switchboards(cards))
  all = groups(cards, switchboards)
  prove every side: List<Int> {
    if have_only_shared_details(side, cards, shared) and splits_no_namesakes(side, cards) {
      every group in all { is_on_one_side(group, side) }
    }
  } by {
    prove every a in 0..cards.size {
      every b in 0..cards.size {
        every through: Id {
          link = Link { a, b, through }
          if uses(cards[a], through) and uses(cards[b], through) {
            sharing.joins_users(link, cards)
              and (switchboards.has(through) or not crosses(link, side))
          }
        }
      }
    }
  }

  // Two contacts whose rosters don't fit may do so later, once one has taken in the other's names.
  rosters = Rosters(people.contacts.labels(), names)
  var pass = Pass { people, rosters }
  loop {
    (pass.has_misfits, pass.has_merged) = (false, false)
    for group in all { pass.join_group(group) }
    if not pass.has_misfits or not pass.has_merged { break }
  }

  proof listed_names_are_unmixed(pass.people.contacts.labels(), pass.rosters)
  pass.people
}

// Any two differing names that share a contact afterward already shared one before.
pub spec fn mixes_no_names(before: [Size], after: [Size], names: [Name?]) -> Bool {
  every one: Name {
    every other: Name {
      if share_a_contact(one, other, after, names) {
        agree(one, other) or share_a_contact(one, other, before, names)
      }
    }
  }
}

pub spec fn splits_no_namesakes(side: [Int], cards: [Card]) -> Bool {
  every a in 0..cards.size {
    every b in 0..cards.size {
      if are_namesakes(cards[a], cards[b]) and have_one_place(cards[a], cards[b]) {
        side.has(a) == side.has(b)
      }
    }
  }
}

// Two lists of names can refuse a join here. `people` has each person's, which all have to agree,
// as in the first pass. That leaves out the names that `same` brought, so `rosters` has each
// contact's. Those may differ already, and only ask that no two of them meet for the first time.
type Pass {
  people: People,
  rosters: Rosters,
  has_misfits: Bool = false,  // In this round, the rosters alone have refused a join.
  has_merged: Bool = false,   // In this round, two contacts have become one.
}
  claim @rosters.names == @people.names
  claim every at in 0..@people.names.size {
    if @people.names[at] is some(own) { @rosters.has(@people.contacts.contact_of(at), own) }
  }

// Joins each two of these cards that can be, for which it's enough to try one card of each person.
fn Pass.join_group(edit self, group: [Size]) {
  claim @people.only_joins(old @people, group) and @rosters.first == old @rosters.first

  var firsts = List<Size>()
  for one in group {
    invariant every first in firsts { group.has(first) }

    var is_joined = false
    for first in firsts {
      is_joined = @join_pair(first, one)
      if is_joined { break }
    }

    if not is_joined { firsts.push(one) }
  }
}

// Returns false if their names or a `different` keep the two cards apart.
fn Pass.join_pair(edit self, one: Size, other: Size) -> Bool {
  claim @people.only_joins(old @people, [one, other]) and @rosters.first == old @rosters.first

  // This is much quicker than the rosters, and its refusal is final.
  if not @people.names_agree(one, other) { return false }

  (a, b) = (@people.find_contact(one), @people.find_contact(other))
  if a == b { return @people.join(one, other) }
  if not @rosters.fit(a, b) {
    @has_misfits = true
    return false
  }

  if not @people.join(one, other) { return false }
  @rosters.merge(a, b)
  @has_merged = true
  true
}

// All the names in each contact. `first` has the contact of each card at the start, and `names` has
// its name.
type Rosters {
  by_contact: List<Set<Name>>,
  first: ProofOnly<List<Size>>,
  names: ProofOnly<List<Name?>>,
}
  claim every roster in @by_contact {
    every one in roster {
      every other in roster {
        agree(one, other) or share_a_contact(one, other, @first, @names)
      }
    }
  }

spec fn share_a_contact(one: Name, other: Name, person: [Size], names: [Name?]) -> Bool {
  any a in 0..names.size {
    any b in 0..names.size {
      names[a] == one and names[b] == other and person.get(a) == person.get(b)
    }
  }
}

spec fn Rosters.has(self, contact: Int, one: Name) -> Bool {
  0 <= contact < @by_contact.size and @by_contact[contact].has(one)
}

fn Rosters.new(person: [Size], names: [Name?]) -> Rosters {
  require person.size == names.size

  claim result.first == person and result.names == names
  claim every at in 0..names.size {
    if names[at] is some(own) { result.has(person[at], own) }
  }

  var by_contact = List.filled(names.size, Set<Name>())
  for at, known in names {
    invariant every contact, roster in by_contact {
      every one in roster {
        any done in 0..at { names[done] == one and person[done] == contact }
      }
    }

    if known is some(own) { by_contact[person[at]].add(own) }
  }

  Rosters { by_contact, first: proof_only(person), names: proof_only(names) }
}

// Returns true if the names that only one contact has agree with those that only the other has.
fn Rosters.fit(self, a: Size, b: Size) -> Bool {
  claim result == @can_merge(a, b)

  prove every ours: Name {
    every theirs: Name { agree(ours, theirs) == agree(theirs, ours) }
  }

  (short, long) = @shorter_first(a, b)
  ours = @by_contact[short]
  theirs = @by_contact[long]
  ours.all(one => theirs.has(one) or theirs.all(other => ours.has(other) or agree(one, other)))
}

spec fn Rosters.can_merge(self, a: Int, b: Int) -> Bool {
  every one: Name {
    every other: Name {
      if @has(a, one) and @has(b, other) { agree(one, other) or @has(a, other) or @has(b, one) }
    }
  }
}

// The merged contact has the lower number.
fn Rosters.merge(edit self, a: Size, b: Size) {
  proved require @can_merge(a, b)

  claim @first == old @first and @names == old @names
  claim every contact: Int {
    every one: Name {
      if (old self).has(contact, one) {
        @has(if contact == a or contact == b { min(a, b) } else { contact }, one)
      }
    }
  }

  prove every ours: Name {
    every theirs: Name { agree(ours, theirs) == agree(theirs, ours) }
  }

  (short, long) = @shorter_first(a, b)
  var both = replace(edit @by_contact[long], Set())
  both.add_all(replace(edit @by_contact[short], Set()))
  @by_contact[min(a, b)] = both
}

// One contact may have thousands of names, so it's the other's that are looked up or moved.
fn Rosters.shorter_first(self, a: Size, b: Size) -> (Size, Size) {
  if @by_contact[a].size <= @by_contact[b].size { (a, b) } else { (b, a) }
}

proof fn listed_names_are_unmixed(person: [Size], known: Rosters) {
  require person.size == known.names.size
  require every at in 0..person.size {
    if known.names[at] is some(own) { known.has(person[at], own) }
  }

  claim mixes_no_names(known.first, person, known.names)
}

// What two cards can have in common.
type Tie = detail(Id) | organization(Text)

// Returns groups of cards, by position, that have one name and one tie. The better evidence comes
// first. `switchboards` has the phones and emails that may join nobody.
fn groups(cards: [Card], switchboards: Set<Id>) -> List<List<Size>> {
  claim every group in result {
    every a in group {
      every b in group {
        a < cards.size and b < cards.size and may_join(cards[a], cards[b], switchboards)
      }
    }
  }

  var holders = Map<(Text, Tie), List<Size>>()
  for at, one in cards {
    invariant every label, group in holders {
      all_hold(group, label.0, label.1, cards, switchboards)
    }

    if not is_full_name(one) { continue }

    key = name_key(one.name)
    for tie in ties(one, switchboards) { holders.get_or_insert((key, tie), []).push(at) }
  }

  holders.retain((_, group) => group.size > 1)
  holders.keys().sorted_by(key => rank(key.1)).map(key => holders[key])
}

spec fn may_join(one: Card, other: Card, switchboards: Set<Id>) -> Bool {
  are_namesakes(one, other)
    and (have_one_place(one, other) or any id: Id {
      uses(one, id) and uses(other, id) and not switchboards.has(id)
    })
}

pub spec fn are_namesakes(one: Card, other: Card) -> Bool {
  any key: Text { bears(one, key) and bears(other, key) }
}

// They have an organization or a valid address with a digit in common.
pub spec fn have_one_place(one: Card, other: Card) -> Bool {
  any tie: Tie {
    has_tie(one, tie) and has_tie(other, tie) and (if tie is :detail(id) { id.kind is :address })
  }
}

spec fn all_hold(group: [Size], key: Text, tie: Tie, cards: [Card], switchboards: Set<Id>) -> Bool {
  not is_switchboard(tie, switchboards) and every at in group {
    at < cards.size and bears(cards[at], key) and has_tie(cards[at], tie)
  }
}

spec fn bears(one: Card, key: Text) -> Bool {
  is_full_name(one) returns _
    and is_full_name(one)
    and name_key(one.name) returns _
    and name_key(one.name) == key
}

spec fn has_tie(one: Card, tie: Tie) -> Bool {
  match tie {
    :detail(id) => one.details.any(listed => {
      listed.id == id
        and listed.is_valid
        and (id.kind is not :address or any c in listed.value.char_list() { unicode.is_digit(c) })
    })
    :organization(key) =>
      key != "" and organization_keys(one) returns _ and organization_keys(one).has(key)
  }
}

// Names with one key are the same, here and in the list of duplicates.
pub fn name_key(written: Str) -> Text { text_search.fold(as_seen(written)) }

fn is_full_name(one: Card) -> Bool {
  unicode.words(as_seen(one.name)).count(word => word.chars.any(unicode.is_letter)) >= 2
    and one.shown_as() is not none
}

fn ties(one: Card, switchboards: Set<Id>) -> List<Tie> {
  claim every tie in result { has_tie(one, tie) and not is_switchboard(tie, switchboards) }

  details = one.details.filter(listed => can_tie(listed) and not switchboards.has(listed.id))
  organizations = organization_keys(one).filter(key => key != "")
  details.map(listed => Tie.detail(listed.id)) + organizations.map(key => Tie.organization(key))
}

// An address with no digit may be a whole town or country.
fn can_tie(listed: Detail) -> Bool {
  listed.is_valid
    and (listed.id.kind is not :address or listed.value.char_list().any(unicode.is_digit))
}

spec fn is_switchboard(tie: Tie, switchboards: Set<Id>) -> Bool {
  tie is :detail(id) and switchboards.has(id)
}

fn organization_keys(one: Card) -> List<Text> {
  firms_last(one.organizations).map(each => each.key())
}

fn rank(tie: Tie) -> Int {
  match tie {
    :detail(Id { kind: :email, .. }) => 0
    :detail(Id { kind: :phone, .. }) => 1
    :detail(Id { kind: :address, .. }) => 2
    :organization(_) => 3
  }
}
