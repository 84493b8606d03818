// Keeps track of which cards have been joined. Both of joining's passes go through it.
//
// A person is a set of cards that the program has joined by itself, so all of their names agree. A
// contact is one person, or several whom `same` has put together, whatever their names.
import graph { UnionFind }
import ./decisions { Decisions, Pair, none_cross }
import ./grouping { Grouping }
import ./name { Name, agree }

// A person is numbered by their first card, where `known_as` keeps all of their names.
pub type People {
  persons: UnionFind,
  known_as: List<List<Name>>,
  pub readonly contacts: Grouping,
  pub readonly names: ProofOnly<List<Name?>>,  // of each card
}
  claim @known_as.size == @names.size and @contacts.card_count() == @names.size
  claim every at in 0..@names.size {
    if @names[at] is some(own) { @known_as[@persons.smallest_in_set(at)].has(own) }
  }
  claim every known in @known_as {
    every one in known {
      every other in known { agree(one, other) }
    }
  }

  // A contact is one person, unless there's a `same` about it.
  claim every at: Int {
    @contacts.has_same(at) or @contacts.contact_of(at) == @persons.smallest_in_set(at)
  }
  claim every at: Int {
    @contacts.contact_of(@persons.smallest_in_set(at)) == @contacts.contact_of(at)
  }

// Each card starts as a person of its own.
pub fn People.new(names: [Name?], decided: Decisions) -> People {
  claim if decided.different.is_empty() { succeeds }
  claim if succeeds { result.names == names and result.contacts.decided == decided }
  claim every side: List<Int> {
    if succeeds and none_cross(decided.same, side) { result.contacts.keeps_to(side) }
  }

  People {
    persons: UnionFind.new(),
    known_as: names.map(as_list),
    contacts: Grouping(names.size, decided),
    names: proof_only(names),
  }
}

// Returns true if each name of one card's person agrees with each name of the other's. Once it's
// false it stays so, since a person only gains names.
pub fn People.names_agree(edit self, one: Size, other: Size) -> Bool {
  claim @is_same_as(old self)
  claim if result { @could_be_one(one, other) }

  (a, b) = (@persons.find(one), @persons.find(other))
  a == b or all_agree(@known_as[a], @known_as[b])
}

// Makes one person of two whose names agree. Returns false, and joins nothing, if a `different` is
// in the way.
pub fn People.join(edit self, one: Size, other: Size) -> Bool {
  proved require @could_be_one(one, other)

  claim @only_joins(old self, [one, other])
  claim every at: Int {
    had = (old @contacts).contact_of(at)
    (first, second) = ((old @contacts).contact_of(one), (old @contacts).contact_of(other))
    @contacts.contact_of(at)
      == if result and (had == first or had == second) { min(first, second) } else { had }
  }

  // This is why it's enough to compare two people's names in one direction.
  prove every ours: Name {
    every theirs: Name { agree(ours, theirs) == agree(theirs, ours) }
  }

  (a, b) = (@persons.find(one), @persons.find(other))
  if a == b { return true }
  if not @contacts.try_join(one, other) { return false }

  spec before = @known_as
  prove before[a].all(ours => before[b].all(theirs => agree(ours, theirs) and agree(theirs, ours)))
  _ = @persons.union(a, b)
  @known_as[min(a, b)] = union(@known_as[a], @known_as[b])
  prove every at in 0..@names.size {
    if @names[at] is some(own) { @known_as[@persons.smallest_in_set(at)].has(own) }
  }

  prove every ours in @known_as[min(a, b)] {
    every theirs in @known_as[min(a, b)] { agree(ours, theirs) }
  }

  true
}

pub fn People.find_contact(edit self, one: Size) -> Size {
  claim @is_same_as(old self) and result == @contacts.contact_of(one)

  @contacts.find(one)
}

// Returns the contact of each card.
pub fn People.labels(self) -> List<Size> {
  claim result == @contacts.labels()
  claim if @contacts.decided.are_within(@names.size) {
    names_agree_within(result, @names, @contacts.decided.same) and obeys(result, @contacts.decided)
  }

  claim every side: List<Int> {
    if @contacts.keeps_to(side) { stay_apart(side, result) }
  }

  @contacts.labels()
}

fn as_list(spelling: Name?) -> List<Name> {
  if spelling is some(known) { [known] } else { [] }
}

fn all_agree(ours: [Name], theirs: [Name]) -> Bool {
  ours.all(one => theirs.all(other => agree(one, other)))
}

fn union(ours: [Name], theirs: [Name]) -> List<Name> {
  claim every one: Name { result.has(one) == (ours.has(one) or theirs.has(one)) }

  ours + theirs.filter(other => not ours.has(other))
}

// Nothing has changed, except that some of the group's cards may have been joined to each other.
pub spec fn People.only_joins(self, earlier: People, group: [Size]) -> Bool {
  @follows(earlier) and every side: List<Int> {
    if earlier.contacts.keeps_to(side) and is_on_one_side(group, side) { @contacts.keeps_to(side) }
  }
}

// It has the same cards and decisions, and has undone no join.
pub spec fn People.follows(self, earlier: People) -> Bool {
  @names == earlier.names
    and @contacts.decided == earlier.contacts.decided
    and @contacts.has_joins_of(earlier.contacts)
}

// Looking a card up rearranges the sets, but moves no card to another.
pub spec fn People.is_same_as(self, earlier: People) -> Bool {
  @names == earlier.names
    and @known_as == earlier.known_as
    and @contacts.decided == earlier.contacts.decided
    and every at: Int {
      @contacts.contact_of(at) == earlier.contacts.contact_of(at)
        and @persons.smallest_in_set(at) == earlier.persons.smallest_in_set(at)
    }
}

pub spec fn People.could_be_one(self, one: Int, other: Int) -> Bool {
  (a, b) = (@persons.smallest_in_set(one), @persons.smallest_in_set(other))
  a == b
    or (0 <= a < @known_as.size and 0 <= b < @known_as.size and every ours in @known_as[a] {
      every theirs in @known_as[b] { agree(ours, theirs) }
    })
}

pub spec fn is_on_one_side(group: [Size], side: [Int]) -> Bool {
  every a in group {
    every b in group { side.has(a) == side.has(b) }
  }
}

pub spec fn obeys(person: [Size], decided: Decisions) -> Bool {
  decided.same.all(pair => person.get(pair.a) == person.get(pair.b))
    and decided.different.all(pair => person.get(pair.a) != person.get(pair.b))
}

pub spec fn stay_apart(side: [Int], person: [Size]) -> Bool {
  every a in 0..person.size {
    every b in 0..person.size {
      if person[a] == person[b] { side.has(a) == side.has(b) }
    }
  }
}

pub spec fn names_agree_within(person: [Size], names: [Name?], same: [Pair]) -> Bool {
  person.size == names.size and every a in 0..names.size {
    every b in 0..names.size {
      if a != b and person[a] == person[b] and names[a] is some(one) and names[b] is some(other) {
        agree(one, other) or same.any(pair => person.get(pair.a) == person[a])
      }
    }
  }
}
