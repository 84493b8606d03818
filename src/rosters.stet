// Keeps all the names in each contact, even those that `same` brought, so that no join of namesakes
// is the first to bring two differing names together.
import ./name { Name, agree }

// `first` has the contact of each card at the start, and `names` has its name.
pub type Rosters {
  by_contact: List<Set<Name>>,
  pub readonly merge_count: Int = 0,
  pub readonly first: ProofOnly<List<Size>>,
  pub readonly names: ProofOnly<List<Name?>>,
}
  claim every roster in @by_contact {
    every one in roster {
      every other in roster {
        agree(one, other) or share_a_contact(one, other, @first, @names)
      }
    }
  }

pub spec fn share_a_contact(one: Name, other: Name, person: [Size], names: [Name?]) -> Bool {
  any a in 0..names.size {
    any b in 0..names.size {
      names[a] == one and names[b] == other and person.get(a) == person.get(b)
    }
  }
}

pub spec fn Rosters.has(self, contact: Int, one: Name) -> Bool {
  0 <= contact < @by_contact.size and @by_contact[contact].has(one)
}

pub fn Rosters.new(person: [Size], names: [Name?]) -> Rosters {
  require person.size == names.size

  claim result.first == person and result.names == names
  claim every at in 0..names.size {
    if names[at] is some(own) { result.has(person[at], own) }
  }

  var by_contact = List.filled(names.size, Set<Name>())
  for at, known in names {
    invariant every contact, roster in by_contact {
      every one in roster {
        any done in 0..at { names[done] == one and person[done] == contact }
      }
    }

    if known is some(own) { by_contact[person[at]].add(own) }
  }

  Rosters { by_contact, first: proof_only(person), names: proof_only(names) }
}

// Returns true if the names that only one contact has agree with those that only the other has.
pub fn Rosters.fit(self, a: Size, b: Size) -> Bool {
  claim result == @can_merge(a, b)

  prove every ours: Name {
    every theirs: Name { agree(ours, theirs) == agree(theirs, ours) }
  }

  (short, long) = @shorter_first(a, b)
  ours = @by_contact[short]
  theirs = @by_contact[long]
  ours.all(one => theirs.has(one) or theirs.all(other => ours.has(other) or agree(one, other)))
}

pub spec fn Rosters.can_merge(self, a: Int, b: Int) -> Bool {
  every one: Name {
    every other: Name {
      if @has(a, one) and @has(b, other) { agree(one, other) or @has(a, other) or @has(b, one) }
    }
  }
}

// The merged contact has the lower number.
pub fn Rosters.merge(edit self, a: Size, b: Size) {
  proved require @can_merge(a, b)

  claim @first == old @first and @names == old @names
  claim every contact: Int {
    every one: Name {
      if (old self).has(contact, one) {
        @has(if contact == a or contact == b { min(a, b) } else { contact }, one)
      }
    }
  }

  prove every ours: Name {
    every theirs: Name { agree(ours, theirs) == agree(theirs, ours) }
  }

  (short, long) = @shorter_first(a, b)
  var both = replace(edit @by_contact[long], Set())
  both.add_all(replace(edit @by_contact[short], Set()))
  @by_contact[min(a, b)] = both
  @merge_count += 1
}

// One contact may have thousands of names, so it's the other's that are looked up or moved.
fn Rosters.shorter_first(self, a: Size, b: Size) -> (Size, Size) {
  if @by_contact[a].size <= @by_contact[b].size { (a, b) } else { (b, a) }
}
