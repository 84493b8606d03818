// Chooses which of a person's details get the slots.
import unicode
import ./card { Card, Source, newest_first }
import ./detail { Detail, Id, Kind, Label }

// One distinct detail of a person. `revised` is the date of the newest card that lists it.
pub data Candidate {
  detail: Detail,
  revised: Moment?,
  sources: List<Source>,
  is_shared: Bool,
  leads_its_label: Bool = false,  // it's the person's best mobile, work or home one
}

// Both lists have the best first.
pub data Filled { slots: List<Candidate>, overflow: List<Candidate> }

pub spec fn holds(list: [Candidate], id: Id) -> Bool { list.any(each => each.detail.id == id) }

// One of the cards has this very value, whatever label it gives it.
pub spec fn is_listed(found: Detail, cards: [Card]) -> Bool {
  any one in cards {
    any listed in one.details {
      listed.id == found.id and listed.value == found.value and listed.is_valid == found.is_valid
    }
  }
}

// Returns the distinct details on one person's cards.
pub fn candidates(cards: [Card], shared: Set<Id>) -> List<Candidate> {
  claim every one in cards {
    every listed in one.details { holds(result, listed.id) }
  }

  claim every found in result { is_listed(found.detail, cards) }

  with_leaders(index_by_id(cards, shared).values())
}

fn index_by_id(cards: [Card], shared: Set<Id>) -> Map<Id, Candidate> {
  claim every one in cards {
    every listed in one.details { result.has(listed.id) }
  }

  claim every id, found in result { found.detail.id == id and is_listed(found.detail, cards) }

  by_age = cards.sorted_by(one => newest_first(one.revised))
  var by_id = Map<Id, Candidate>()
  for done, one in by_age {
    invariant every newer in by_age[..done] {
      every listed in newer.details { by_id.has(listed.id) }
    }

    callable = callable_faxes(one)
    for at, listed in one.details {
      invariant every newer in by_age[..done] {
        every seen in newer.details { by_id.has(seen.id) }
      }

      invariant every seen in one.details[..at] { by_id.has(seen.id) }

      label: Label = if listed.label is :fax and callable.has(listed.id) {
        :unlabeled
      } else {
        listed.label
      }

      fresh = Candidate {
        detail: Detail { ..listed, label },
        revised: one.revised,
        sources: [],
        is_shared: shared.has(listed.id),
      }

      by_id.get_or_insert(listed.id, fresh).add_listing(label, one.source)
    }
  }

  by_id
}

// Returns the numbers that the card lists both as a fax and in some other way.
fn callable_faxes(one: Card) -> Set<Id> {
  var faxes = Set<Id>()
  for listed in one.details {
    if listed.id.kind is :phone and listed.label is :fax { faxes.add(listed.id) }
  }

  others = one.details.filter(listed => listed.label is not :fax and faxes.has(listed.id))
  Set.of(others.map(listed => listed.id))
}

// Listings come newest first, so the newest label stays.
fn Candidate.add_listing(edit self, label: Label, source: Source) {
  if @detail.label is :unlabeled { @detail.label = label }
  if @sources.last() != source { @sources.push(source) }
}

// Each main label gets a slot before any gets two, so old mobiles can't crowd out a desk phone.
fn with_leaders(all: [Candidate]) -> List<Candidate> {
  claim result.size == all.size and every at in 0..all.size { result[at].detail == all[at].detail }

  var leaders = Map<(Kind, Label), Id>()
  for each in all.sorted_by(each => each.rank()) {
    if each.detail.is_valid and each.detail.label is :mobile | :work | :home {
      _ = leaders.get_or_insert((each.detail.id.kind, each.detail.label), each.detail.id)
    }
  }

  ids = leaders.values()
  all.map(each => Candidate { ..each, leads_its_label: ids.has(each.detail.id) })
}

// Lower is better.
pub fn Candidate.rank(self) -> (Bool, Int, Bool, Int, Int, Int) {
  (
    is_scrap(@detail),
    tier(@detail.label, @is_shared),
    not @leads_its_label,
    label_rank(@detail.label),
    newest_first(@revised),
    -@sources.size,
  )
}

// An address such as "United Kingdom", which no letter could be sent to.
fn is_scrap(found: Detail) -> Bool {
  if found.id.kind is not :address or found.value.has(',') { return false }
  found.value.char_list().all(c => not unicode.is_digit(c))
}

// What reaches the person comes before what reaches their team, and that before a machine.
table tier(label: Label, is_shared: Bool) -> Int {
  :pager or :fax | _     => 2
  _              | true  => 1
  _              | false => 0
}

table label_rank(label: Label) -> Int {
  :mobile    => 0
  :work      => 1
  :home      => 2
  :main      => 3
  :unlabeled => 4
  :custom(_) => 5
  :pager     => 6
  :fax       => 7
}

// README.md's six rules, in its order. `rank` is a sort key for them.
pub spec fn outranks(a: Candidate, b: Candidate) -> Bool {
  if is_whole(a.detail) != is_whole(b.detail) { return is_whole(a.detail) }
  if reach(a) != reach(b) { return reach(a) < reach(b) }
  if a.leads_its_label != b.leads_its_label { return a.leads_its_label }
  if place(a.detail.label) != place(b.detail.label) {
    return place(a.detail.label) < place(b.detail.label)
  }

  if is_newer(a, b) or is_newer(b, a) { return is_newer(a, b) }
  a.sources.size > b.sources.size
}

pub proof fn rank_follows_the_rules(a: Candidate, b: Candidate) {
  claim (a.rank() < b.rank()) == outranks(a, b)
}

spec fn is_whole(found: Detail) -> Bool {
  found.id.kind is not :address
    or found.value.has(',')
    or any c in found.value.char_list() { unicode.is_digit(c) }
}

spec fn reach(one: Candidate) -> Int {
  if one.detail.label is :pager | :fax { 3 } else if one.is_shared { 2 } else { 1 }
}

spec fn place(label: Label) -> Int {
  match label {
    :mobile => 1
    :work => 2
    :home => 3
    :main => 4
    :unlabeled => 5
    :custom(_) => 6
    :pager => 7
    :fax => 8
  }
}

spec fn is_newer(a: Candidate, b: Candidate) -> Bool {
  a.revised is some(ours) and (if b.revised is some(theirs) { ours > theirs } else { true })
}

// The slots hold valid details of this kind, and no other valid one deserves a slot.
pub spec fn has_the_best(
  slots: [Candidate],
  kind: Kind,
  count: Int,
  overflow: [Candidate],
) -> Bool {
  slots.all(kept => kept.detail.is_valid and kept.detail.id.kind == kind)
    and every pushed in overflow {
      if pushed.detail.is_valid and pushed.detail.id.kind == kind {
        slots.size == count and slots.all(kept => not outranks(pushed, kept))
      }
    }
}

pub fn fill(all: [Candidate], kind: Kind) -> Filled {
  // Nothing is lost or repeated.
  claim is_permutation(
    result.slots + result.overflow,
    all.filter(each => each.detail.id.kind == kind),
  )
  claim result.slots.size <= kind.slots and result.slots.all(kept => kept.detail.is_valid)

  // A valid detail misses out only if every slot holds one that ranks at least as well.
  claim every pushed in result.overflow {
    if pushed.detail.is_valid {
      result.slots.size == kind.slots and result.slots.all(kept => kept.rank() <= pushed.rank())
    }
  }

  claim has_the_best(result.slots, kind, kind.slots, result.overflow)
  claim every pushed in result.overflow { pushed.detail.id.kind == kind }

  of_kind = all.filter(each => each.detail.id.kind == kind)
  ranked = of_kind.filter(each => each.detail.is_valid).sorted_by(each => each.rank())
  invalid = of_kind.filter(each => not each.detail.is_valid)

  // So sorting by rank is sorting by the rules.
  prove every a in ranked {
    every b in ranked { (a.rank() < b.rank()) == outranks(a, b) }
  } by {
    rank_follows_the_rules(a, b)
  }

  taken = min(ranked.size, kind.slots)
  Filled { slots: copy ranked[..taken], overflow: ranked[taken..] + invalid }
}
