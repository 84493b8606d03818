// Finds the cards that bear one name and have something in common, for --join-namesakes.
import text_search
import unicode
import ./card { Card }
import ./detail { Detail, Id, as_seen }
import ./organization { firms_last }
import ./sharing { uses }

// What two cards can have in common.
type Tie = detail(Id) | organization(Text)

// Returns groups of cards, by position, that have one name and one tie. The better evidence comes
// first. `switchboards` has the phones and emails that may join nobody.
pub fn groups(cards: [Card], switchboards: Set<Id>) -> List<List<Size>> {
  claim every group in result {
    every a in group {
      every b in group {
        a < cards.size and b < cards.size and may_join(cards[a], cards[b], switchboards)
      }
    }
  }

  var holders = Map<(Text, Tie), List<Size>>()
  for at, one in cards {
    invariant every label, group in holders {
      all_hold(group, label.0, label.1, cards, switchboards)
    }

    if not is_full_name(one) { continue }

    key = name_key(one.name)
    for tie in ties(one, switchboards) { holders.get_or_insert((key, tie), []).push(at) }
  }

  holders.retain((_, group) => group.size > 1)
  holders.keys().sorted_by(key => rank(key.1)).map(key => holders[key])
}

pub spec fn may_join(one: Card, other: Card, switchboards: Set<Id>) -> Bool {
  are_namesakes(one, other)
    and (have_one_place(one, other) or any id: Id {
      uses(one, id) and uses(other, id) and not switchboards.has(id)
    })
}

pub spec fn are_namesakes(one: Card, other: Card) -> Bool {
  any key: Text { bears(one, key) and bears(other, key) }
}

// They have an organization or a valid address with a digit in common.
pub spec fn have_one_place(one: Card, other: Card) -> Bool {
  any tie: Tie {
    has_tie(one, tie) and has_tie(other, tie) and (if tie is :detail(id) { id.kind is :address })
  }
}

spec fn all_hold(group: [Size], key: Text, tie: Tie, cards: [Card], switchboards: Set<Id>) -> Bool {
  not is_switchboard(tie, switchboards) and every at in group {
    at < cards.size and bears(cards[at], key) and has_tie(cards[at], tie)
  }
}

spec fn bears(one: Card, key: Text) -> Bool {
  is_full_name(one) returns _
    and is_full_name(one)
    and name_key(one.name) returns _
    and name_key(one.name) == key
}

spec fn has_tie(one: Card, tie: Tie) -> Bool {
  match tie {
    :detail(id) => one.details.any(listed => {
      listed.id == id
        and listed.is_valid
        and (id.kind is not :address or any c in listed.value.char_list() { unicode.is_digit(c) })
    })
    :organization(key) =>
      key != "" and organization_keys(one) returns _ and organization_keys(one).has(key)
  }
}

// Names with one key are the same, here and in the list of duplicates.
pub fn name_key(written: Str) -> Text { text_search.fold(as_seen(written)) }

fn is_full_name(one: Card) -> Bool {
  unicode.words(as_seen(one.name)).count(word => word.chars.any(unicode.is_letter)) >= 2
    and one.shown_as() is not none
}

fn ties(one: Card, switchboards: Set<Id>) -> List<Tie> {
  claim every tie in result { has_tie(one, tie) and not is_switchboard(tie, switchboards) }

  details = one.details.filter(listed => can_tie(listed) and not switchboards.has(listed.id))
  organizations = organization_keys(one).filter(key => key != "")
  details.map(listed => Tie.detail(listed.id)) + organizations.map(key => Tie.organization(key))
}

// An address with no digit may be a whole town or country.
fn can_tie(listed: Detail) -> Bool {
  listed.is_valid
    and (listed.id.kind is not :address or listed.value.char_list().any(unicode.is_digit))
}

spec fn is_switchboard(tie: Tie, switchboards: Set<Id>) -> Bool {
  tie is :detail(id) and switchboards.has(id)
}

fn organization_keys(one: Card) -> List<Text> {
  firms_last(one.organizations).map(each => each.key())
}

fn rank(tie: Tie) -> Int {
  match tie {
    :detail(Id { kind: :email, .. }) => 0
    :detail(Id { kind: :phone, .. }) => 1
    :detail(Id { kind: :address, .. }) => 2
    :organization(_) => 3
  }
}
