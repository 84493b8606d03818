// Finds the cards that bear one name and have something in common, for --join-namesakes.
import text_search
import unicode
import ./card { Card }
import ./detail { Id, as_seen }
import ./name { Name }

// What two cards can have in common.
type Tie = detail(Id) | organization(Text)

// Returns groups of cards, by position, that have one name and one tie. The better evidence comes
// first. `switchboards` has the phones and emails that may join nobody.
pub fn groups(cards: [Card], switchboards: Set<Id>) -> List<List<Size>> {
  var holders = Map<(Text, Tie), List<Size>>()
  for at, one in cards {
    if not is_full_name(one.name) { continue }

    key = name_key(one.name)
    for tie in ties(one, switchboards) { holders.get_or_insert((key, tie), []).push(at) }
  }

  holders.retain((_, group) => group.size > 1)
  holders.keys().sorted_by(key => rank(key.1)).map(key => holders[key])
}

// Names with one key are the same, here and in the list of duplicates. So are organizations.
pub fn name_key(written: Str) -> Text { text_search.fold(as_seen(written)) }
pub fn organization_key(written: Str) -> Text { unicode.name_key(as_seen(written)) }

fn is_full_name(written: Str) -> Bool {
  unicode.words(as_seen(written)).count(word => word.chars.any(unicode.is_letter)) >= 2
    and Name.parse(written) is not none
}

fn ties(one: Card, switchboards: Set<Id>) -> List<Tie> {
  details = one.details.filter(listed => listed.is_valid and not switchboards.has(listed.id))
  organizations = one.organizations().map(organization_key).filter(key => key != "")
  details.map(listed => Tie.detail(listed.id)) + organizations.map(key => Tie.organization(key))
}

fn rank(tie: Tie) -> Int {
  match tie {
    :detail(Id { kind: :email, .. }) => 0
    :detail(Id { kind: :phone, .. }) => 1
    :detail(Id { kind: :address, .. }) => 2
    :organization(_) => 3
  }
}
