import ./samples { card_with }

fn survey_of(cards: [Card], shared_at: Threshold = 3) -> Survey {
  survey(cards, cards.map(one => one.who()), shared_at, Set())
}

fn all_using(value: Str, names: [Text]) -> List<Card> {
  names.map(written => card_with(written, [value]))
}

fn Survey.pairs(self) -> List<(Size, Size)> { @links.map(link => (link.a, link.b)) }

test "three different names make a number or a mailbox shared, and it links nobody" {
  cards = all_using(each("100", "sales@x.test"), ["Ann Lee", "Bo Ek", "Cy Po", "Ann Lee"])
  expect survey_of(cards) == Survey { shared: Set.of([cards[0].details[0].id]), links: [] }
  expect survey_of(cards, shared_at: 4).pairs() == [(0, 3)]
}

test "spellings of one name count once" {
  found = survey_of(all_using("100", ["Bob Smith", "R. Smith", "Robert Smith", "Smith, Rob"]))
  expect found.shared.is_empty() and found.pairs() == [(2, 0), (2, 3), (2, 1)]
}

test "an initial can't hide that two names differ" {
  cards = all_using("100", ["J. Alexander Smith", "John Smith", "Jane Smith"])
  expect survey_of(cards, shared_at: 2).shared.size == 1
}

test "a household's number only links names that can't be the other person's" {
  cards = all_using("100", ["John Smith", "Jane Smith", "J. Smith", "J. Smith", "Smith, John", ""])
  expect survey_of(cards).pairs() == [(0, 4)]
}

test "a nameless card is linked only if it has nothing else" {
  expect survey_of(all_using("a@x.test", ["", "Ann Lee"])).pairs() == [(1, 0)]
  expect survey_of([card_with("", ["100", "a@x.test"]), card_with("", ["100", "b@x.test"])]).pairs()
    == []
}

test "an address or an invalid value links nobody" {
  var ann = card_with("Ann Lee", ["none"])
  ann.add_detail(:address, "1 High St", :home, none)
  expect survey_of([ann, ann]).pairs() == []
}
