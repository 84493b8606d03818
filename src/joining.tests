import ./samples { card_with }

fn people(cards: [Card]) -> List<Size> { join(cards, 3).person }

test "cards are joined through a chain of personal details" {
  cards = [
    card_with("Ann Lee", ["1"]),
    card_with("Bo Ek", ["2"]),
    card_with("Lee, Ann", ["ann@x.test"]),
    card_with("A. Lee", ["1", "ANN@x.test"]),
  ]
  expect people(cards) == [0, 1, 0, 0]
}

test "a name alone joins nobody" {
  expect people([card_with("Ann Lee", ["1"]), card_with("Ann Lee", ["2"])]) == [0, 1]
}

test "namesakes behind one switchboard are joined only by something personal" {
  cards = [
    card_with("Ann Lee", ["100", "1"]),
    card_with("Ann Lee", ["100", "2"]),
    card_with("Ann Lee", ["100", "2"]),
    card_with("Bo Ek", ["100"]),
    card_with("Cy Po", ["100"]),
  ]
  expect people(cards) == [0, 1, 1, 3, 4]
}

test "a team of two isn't one person" {
  team: List<Text> = ["100", "sales@x.test"]
  expect people([card_with("Ann Lee", team), card_with("Bo Lee", team)]) == [0, 1]
}

test "a card that fits two people goes by its email, and doesn't join them" {
  cards = [
    card_with("John Smith", ["1"]),
    card_with("Jane Smith", ["j@x.test"]),
    card_with("J. Smith", ["1", "j@x.test"]),
  ]
  expect people(cards) == [0, 1, 1]
}

// The model knows who is behind each spelling, so it needs none of the code's rules about names.
table Spelling | text: Str      | who: Int {
  robert       | "Robert Smith" | 0
  bob          | "Smith, Bob"   | 0
  mary         | "Mary Smith"   | 1
  m            | "M. Smith"     | 1
  ann          | "Ann Lee"      | 2
}

type Number = Int where 0 <= it <= 3
data Entry { spelling: Spelling, numbers: (Number, Number?) }

fn Entry.all_numbers(self) -> List<Int> {
  if @numbers.1 is some(second) { [@numbers.0, second] } else { [@numbers.0] }
}

fn name_count(entries: [Entry], number: Int) -> Int {
  Set.of(
    entries.filter(entry => entry.all_numbers().has(number)).map(entry => entry.spelling.who)
  ).size
}

fn model_links(entries: [Entry], a: Entry, b: Entry, shared_at: Int) -> Bool {
  a.all_numbers().any(number => {
    count = name_count(entries, number)
    b.all_numbers().has(number) and count < shared_at and (count == 1 or a.spelling == b.spelling)
  })
}

test "joining matches a slow model" (drawn: List<Entry>, is_strict: Bool) {
  entries = drawn.first_items(12)
  shared_at = if is_strict { 2 } else { 3 }
  var expected: List<Int> = List.filled_by(entries.size, at => at)
  for _ in entries {
    for a, one in entries {
      for b, other in entries {
        if model_links(entries, one, other, shared_at) {
          expected[a] = min(expected[a], expected[b])
        }
      }
    }
  }

  cards = entries.map(
    entry => card_with(entry.spelling.text, entry.all_numbers().map(number => "{number}"))
  )
  joined = join(cards, shared_at)
  expect joined.person.map(person => Int(person)) == expected
  for number in 0..=3 {
    expect joined.shared.has(Id { kind: :phone, key: "{number}" })
      == (name_count(entries, number) >= shared_at)
  }
}
