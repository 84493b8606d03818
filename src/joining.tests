import random
import ./detail { Kind, Label }
import ./samples { card_with }

fn people(cards: [Card]) -> List<Size> { join(cards, 3).person }

test "cards are joined through a chain of personal details" {
  cards = [
    card_with("Ann Lee", ["1"]),
    card_with("Bo Ek", ["2"]),
    card_with("Lee, Ann", ["ann@x.test"]),
    card_with("A. Lee", ["1", "ANN@x.test"]),
  ]
  expect people(cards) == [0, 1, 0, 0]
}

test "a name alone joins nobody" {
  expect people([card_with("Ann Lee", ["1"]), card_with("Ann Lee", ["2"])]) == [0, 1]
}

test "namesakes behind one switchboard are joined only by something personal" {
  cards = [
    card_with("Ann Lee", ["100", "1"]),
    card_with("Ann Lee", ["100", "2"]),
    card_with("Ann Lee", ["100", "2"]),
    card_with("Bo Ek", ["100"]),
    card_with("Cy Po", ["100"]),
  ]
  expect people(cards) == [0, 1, 1, 3, 4]
}

test "a team of two isn't one person" {
  team: List<Text> = ["100", "sales@x.test"]
  expect people([card_with("Ann Lee", team), card_with("Bo Lee", team)]) == [0, 1]
}

test "a card that fits two people goes by its email, and doesn't join them" {
  cards = [
    card_with("John Smith", ["1"]),
    card_with("Jane Smith", ["j@x.test"]),
    card_with("J. Smith", ["1", "j@x.test"]),
  ]
  expect people(cards) == [0, 1, 1]
}

// The model knows who is behind each spelling, so it needs none of the code's rules about names.
table Spelling | text: Str      | who: Int {
  robert       | "Robert Smith" | 0
  bob          | "Smith, Bob"   | 0
  mary         | "Mary Smith"   | 1
  m            | "M. Smith"     | 1
  ann          | "Ann Lee"      | 2
}

type Number = Int where 0 <= it <= 3
data Entry { spelling: Spelling, numbers: (Number, Number?) }

fn Entry.all_numbers(self) -> List<Int> {
  if @numbers.1 is some(second) { [@numbers.0, second] } else { [@numbers.0] }
}

fn name_count(entries: [Entry], number: Int) -> Int {
  Set.of(
    entries.filter(entry => entry.all_numbers().has(number)).map(entry => entry.spelling.who)
  ).size
}

fn model_links(entries: [Entry], a: Entry, b: Entry, shared_at: Int) -> Bool {
  a.all_numbers().any(number => {
    count = name_count(entries, number)
    b.all_numbers().has(number) and count < shared_at and (count == 1 or a.spelling == b.spelling)
  })
}

test "joining matches a slow model" (drawn: List<Entry>, is_strict: Bool) {
  entries = drawn.first_items(12)
  shared_at = if is_strict { 2 } else { 3 }
  var expected: List<Int> = List.filled_by(entries.size, at => at)
  for _ in entries {
    for a, one in entries {
      for b, other in entries {
        if model_links(entries, one, other, shared_at) {
          expected[a] = min(expected[a], expected[b])
        }
      }
    }
  }

  cards = entries.map(
    entry => card_with(entry.spelling.text, entry.all_numbers().map(number => "{number}"))
  )
  joined = join(cards, shared_at)
  expect joined.person.map(person => Int(person)) == expected
  for number in 0..=3 {
    expect joined.shared.has(Id { kind: :phone, key: "{number}" })
      == (name_count(entries, number) >= shared_at)
  }
}

// A second model, for the cases that are in doubt. It too is told who is behind each name.
type Person = robert | john | jane | ann

table Caller   | text: Str      | who: Person? {
  robert       | "Robert Smith" | :robert
  bob          | "Smith, Bob"   | :robert
  john         | "John Smith"   | :john
  jane         | "Jane Smith"   | :jane
  ann          | "Ann Lee"      | :ann
  john_or_jane | "J. Smith"     | none
  blank        | ""             | none
  stand_in     | "ann@x.test"   | none
}

fn Caller.could_be(self) -> List<Person> {
  if @who is some(person) { return [person] }
  if self is :john_or_jane { [:john, :jane] } else { [] }
}

fn Caller.is_nameless(self) -> Bool { self is :blank | :stand_in }

// Each can be written in two ways.
table Point | kind: Kind | plain: Str     | fancy: Str             | can_join: Bool {
  exchange  | :phone     | "100"          | "tel:1-00"             | true
  desk      | :phone     | "100 x1"       | "100 ext. 1"           | true
  next_desk | :phone     | "100 x2"       | "100#2"                | true
  direct    | :phone     | "10"           | "(1) 0"                | true
  sales     | :email     | "sales@x.test" | "Sales <SALES@x.test>" | true
  help      | :email     | "help@x.test"  | "mailto:help@x.test"   | true
  office    | :address   | "1 High St"    | "1 High Street"        | false
  unknown   | :phone     | "ask Sam"      | "ask  Sam"             | false
  garbled   | :phone     | "10 xyz"       | "10  xyz"              | false
}

// `label` is the one that it gives all its points.
data Listing { caller: Caller, points: Set<Point>, label: Label = :work }

fn Listing.card(self, is_fancy: Bool) -> Card {
  var built = card_with(@caller.text, [])
  for point in @points {
    built.add_detail(point.kind, if is_fancy { point.fancy } else { point.plain }, @label, none)
  }

  built
}

// Returns the people who are sure to use it.
fn known_users(listings: [Listing], point: Point) -> Set<Person> {
  Set.of(listings.filter(one => one.points.has(point)).filter_map(one => one.caller.who))
}

// "J. Smith" is someone else only if neither John nor Jane uses it.
fn user_count(listings: [Listing], point: Point) -> Int {
  known = known_users(listings, point)
  has_initial = listings.any(one => one.points.has(point) and one.caller is :john_or_jane)
  known.size + Int(has_initial and not known.has(:john) and not known.has(:jane))
}

// The desks are extensions of the exchange.
fn is_marked(listings: [Listing], point: Point) -> Bool {
  is_main = listings.any(one => one.points.has(point) and one.label is :main)
  has_desks = listings.any(one => one.points.has(:desk) or one.points.has(:next_desk))
  (point is :exchange | :direct and is_main) or (point is :exchange and has_desks)
}

// Whether a point joins two of its users, by README.md's table and the rules in NOTES.md.
fn joins(point: Point, a: Listing, b: Listing, listings: [Listing], shared_at: Int) -> Bool {
  count = user_count(listings, point)
  if not point.can_join or count >= shared_at or is_marked(listings, point) { return false }
  if count <= 1 {
    return [a, b].all(one => not one.caller.is_nameless() or one.points.size == 1)
  }

  known = known_users(listings, point)
  a.caller == b.caller
    and not a.caller.is_nameless()
    and a.caller.could_be().count(person => known.has(person)) <= 1
}

// Numbers each card by the first one that a chain of these points leads to.
fn chains(listings: [Listing], points: [Point], shared_at: Int) -> List<Int> {
  var first: List<Int> = List.filled_by(listings.size, at => at)
  for point in points {
    for a, one in listings {
      for b, other in listings {
        both_use_it = one.points.has(point) and other.points.has(point)
        if both_use_it and joins(point, one, other, listings, shared_at) {
          first = merged(first, a, b)
        }
      }
    }
  }

  first
}

fn merged(numbers: [Int], a: Int, b: Int) -> List<Int> {
  (low, high) = (min(numbers[a], numbers[b]), max(numbers[a], numbers[b]))
  numbers.map(number => if number == high { low } else { number })
}

// Counts the people who are sure to be on the cards that have the same number as this one.
fn people_with(at: Int, numbers: [Int], listings: [Listing]) -> Int {
  together =
    List.filled_by(listings.size, other => other).filter(other => numbers[other] == numbers[at])
  Set.of(together.filter_map(other => listings[other].caller.who)).size
}

fn check_against_model(listings: [Listing], shared_at: Threshold) {
  joined = join(List.filled_by(listings.size, at => listings[at].card(at % 2 == 1)), shared_at)
  shared = Point.all.filter(point => point.can_join and user_count(listings, point) >= shared_at)
  expect joined.shared == Set.of(shared.map(point => Id { kind: point.kind, key: point.plain }))

  found = joined.person.map(person => Int(person))
  by_any = chains(listings, Point.all, shared_at)
  by_email = chains(listings, [:sales, :help], shared_at)
  for at in 0..listings.size {
    if people_with(at, by_any, listings) <= 1 {
      expect found[at] == by_any[at]
    } else {
      // The chain leads to both John and Jane. The card joins just one, and goes by email first.
      expect by_any[found[at]] == by_any[at] and people_with(at, found, listings) == 1
      if people_with(at, by_email, listings) <= 1 { expect found[at] == found[by_email[at]] }
    }
  }

  check_namesakes(listings, shared_at, found, shared)
}

// `before` numbers the cards as they're joined without the option. With it, namesakes are joined
// too, unless that would make one person of two, and nobody else is.
fn check_namesakes(listings: [Listing], shared_at: Threshold, before: [Int], shared: [Point]) {
  cards = List.filled_by(listings.size, at => listings[at].card(at % 2 == 1))
  found = join(cards, shared_at, join_namesakes: true).person.map(person => Int(person))
  ties = Point.all.filter(point => {
    point is :office
      or (point.can_join and not shared.has(point) and not is_marked(listings, point))
  })

  var expected = copy before
  for a, one in listings {
    expect people_with(a, found, listings) <= 1
    for b, other in listings[..a] {
      if one.caller != other.caller or one.caller.is_nameless() { continue }
      if not ties.any(point => one.points.has(point) and other.points.has(point)) { continue }
      if found[a] == found[b] {
        expected = merged(expected, a, b)
      } else {
        expect people_with(a, merged(found, a, b), listings) == 2
      }
    }
  }

  expect found == expected
}

// Few callers and few points are picked for each world, so that its cards overlap.
test "mailboxes, extensions, nameless cards and initials match a slow model" (seed: u32) {
  var rng = random.new(seed)
  for _ in 0..10 {
    callers = Caller.all.filter(caller => caller is :john_or_jane or rng.below(2) == 0)
    points = Point.all.filter(_ => rng.below(3) > 0)
    var listings = List<Listing>()
    for _ in 0..rng.below(10) {
      listings.push(Listing {
        caller: callers[rng.below(callers.size)],
        points: Set.of(points.filter(_ => rng.below(3) == 0)),
        label: if rng.below(5) == 0 { :main } else { :work },
      })
    }

    check_against_model(listings, 2 + rng.below(3))
  }
}

test "every way for John, Jane and J. Smith to share a phone and a mailbox matches the model" {
  choices: List<List<Point>> = [[], [:desk], [:sales], [:desk, :sales]]
  callers = [Caller.john, :jane, :john_or_jane, each(Caller.john_or_jane, :blank)]
  for picks in 0..256 {
    listings = List.filled_by(4, at => Listing {
      caller: callers[at],
      points: Set.of(choices[(picks >> (2 * at)) % 4]),
    })

    check_against_model(listings, 3)
  }
}

test "every way for four J. Smiths at one address to be John, Jane or neither matches the model" {
  choices: List<List<Point>> = [[:office], [:office, :desk], [:office, :sales]]
  known: List<Listing> = [
    Listing { caller: :john, points: Set.of([Point.desk]) },
    Listing { caller: :jane, points: Set.of([Point.sales]) },
  ]

  for picks in 0..81 {
    listings = List.filled_by(4, at => Listing {
      caller: :john_or_jane,
      points: Set.of(choices[picks / 3.pow(at) % 3]),
    })

    check_against_model(listings + known, 3)
  }
}
