// Drawn offices and decisions, against a slow model of the rules that uses none of the code. It's
// told who is behind each name, and reads the output files to see what was done.
import csv
import random
import ./decisions { BadDecision }
import ./directory { Directory }
import ./input { Input }
import ./pooling { Settings }
import ./samples { book_of, input_of }
import ./sheets

// Names agree if they have the same `who`, and are equal if they have the same `plain`.
table Name | text: Str      | plain: Str     | who: Int? {
  robert   | "Robert Smith" | "robert smith" | 0
  shouted  | "RÓBERT SMITH" | "robert smith" | 0
  bob      | "Smith, Bob"   | "smith, bob"   | 0
  ann      | "=Ann Lee"     | "=ann lee"     | 1
  quoted   | "'A. Lee'"     | "'a. lee'"     | 1
  mary     | "Mary,-Ray"    | "mary,-ray"    | 2
  number   | "007"          | "007"          | none
  blank    | ""             | ""             | none
}

fn Name.has_two_words(self) -> Bool { self is :robert | :shouted | :bob | :ann | :quoted }

type Sort = phone | email | address | organization | invalid

table Thing | sort: Sort    | property: Str | text: Str {
  one       | :phone        | "TEL"         | "+441"
  two       | :phone        | "TEL"         | "02"
  three     | :phone        | "TEL"         | "3"
  four      | :phone        | "TEL"         | "4"
  box       | :email        | "EMAIL"       | "a@x"
  other_box | :email        | "EMAIL"       | "b@x"
  street    | :address      | "ADR"         | "1 High St"
  town      | :address      | "ADR"         | "Leeds, UK"
  acme      | :organization | "ORG"         | "Acme"
  zenith    | :organization | "ORG"         | "Zenith"
  garbled   | :invalid      | "TEL"         | "ask Sam"
}

fn Thing.can_join(self) -> Bool { @sort is :phone | :email }

// It gives all its phones and emails the one label.
type Label = work | cell | main
data Page { name: Name, things: List<Thing>, label: Label }

data Office {
  pages: List<Page> = [],
  same: List<(Int, Int)> = [],
  different: List<(Int, Int)> = [],
  shared: List<Thing> = [],
  join_namesakes: Bool = false,
}

fn drawn_office(edit rng: random.Rng) -> Office {
  names = Name.all.filter(name => name is :robert or rng.below(2) == 0)
  var office = Office { shared: Thing.all.filter(thing => thing.can_join() and rng.below(8) == 0) }
  (size, rarity) = (1 + rng.below(14), 2 + rng.below(5))
  for _ in 0..size {
    office.pages.push(Page {
      name: names[rng.below(names.size)],
      things: Thing.all.filter(_ => rng.below(rarity) == 0),
      label: if rng.below(12) == 0 { :main } else if rng.below(3) == 0 { :cell } else { :work },
    })
  }

  for _ in 0..rng.below(4) { office.same.push((rng.below(size), rng.below(size))) }
  for _ in 0..rng.below(size / 2 + 1) { office.different.push((rng.below(size), rng.below(size))) }
  office
}

// Each card's note is its position, and each has as many lines as any other.
fn Office.book(self) -> Input {
  bodies: List<Text> = List.filled_by(@pages.size, at => {
    page = @pages[at]
    lines: List<Text> = Thing.all.map(thing => if page.things.has(thing) {
      "{thing.property};{page.label}:{thing.text}"
    } else {
      ""
    })

    "FN:{page.name.text}|NOTE:{at}|{lines.join("|")}"
  })

  book_of(bodies, "=a.vcf")
}

fn cited(at: Int) -> Text { "=a.vcf:{at * (Thing.all.size + 4) + 1}" }

fn Office.row(self, decision: Str, pair: (Int, Int)) -> List<Text> {
  (a, b) = pair
  [decision, @pages[a].name.text, cited(a), @pages[b].name.text, cited(b)]
}

fn sheet_of(rows: [List<Text>]) -> Input {
  var sheet = csv.Writer.for_people(',')
  sheet.write_row(["Decision", "Name", "Card", "Other name", "Other card", "Value"])
  for row in rows { sheet.write_row(row) }
  input_of(sheet.take_text(), "d.csv")
}

// Returns none if the decisions are refused. They're shuffled, and dealt into two files.
fn Office.pooled(self, edit rng: random.Rng) -> Directory? {
  var rows = @same.map(pair => @row("same", pair)) + @different.map(pair => @row("different", pair))
  for thing in @shared { rows.push(["shared", "", "", "", "", thing.text]) }
  rng.shuffle(edit rows)
  cut = rng.below(rows.size + 1)
  pooled_with(@book(), [sheet_of(rows[..cut]), sheet_of(rows[cut..])], @join_namesakes)
}

fn pooled_with(book: Input, decided: [Input], join_namesakes: Bool = false) -> Directory? {
  settings = Settings { country: none, shared_at: 3, join_namesakes }
  pooling.pool([book], settings, decided) catch BadDecision(_) { none }
}

fn directory_rows(pooled: Directory) -> List<List<Text>> {
  copy csv.rows(sheets.directory(pooled.contacts), ',')[1..]
}

fn list_rows(pooled: Directory) -> List<List<Text>> {
  csv.rows(sheets.duplicate_list(pooled.duplicates, pooled.contacts), ',')[1..]
    .map(row => row.map(cell => csv.unescape_formula(cell)))
}

// Returns the row that each card went into.
fn Office.contacts(self, pooled: Directory) -> List<Int> {
  notes = directory_rows(pooled).map(row => row[16].lines().map(line => copy line))
  List.filled_by(
    @pages.size,
    at => notes.find_where(own => own.has("{at}")) else panic("it's lost"),
  )
}

fn Office.users(self, thing: Thing) -> List<Int> {
  List.filled_by(@pages.size, at => Int(at)).filter(at => @pages[at].things.has(thing))
}

fn Office.name_count(self, thing: Thing) -> Int {
  Set.of(@users(thing).filter_map(at => @pages[at].name.who)).size
}

fn Office.is_marked(self, thing: Thing) -> Bool {
  thing.sort is :phone and @users(thing).any(at => @pages[at].label is :main)
}

fn Office.is_switchboard(self, thing: Thing) -> Bool {
  thing.can_join() and (@name_count(thing) >= 3 or @is_marked(thing) or @shared.has(thing))
}

// The pairs of cards that it would join, by README.md's table, if no `different` were in the way.
fn Office.links(self, thing: Thing) -> List<(Int, Int)> {
  count = @name_count(thing)
  if not thing.can_join() or @is_switchboard(thing) { return [] }
  users = @users(thing).filter(at => {
    detail_count = @pages[at].things.count(each => each.sort is not :organization)
    @pages[at].name.who is not none or (count <= 1 and detail_count == 1)
  })

  pairs = users.flat_map(a => users.map(b => (a, b)))
  pairs.filter(((a, b)) => count <= 1 or @pages[a].name.plain == @pages[b].name.plain)
}

// The pairs that it would join as namesakes.
fn Office.namesakes(self, thing: Thing) -> List<(Int, Int)> {
  if not @join_namesakes { return [] }
  if thing is :town or thing.sort is :invalid or @is_switchboard(thing) { return [] }
  users = @users(thing).filter(at => @pages[at].name.has_two_words())
  pairs = users.flat_map(a => users.map(b => (a, b)))
  pairs.filter(((a, b)) => @pages[a].name.plain == @pages[b].name.plain)
}

// Numbers each card by the first one that a chain of `same` and these links leads to.
fn Office.chains(self, links: [(Int, Int)]) -> List<Int> {
  var first: List<Int> = List.filled_by(@pages.size, at => at)
  for (a, b) in @same + links {
    (low, high) = (min(first[a], first[b]), max(first[a], first[b]))
    first = first.map(number => if number == high { low } else { number })
  }

  first
}

fn Office.separates(self, numbers: [Int], one: Int, other: Int) -> Bool {
  @different.any(((a, b)) => [(one, other), (other, one)].has((numbers[a], numbers[b])))
}

// The pairs of differing names among the cards that have one of the `chosen` numbers.
fn Office.clashes(self, numbers: [Int], chosen: [Int]) -> Set<(Text, Text)> {
  var names = List<Name>(), pairs = Set<(Text, Text)>()
  for at, page in @pages {
    if chosen.has(numbers[at]) and page.name.who is not none { names.push(page.name) }
  }

  for one in names {
    for other in names {
      if one.who != other.who { pairs.put((one.plain, other.plain)) }
    }
  }

  pairs
}

// Joining the two would bring together differing names, and neither has both.
fn Office.would_mix(self, numbers: [Int], one: Int, other: Int) -> Bool {
  @clashes(numbers, [one, other]) != @clashes(numbers, [one]).union(@clashes(numbers, [other]))
}

// Each of these links was followed, unless a `different` was in the way of the others that were, or
// it's between namesakes and would mix names. Returns the chains that they make.
fn Office.check_links(
  self,
  links: [(Int, Int)],
  contacts: [Int],
  namesakes: [(Int, Int)] = [],
) -> List<Int> {
  chains = @chains((copy links + namesakes).filter(((a, b)) => contacts[a] == contacts[b]))
  for (a, b) in links {
    expect chains[a] == chains[b] or @separates(chains, chains[a], chains[b])
  }

  for (a, b) in namesakes {
    expect chains[a] == chains[b]
      or @separates(chains, chains[a], chains[b])
      or @would_mix(chains, chains[a], chains[b])
  }

  chains
}

fn Office.is_shared(self, thing: Thing, contacts: [Int]) -> Bool {
  holders = Set.of(@users(thing).map(at => contacts[at])).size
  if @shared.has(thing) { return holders > 0 }
  thing.can_join() and @name_count(thing) >= 3 and holders > 1
}

test "decisions are obeyed in any order, and change nothing else" (seed: u32) {
  var rng = random.new(seed)
  for _ in 0..10 { check_decisions(drawn_office(edit rng), edit rng) }
}

test "namesakes are joined as far as the decisions allow, and part no other cards" (seed: u32) {
  var rng = random.new(seed)
  for _ in 0..5 { check_namesakes(drawn_office(edit rng), edit rng) }
}

// Nothing but `same` and the option joins these cards, so contacts of several names often meet.
test "namesakes bring no differing names together, and are joined wherever they wouldn't" (
  seed: u32,
) {
  var rng = random.new(seed), office = Office {}
  for at in 0..12 {
    office.pages.push(Page {
      name: Name.all[rng.below(Name.all.size)],
      things: [Thing.acme, :zenith].filter(_ => rng.below(2) == 0),
      label: :work,
    })

    if at > 0 and rng.below(3) > 0 { office.same.push((at - 1, at)) }
  }

  check_namesakes(office, edit rng)
}

fn check_namesakes(plain: Office, edit rng: random.Rng) {
  office = Office { ..plain, join_namesakes: true }
  check_decisions(office, edit rng)

  before = plain.contacts(plain.pooled(edit rng) else return)
  after = office.contacts(office.pooled(edit rng) else panic("the option refuses nothing"))
  for a in 0..before.size {
    for b in 0..a { expect before[a] != before[b] or after[a] == after[b] }
    for pair in office.clashes(after, [after[a]]) {
      expect before.any(row => plain.clashes(before, [row]).has(pair))
    }
  }
}

fn check_decisions(office: Office, edit rng: random.Rng) {
  by_same = office.chains([])
  is_contradiction = office.different.any(((a, b)) => by_same[a] == by_same[b])
  outcome = office.pooled(edit rng)
  expect (outcome is none) == is_contradiction
  pooled = outcome else return

  contacts = office.contacts(pooled)
  for (a, b) in office.different { expect contacts[a] != contacts[b] }
  _ = office.check_links(office.links(:box) + office.links(:other_box), contacts)

  // No join gives way to one that comes later.
  links = Thing.all.flat_map(thing => office.links(thing))
  var namesakes = List<(Int, Int)>()
  for sort in [Sort.email, :phone, :address, :organization] {
    _ = office.check_links(links, contacts, namesakes)
    for thing in Thing.all.filter(each => each.sort == sort) {
      namesakes += office.namesakes(thing)
    }
  }

  expect office.check_links(links, contacts, namesakes)
    == contacts.map(row => contacts.find(row) else -1)

  rows = directory_rows(pooled)
  expect pooled.shared_count == Thing.all.count(thing => office.is_shared(thing, contacts))
  for thing in Thing.all.filter(each => each.sort is not :organization) {
    for at in office.users(thing) {
      label = label_in(rows[contacts[at]], thing) else panic("it's lost")
      expect label.starts_with("shared") == office.is_shared(thing, contacts)
    }
  }

  again = office.pooled(edit rng) else panic("the order doesn't matter")
  expect directory_rows(again) == rows and list_rows(again) == list_rows(pooled)
}

// Returns none if the thing is in neither a slot nor the notes.
fn label_in(row: [Text], thing: Thing) -> Text? {
  for column in 4..16 by 2 {
    if row[column] == thing.text { return row[column + 1] }
  }

  line = try row[16].lines().first_where(each => each.ends_with("): {thing.text}"))
  (try line.cut('(').1).cut(')').0
}

// Returns what makes two contacts match under each reason, strongest first.
fn Office.in_common(self, a: Int, b: Int, rows: [List<Text>], contacts: [Int]) -> [List<Thing>; 3] {
  if @separates(contacts, a, b) { return [[], [], []] }
  common = Thing.all.filter(thing => {
    holders = @users(thing).map(at => contacts[at])
    thing.sort is not :invalid and holders.has(a) and holders.has(b)
  })

  own = common.filter(thing => {
    is_personal = not @is_shared(thing, contacts) and not @is_marked(thing)
    is_mobile = [a, b].all(at => label_in(rows[at], thing) is some("mobile" | "shared mobile"))
    thing.can_join() and (is_personal or (is_mobile and not @shared.has(thing)))
  })

  [one, other] = [a, b].map(
    at => Name.all.first_where(name => name.text == rows[at][1]) else :blank
  ) else panic("there are two")
  are_similar = one.who is not none and one.who == other.who
  [own, common.filter(_ => one.plain == other.plain), common.filter(_ => are_similar)]
}

test "the list has each contact's first match under its strongest reason" (seed: u32) {
  var rng = random.new(seed)
  office = Office { ..drawn_office(edit rng), join_namesakes: each(false, true) }
  pooled = office.pooled(edit rng) else return
  (contacts, rows) = (office.contacts(pooled), directory_rows(pooled))
  listed = list_rows(pooled)
  var count = 0
  for a in 0..rows.size {
    matches = List.filled_by(a, b => office.in_common(a, b, rows, contacts))
    strength =
      [0, 1, 2].first_where(at => matches.any(each => not each[at].is_empty())) else continue
    b = matches.find_where(each => not each[strength].is_empty()) else panic("one was found")

    row = listed[count]
    count += 1
    expect row[0] == "" and row[6] == ["own detail", "same name", "similar name"][strength]
    common = matches[b][strength]
    expect common.any(thing => thing.text == row[5] and thing.sort == common[0].sort)
    for (contact, name, side) in [(a, 1, 7), (b, 3, 15)] {
      expect row[name] == rows[contact][1]
      expect row[side..side + 8] == [0, 2, 4, 6, 8, 10, 12, 14].map(at => rows[contact][at])
      expect any at, page in office.pages {
        cited(at) == row[name + 1] and page.name.text == row[name] and contacts[at] == contact
      }
    }
  }

  expect listed.size == count
}

test "a row of the list can be filled in and handed back" (seed: u32) {
  var rng = random.new(seed)
  office = Office { pages: drawn_office(edit rng).pages }
  pooled = pooled_with(office.book(), []) else panic("there's nothing to refuse")
  header = sheets.duplicate_list([], [])
  for found in pooled.duplicates {
    line = sheets.duplicate_list([found], pooled.contacts).lines()[1].trim_prefix("\"\"")
    for decision in ["same", "different"] {
      sheet = input_of("{header}{decision}{line}", "d.csv")
      after = pooled_with(office.book(), [sheet]) else panic("its cards are found")
      if decision == "same" {
        expect after.contacts.size == pooled.contacts.size - 1
      } else {
        expect directory_rows(after) == directory_rows(pooled) and not after.duplicates.has(found)
      }
    }
  }
}
