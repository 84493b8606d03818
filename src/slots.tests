import time
import ./samples { cards_from }

fn values(list: [Candidate]) -> Text { list.map(each => each.detail.value).join(" ") }

// Shows the slots, and after a slash what overflows. The number 100 is a switchboard.
fn filled(bodies: [Text], kind: Kind = :phone) -> Text {
  switchboard = Id { kind: :phone, key: "100" }
  outcome = fill(candidates(cards_from(bodies), Set.of([switchboard])), kind)
  "{values(outcome.slots)} / {values(outcome.overflow)}"
}

test "there are three phones, two emails and one address, chosen by label" {
  expect filled(["TEL;FAX:1|TEL:2|TEL;HOME:3|TEL;WORK:4|TEL;CELL:5"]) == "5 4 3 / 2 1"
  expect filled(["EMAIL:a@x|EMAIL;HOME:b@x|EMAIL;WORK:c@x"], :email) == "c@x b@x / a@x"
  expect filled(["ADR;HOME:;;Leeds|ADR;WORK:;;York"], :address) == "York / Leeds"
}

test "within a label the newest wins, and undated is oldest" {
  expect filled(["TEL:1", "REV:1960-01-01|TEL:2", "REV:9999-12-31|TEL:3", "REV:2020-01-01|TEL:4"])
    == "3 4 2 / 1"
}

test "a detail is as new as the newest card that lists it" {
  expect filled(["REV:2010-01-01|TEL:1", "REV:2015-01-01|TEL:2", "REV:2020-01-01|TEL:1"])
    == "1 2 / "
}

test "old mobiles don't crowd out the desk phone" {
  bodies: List<Text> = [
    "REV:2010-01-01|TEL;CELL:1|TEL;WORK:4", "REV:2020-01-01|TEL;CELL:2",
    "REV:2015-01-01|TEL;CELL:3",
  ]
  expect filled(bodies) == "2 4 3 / 1"
}

test "a switchboard comes after personal numbers, and before a fax" {
  expect filled(["REV:2020-01-01|TEL;FAX:1|TEL;WORK:100", "TEL:2"]) == "2 100 1 / "
}

test "a tie goes to the detail on more cards, and then to the one listed first" {
  expect filled(["TEL:4|TEL:3|TEL:3|TEL:2|TEL:1", "TEL:1"]) == "1 4 3 / 2"
}

test "the newest card that labels a detail decides its label" {
  cards = cards_from(["TEL;HOME:1", "REV:2020-01-01|TEL:1", "REV:2015-01-01|TEL;WORK:1"])
  expect candidates(cards, Set()).map(each => each.detail.label) == [:work]
}

test "between cards, a newer fax label still wins, and so does an older one over none" {
  bodies: List<Text> = each(
    ["TEL;WORK:1", "REV:2020-01-01|TEL;FAX:1"],
    ["TEL;FAX:1", "REV:2020-01-01|TEL;VOICE;FAX:1"],
  )
  expect candidates(cards_from(bodies), Set()).map(each => each.detail.label) == [:fax]
}

test "an invalid value never takes a slot" { expect filled(["TEL;CELL:none|TEL:1"]) == "1 / none" }

test "a pager comes before a fax, however old it is" {
  expect filled(["TEL;PAGER:1", "REV:2020-01-01|TEL;FAX:2"]) == "1 2 / "
}

test "a newer switchboard doesn't take the desk phone's turn" {
  expect filled(["TEL;WORK:1|TEL;CELL:2|TEL;CELL:3|TEL;CELL:4", "REV:2020-01-01|TEL;WORK:100"])
    == "2 1 3 / 4 100"
}

// A slow model of README.md's six rules, which works from the cards and uses none of the code.
// The labels are in the order of the fourth rule.
table Tag | label: Label {
  mobile  | :mobile
  work    | :work
  home    | :home
  main    | :main
  blank   | :unlabeled
  boat    | :custom("boat")
  pager   | :pager
  fax     | :fax
}

type Digit = Int where 0 <= it <= 7
type Year = Int where 1969 <= it <= 1971
data Page { year: Year?, lines: List<(Digit, Tag)> }

// Each digit stands for one of these addresses.
table Address | text: Str            | is_scrap: Bool {
  country     | "United Kingdom"     | true
  street      | "1 High St"          | false
  house       | "Rose Cottage, York" | false
  two_lines   | "Mill House\nLeeds"  | false
  town        | "Leeds"              | true
  last_comma  | "York,\n"            | true
  wide_digit  | "丸の内１"           | false
  postcode    | "LS1 1AA"            | false
}

// `first_seen` is where it's first listed on one of its newest cards.
data Facts {
  digit: Int,
  is_scrap: Bool,
  tag: Tag,
  is_shared: Bool,
  year: Int,
  cards: Int,
  first_seen: (Int, Int),
}

fn facts_about(kind: Kind, digit: Int, pages: [Page], is_shared: Bool) -> Facts? {
  var listings = List<(Int, Int, Int, Tag)>()
  for page_number, page in pages {
    for line_number, line in page.lines {
      if line.0 == digit {
        // A card's fax line gives no label to a number that the card also lists in another way.
        is_overruled = kind is :phone
          and line.1 is :fax
          and page.lines.any(other => other.0 == digit and other.1 is not :fax)
        tag: Tag = if is_overruled { :blank } else { line.1 }
        listings.push((page.year else 0, page_number, line_number, tag))
      }
    }
  }

  listings.sort_by(listing => (-listing.0, listing.1, listing.2))
  newest = try listings.first()
  Facts {
    digit,
    is_scrap: kind is :address and Address.all[digit].is_scrap,
    tag: listings.map(listing => listing.3).first_where(tag => tag is not :blank) else :blank,
    is_shared,
    year: newest.0,
    cards: Set.of(listings.map(listing => listing.1)).size,
    first_seen: (newest.1, newest.2),
  }
}

fn Facts.reach(self) -> Int {
  if @tag is :pager | :fax { 3 } else if @is_shared { 2 } else { 1 }
}

// `leaders` has the digits that the third rule favors.
fn beats(a: Facts, b: Facts, leaders: [Int]) -> Bool {
  if a.is_scrap != b.is_scrap { return b.is_scrap }
  if a.reach() != b.reach() { return a.reach() < b.reach() }
  if leaders.has(a.digit) != leaders.has(b.digit) { return leaders.has(a.digit) }
  if a.tag != b.tag { return Int(a.tag) < Int(b.tag) }
  if a.year != b.year { return a.year > b.year }
  if a.cards != b.cards { return a.cards > b.cards }
  a.first_seen < b.first_seen
}

fn model_ranking(all: [Facts]) -> List<Facts> {
  leaders = all
    .filter(one => one.tag is :mobile | :work | :home)
    .filter(one => not all.any(other => other.tag == one.tag and beats(other, one, [])))
    .map(one => one.digit)
  all.sorted_by(one => all.count(other => beats(other, one, leaders)))
}

fn detail_for(kind: Kind, digit: Int, tag: Tag) -> Detail {
  written: Text = match kind {
    :phone => "{digit}"
    :email => "{digit}@x.test"
    :address => Address.all[digit].text
  }

  Detail(kind, written, tag.label)
}

// Each line is there as a phone, an email and an address, which mustn't affect each other.
fn Page.card(self, line: Int) -> Card {
  Card {
    source: Source { file: "a.vcf", line },
    revised: if @year is some(year) { time.parse("{year}-01-01T00:00:00Z") } else { none },
    details: @lines.flat_map(each => Kind.all.map(kind => detail_for(kind, each.0, each.1))),
  }
}

test "the slots and the overflow are in the model's order" (
  pages: List<Page>,
  shared: Set<Digit>,
  kind: Kind,
) {
  all = List
    .filled_by(8, digit => digit)
    .filter_map(digit => facts_about(kind, digit, pages, shared.any(each => each == digit)))
  expected = model_ranking(all).map(facts => detail_for(kind, facts.digit, facts.tag))

  cards = List.filled_by(pages.size, at => pages[at].card(at + 1))
  outcome =
    fill(candidates(cards, Set.of(shared.map(digit => detail_for(kind, digit, :blank).id))), kind)
  expect outcome.slots.map(kept => kept.detail) == expected.first_items([3, 2, 1][Int(kind)])
  expect (outcome.slots + outcome.overflow).map(each => each.detail) == expected
}
