import random
import ./card { Extra }
import ./detail { Detail, Kind }
import ./samples { Caption, Value }

// Reads an export with one row, given as its headings and cells.
fn read_one(cells: [(Text, Text)]) -> Card {
  var sheet = csv.Writer.for_programs(',')
  sheet.write_row(cells.map(cell => cell.0))
  sheet.write_row(cells.map(cell => cell.1))
  [only] = read_cards("a.csv", sheet.take_text(), none) else panic("one card")
  only
}

fn listed(one: Card) -> List<Text> {
  one.details.map(found => "{found.label.caption()}|{found.value}")
}

test "Google's columns are read" {
  ann = read_one([
    ("Last Name", "Lee"),
    ("First Name", "Ann"),
    ("Organization Name", "Acme"),
    ("E-mail 1 - Label", "* Work"),
    ("E-mail 1 - Value", "a@x ::: b@x"),
    ("Phone 1 - Type", "Work Fax"),
    ("Phone 1 - Value", "1"),
    ("Address 1 - Label", "Home"),
    ("Address 1 - City", "Leeds ::: York"),
    ("Address 1 - Street", " ::: 1 High St"),
    ("Website 1 - Value", "x.test"),
  ])
  expect (ann.name, ann.organization(), ann.source.line) == ("Ann Lee", "Acme", 2)
  expect listed(ann) == ["work|a@x", "work|b@x", "fax|1", "home|Leeds", "home|1 High St, York"]
  expect ann.extras == [Extra { field: "Website 1 - Value", value: "x.test" }]
}

test "Outlook's columns are read" {
  ann = read_one([
    ("Title", "Dr"),
    ("First Name", "Ann"),
    ("Job Title", "Buyer"),
    ("Business Street", "1 High St\r\nFloor 2"),
    ("Business Postal Code", "LS1"),
    ("Business Phone 2", "1"),
    ("Company Main Phone", "2"),
    ("Assistant's Phone", "3"),
    ("Mobile Phone", "4"),
    ("E-mail 2 Address", "a@x"),
    ("E-mail 2 Type", "SMTP"),
    ("Birthday", "0/0/00"),
    ("Notes", "Vegan"),
    ("Telex", "5"),
  ])
  expect (ann.name, ann.job_title) == ("Dr Ann", "Buyer") and ann.notes == ["Vegan"]
  expect listed(ann)
    == ["work|1", "main|2", "assistant|3", "mobile|4", "|a@x", "work|1 High St, Floor 2, LS1"]
  expect ann.extras == [Extra { field: "Telex", value: "5" }]
}

test "Outlook's words for no date and no gender aren't dropped from a detail" {
  ann = read_one([
    ("Name", "Ann"),
    ("Phone", "0/0/00"),
    ("Home City", "Unspecified"),
    ("Gender", "Unspecified"),
  ])
  expect listed(ann) == ["|0000", "home|Unspecified"] and ann.extras.is_empty()
}

test "semicolons may separate the cells, and a blank row isn't a card" {
  expect read_cards("a", "Name;Phone\nLee, Ann;1\n;\n", none).map(listed) == [["|1"]]
}

test "semicolons in the cells don't make them the separator" {
  text = "Name,Phone,Home Address\nAnn,1;,\"\nFlat 1; York\"\nBo,2;,\"\nFlat 2; York\"\n"
  expect read_cards("a", text, none).map(listed)
    == [["|1;", "home|Flat 1; York"], ["|2;", "home|Flat 2; York"]]
}

test "a row that doesn't fit the header is refused" {
  text = "Name,Phone\nAnn,1\n{each("Bo", "Bo,1,2", "Bo,\"1")}"
  expect read_cards("a", text, none) fails Damage { line: 3, reason: :bad_row }
}

test "a file with no column of names isn't an export" {
  expect read_cards("a", each("Item,Price\npen,1", "a\"b"), none) fails Damage {
    line: 1,
    reason: :unknown_format,
  }
}

// A field with a `town` is an address in two columns. Google's have a column for the label too.
table Field        | kind: Kind | heading: Str            | town: Str          | label: Label? {
  phone_1          | :phone     | "Phone 1 - Value"       | ""                 | none
  phone_10         | :phone     | "Phone 10 - Value"      | ""                 | none
  email_1          | :email     | "E-mail 1 - Value"      | ""                 | none
  address_1        | :address   | "Address 1 - Formatted" | ""                 | none
  address_2        | :address   | "Address 2 - Street"    | "Address 2 - City" | none
  business_phone   | :phone     | "Business Phone 2"      | ""                 | :work
  mobile_phone     | :phone     | "Mobile Phone"          | ""                 | :mobile
  home_fax         | :phone     | "Home Fax"              | ""                 | :fax
  pager            | :phone     | "Pager"                 | ""                 | :pager
  email_2          | :email     | "E-mail 2 Address"      | ""                 | :unlabeled
  business_address | :address   | "Business Address"      | ""                 | :work
  home_address     | :address   | "Home Street"           | "Home City"        | :home
}

data Place { value: Value?, town: Value? }
data Filling { caption: Caption, places: (Place, Place?, Place?) }
type Separator = comma | semicolon | tab

fn Filling.all_places(self) -> List<Place> {
  [some(@places.0), @places.1, @places.2].filter_map(place => place)
}

fn text_of(value: Value?) -> Text { value?.text() else "" }

// Returns the heading and the cell in each of the field's columns.
fn Field.cells(self, filling: Filling?) -> List<(Text, Text)> {
  places = filling?.all_places() else []
  var cells: List<(Text, Text)> = [
    (@heading, places.map(place => text_of(place.value)).join(" ::: ")),
  ]
  if @town != "" {
    cells.push((@town, places.map(place => text_of(place.town)).join(" ::: ")))
  }

  if @label is none {
    cells.push(("{@heading.cut_text(" - ").0} - Label", filling?.caption.text else ""))
  }

  cells
}

fn Field.expected(self, filling: Filling) -> List<Detail> {
  filling.all_places().filter_map(place => {
    parts: List<Text> = [text_of(place.value), if @town == "" { "" } else { text_of(place.town) }]
    written = parts.map(part => part.trim()).filter(part => part != "").join(", ")
    if written == "" {
      none
    } else {
      Detail(@kind, written, @label else filling.caption.label, :us)
    }
  })
}

test "each row has just its own details and labels, in whichever columns and cells they are" (
  rows: List<Map<Field, Filling>>,
  separator: Separator,
  seed: u32,
) {
  var sheet = match separator {
    :comma => csv.Writer.for_programs(',')
    :semicolon => csv.Writer.for_programs(';')
    :tab => csv.Writer.for_programs('\t')
  }

  // The same seed puts each row's columns in the same order.
  for at, row in [Map<Field, Filling>()] + rows {
    var cells: List<(Text, Text)> = [("Name", "Ann")], rng = random.new(seed)
    for field in Field.all { cells += field.cells(row.get(field)) }
    rng.shuffle(edit cells)
    sheet.write_row(cells.map(cell => if at == 0 { cell.0 } else { cell.1 }))
  }

  cards = read_cards("a.csv", sheet.take_text(), :us)
  expect cards.size == rows.size
  for at, row in rows {
    expected = row.map((field, filling) => field.expected(filling)).flat_map(details => details)
    expect Set.of(cards[at].details) == Set.of(expected)
    expect cards[at].details.size == expected.size and cards[at].extras.is_empty()
  }
}

test "a row is only a header if it's full, and has headings for both a name and a detail" {
  row = each("Name,Mobile,", "Name,Mobile,Unspecified", "Ann,Mobile,1", "Name,Notes,Company")
  expect read_cards("a", "Name,Phone 1 - Label,Gender\n{row}", none).size == 1
}

// There are few, so that two lists often have the same words, or the same ones a different number
// of times.
table Word | in_parts: Str | formatted: Str {
  one      | "1"           | "1"
  two      | "2"           | "2"
  flat     | "Flat"        | "FLAT"
  street   | "St."         | "Street"
}

// `extra` is a word that only the formatted address has.
data Home { words: [Word; 3], extra: Word?, has_formatted: Bool, has_parts: Bool }

fn Home.formatted(self, seed: u32) -> Text {
  if not @has_formatted { return "" }
  var words = copy @words[..], rng = random.new(seed)
  if @extra is some(word) { words.push(word) }
  rng.shuffle(edit words)
  words.map(word => word.formatted).join(if seed % 2 == 0 { "\n" } else { " " })
}

fn Home.part(self, at: Int) -> Text {
  if @has_parts { @words[at].in_parts } else { "" }
}

// The parts count only if the formatted address doesn't say the same.
fn Home.expected(self, seed: u32) -> List<Text> {
  parts = "{@part(0)}, {@part(1)}, {@part(2)}"
  is_repeat = @has_formatted and @extra is none
  both: List<Text> = [
    @formatted(seed).replace("\n", ", "),
    if @has_parts and not is_repeat { parts } else { "" },
  ]
  both.filter(written => written != "")
}

test "a formatted address stands for its own parts if it has their words, and for no others" (
  groups: [[Home; 2]; 2],
  seed: u32,
) {
  var cells: List<(Text, Text)> = [("Name", "Ann")], expected = List<Text>()
  for number, homes in groups {
    group = "Address {number + 1}"
    cells.push(("{group} - Formatted", homes.map(home => home.formatted(seed)).join(" ::: ")))
    for at, part in ["Extended Address", "Street", "City"] {
      cells.push(("{group} - {part}", homes.map(home => home.part(at)).join(" ::: ")))
    }

    for home in homes { expected += home.expected(seed) }
  }

  var rng = random.new(seed)
  rng.shuffle(edit cells)
  expect read_one(cells).details.map(found => found.value).sorted() == expected.sorted()
}

test "order counts between any other two addresses" {
  (whole, street) =
    each(("Home Address", "Home Street"), ("Address 1 - Formatted", "Address 2 - Street"))
  ann = read_one([("Name", "Ann"), (whole, "Flat 2, 1 High St"), (street, "Flat 1, 2 High St")])
  expect Set.of(ann.details.map(found => found.id)).size == 2
}

// None of these is for details, but a sheet that's made by hand may use any of them so.
const other_headings: List<Text> = [
  "Private",
  "PRIVATE",
  "Priority",
  "Sensitivity",
  "Initials",
  "E-mail Type",
  "E-mail 2 Type",
  "Business",
  "Gender",
  "Organization 2 - Name",
  "Website 1 - Value",
]

test "a phone, an email or an address is kept for the notes under any other heading" (number: u32) {
  values: List<Text> = ["0113 {number}", "ann@x.test", "{number} High St", "True, 0113 {number}"]
  for heading in other_headings {
    for value in values {
      expect read_one([("Name", "Ann"), (heading, value)]).extras
        == [Extra { field: heading, value }]
    }
  }
}

test "Outlook's bookkeeping is dropped, but any other word under Private is kept" {
  (heading, value) = each(
    ("Private", "True"),
    ("Private", " fALSE "),
    ("Private", "Unspecified"),
    ("Priority", "High"),
    ("Priority", "1"),
    ("Sensitivity", "Private"),
    ("Initials", "A.L."),
    ("E-mail Type", "EX"),
  )
  expect read_one([("Name", "Ann"), (heading, value)]).extras.is_empty()
  expect read_one([("Name", "Ann"), ("Private", "Yes")]).extras.size == 1
}

test "each organization in a cell counts, and a later column's never heads the card" {
  ann = read_one([("Name", "Ann"), ("Organization 2 - Name", "Acme ::: Beta")])
  expect ann.organization() == ""
  expect ann.organizations.map(one => "{one.role} {one.name}")
    == ["noted Acme ::: Beta", "firm Acme", "firm Beta"]
}

test "a row of Outlook's blanks isn't a card, but one of its bookkeeping is" {
  text = "Name,Gender,Private,Priority\n,Unspecified,0/0/00,\n,,False,\n,,,Normal\n"
  expect read_cards("a", text, none).map(one => one.source.line) == [3, 4]
}
