import csv
import random
import tasks
import ./card { Source }
import ./samples { vcards }
import ./sheets

const usual = Settings { country: :us, shared_at: 3 }

fn export_of(file: Str, bodies: [Text]) -> Export {
  Export { contents: vcards(bodies).into_bytes(), file }
}

test "cards are joined across files, and contacts are sorted by name" {
  pooled = pool(
    [
      export_of("a", ["TEL:9", "FN:Zoe Ek|TEL:202 555 0101"]),
      export_of("b", ["FN:Z. Ek|TEL:+12025550101", "FN:émile Roy"]),
    ],
    usual,
  )
  expect pooled.contacts.map(person => person.heading.name) == ["émile Roy", "Zoe Ek", ""]
  expect pooled.card_count == 4
}

test "a file's contents say what format it's in" {
  sheet = Export { contents: copy "\u{feff}Name,Phone\nAnn Lee,1\n".bytes, file: "a" }
  pooled = pool([sheet, export_of("b", ["FN:Ann Lee|TEL:1"]), export_of("empty", [])], usual)
  expect (pooled.card_count, pooled.contacts.size) == (2, 1)
}

test "a sheet that's marked as UTF-8 is refused if it isn't" {
  sheet = Export { contents: concat(["\u{feff}Name\nZoë Park\nRen", [0xc3]]), file: "a" }
  expect pool([sheet], usual) fails BadExport {
    file: "a",
    damage: Damage { line: 3, reason: :bad_encoding },
  }
}

test "a file that's named twice is read once" {
  book = export_of("a", ["FN:Ann Lee"])
  expect pool([book, book], usual).card_count == 1
}

test "a name with an @ or in parentheses still tells people apart" {
  (before, after) = each(("", " @ Acme"), ("", " <sales@x.test>"), ("(", ")"))
  bodies: List<Text> = ["Ann", "Bo", "Cy"].map(who => "FN:{before}{who}{after}|TEL:100")
  pooled = pool([export_of("a", bodies)], usual)
  expect (pooled.contacts.size, pooled.shared_count) == (3, 1)
}

test "names that are spelled out tell people apart, whatever heads their cards" {
  shown = each("Ann", "Acme", "sales@x.test")
  bodies: List<Text> = ["Lee", "Ek", "Po"].map(family => "FN:{shown}|N:{family};Ann|TEL:100")
  pooled = pool([export_of("a", bodies)], usual)
  expect (pooled.contacts.size, pooled.shared_count) == (3, 1)
}

// A small world, so that generated cards often have something in common, and often tie.
table Who  | text: Str {
  john     | "John Smith"
  jane     | "Jane Smith"
  initial  | "J. Smith"
  ann      | "Ann Lee"
  nameless | ""
}

type Field = tel | email | adr | invalid_tel
type Type = cell | work | home | fax | voice
type Digit = Int where 0 <= it <= 5
data Item { field: Field, label: Type, digit: Digit }
type Format = vcard | sheet | utf16_sheet
data Entry { who: Who, file: Digit, format: Format, year: Digit?, items: List<Item> }

// Returns the item's line in a card, and the value that should come out.
fn Item.forms(self) -> (Text, Text) {
  match @field {
    :tel => ("TEL;{@label}:(202) 555-010{@digit}", "+1202555010{@digit}")
    :email => ("EMAIL;{@label}:Box{@digit}@X.test", "box{@digit}@x.test")
    :adr => ("ADR;{@label}:;;{@digit} High St;Leeds", "{@digit} High St, Leeds")
    :invalid_tel => ("TEL;{@label}:ask desk {@digit}", "ask desk {@digit}")
  }
}

fn Entry.body(self) -> Text {
  revision: Text = if @year is some(digit) { "REV:202{digit}-01-01" } else { "" }
  "FN:{@who.text}|{revision}|{@items.map(item => item.forms().0).join("|")}"
}

// A row has all the values of a kind in one cell.
fn Entry.row(self) -> List<Text> {
  cell_of: List<List<Field>> = [[:tel, :invalid_tel], [:email], [:adr]]
  cells = cell_of.map(fields => {
    @items.filter(item => fields.has(item.field)).map(item => item.forms().1).join(" ::: ")
  })

  [copy @who.text] + cells
}

fn sheet_of(entries: [Entry]) -> Text {
  var sheet = csv.Writer.for_programs(',')
  sheet.write_row(["Name", "Phone 1 - Value", "E-mail 1 - Value", "Address 1 - Formatted"])
  for entry in entries { sheet.write_row(entry.row()) }
  "\u{feff}{sheet.take_text()}"
}

fn contents_of(entries: [Entry], format: Format) -> List<u8> {
  match format {
    :vcard => vcards(entries.map(entry => entry.body())).into_bytes()
    :sheet => sheet_of(entries).into_bytes()
    :utf16_sheet => sheet_of(entries).to_utf16().flat_map(unit => copy unit.le_bytes()[..])
  }
}

fn Entry.values(self) -> Set<Text> {
  var values = Set.of(@items.map(item => item.forms().1))
  if @who is not :nameless { values.add(@who.text) }
  values
}

fn exports_of(entries: [Entry]) -> List<Export> {
  entries
    .group_by(entry => (entry.file, entry.format))
    .map((key, own) => Export { contents: contents_of(own, key.1), file: "{key.0}.{key.1}" })
}

test "a card's name and details are written once in one row, and reported if in its notes" (
  entries: List<Entry>,
) {
  contacts = pool(exports_of(entries), usual).contacts
  report = csv.rows(sheets.loss_report(contacts), ',')
  var written = List<Set<Text>>()
  for row in csv.rows(sheets.directory(contacts), ',')[1..] {
    in_columns: List<Text> =
      [1, 4, 6, 8, 10, 12, 14].map(column => row[column]).filter(cell => cell != "")
    in_notes: List<Text> = row[16].lines().map(line => "{line.cut_text(": ").1 else ""}")
    reported = report.filter(loss => loss[0] == row[0]).map(loss => csv.unescape_formula(loss[4]))
    expect reported == in_notes

    values = Set.of(in_columns + in_notes)
    expect values.size == in_columns.size + in_notes.size
    written.push(values)
  }

  // A blank row in a sheet isn't a card.
  cards = entries.filter(entry => entry.format is :vcard or not entry.values().is_empty())
  given = cards.map(entry => entry.values())
  for values in given { expect written.any(row => row.has_all(values)) }
  for row in written {
    expect row.all(value => given.any(values => values.has(value)))
  }
}

test "shuffling the files changes nothing, and renaming them only the report" (
  entries: List<Entry>,
  seed: u32,
) {
  exports = exports_of(entries)
  expected = pool(exports, usual).contacts
  var shuffled = exports, rng = random.new(seed)
  rng.shuffle(edit shuffled)
  expect sheets.loss_report(pool(shuffled, usual).contacts) == sheets.loss_report(expected)

  for at in 0..shuffled.size { shuffled[at].file = "{at}.vcf" }
  expect sheets.directory(pool(shuffled, usual).contacts) == sheets.directory(expected)
}

test "copies of files change nothing, but which name the report cites" (
  entries: List<Entry>,
  copies: List<(u8, Text)>,
  seed: u32,
) {
  books = Map.of(exports_of(entries), export => (export.contents, export)).values()
  if books.is_empty() { return }

  var all = books, first_named = books, rng = random.new(seed)
  for (pick, start) in copies {
    at = Int(pick) % books.size
    file = "{start}/{at}"  // Two different books can't have one path.
    all.push(Export { ..books[at], file })
    if file.bytes < first_named[at].file.bytes { first_named[at].file = file }
  }

  rng.shuffle(edit all)
  pooled = pool(all, usual)
  expect pooled.card_count == books.sum(book => read_cards(book, none).size)
  expect sheets.directory(pooled.contacts) == sheets.directory(pool(books, usual).contacts)
  expect sheets.loss_report(pooled.contacts)
    == sheets.loss_report(pool(first_named, usual).contacts)
}

const rich_card =
  "FN:Lee, Ann (IT)|N;CHARSET=UTF-8;QUOTED-PRINTABLE:L=C3=|=A9e;Ann|REV:20240301T010000.5+0100"
    + "|a.TEL;TYPE=\"work,fax\":+44 (0)20 x1|a.X-ABLabel:é|EMAIL:A <a@x>|ADR:;;1\\, High| St"

const rich_sheet =
  "First Name,Phone 1 - Label,Phone 1 - Value,Home City\n\"é,\",* Work,1 ::: 2,York\n"

test "a damaged export is read or refused, with no panic or hang" (
  is_sheet: Bool,
  position: u16,
  new_byte: u8?,
) {
  text: Text = if is_sheet { rich_sheet } else { vcards([rich_card]) }
  var export = Export { contents: text.into_bytes(), file: "a" }
  at = Int(position) % export.contents.size
  if new_byte is some(byte) { export.contents[at] = byte } else { export.contents.truncate(at) }
  tasks.isolated(limits: tasks.Limits { cpu: :total(1s), memory: 1 << 28 }, () => {
    _ = pool([export], usual) catch BadExport { .. } {}
  })
}

test "damage to one row of a marked sheet never changes the name in another" (
  is_utf16: Bool,
  position: u8,
  new_byte: u8?,
) {
  (intact, last_row) = ("\u{feff}Name\nZoë Park\n", "René 王 😀")
  var contents = encoded(last_row, is_utf16)
  at = Int(position) % contents.size
  if new_byte is some(byte) { contents[at] = byte } else { contents.truncate(at) }
  sheet = Export { contents: encoded(intact, is_utf16) + contents, file: "a" }
  pooled = pool([sheet], usual) catch BadExport { .. } { return }
  expect pooled.contacts.any(person => person.heading.name == "Zoë Park")
}

fn encoded(text: Str, is_utf16: Bool) -> List<u8> {
  if is_utf16 {
    text.to_utf16().flat_map(unit => copy unit.le_bytes()[..])
  } else {
    copy text.bytes
  }
}

// Each has its own cell for the row under it.
table Heading | text: Str         | cell: Str {
  name        | "Name"            | "Zoë Park"
  last_name   | "Last Name"       | "Roy"
  mobile      | "Mobile Phone"    | "1"
  fax         | "Business Fax"    | "2"
  email       | "E-mail Address"  | "a@x.test"
  city        | "Home City"       | "Orléans"
  google      | "Phone 1 - Value" | "3"
  notes       | "Notes"           | "Mobile\nName"
  blank       | ""                | "Name"
}

type Charset = utf8 | marked_utf8 | windows_1252 | utf16
data Sheet { headings: [Heading; 3], is_quoted: Bool, charset: Charset }

fn Sheet.contents(self) -> List<u8> {
  header = @headings.map(heading => if @is_quoted { "\"{heading.text}\"" } else { heading.text })
  row = @headings.map(heading => "\"{heading.cell}\"")
  text = "{header.join(",")}\r\n{row.join(",")}\r\n"
  match @charset {
    :utf8 => text.into_bytes()
    :marked_utf8 | :utf16 => encoded("\u{feff}{text}", @charset is :utf16)
    :windows_1252 => text.char_list().map(c => u8(Int(c)))
  }
}

// Leaves out where each card starts.
fn cards_in(contents: [u8]) -> List<Card> {
  read_cards(Export { contents: copy contents, file: "a" }, none)
    .map(one => Card { ..one, source: Source { file: "a", line: 1 } })
}

test "sheets that are put end to end read as they do apart, or are refused if their headers differ" (
  others: [Heading; 2],
  name_at: u8,
  second_headings: [Heading; 3],
  is_quoted: (Bool, Bool),
) {
  var headings = [Heading.name, others[0], others[1]]
  headings.swap(0, name_at % 3)
  pairs: List<(Charset, Charset)> = [
    (:utf8, :utf8),
    (:utf8, :marked_utf8),
    (:marked_utf8, :utf8),
    (:marked_utf8, :marked_utf8),
    (:windows_1252, :windows_1252),
    (:windows_1252, :marked_utf8),
    (:utf16, :utf16),
  ]

  for (ours, theirs) in pairs {
    first = Sheet { headings, is_quoted: is_quoted.0, charset: ours }.contents()
    same = Sheet { headings, is_quoted: is_quoted.1, charset: theirs }
    expect cards_in(first + same.contents()) == cards_in(first) + cards_in(same.contents())

    if second_headings == headings { continue }
    together = first + Sheet { ..same, headings: second_headings }.contents()
    is_header = not second_headings.has(:blank)
      and second_headings.any(heading => heading is :name | :last_name)
      and second_headings.any(heading => heading is not :name | :last_name | :notes)
    if is_header {
      line = 3 + headings.count(heading => heading is :notes)
      expect (cards_in(together).size catch damage { -damage.line }) == -line
    } else if second_headings.any(heading => heading is not :blank) {
      expect cards_in(together).size == 3
    }
  }
}

test "a marked vCard isn't decoded again by the character set that it names" {
  file = encoded("\u{feff}{vcards(["FN;CHARSET=Windows-1252:José Núñez"])}", each(true, false))
  expect cards_in(file).map(one => one.name) == ["José Núñez"]
}

test "a marked vCard and one in Windows-1252 read end to end as they do apart" {
  text = vcards(["FN{each("", ";CHARSET=Windows-1252")}:José"])
  (marked, unmarked) = (concat(["\u{feff}", text]), text.char_list().map(c => u8(Int(c))))
  together = each(marked + unmarked, unmarked + marked, concat([unmarked.trim(), marked]))
  expect cards_in(together).map(one => one.name) == ["José", "José"]
}

test "a vCard with no mark goes by the character set that it names" {
  file = vcards(["NOTE:a\u{feff}b|FN;CHARSET=Windows-1252:é"])
  expect cards_in(file).map(one => one.name) == ["Ã©"]
}

// `escape` is how quoted-printable writes é in it.
table Declared | parameter: Str          | escape: Str? {
  nothing      | ""                      | "=C3=A9"
  guessed      | ""                      | "=E9"
  utf8         | ";CHARSET=UTF-8"        | "=C3=A9"
  windows      | ";CHARSET=Windows-1252" | "=E9"
  latin        | ";charset=iso-8859-1"   | "=E9"
  utf16        | ";CHARSET=UTF-16"       | none
  japanese     | ";CHARSET=Shift_JIS"    | none
}

// An escaped é is written as quoted-printable, if the property can be.
table Letter | text: Str {
  plain      | "a"
  accent     | "é"
  escaped    | "é"
  euro       | "€"
  chinese    | "王"
  emoji      | "😀"
}

test "a marked vCard's text is kept, and only its escapes go by the character set that it names" (
  letters: List<Letter>,
  declared: Declared,
  is_quoted_printable: Bool,
  is_big_endian: Bool,
) {
  escape = if is_quoted_printable { declared.escape } else { none }
  written = letters.map(letter => (if letter is :escaped { escape } else { none }) else letter.text)
  head = "{declared.parameter}{if is_quoted_printable { ";QUOTED-PRINTABLE" } else { "" }}"
  text = "\u{feff}{vcards(["FN{head}:{written.join("")}"])}"
  file = text.to_utf16()
    .flat_map(unit => copy (if is_big_endian { unit.be_bytes() } else { unit.le_bytes() })[..])
  expect cards_in(file).map(one => one.name) == [letters.map(letter => letter.text).join("")]
  expect cards_in(text) == cards_in(file)
}
