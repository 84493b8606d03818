import csv
import random
import tasks
import ./books { read_all }
import ./damage { Damage }
import ./input { BadInput }
import ./samples { Charset, book_of, input_of, vcards }
import ./sheets

const usual = Settings { country: :us, shared_at: 3 }

test "cards are joined across files, and contacts are sorted by name" {
  pooled = pool(
    [
      book_of(["TEL:9", "FN:Zoe Ek|TEL:202 555 0101"], "a"),
      book_of(["FN:Z. Ek|TEL:+12025550101", "FN:émile Roy"], "b"),
    ],
    usual,
  )
  expect pooled.contacts.map(person => person.heading.name) == ["émile Roy", "Zoe Ek", ""]
  expect pooled.card_count == 4
}

test "a file's contents say what format it's in" {
  sheet = input_of("\u{feff}Name,Phone\nAnn Lee,1\n", "a")
  pooled = pool([sheet, book_of(["FN:Ann Lee|TEL:1"], "b"), book_of([], "empty")], usual)
  expect (pooled.card_count, pooled.contacts.size) == (2, 1)
}

test "a sheet that's marked as UTF-8 is refused if it isn't" {
  sheet = Input { contents: concat(["\u{feff}Name\nZoë Park\nRen", [0xc3]]), file: "a" }
  expect pool([sheet], usual) fails BadInput {
    file: "a",
    damage: Damage { line: 3, reason: :bad_encoding },
  }
}

test "a file that's named twice is read once" {
  book = book_of(["FN:Ann Lee"], "a")
  expect pool([book, book], usual).card_count == 1
}

test "a name with an @ or in parentheses still tells people apart" {
  (before, after) = each(("", " @ Acme"), ("", " <sales@x.test>"), ("(", ")"))
  bodies: List<Text> = ["Ann", "Bo", "Cy"].map(who => "FN:{before}{who}{after}|TEL:100")
  pooled = pool([book_of(bodies, "a")], usual)
  expect (pooled.contacts.size, pooled.shared_count) == (3, 1)
}

test "names that are spelled out tell people apart, whatever heads their cards" {
  shown = each("Ann", "Acme", "sales@x.test")
  bodies: List<Text> = ["Lee", "Ek", "Po"].map(family => "FN:{shown}|N:{family};Ann|TEL:100")
  pooled = pool([book_of(bodies, "a")], usual)
  expect (pooled.contacts.size, pooled.shared_count) == (3, 1)
}

// A small world, so that generated cards often have something in common, and often tie.
table Who  | text: Str {
  john     | "John Smith"
  jane     | "Jane Smith"
  initial  | "J. Smith"
  ann      | "Ann Lee"
  nameless | ""
}

type Field = tel | email | adr | invalid_tel
type Type = cell | work | home | fax | voice
type Digit = Int where 0 <= it <= 5
data Item { field: Field, label: Type, digit: Digit }
type Format = vcard | sheet | utf16_sheet
data Entry { who: Who, file: Digit, format: Format, year: Digit?, items: List<Item> }

// Returns the item's line in a card, and the value that should come out.
fn Item.forms(self) -> (Text, Text) {
  match @field {
    :tel => ("TEL;{@label}:(202) 555-010{@digit}", "+1202555010{@digit}")
    :email => ("EMAIL;{@label}:Box{@digit}@X.test", "box{@digit}@x.test")
    :adr => ("ADR;{@label}:;;{@digit} High St;Leeds", "{@digit} High St, Leeds")
    :invalid_tel => ("TEL;{@label}:ask desk {@digit}", "ask desk {@digit}")
  }
}

fn Entry.body(self) -> Text {
  revision: Text = if @year is some(digit) { "REV:202{digit}-01-01" } else { "" }
  "FN:{@who.text}|{revision}|{@items.map(item => item.forms().0).join("|")}"
}

// A row has all the values of a kind in one cell.
fn Entry.row(self) -> List<Text> {
  cell_of: List<List<Field>> = [[:tel, :invalid_tel], [:email], [:adr]]
  cells = cell_of.map(fields => {
    @items.filter(item => fields.has(item.field)).map(item => item.forms().1).join(" ::: ")
  })

  [copy @who.text] + cells
}

fn sheet_of(entries: [Entry]) -> Text {
  var sheet = csv.Writer.for_programs(',')
  sheet.write_row(["Name", "Phone 1 - Value", "E-mail 1 - Value", "Address 1 - Formatted"])
  for entry in entries { sheet.write_row(entry.row()) }
  sheet.take_text()
}

fn contents_of(entries: [Entry], format: Format) -> List<u8> {
  match format {
    :vcard => vcards(entries.map(entry => entry.body())).into_bytes()
    :sheet => Charset.marked_utf8.file_of(sheet_of(entries))
    :utf16_sheet => Charset.utf16.file_of(sheet_of(entries))
  }
}

fn Entry.values(self) -> Set<Text> {
  var values = Set.of(@items.map(item => item.forms().1))
  if @who is not :nameless { values.add(@who.text) }
  values
}

fn exports_of(entries: [Entry]) -> List<Input> {
  entries
    .group_by(entry => (entry.file, entry.format))
    .map((key, own) => Input { contents: contents_of(own, key.1), file: "{key.0}.{key.1}" })
}

test "a card's name and details are written once in one row, and reported if in its notes" (
  entries: List<Entry>,
) {
  contacts = pool(exports_of(entries), usual).contacts
  report = csv.rows(sheets.loss_report(contacts), ',')
  var written = List<Set<Text>>()
  for row in csv.rows(sheets.directory(contacts), ',')[1..] {
    in_columns: List<Text> =
      [1, 4, 6, 8, 10, 12, 14].map(column => row[column]).filter(cell => cell != "")
    in_notes: List<Text> = row[16].lines().map(line => "{line.cut_text(": ").1 else ""}")
    reported = report.filter(loss => loss[0] == row[0]).map(loss => csv.unescape_formula(loss[4]))
    expect reported == in_notes

    values = Set.of(in_columns + in_notes)
    expect values.size == in_columns.size + in_notes.size
    written.push(values)
  }

  // A blank row in a sheet isn't a card.
  cards = entries.filter(entry => entry.format is :vcard or not entry.values().is_empty())
  given = cards.map(entry => entry.values())
  for values in given { expect written.any(row => row.has_all(values)) }
  for row in written {
    expect row.all(value => given.any(values => values.has(value)))
  }
}

test "shuffling the files changes nothing, and renaming them only the report" (
  entries: List<Entry>,
  seed: u32,
) {
  exports = exports_of(entries)
  expected = pool(exports, usual).contacts
  var shuffled = exports, rng = random.new(seed)
  rng.shuffle(edit shuffled)
  expect sheets.loss_report(pool(shuffled, usual).contacts) == sheets.loss_report(expected)

  for at in 0..shuffled.size { shuffled[at].file = "{at}.vcf" }
  expect sheets.directory(pool(shuffled, usual).contacts) == sheets.directory(expected)
}

test "copies of files change nothing, but which name the report cites" (
  entries: List<Entry>,
  copies: List<(u8, Text)>,
  seed: u32,
) {
  books = Map.of(exports_of(entries), export => (export.contents, export)).values()
  if books.is_empty() { return }

  var all = books, first_named = books, rng = random.new(seed)
  for (pick, start) in copies {
    at = Int(pick) % books.size
    file = "{start}/{at}"  // Two different books can't have one path.
    all.push(Input { ..books[at], file })
    if file.bytes < first_named[at].file.bytes { first_named[at].file = file }
  }

  rng.shuffle(edit all)
  pooled = pool(all, usual)
  expect pooled.card_count == books.sum(book => read_all([book], none).size)
  expect sheets.directory(pooled.contacts) == sheets.directory(pool(books, usual).contacts)
  expect sheets.loss_report(pooled.contacts)
    == sheets.loss_report(pool(first_named, usual).contacts)
}

const rich_card =
  "FN:Lee, Ann (IT)|N;CHARSET=UTF-8;QUOTED-PRINTABLE:L=C3=|=A9e;Ann|REV:20240301T010000.5+0100"
    + "|a.TEL;TYPE=\"work,fax\":+44 (0)20 x1|a.X-ABLabel:é|EMAIL:A <a@x>|ADR:;;1\\, High| St"

const rich_sheet =
  "First Name,Phone 1 - Label,Phone 1 - Value,Home City\n\"é,\",* Work,1 ::: 2,York\n"

test "a damaged export is read or refused, with no panic or hang" (
  is_sheet: Bool,
  position: u16,
  new_byte: u8?,
) {
  var export = if is_sheet { input_of(rich_sheet, "a") } else { book_of([rich_card], "a") }
  at = Int(position) % export.contents.size
  if new_byte is some(byte) { export.contents[at] = byte } else { export.contents.truncate(at) }
  tasks.isolated(limits: tasks.Limits { cpu: :total(1s), memory: 1 << 28 }, () => {
    _ = pool([export], usual) catch BadInput { .. } {}
  })
}

test "damage to one row of a marked sheet never changes the name in another" (
  is_utf16: Bool,
  position: u8,
  new_byte: u8?,
) {
  charset: Charset = if is_utf16 { :utf16 } else { :marked_utf8 }
  var contents = charset.encode("René 王 😀")
  at = Int(position) % contents.size
  if new_byte is some(byte) { contents[at] = byte } else { contents.truncate(at) }
  sheet = Input { contents: charset.file_of("Name\nZoë Park\n") + contents, file: "a" }
  pooled = pool([sheet], usual) catch BadInput { .. } { return }
  expect pooled.contacts.any(person => person.heading.name == "Zoë Park")
}
