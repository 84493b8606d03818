import random
import ./card { Extra }
import ./detail { Detail, Kind }
import ./organization { Organization }
import ./samples { Caption, Value }

fn read_one(body: Str) -> Card {
  [only] = read_cards("a.vcf", "BEGIN:VCARD\n{body}\nEND:VCARD\n", :us) else panic("one card")
  only
}

fn details_of(body: Str) -> List<Text> {
  read_one(body).details.map(found => "{found.label.caption()}|{found.value}")
}

test "a card's fields are sorted into columns, notes, extras and attachments" {
  body = """
    VERSION:3.0
    FN:Ann  Lee
    ORG:Acme;;Sales
    TITLE:Buyer
    TITLE:First aider
    NOTE:Met in\\nLeeds
    BDAY:1980-02-03
    URL;TYPE=work:https://acme.test
    PHOTO;ENCODING=b:AAAA
    ring 555 0100
    """
  expect read_one(body) == Card {
    source: Source { file: "a.vcf", line: 1 },
    name: "Ann Lee",
    organizations: [
      Organization { name: "Acme, Sales", role: :heading },
      Organization { name: "Acme", role: :firm },
    ],
    job_title: "Buyer",
    notes: ["Met in\nLeeds"],
    extras: [
      Extra { field: "Job title", value: "First aider" },
      Extra { field: "Birthday", value: "1980-02-03" },
      Extra { field: "URL (work)", value: "https://acme.test" },
      Extra { field: "Unreadable line", value: "ring 555 0100" },
    ],
    attachments: ["Photo"],
  }
}

test "a card with no full name gets one from its parts" {
  expect read_one("N:Lee;Ann;B.;Dr;Jr").name == "Dr Ann B. Lee Jr"
  expect read_one("N:Lee").name == "Lee"
}

test "a name's parts are kept if they say more than the full name" {
  expect read_one("N:Lee;Ann\nFN:Mum").extras == [Extra { field: "Name", value: "Ann Lee" }]
  expect read_one("N:Lee;Ann\nFN:Lee, Ann").extras.is_empty()
}

test "a name that's spelled out twice, as in two scripts, is kept both ways" {
  wei = read_one("N:Wang;Wei\nN:王;伟")
  expect wei.name == "Wei Wang" and wei.extras == [Extra { field: "Name", value: "伟 王" }]
}

test "labels are read in each version's style" {
  expect details_of("TEL;WORK;FAX:1\nTEL;type=HOME;type=CELL:2\nTEL;TYPE=\"voice,home\":tel:3")
    == ["fax|1", "mobile|2", "home|3"]
  expect details_of("a.TEL:1\na.X-ABLabel:_$!<Main>!$_\nb.TEL;CELL:2\nb.X-ABLabel:Old mobile")
    == ["main|1", "old mobile|2"]
}

type Type = work | home | cell | main | pager | pref

test "a voice number has the label that it would have without the fax, however that's marked" (
  types: List<Type>,
  position: u8,
) {
  var words: List<Text> = types.map(word => "{word}") + ["VOICE"]
  expected = details_of("TEL;TYPE={words.join(",")}:1")
  expect details_of("a.TEL;TYPE={words.join(",")}:1\na.X-ABLabel:_$!<OtherFAX>!$_") == expected

  words.insert(Int(position) % (words.size + 1), "Fax")
  for separator in [",", ";", ";TYPE="] {
    expect details_of("TEL;TYPE={words.join(separator)}:1") == expected
  }
}

test "a label that says both voice and fax loses the fax" {
  caption = each("Voice/Fax", "Fax/Voice", "Voice & Fax", "voice and fax")
  expect details_of("a.TEL:1\na.X-ABLabel:{caption}") == details_of("a.TEL:1\na.X-ABLabel:Voice")
}

test "an address is read from its parts or its printable form" {
  body = each(
    "ADR;HOME:;;1 High St;Leeds;;;",
    `LABEL;HOME:1 High St\nLeeds`,
    `ADR;HOME;LABEL="1 High St\nLeeds":;;;;;;`,
  )
  expect details_of(body) == ["home|1 High St, Leeds"]
}

test "blank details are skipped" { expect details_of("TEL: \nEMAIL:\nADR:;;;;;;").is_empty() }

test "a revision is read in its long and short forms" {
  written = each(
    "2024-03-01T00:00:00Z",
    "20240301T000000Z",
    "2024-03-01",
    "20240301T010000+01",
    "2024-02-29T19:00:00.250-05:00",
  )
  expect read_one("REV:{written}").revised == time.parse("2024-03-01T00:00:00Z")
}

test "a revision that isn't a date leaves the card undated" {
  written = each("yesterday", "2024-02-30", "202é301")
  undated = read_one("REV:{written}")
  expect undated.revised is none and undated.extras == [Extra { field: "Revised", value: written }]
}

test "an assistant's card inside another is a card of its own" {
  text = "BEGIN:VCARD\nFN:Ann\nAGENT:\nBEGIN:VCARD\nFN:Bo\nEND:VCARD\nTEL:1\nEND:VCARD"
  expect read_cards("a", text, none).map(one => "{one.name} {one.details.size}")
    == ["Bo 0", "Ann 1"]
}

test "a file that's cut short or run together is refused" {
  cut_short = "\nBEGIN:VCARD\nFN:Ann\n{each("", "BEGIN:VCARD\nFN:Bo\nEND:VCARD")}"
  expect read_cards("a", cut_short, none) fails Damage { line: 2, reason: :unfinished_card }
  expect read_cards("a", "BEGIN:VCARD\nEND:VCARD\nTEL:1", none) fails Damage {
    line: 3,
    reason: :outside_card,
  }
}

test "a file with no last newline, and another after it, are still two people" {
  text = "BEGIN:VCARD\nFN:Ann\nTEL:1\nEND:VCARDBEGIN:VCARD\nFN:Bo\nTEL:2\nEND:VCARD"
  expect read_cards("a", text, none).map(one => "{one.name} {one.details.size}")
    == ["Ann 1", "Bo 1"]
}

test "a file that's cut short in a line, with another after it, is refused" {
  text = "BEGIN:VCARD\nFN:Ann\nTEL:555BEGIN:VCARD\nFN:Bo\nTEL:2\nEND:VCARD"
  expect read_cards("a", text, none) fails Damage { line: 1, reason: :unfinished_card }
}

// These describe a card's lines, and all the ways to write them.
type LabelStyle = bare | typed | quoted_list | group_before | group_after
type Width = Int where 1 <= it <= 80
data Style { label: LabelStyle, is_quoted_printable: Bool, width: Width, is_lower_case: Bool }
data Item { kind: Kind, value: Value, town: Value?, caption: Caption, style: Style }

fn Item.parts(self) -> List<Text> {
  if @kind is :address and @town is some(town) {
    [@value.text(), town.text()]
  } else {
    [@value.text()]
  }
}

// Returns none if the item is blank.
fn Item.expected(self) -> Detail? {
  written = @parts().filter(part => not part.is_blank()).join(", ")
  if written == "" { none } else { Detail(@kind, written, @caption.label, :us) }
}

fn escaped(text: Str) -> Text {
  text.replace("\\", "\\\\").replace(";", "\\;").replace(",", "\\,").replace("\n", "\\n")
}

// A fold may fall anywhere, even inside a name or a character.
fn folded(line: [u8], width: Width) -> List<u8> {
  line.chunks(width).map(part => copy part).join("\r\n ")
}

fn quoted_printable(text: Str, width: Width) -> Text {
  codes: List<Text> = text.bytes.map(byte => if byte is '!'..='<' | '>'..='~' {
    "{Char(byte)}"
  } else {
    "={byte.hex(2).upper_ascii()}"
  })

  codes.chunks(width).map(line => line.join("")).join("=\r\n")
}

fn Item.head(self, group: Str) -> Text {
  name = match @kind {
    :phone => "TEL"
    :email => "EMAIL"
    :address => "ADR"
  }

  labeled = match @style.label {
    :bare => "{name};{@caption.text}"
    :typed => "{name};TYPE=PREF;TYPE={@caption.text}"
    :quoted_list => "{name};X-SEEN=\"10:30\";TYPE=\"pref,{@caption.text}\""
    :group_before | :group_after => "{group}.{name};TYPE=PAGER"
  }

  encoding = if @style.is_quoted_printable {
    ";CHARSET=UTF-8;ENCODING=QUOTED-PRINTABLE"
  } else {
    ""
  }

  if @style.is_lower_case { "{labeled}{encoding}:".lower_ascii() } else { "{labeled}{encoding}:" }
}

fn Item.lines(self, group: Str) -> List<List<u8>> {
  parts = @parts().map(part => escaped(part)).join(";")
  body: Text = if @kind is :address { ";;{parts};;" } else { parts }
  line: List<u8> = if @style.is_quoted_printable {
    concat([folded(@head(group), @style.width), quoted_printable(body, @style.width)])
  } else {
    folded("{@head(group)}{body}", @style.width)
  }

  label = folded("{group}.X-ABLabel:_$!<{@caption.text}>!$_", @style.width)
  match @style.label {
    :group_before => [label, line]
    :group_after => [line, label]
    :bare | :typed | :quoted_list => [line]
  }
}

test "each card has just its own details and labels, however they're written" (
  book: List<List<Item>>,
) {
  var lines = List<List<u8>>()
  for items in book {
    lines.push(copy "BEGIN:VCARD".bytes)
    for at, item in items { lines += item.lines("Item{at}") }
    lines.push(copy "END:VCARD".bytes)
  }

  cards = read_cards("a.vcf", lines.join("\r\n"), :us)
  expect cards.map(one => one.details)
    == book.map(items => items.filter_map(item => item.expected()))
  expect cards.all(one => one.extras.is_empty())
}

fn file_of(items: [Item]) -> List<u8> {
  var lines: List<List<u8>> = [copy "BEGIN:VCARD".bytes]
  for at, item in items { lines += item.lines("Item{at}") }
  lines.push(copy "END:VCARD".bytes)
  lines.join("\r\n")
}

fn details_in(file: [u8]) -> List<List<Detail>>? {
  cards = read_cards("a.vcf", file, :us) catch Damage { .. } { return none }
  cards.map(one => one.details)
}

test "files that are put end to end read as they do apart, wherever the first one stops" (
  ours: (Item, Item),
  theirs: Item,
  has_mark: Bool,
) {
  first = concat([file_of([ours.0, ours.1]), "\r\n"])
  second = concat([if has_mark { "\u{feff}" } else { "" }, file_of([theirs])])
  for end in 0..=first.size {
    together = details_in(concat([first[..end], second]))
    if details_in(first[..end]) is some(before) and details_in(second) is some(after) {
      expect together == before + after
    } else {
      expect together is none
    }
  }
}

table Version | line: Str      | folds_at_spaces: Bool {
  v2_1        | "VERSION:2.1"  | true
  spaced_2_1  | "version: 2.1" | true
  v3          | "VERSION:3.0"  | false
  v4          | "VERSION:4.0"  | false
}

data Dialect { version: Version, version_at: u8, is_quoted_printable: Bool, seed: u32 }

// Folds a line here and there, as the version's standard says. Quoted-printable has its own breaks
// as well, which may come before a space.
fn Dialect.line(self, name: Str, value: Str) -> Text {
  var rng = random.new(@seed), line = "{name};"
  if rng.below(2) == 0 { line.add("\r\n ") }
  line.add(if @is_quoted_printable { "CHARSET=UTF-8;QUOTED-PRINTABLE:" } else { "CHARSET=UTF-8:" })
  for c in value.chars {
    match rng.below(3) {
      0 if not @version.folds_at_spaces => line.add("\r\n ")
      0 if c is ' ' | '\t' => line.add("\r\n")
      1 if @is_quoted_printable => line.add("=\r\n")
      else => {}
    }

    line.push_char(c)
  }

  line
}

fn Dialect.card(self, agent: Str) -> Text {
  var lines: List<Text> = [
    @line("FN", "Ann B Lee"),
    if agent == "" { "" } else { "AGENT:\r\n{agent}" },
    @line("NOTE", "Met  in\tLeeds"),
    @line("ADR", ";;1 High St;Leeds"),
  ]
  lines.insert(Int(@version_at) % (lines.size + 1), @version.line)
  "BEGIN:VCARD\r\n{lines.join("\r\n")}\r\nEND:VCARD\r\n"
}

test "folds change no text, whatever each card's version is and wherever it says so" (
  book: List<(Dialect, Dialect?)>,
) {
  file = book.map(((own, agent)) => own.card(agent?.card("") else "")).join("")
  cards = read_cards("a.vcf", file, none)
  expect cards.size == book.size + book.count(pair => pair.1 is not none)
  for one in cards {
    expect one.name == "Ann B Lee" and one.notes == ["Met  in\tLeeds"] and one.extras.is_empty()
    expect one.details.map(found => found.value) == ["1 High St, Leeds"]
  }
}

test "a card with no version is folded as the card around it is, or else as in 3.0" {
  inner = "BEGIN:VCARD\nFN:Bo\n Ek\nEND:VCARD\n"
  file = "BEGIN:VCARD\nAGENT:\n{inner}VERSION:2.1\nEND:VCARD\n{inner}"
  expect read_cards("a", file, none).map(one => one.name) == ["Bo Ek", "", "BoEk"]
}
