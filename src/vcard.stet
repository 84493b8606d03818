// Turns a vCard file's properties into cards.
import time
import ./card { Card, Source, join_parts }
import ./damage { Damage }
import ./detail { Label, single_spaced }
import ./phone { Country }
import ./property { Property, read_all }

// `is_marked` says that the file began with a byte-order mark, so the bytes should be UTF-8.
pub fn read_cards(
  file: Str,
  bytes: [u8],
  country: Country?,
  is_marked: Bool = false,
) -> List<Card> {
  // Unless the file is refused, each of its phones, emails and addresses is on a card.
  claim if succeeds and read_all(bytes, is_marked) returns all {
    every entry in all { is_on_a_card(entry, result, country) }
  }

  var cards = List<Card>()

  // Version 2.1 puts an assistant's card inside another, after AGENT, so several can be open.
  var open = List<List<Property>>()
  properties = read_all(bytes, is_marked)
  for at, entry in properties {
    invariant every entries in open { entries.size > 0 }
    invariant every done in properties[..at] {
      is_on_a_card(done, cards, country) or open.any(entries => entries[1..].has(done))
    }

    if entry.is_marker("begin") {
      if open.last() is some(outer) and outer.last()?.name != "agent" { fail unfinished(outer) }
      open.push([entry])
      continue
    }

    var entries = open.pop() else fail Damage { line: entry.line, reason: :outside_card }
    if entry.is_marker("end") {
      cards.push(build_card(Source { file, line: entries[0].line }, entries[1..], country))
    } else {
      entries.push(entry)
      open.push(entries)
    }
  }

  if open.last() is some(entries) { fail unfinished(entries) }
  cards
}

spec fn is_on_a_card(entry: Property, cards: [Card], country: Country?) -> Bool {
  entry.name is not "tel" | "x-ms-tel" | "email" | "adr" | "label"
    or cards.any(one => is_on(one, entry, country))
}

spec fn is_on(one: Card, entry: Property, country: Country?) -> Bool {
  match entry.name {
    "tel" | "x-ms-tel" => entry.text() returns _ and one.has_read(:phone, entry.text(), country)
    "email" => entry.text() returns _ and one.has_read(:email, entry.text(), country)
    "adr" | "label" => addresses(entry) returns _
      and addresses(entry).all(written => one.has_read(:address, written, country))
    else => true
  }
}

fn unfinished(entries: [Property]) -> Damage {
  Damage { line: entries[0].line, reason: :unfinished_card }
}

fn build_card(source: Source, entries: [Property], country: Country?) -> Card {
  claim every entry in entries { is_on(result, entry, country) }

  // Apple and Google label a property with another one in the same group.
  labels = entries.filter(entry => entry.name == "x-ablabel" and entry.group != "")
  captions = Map.of(labels, entry => (entry.group, caption_of(entry)))

  var built = Card { source }, names_in_parts = List<List<Text>>()
  for at, entry in entries {
    // No later line takes a detail off the card.
    invariant every done in entries[..at] { is_on(built, done, country) }

    label = label_of(entry, captions.get(entry.group) else "")
    match entry.name {
      "fn" if built.name == "" => built.name = single_spaced(entry.text())
      "n" => names_in_parts.push(entry.parts())
      "org" => add_organization(edit built, entry, label)
      "title" if built.job_title == "" => built.job_title = single_spaced(entry.text())
      "rev" if parse_revision(entry.text()) is some(moment) => built.revised = moment
      "tel" | "x-ms-tel" => built.add_detail(:phone, entry.text(), label, country)
      "email" => built.add_detail(:email, entry.text(), label, country)
      "adr" | "label" => for written in addresses(entry) {
        built.add_detail(:address, written, label, country)
      }
      "note" => built.add_note(entry.text())
      else => add_other(edit built, entry, label)
    }
  }

  for parts in names_in_parts { add_name(edit built, parts) }
  built
}

// A caption overrules the types, unless it would make a fax of a number that takes calls.
fn label_of(entry: Property, caption: Str) -> Label {
  if caption != "" {
    label = Label.from_caption(caption)
    if label is not :fax or not entry.types().has("voice") { return label }
  }

  Label.from_words(entry.types())
}

// The first part is the firm, and any others are its departments.
fn add_organization(edit built: Card, entry: Property, label: Label) {
  parts = entry.parts()
  firms: List<Str> = if parts.size > 1 { [parts[0]] } else { [] }
  field = labeled_title(entry.name, label)
  built.add_organization(join_parts(parts, ", "), firms, field, noted: entry.text())
}

fn add_other(edit built: Card, entry: Property, label: Label) {
  if is_bookkeeping(entry.name) { return }
  if entry.name is "photo" | "logo" | "sound" | "key" | "x-ms-cardpicture" {
    built.attachments.push(field_title(entry.name))
  } else {
    built.add_extra(labeled_title(entry.name, label), entry.text())
  }
}

// These describe the card, and not the person.
fn is_bookkeeping(name: Str) -> Bool {
  name is "version" | "prodid" | "uid" | "x-abuid" | "x-ablabel" | "x-abadr" | "x-abshowas"
    or name.starts_with("x-ms-ol-")
}

fn labeled_title(name: Str, label: Label) -> Text {
  title = field_title(name)
  if label is :unlabeled { title } else { "{title} ({label.caption()})" }
}

fn field_title(name: Str) -> Text {
  match name {
    "" => "Unreadable line"
    "fn" => "Name"
    "org" => "Organization"
    "title" => "Job title"
    "rev" => "Revised"
    "bday" => "Birthday"
    "nickname" => "Nickname"
    "photo" => "Photo"
    else => name.upper_ascii()
  }
}

// Apple writes its built-in labels as _$!<Home>!$_.
fn caption_of(entry: Property) -> Text { entry.text().trim_prefix("_$!<").trim_suffix(">!$_") }

// The parts are the family name, given name, middle names, prefix and suffix.
fn add_name(edit built: Card, parts: [Text]) {
  built.add_spelled_name(spoken(parts, [3]), spoken(parts, [1, 2, 0]), spoken(parts, [4]))
}

fn spoken(parts: [Text], positions: [Int]) -> Text {
  chosen: List<Text> = positions.filter_map(at => parts.get(at))
  chosen.join(" ").replace(",", " ")
}

// An address may come with a printable form, which can say more than its parts do.
fn addresses(entry: Property) -> List<Text> {
  printable = (entry.parameter("label") else "").replace("\\n", "\n").replace("^n", "\n")
  [join_parts(entry.parts(), ", "), printable]
}

// Reads a date or a time, with or without its dashes and colons. One with no zone is in UTC.
fn parse_revision(written: Str) -> Moment? {
  compact = written.trim().upper_ascii().replace(":", "")
  (day, clock) = compact.cut('T')
  date = day.replace("-", "")
  rest = clock else "000000"
  if not compact.is_ascii() or date.size != 8 or rest.size < 6 { return none }

  zone = rest[rest.skip(6, fraction_chars)..]
  offset: Text = match zone.size {
    0 => "Z"
    3 => "{zone}:00"
    5 => "{zone[..3]}:{zone[3..]}"
    else => zone
  }

  time.parse("{date[..4]}-{date[4..6]}-{date[6..]}T{rest[..2]}:{rest[2..4]}:{rest[4..6]}{offset}")
}

const fraction_chars = ascii_set(".,0123456789")
