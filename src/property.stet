// The syntax of vCard 2.1, 3.0 and 4.0: a file is a list of properties such as
// `item1.TEL;TYPE=work:555 0100`, each of which may be folded over several lines.
import ./damage { Damage }
import ./encoding

// The group and the name are in lower case. The value still has its backslash escapes. A line that
// isn't a property has an empty name, and all of its text as the value.
pub data Property {
  line: Int,
  group: Text = "",
  name: Text,
  parameters: List<Parameter> = [],
  value: Text,
}

// The name is in lower case. Version 2.1 can leave it out, as in `TEL;WORK`.
pub data Parameter { name: Text, value: Text }

// `is_marked` says that the file began with a byte-order mark, so the bytes should be UTF-8,
// whatever its properties declare.
pub fn read_all(bytes: [u8], is_marked: Bool = false) -> List<Property> {
  lines = split_lines(bytes)
  unmarked_lines = if is_marked { 0 } else { lines_before_mark(bytes) else lines.size }
  var properties = List<Property>(), next: Size = 0
  while next < lines.size {
    line_number = next + 1
    whole = unfold(lines, edit next, keeps_spaces: false)
    (own, start_of_card) = split_before_card(whole.trim())
    for piece in [own, start_of_card] {
      if piece.is_empty() { continue }
      properties.push(parse(piece, line_number, is_marked: line_number > unmarked_lines))
    }
  }

  // A card may give its version after a fold, so it isn't known until the card has been read.
  for at in folded_in_version_2_1(properties, lines) {
    line_number = properties[at].line
    next = line_number - 1
    whole = unfold(lines, edit next, keeps_spaces: true)
    own = split_before_card(whole.trim()).0
    properties[at] = parse(own, line_number, is_marked: line_number > unmarked_lines)
  }

  properties
}

// Where files were concatenated, a later one may bring a byte-order mark of its own.
fn lines_before_mark(bytes: [u8]) -> Size? {
  if bytes.find_bytes("\u{feff}") is none { return none }
  bytes.split('\n').list().find_where(line => line.lower_ascii().contains("\u{feff}{card_start}"))
}

// `folded` has the positions of its properties that may run over several lines.
data OpenCard { version: Text? = none, folded: List<Size> = [] }

// A card that's inside another has that one's version, unless it gives its own.
fn folded_in_version_2_1(properties: [Property], lines: [[u8]]) -> List<Size> {
  var open = List<OpenCard>(), found = List<Size>()
  for at, entry in properties {
    if entry.is_marker("begin") {
      open.push(OpenCard {})
    } else if entry.is_marker("end") {
      ended = open.pop() else continue
      if ended.version == "2.1" { found += ended.folded }
      if ended.version is none and edit open.last() is some(outer) { outer.folded += ended.folded }
    } else if edit open.last() is some(own) {
      if entry.name == "version" { own.version = entry.value.trim() }
      if lines[entry.line - 1].ends_with("=") or is_fold(lines.get(entry.line) else "") {
        own.folded.push(at)
      }
    }
  }

  found
}

const card_start = "begin:vcard"

// Where files were concatenated, one's first line may be stuck to the last line of the one before.
fn split_before_card(line: [u8]) -> ([u8], [u8]) {
  ending = line.last_items(card_start.size)
  if not ending.equals_no_case_ascii(card_start) { return (line, "") }
  before = line[..line.size - ending.size]
  ((before.strip_suffix("\u{feff}") else before).trim(), ending)
}

pub fn Property.is_marker(self, name: Str) -> Bool {
  @name == name and @value.trim().equals_no_case_ascii("vcard")
}

pub fn Property.parameter(self, name: Str) -> Text? {
  @parameters.first_where(parameter => parameter.name == name)?.value
}

// Returns words such as "work" and "cell".
pub fn Property.types(self) -> List<Text> {
  lists = @parameters.filter(parameter => parameter.name is "type" | "")
  lists.flat_map(list => list.value.split(',').map(word => word.trim().lower_ascii()))
}

pub fn Property.text(self) -> Text { unescaped_parts(@value).join(";") }

// Returns the parts of a structured value, such as an address.
pub fn Property.parts(self) -> List<Text> { unescaped_parts(@value) }

fn unescaped_parts(value: Str) -> List<Text> {
  var parts = List<Text>(), part = "", is_escaped = false
  for c in value.chars {
    if is_escaped {
      match c {
        'n' | 'N' => part.push('\n')
        '\\' | ',' | ';' | ':' => part.push_char(c)
        else => part.add("\\{c}")
      }
    } else if c == ';' {
      parts.push(replace(edit part, ""))
    } else if c != '\\' {
      part.push_char(c)
    }

    is_escaped = c == '\\' and not is_escaped
  }

  if is_escaped { part.push('\\') }
  parts + [part]
}

// A line may end in CR CR LF, or start with a byte-order mark where files were concatenated.
fn split_lines(bytes: [u8]) -> List<[u8]> {
  var lines = List<[u8]>()
  for whole in bytes.split('\n') {
    var line = whole.strip_prefix("\u{feff}") else whole
    while line.strip_suffix("\r") is some(shorter) { line = shorter }
    lines.push(line)
  }

  lines
}

// Joins the lines of the property that starts at `next`, and moves `next` past them. This works on
// bytes, since a fold may fall inside a character. In version 2.1, the space that marks a fold is
// part of the value.
fn unfold(lines: [[u8]], edit next: Size, keeps_spaces: Bool) -> List<u8> {
  first = next
  whole = join_lines(lines, edit next, Folding {})

  // The encoding may be named after a fold, so it isn't known until the lines have been joined.
  colon = find_unquoted(whole, ':')
  is_encoded = colon is some(end) and is_quoted_printable(whole[..end])
  if not is_encoded and not keeps_spaces { return whole }
  next = first
  join_lines(lines, edit next, Folding { head_size: colon else 0, is_encoded, keeps_spaces })
}

// How the value after a property's head is folded. If it's encoded as quoted-printable, an = at the
// end of a line is a fold too.
data Folding { head_size: Size = 0, is_encoded: Bool = false, keeps_spaces: Bool = false }

fn join_lines(lines: [[u8]], edit next: Size, folding: Folding) -> List<u8> {
  var whole = copy lines[next]
  next += 1
  while lines.get(next) is some(line) {
    is_in_value = whole.size > folding.head_size
    if is_in_value and folding.is_encoded and whole.ends_with("=") {
      whole.truncate(whole.size - 1)
      whole.extend(line)
    } else if is_fold(line) {
      whole.extend(if is_in_value and folding.keeps_spaces { line } else { line[1..] })
    } else {
      break
    }

    next += 1
  }

  whole
}

fn is_fold(line: [u8]) -> Bool { line is [' ' | '\t', ..] }

const name_chars = ascii_set_where(c => c is 'a'..='z' | '0'..='9' | '-' | '_' | '.')

fn parse(whole: [u8], line: Int, is_marked: Bool) -> Property {
  colon = find_unquoted(whole, ':') else return stray(whole, line)
  (head, body) = (whole[..colon], whole[colon + 1..])
  (start, rest) = head.cut(';')
  full_name = encoding.guess(start).lower_ascii()
  if not full_name.bytes.all(byte => name_chars.has(byte)) { return stray(whole, line) }

  var property = Property { line, name: full_name, value: "" }
  if full_name.cut_last('.') is (group, some(name)) {
    (property.group, property.name) = (group, name)
  }

  if rest is some(list) { property.parameters = parse_parameters(list) }
  charset = (property.parameter("charset") else "").lower_ascii()

  // The mark doesn't speak for an unmarked file that was added after it, in another character set.
  is_decoded = is_marked and body.utf8() is not none
  property.value = decode_value(body, charset, is_quoted_printable(head), is_decoded)
    else fail Damage { line, reason: :bad_encoding }
  property
}

fn decode_value(body: [u8], charset: Str, is_encoded: Bool, is_decoded: Bool) -> Text? {
  if not is_encoded {
    return encoding.decode(body, if is_decoded { "utf-8" } else { charset })
  }

  if not is_decoded {
    return encoding.decode(decode_quoted_printable(body), charset)
  }

  // Converting the file left its escapes as they were, so those are still in `charset`.
  var text = ""
  for run in body.chunks_by(byte => byte < 0x80) {
    own = if run.is_ascii() { charset } else { "utf-8" }
    text.add(try encoding.decode(decode_quoted_printable(run), own))
  }

  text
}

fn stray(whole: [u8], line: Int) -> Property {
  Property { line, name: "", value: encoding.guess(whole) }
}

fn parse_parameters(list: [u8]) -> List<Parameter> {
  var parameters = List<Parameter>(), rest = list
  while find_unquoted(rest, ';') is some(end) {
    parameters.push(parse_parameter(rest[..end]))
    rest = rest[end + 1..]
  }

  parameters + [parse_parameter(rest)]
}

fn parse_parameter(written: [u8]) -> Parameter {
  text = encoding.guess(written).replace("\"", "")
  (name, some(value)) = text.cut('=') else return Parameter { name: "", value: text }
  Parameter { name: name.trim().lower_ascii(), value }
}

fn find_unquoted(text: [u8], wanted: u8) -> Size? {
  claim if result is some(at) { at < text.size }

  var is_quoted = false
  for at, byte in text {
    if byte == '"' { is_quoted = not is_quoted }
    if byte == wanted and not is_quoted { return at }
  }

  none
}

fn is_quoted_printable(head: [u8]) -> Bool { head.lower_ascii().contains("quoted-printable") }

// An = that doesn't start an escape is kept as it is.
fn decode_quoted_printable(encoded: [u8]) -> List<u8> {
  var bytes = List<u8>(), at: Size = 0
  while at < encoded.size {
    if encoded[at] == '=' and hex_pair(encoded, at + 1) is some(byte) {
      bytes.push(byte)
      at += 3
    } else {
      bytes.push(encoded[at])
      at += 1
    }
  }

  bytes
}

fn hex_pair(bytes: [u8], at: Int) -> u8? {
  digits = try bytes.slice(at, at + 2)
  u8.of(try digits.parse_digits(16))
}
