// The syntax of vCard 2.1, 3.0 and 4.0: a file is a list of properties such as
// `item1.TEL;TYPE=work:555 0100`, each of which may be folded over several lines.
import ./damage { Damage }
import ./encoding

// The group and the name are in lower case. The value still has its backslash escapes. A line that
// isn't a property has an empty name, and all of its text as the value.
pub data Property {
  line: Int,
  group: Text = "",
  name: Text,
  parameters: List<Parameter> = [],
  value: Text,
}

// The name is in lower case. Version 2.1 can leave it out, as in `TEL;WORK`.
pub data Parameter { name: Text, value: Text }

pub fn read_all(bytes: [u8]) -> List<Property> {
  lines = split_lines(bytes)
  var properties = List<Property>(), next: Size = 0
  while next < lines.size {
    line_number = next + 1
    whole = unfold(lines, edit next)
    (own, start_of_card) = split_before_card(whole.trim())
    for piece in [own, start_of_card] {
      if not piece.is_empty() { properties.push(parse(piece, line_number)) }
    }
  }

  properties
}

const card_start = "begin:vcard"

// Where files were concatenated, one's first line may be stuck to the last line of the one before.
fn split_before_card(line: [u8]) -> ([u8], [u8]) {
  ending = line.last_items(card_start.size)
  if not ending.equals_no_case_ascii(card_start) { return (line, "") }
  before = line[..line.size - ending.size]
  ((before.strip_suffix("\u{feff}") else before).trim(), ending)
}

pub fn Property.parameter(self, name: Str) -> Text? {
  @parameters.first_where(parameter => parameter.name == name)?.value
}

// Returns words such as "work" and "cell".
pub fn Property.types(self) -> List<Text> {
  lists = @parameters.filter(parameter => parameter.name is "type" | "")
  lists.flat_map(list => list.value.split(',').map(word => word.trim().lower_ascii()))
}

pub fn Property.text(self) -> Text { unescaped_parts(@value).join(";") }

// Returns the parts of a structured value, such as an address.
pub fn Property.parts(self) -> List<Text> { unescaped_parts(@value) }

fn unescaped_parts(value: Str) -> List<Text> {
  var parts = List<Text>(), part = "", is_escaped = false
  for c in value.chars {
    if is_escaped {
      match c {
        'n' | 'N' => part.push('\n')
        '\\' | ',' | ';' | ':' => part.push_char(c)
        else => part.add("\\{c}")
      }
    } else if c == ';' {
      parts.push(replace(edit part, ""))
    } else if c != '\\' {
      part.push_char(c)
    }

    is_escaped = c == '\\' and not is_escaped
  }

  if is_escaped { part.push('\\') }
  parts + [part]
}

// A line may end in CR CR LF, or start with a byte-order mark where files were concatenated.
fn split_lines(bytes: [u8]) -> List<[u8]> {
  var lines = List<[u8]>()
  for whole in bytes.split('\n') {
    var line = whole.strip_prefix("\u{feff}") else whole
    while line.strip_suffix("\r") is some(shorter) { line = shorter }
    lines.push(line)
  }

  lines
}

// Joins the lines of the property that starts at `next`, and moves `next` past them. This works on
// bytes, since a fold may fall inside a character.
fn unfold(lines: [[u8]], edit next: Size) -> List<u8> {
  first = next
  whole = join_lines(lines, edit next, encoded_from: none)

  // The encoding may be named after a fold, so it isn't known until the lines have been joined.
  colon = find_unquoted(whole, ':') else return whole
  if not is_quoted_printable(whole[..colon]) { return whole }
  next = first
  join_lines(lines, edit next, encoded_from: colon)
}

// Past `encoded_from`, the text is quoted-printable, where an = at the end of a line is a fold too.
fn join_lines(lines: [[u8]], edit next: Size, encoded_from: Size?) -> List<u8> {
  var whole = copy lines[next]
  next += 1
  while lines.get(next) is some(line) {
    if encoded_from is some(start) and whole.size > start and whole.ends_with("=") {
      whole.truncate(whole.size - 1)
      whole.extend(line)
    } else if line is [' ' | '\t', ..] {
      whole.extend(line[1..])
    } else {
      break
    }

    next += 1
  }

  whole
}

const name_chars = ascii_set_where(c => c is 'a'..='z' | '0'..='9' | '-' | '_' | '.')

fn parse(whole: [u8], line: Int) -> Property {
  colon = find_unquoted(whole, ':') else return stray(whole, line)
  (head, body) = (whole[..colon], whole[colon + 1..])
  (start, rest) = head.cut(';')
  full_name = encoding.guess(start).lower_ascii()
  if not full_name.bytes.all(byte => name_chars.has(byte)) { return stray(whole, line) }

  var property = Property { line, name: full_name, value: "" }
  if full_name.cut_last('.') is (group, some(name)) {
    (property.group, property.name) = (group, name)
  }

  if rest is some(list) { property.parameters = parse_parameters(list) }
  bytes: List<u8> = if is_quoted_printable(head) {
    decode_quoted_printable(body)
  } else {
    copy body
  }

  charset = (property.parameter("charset") else "").lower_ascii()
  property.value = encoding.decode(bytes, charset) else fail Damage { line, reason: :bad_encoding }
  property
}

fn stray(whole: [u8], line: Int) -> Property {
  Property { line, name: "", value: encoding.guess(whole) }
}

fn parse_parameters(list: [u8]) -> List<Parameter> {
  var parameters = List<Parameter>(), rest = list
  while find_unquoted(rest, ';') is some(end) {
    parameters.push(parse_parameter(rest[..end]))
    rest = rest[end + 1..]
  }

  parameters + [parse_parameter(rest)]
}

fn parse_parameter(written: [u8]) -> Parameter {
  text = encoding.guess(written).replace("\"", "")
  (name, some(value)) = text.cut('=') else return Parameter { name: "", value: text }
  Parameter { name: name.trim().lower_ascii(), value }
}

fn find_unquoted(text: [u8], wanted: u8) -> Size? {
  claim if result is some(at) { at < text.size }

  var is_quoted = false
  for at, byte in text {
    if byte == '"' { is_quoted = not is_quoted }
    if byte == wanted and not is_quoted { return at }
  }

  none
}

fn is_quoted_printable(head: [u8]) -> Bool { head.lower_ascii().contains("quoted-printable") }

// An = that doesn't start an escape is kept as it is.
fn decode_quoted_printable(encoded: [u8]) -> List<u8> {
  var bytes = List<u8>(), at: Size = 0
  while at < encoded.size {
    if encoded[at] == '=' and hex_pair(encoded, at + 1) is some(byte) {
      bytes.push(byte)
      at += 3
    } else {
      bytes.push(encoded[at])
      at += 1
    }
  }

  bytes
}

fn hex_pair(bytes: [u8], at: Int) -> u8? {
  digits = try bytes.slice(at, at + 2)
  u8.of(try digits.parse_digits(16))
}
