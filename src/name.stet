// Decides whether two names could be one person's.
import text_search
import unicode
import ./affixes { Affixes }
import ./nicknames
import ./visible { without_invisibles }

// Each part is in lower case without accents, and is empty if the name leaves it out.
pub data Name {
  given: Text = "",
  middle: List<Text> = [],
  family: Text = "",
  generation: Text = "",  // as in "jr"
  degrees: Text = "",     // as in "md"
  courtesy: Text = "",    // "mr" or "ms"
  remark: Text = "",      // the "sales" in "John Smith (Sales)" or "John Smith @ Sales"
  alias: Text = "",       // the "ann lee" that's spelled out on a card headed "Mum"
}

Name is Ordered

// Combines a card's display name with the one that it spells out in parts. Either may be missing.
pub fn Name.of(shown: Str, spelled: Str, fields: [Affixes]) -> Name? {
  var name = Name.parse(shown, fields) else return Name.parse(spelled, fields)
  other = Name.parse(spelled, fields) else return name
  if name.generation == "" { name.generation = other.generation }
  if name.degrees == "" { name.degrees = other.degrees }
  if name.courtesy == "" { name.courtesy = other.courtesy }
  if name.remark == "" { name.remark = other.remark }

  if parts_agree(name, other) {
    if other.given.size > name.given.size { name.given = other.given }
    if other.family.size > name.family.size { name.family = other.family }
  } else if other.given != "" and name.given + name.family == other.family {
    // It's headed by the family name alone.
    (name.given, name.family) = (other.given, other.family)
  } else if not is_reversed(name, other) {
    return Name { ..name, alias: "{other.given} {other.family}" }
  }

  if other.middle.join("").size > name.middle.join("").size { name.middle = other.middle }
  name
}

// Returns none if there's no name. Address books fill that gap with a number or an email.
// `fields` has the prefixes and suffixes that its card gives.
pub fn Name.parse(written: Str, fields: [Affixes] = []) -> Name? {
  (outside, inside) = split_parentheses(affixes.without_marks_in_prefix(fold(written), fields))

  // The name itself may be in the parentheses, as in "555 0100 (Ann)".
  with_remark(outside, inside, fields) else with_remark(inside, outside, fields)
}

pub fn fold(written: Str) -> Text {
  text_search.fold(without_invisibles(written)).replace("'", "").replace("’", "")
}

fn with_remark(folded: Str, remark: Str, fields: [Affixes]) -> Name? {
  (text, whereabouts) = split_whereabouts(folded)
  if not text.chars.any(unicode.is_letter) { return none }

  stripped = affixes.strip(text, fields)
  (own, known_letters) = split_letters(stripped.text)
  letters = in_written_order(known_letters + stripped.letters, text)
  all_words = words_in_order(own) + letters.filter(is_suffix)
  words = all_words.filter(word => not is_never_a_name(word))
  if words.all(word => word is "unknown" | "unnamed" | "none" | "null") { return none }

  var name = Name {
    generation: all_words.filter(is_generation).join(" "),
    degrees: letters.filter(word => not is_suffix(word)).join(""),  // "M. Sc." is "MSc".
    courtesy: courtesy(all_words),
    remark: words_of("{remark} {whereabouts}").join(" "),
  }

  match words {
    ["no", "name"] => return none
    [only] if stripped.has_prefix or all_words.any(is_title) => name.family = only
    [only] => name.given = only
    else => {
      name.given = words[0]
      name.middle = copy words[1..words.size - 1]
      name.family = words[words.size - 1]
    }
  }

  name
}

// Returns true if nothing in the two names tells them apart. This isn't transitive: "J. Smith"
// agrees with both "John Smith" and "Jane Smith".
pub fn agree(a: Name, b: Name) -> Bool {
  a.generation == b.generation
    and same_or_missing(a.degrees, b.degrees)
    and same_or_missing(a.courtesy, b.courtesy)
    and same_or_missing(a.remark, b.remark)
    and same_or_missing(a.alias, b.alias)
    and middles_agree(a.middle, b.middle)
    and (parts_agree(a, b) or is_reversed(a, b))
}

// Sorts names that say more before those that say less.
pub fn Name.fullest_first(self) -> (Bool, Int) {
  (
    is_cut_short(@given) or is_cut_short(@family),
    -(@given.size + @family.size + @middle.join("").size),
  )
}

fn is_cut_short(part: Str) -> Bool { part.size <= 1 or is_initial(part) }

fn parts_agree(a: Name, b: Name) -> Bool {
  given_names_agree(a.given, b.given)
    and (same_or_initial(a.family, b.family) or same_or_missing(a.family, b.family))
}

// "R." agrees with "Bob", who may be a Robert.
fn given_names_agree(a: Str, b: Str) -> Bool {
  same_or_initial(a, b)
    or nicknames.are_one_name(a, b)
    or nicknames.is_form_of(a, formal => is_initial_of(b, formal))
    or nicknames.is_form_of(b, formal => is_initial_of(a, formal))
}

// As in "Wang Wei" and "Wei Wang".
fn is_reversed(a: Name, b: Name) -> Bool {
  a.given == b.family and a.family == b.given and a.given != "" and a.family != ""
}

fn middles_agree(a: [Text], b: [Text]) -> Bool {
  every at in 0..min(a.size, b.size) { same_or_initial(a[at], b[at]) }
}

fn same_or_missing(a: Str, b: Str) -> Bool { a == b or a == "" or b == "" }

fn same_or_initial(a: Str, b: Str) -> Bool { a == b or is_initial_of(a, b) or is_initial_of(b, a) }

fn is_initial_of(initial: Str, word: Str) -> Bool {
  word.starts_with(initial) and is_initial(initial)
}

// In a script with no capitals, such as Chinese, one character may be a whole name.
pub fn is_initial(word: Str) -> Bool { word.char_count() == 1 and word.chars.all(unicode.is_lower) }

fn split_parentheses(text: Str) -> (Text, Text) {
  (before, some(rest)) = text.cut('(') else return (text, "")
  (remark, after) = rest.cut_last(')')
  ("{before} {after else ""}", remark)
}

// Takes the place off "Ann @ Acme", and the email off "Ann <ann@acme.example>".
fn split_whereabouts(text: Str) -> (Text, Text) {
  spaced = text.replace("<", " ")
  emails = spaced.words().filter(word => is_email(word)).join(" ")
  rest = spaced.words().filter(word => not is_email(word)).join(" ")
  (own, place) = rest.trim_prefix("@").cut('@')
  (own, "{place else ""} {emails}")
}

fn is_email(word: Str) -> Bool {
  word.cut('@') is (user, some(domain)) and user != "" and domain.has('.')
}

const separators = ascii_set(" ,")

// Takes the letters off the end of "Ann Lee, M.D.", and drops their dots. In "Lee, M.D.",
// "de Vries, J.P." and "Lee, Ann M.D." they may be initials, and stay.
fn split_letters(text: Str) -> (Text, List<Text>) {
  var rest = text.trim_chars(separators), letters = List<Text>()
  var certain: (Text, List<Text>) = (text, [])
  for word in reverse text.split_in(separators).filter(word => word != "") {
    before = rest.trim_chars(separators).trim_suffix(word).trim()
    is_certain = is_plain_degree(word.trim_suffix(".")) and is_whole(before)
    if not is_certain and not is_degree(word) and not is_suffix(word.trim_suffix(".")) { break }
    letters.push(word.replace(".", ""))
    rest = before
    if is_certain { certain = (rest, letters.reversed()) }
  }

  if letters.is_empty() or may_take_initials(rest) { return certain }
  (rest.trim_suffix(","), letters.reversed())
}

// "Lee, Ann" and "Van Morrison" are whole, but "de Vries," still lacks its given name.
fn is_whole(text: Str) -> Bool {
  words = without_titles(text)
  words.size >= 2 and not (is_particle(words[0]) and text.cut(',').1 == "")
}

fn may_take_initials(text: Str) -> Bool {
  words = without_titles(text)
  words.size < 2 or is_particle(words[0]) or (text.has(',') and not text.ends_with(","))
}

fn without_titles(text: Str) -> List<Text> {
  (before, after) = words_around_comma(text)
  (before + after).filter(word => not is_title(word))
}

fn in_written_order(take letters: List<Text>, text: Str) -> List<Text> {
  if letters.size < 2 { return letters }
  terms = affixes.terms_of(text)
  letters.sorted_by(word => terms.find_last_where(term => term == word) else terms.size)
}

// Unlike "MD", these aren't taken for initials in "Lee, Ann MSc".
fn is_plain_degree(word: Str) -> Bool { word is "bsc" | "msc" | "cfa" | "mbe" | "obe" }

fn is_degree(word: Str) -> Bool {
  pieces = word.trim_suffix(".").split('.').list()
  word is "md" | "dds" | "rn" | "mba" | "cpa"
    or (pieces.size >= 2
      and pieces.all(piece => piece.size <= 2 and piece.bytes.all(b => b.is_letter())))
}

// Turns "Smith, John" around. That's harmless for "John Smith, Jr", as a suffix can be anywhere.
fn words_in_order(text: Str) -> List<Text> {
  (before, after) = words_around_comma(text)
  after + before
}

// A title may lead either side, as in "Rev. Lee, Ann" and "Lee, Rev. Ann". In "Mr Sir" and
// "Rev, Ann" the word is a family name.
fn words_around_comma(text: Str) -> (List<Text>, List<Text>) {
  (start, rest) = text.cut(',')
  var before = words_of(start), after = words_of(rest else "")
  has_family = before.size > 0 and before.size + after.size > 1
  mark_leading_titles(edit before[..before.size - Int(has_family)])
  mark_leading_titles(edit after)
  (before, after)
}

fn mark_leading_titles(edit words: [Text]) {
  for edit word in words {
    if word is "professor" | "rev" | "reverend" | "sir" { word = "prof" }
    if not is_title(word) { return }
  }
}

pub fn words_of(text: Str) -> List<Text> {
  var words = List<Text>()
  for word in unicode.split_where(text, is_break) {
    if not word.is_empty() { words.push(word) }
  }

  words
}

pub fn is_break(c: Char) -> Bool { c.is_space() or unicode.is_punctuation_or_symbol(c) }

fn courtesy(words: [Text]) -> Text {
  if words.has("mr") { return "mr" }
  if words.any(word => word is "mrs" | "ms" | "miss") { "ms" } else { "" }
}

pub fn is_never_a_name(word: Str) -> Bool { is_title(word) or is_suffix(word) }

fn is_particle(word: Str) -> Bool { word is "de" | "van" | "von" | "ten" | "ter" }
fn is_title(word: Str) -> Bool { word is "mr" | "mrs" | "ms" | "miss" | "mx" | "dr" | "prof" }
fn is_generation(word: Str) -> Bool { word is "jr" | "sr" | "ii" | "iii" | "iv" }
fn is_suffix(word: Str) -> Bool { is_generation(word) or word is "phd" | "esq" }

pub proof fn agreement_is_mutual(a: Name, b: Name) {
  claim agree(a, a)
  claim agree(a, b) == agree(b, a)
}
