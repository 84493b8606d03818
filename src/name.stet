// Decides whether two names could be one person's.
import unicode
import ./affixes { Affixes }
import ./name_words { fold, is_initial, words_of }
import ./nicknames
import ./titles { Untitled }

// Each part is in lower case without accents, and is empty if the name leaves it out.
pub data Name {
  given: Text = "",
  middle: List<Text> = [],
  family: Text = "",
  generation: Text = "",  // as in "jr"
  degrees: Text = "",     // as in "md"
  courtesy: Text = "",    // "mr" or "ms"
  remark: Text = "",      // the "sales" in "John Smith (Sales)" or "John Smith @ Sales"
  alias: Text = "",       // the "ann lee" that's spelled out on a card headed "Mum"
}

Name is Ordered

// Combines a card's display name with the one that it spells out in parts. Either may be missing.
pub fn Name.of(shown: Str, spelled: Str, fields: [Affixes]) -> Name? {
  var name = Name.parse(shown, fields) else return Name.parse(spelled, fields)
  other = Name.parse(spelled, fields) else return name
  if name.generation == "" { name.generation = other.generation }
  if name.degrees == "" { name.degrees = other.degrees }
  if name.courtesy == "" { name.courtesy = other.courtesy }
  if name.remark == "" { name.remark = other.remark }

  if parts_agree(name, other) {
    if other.given.size > name.given.size { name.given = other.given }
    if other.family.size > name.family.size { name.family = other.family }
  } else if other.given != "" and name.given + name.family == other.family {
    // It's headed by the family name alone.
    (name.given, name.family) = (other.given, other.family)
  } else if not is_reversed(name, other) {
    return Name { ..name, alias: "{other.given} {other.family}" }
  }

  if other.middle.join("").size > name.middle.join("").size { name.middle = other.middle }
  name
}

// Returns none if there's no name. Address books fill that gap with a number or an email.
// `fields` has the prefixes and suffixes that its card gives.
pub fn Name.parse(written: Str, fields: [Affixes] = []) -> Name? {
  (outside, inside) = split_parentheses(affixes.without_marks_in_prefix(fold(written), fields))

  // The name itself may be in the parentheses, as in "555 0100 (Ann)".
  parse_folded(outside, inside, fields) else parse_folded(inside, outside, fields)
}

// Reads a folded name, once its parentheses have been split off as the remark.
fn parse_folded(folded: Str, remark: Str, fields: [Affixes]) -> Name? {
  (text, whereabouts) = split_whereabouts(folded)
  if not text.chars.any(unicode.is_letter) { return none }

  Untitled { words, has_title, courtesy, generation, degrees } = titles.take_off(text, fields)
  if words.all(word => word is "unknown" | "unnamed" | "none" | "null") { return none }

  var name = Name {
    generation,
    degrees,
    courtesy,
    remark: words_of("{remark} {whereabouts}").join(" "),
  }

  match words {
    ["no", "name"] => return none
    [only] if has_title => name.family = only
    [only] => name.given = only
    else => {
      name.given = words[0]
      name.middle = copy words[1..words.size - 1]
      name.family = words[words.size - 1]
    }
  }

  name
}

// Returns true if nothing in the two names tells them apart. This isn't transitive: "J. Smith"
// agrees with both "John Smith" and "Jane Smith".
pub fn agree(a: Name, b: Name) -> Bool {
  a.generation == b.generation
    and same_or_missing(a.degrees, b.degrees)
    and same_or_missing(a.courtesy, b.courtesy)
    and same_or_missing(a.remark, b.remark)
    and same_or_missing(a.alias, b.alias)
    and middles_agree(a.middle, b.middle)
    and (parts_agree(a, b) or is_reversed(a, b))
}

// Sorts names that say more before those that say less.
pub fn Name.fullest_first(self) -> (Bool, Int) {
  (
    is_cut_short(@given) or is_cut_short(@family),
    -(@given.size + @family.size + @middle.join("").size),
  )
}

fn is_cut_short(part: Str) -> Bool { part.size <= 1 or is_initial(part) }

fn parts_agree(a: Name, b: Name) -> Bool {
  given_names_agree(a.given, b.given)
    and (same_or_initial(a.family, b.family) or same_or_missing(a.family, b.family))
}

// "R." agrees with "Bob", who may be a Robert.
fn given_names_agree(a: Str, b: Str) -> Bool {
  same_or_initial(a, b)
    or nicknames.are_one_name(a, b)
    or nicknames.is_form_of(a, formal => is_initial_of(b, formal))
    or nicknames.is_form_of(b, formal => is_initial_of(a, formal))
}

// As in "Wang Wei" and "Wei Wang".
fn is_reversed(a: Name, b: Name) -> Bool {
  a.given == b.family and a.family == b.given and a.given != "" and a.family != ""
}

fn middles_agree(a: [Text], b: [Text]) -> Bool {
  every at in 0..min(a.size, b.size) { same_or_initial(a[at], b[at]) }
}

fn same_or_missing(a: Str, b: Str) -> Bool { a == b or a == "" or b == "" }

fn same_or_initial(a: Str, b: Str) -> Bool { a == b or is_initial_of(a, b) or is_initial_of(b, a) }

fn is_initial_of(initial: Str, word: Str) -> Bool {
  word.starts_with(initial) and is_initial(initial)
}

fn split_parentheses(text: Str) -> (Text, Text) {
  (before, some(rest)) = text.cut('(') else return (text, "")
  (remark, after) = rest.cut_last(')')
  ("{before} {after else ""}", remark)
}

// Takes the place off "Ann @ Acme", and the email off "Ann <ann@acme.example>".
fn split_whereabouts(text: Str) -> (Text, Text) {
  spaced = text.replace("<", " ")
  emails = spaced.words().filter(word => is_email(word)).join(" ")
  rest = spaced.words().filter(word => not is_email(word)).join(" ")
  (own, place) = rest.trim_prefix("@").cut('@')
  (own, "{place else ""} {emails}")
}

fn is_email(word: Str) -> Bool {
  word.cut('@') is (user, some(domain)) and user != "" and domain.has('.')
}

pub proof fn agreement_is_mutual(a: Name, b: Name) {
  claim agree(a, a)
  claim agree(a, b) == agree(b, a)
}
