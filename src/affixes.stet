// Finds where a name repeats what its card gives in a prefix or a suffix field.
import unicode
import ./name_words { fold, is_break, is_initial, is_never_a_name, words_of }

// `own` has the given, middle and family names that stand between the two fields.
pub data Affixes { prefix: Text, own: Text, suffix: Text }

// A folded name with its affixes taken out. `suffix_terms` are those that it had from the suffix.
pub data Stripped { text: Text, has_prefix: Bool = false, suffix_terms: List<Text> = [] }

const remark_marks = ascii_set("()@")

// Keeps a prefix such as "CEO @ Acme" from making a remark of the name after it.
pub fn without_marks_in_prefix(take folded: Text, all: [Affixes]) -> Text {
  for given in all {
    prefix = fold(given.prefix).trim()
    if prefix.find_in(remark_marks) is none { continue }
    folded = folded.replace(prefix, prefix.split_in(remark_marks).join(" "))
  }

  folded
}

pub fn strip(take folded: Text, all: [Affixes]) -> Stripped {
  var found = Stripped { text: folded }
  for given in all {
    own = fold(given.own)

    // If both fields have a word, the last place is the suffix's, even after a comma.
    for term in reverse terms_of(given.suffix) { found.take_suffix(term, own) }
    for term in terms_of(given.prefix) { found.take_prefix(term, own) }
  }

  found
}

fn Stripped.take_prefix(edit self, term: Str, own: Str) {
  places = repeats(term, @text, own).filter(one => not one.may_be_initials or one.is_first())

  // In "Major, Major John", the family name comes before the prefix.
  place = places.first_where(one => one.before.has(',')) else places.first() else return
  @text = place.rest()
  @has_prefix = true
}

fn Stripped.take_suffix(edit self, term: Str, own: Str) {
  places = repeats(term, @text, own)
  place = places.last_where(one => not one.may_be_initials or one.is_last()) else return
  @text = place.rest()
  @suffix_terms.insert(0, term)
}

// Returns a field's words without their dots. Those such as Mrs and Jr are left for titles.stet.
pub fn terms_of(field: Str) -> List<Text> {
  unicode.split_where(fold(field), c => c != '.' and is_break(c)).flat_map(word => {
    words_of(
      word.split('.').map(piece => if is_never_a_name(piece) { " " } else { piece }).join("")
    )
  })
}

// Where a name has a term.
data Place { before: Text, after: Text, may_be_initials: Bool }

fn Place.rest(self) -> Text { "{@before} {@after.trim_prefix(".")}" }
fn Place.is_first(self) -> Bool { has_no_name(@before.cut_last(',').1 else @before) }
fn Place.is_last(self) -> Bool { has_no_name(@after.cut(',').0) }

fn has_no_name(text: Str) -> Bool { words_of(text).all(is_never_a_name) }

// "John Major" doesn't repeat the prefix Major, if that's his family name too.
fn repeats(term: Str, text: Str, own: Str) -> List<Place> {
  places = places_of(term, text)
  if places.size > places_of(term, own).size { places } else { [] }
}

fn places_of(term: Str, text: Str) -> List<Place> {
  var places = List<Place>(), starts_word = true
  for (at, c) in unicode.char_indices(text) {
    if starts_word and not is_break(c) and after_term(term, text[at..]) is some(after) {
      may_be_initials = words_of(text[at..].trim_suffix(after)).all(is_initial)
      places.push(Place { before: text[..at], after, may_be_initials })
    }

    starts_word = is_break(c)
  }

  places
}

// Returns the rest of the text, if it starts with the term as a whole word, with or without dots.
fn after_term(term: Str, text: Str) -> Str? {
  var rest = text
  for c in term.chars {
    rest = try (rest.strip_prefix(".")?.trim_start() else rest).strip_prefix("{c}")
  }

  if rest.chars.first() is some(next) and not is_break(next) { none } else { rest }
}
