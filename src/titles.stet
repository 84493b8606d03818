// Takes the titles, generations and degrees off a name, whether they're known words or are in its
// card's prefix and suffix fields.
import ./affixes { Affixes }
import ./name_words { is_particle, meaning_of, words_of }

// A name's own words, with the given name first, and what stood around them, as Name keeps it.
pub data Untitled {
  words: List<Text>,
  has_title: Bool,
  courtesy: Text,
  generation: Text,
  degrees: Text,
}

pub fn take_off(folded: Str, fields: [Affixes]) -> Untitled {
  stripped = affixes.strip(folded, fields)
  (own, known_endings) = split_endings(stripped.text)
  endings = in_written_order(known_endings + stripped.suffix_terms, folded)

  // Turning "Smith, John" around is harmless for "John Smith, Jr", as a generation can be anywhere.
  Sides { titles, before, after } = sides_of(own)
  var words = after + before
  generation = words.filter(is_generation) + endings.filter(is_generation)
  words.retain(word => not is_generation_or_ignored(word))
  Untitled {
    words,
    has_title: stripped.has_prefix or not titles.is_empty(),
    courtesy: courtesy_of(titles),
    generation: generation.join(" "),
    // "M. Sc." is "MSc".
    degrees: endings.filter(word => not is_generation_or_ignored(word)).join(""),
  }
}

fn is_generation(word: Str) -> Bool { meaning_of(word) is :generation }
fn is_generation_or_ignored(word: Str) -> Bool { meaning_of(word) is :generation | :ignored }

fn courtesy_of(titles: [Text]) -> Text {
  if titles.any(word => meaning_of(word) is :title(:mr)) { return "mr" }
  if titles.any(word => meaning_of(word) is :title(:ms)) { "ms" } else { "" }
}

// A name's titles, and its other words on each side of its first comma.
data Sides { titles: List<Text>, before: List<Text>, after: List<Text> }

// A title may lead either side, as in "Rev. Lee, Ann" and "Lee, Rev. Ann". In "Mr Sir" and
// "Rev, Ann" the word is a family name.
fn sides_of(text: Str) -> Sides {
  (start, rest) = text.cut(',')
  var before = words_of(start), after = words_of(rest else ""), titles = List<Text>()
  has_family = before.size > 0 and before.size + after.size > 1
  move_titles(edit before, edit titles, max_leading: before.size - Int(has_family))
  move_titles(edit after, edit titles, max_leading: after.size)
  Sides { titles, before, after }
}

// A word such as Sir counts only among the first `max_leading`, and with just titles before it.
fn move_titles(edit words: List<Text>, edit titles: List<Text>, max_leading: Int) {
  leading = words[..max_leading].find_where(
    word => meaning_of(word) is not :title(_) | :leading_title
  ) else max_leading
  for at, word in words {
    if at < leading or meaning_of(word) is :title(_) { titles.push(word) }
  }

  words.remove_range(0, leading)
  words.retain(word => meaning_of(word) is not :title(_))
}

const separators = ascii_set(" ,")

// Takes the endings off "Ann Lee, M.D., Jr", and drops their dots. An ending is a degree, a
// generation or an ignored word. In "Lee, M.D.", "de Vries, J.P." and "Lee, Ann M.D." the letters
// may be initials, and stay.
fn split_endings(text: Str) -> (Text, List<Text>) {
  var rest = text.trim_chars(separators), endings = List<Text>()
  var certain: (Text, List<Text>) = (text, [])
  for word in reverse text.split_in(separators).filter(word => word != "") {
    before = rest.trim_chars(separators).trim_suffix(word).trim()
    meaning = meaning_of(word.trim_suffix("."))
    is_certain = meaning is :degree and is_whole(before)
    is_ending = is_certain or meaning is :generation | :ignored or is_degree_or_initials(word)
    if not is_ending { break }

    endings.push(word.replace(".", ""))
    rest = before
    if is_certain { certain = (rest, endings.reversed()) }
  }

  if endings.is_empty() or may_take_initials(rest) { return certain }
  (rest.trim_suffix(","), endings.reversed())
}

// Any dotted letters count, such as "M.D." and "B.Sc".
fn is_degree_or_initials(word: Str) -> Bool {
  if meaning_of(word) is :degree_or_initials { return true }

  pieces = word.trim_suffix(".").split('.').list()
  pieces.size >= 2 and pieces.all(piece => piece.size <= 2 and piece.bytes.all(b => b.is_letter()))
}

// "Lee, Ann" and "Van Morrison" are whole, but "de Vries," still lacks its given name.
fn is_whole(text: Str) -> Bool {
  words = without_titles(text)
  words.size >= 2 and not (is_particle(words[0]) and text.cut(',').1 == "")
}

fn may_take_initials(text: Str) -> Bool {
  words = without_titles(text)
  words.size < 2 or is_particle(words[0]) or (text.has(',') and not text.ends_with(","))
}

fn without_titles(text: Str) -> List<Text> {
  Sides { before, after, .. } = sides_of(text)
  before + after
}

fn in_written_order(take endings: List<Text>, text: Str) -> List<Text> {
  if endings.size < 2 { return endings }
  terms = affixes.terms_of(text)
  endings.sorted_by(word => terms.find_last_where(term => term == word) else terms.size)
}
