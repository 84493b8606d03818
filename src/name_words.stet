// Splits a name into words, and says what the known ones mean. README.md has a table of them.
import text_search
import unicode
import ./visible { without_invisibles }

pub type Meaning =
  | title(courtesy: Courtesy)
  | leading_title  // It's a title if it leads the name, and otherwise part of the name.
  | generation
  | ignored
  | degree              // It's a degree after a whole name, and otherwise part of the name.
  | degree_or_initials  // It's the same, but stands for initials in "Lee, Ann MD".
  | name

// Mr differs from Mrs, Ms and Miss.
pub type Courtesy = mr | ms | neither

// The word has to be folded.
pub fn meaning_of(word: Str) -> Meaning {
  match word {
    "mr" => :title(:mr)
    "mrs" | "ms" | "miss" => :title(:ms)
    "mx" | "dr" | "prof" => :title(:neither)
    "professor" | "rev" | "reverend" | "sir" => :leading_title
    "jr" | "sr" | "ii" | "iii" | "iv" => :generation
    "phd" | "esq" => :ignored
    "bsc" | "msc" | "cfa" | "mbe" | "obe" => :degree
    "md" | "dds" | "rn" | "mba" | "cpa" => :degree_or_initials
    else => :name
  }
}

// It means the same wherever it stands.
pub fn is_never_a_name(word: Str) -> Bool { meaning_of(word) is :title(_) | :generation | :ignored }

// These start a family name, as in "de Vries".
pub fn is_particle(word: Str) -> Bool { word is "de" | "van" | "von" | "ten" | "ter" }

// In a script with no capitals, such as Chinese, one character may be a whole name.
pub fn is_initial(word: Str) -> Bool { word.char_count() == 1 and word.chars.all(unicode.is_lower) }

// Puts a name in lower case, without its accents or apostrophes.
pub fn fold(written: Str) -> Text {
  text_search.fold(without_invisibles(written)).replace("'", "").replace("’", "")
}

pub fn words_of(text: Str) -> List<Text> {
  var words = List<Text>()
  for word in unicode.split_where(text, is_break) {
    if not word.is_empty() { words.push(word) }
  }

  words
}

pub fn is_break(c: Char) -> Bool { c.is_space() or unicode.is_punctuation_or_symbol(c) }
