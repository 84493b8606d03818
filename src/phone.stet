// Gives each phone number one spelling, so that numbers can be compared.
import unicode
import ./visible { without_invisibles }

// How numbers are dialed in a country. `trunk` comes before a national number and `exit` before a
// foreign one. A number with fewer than `min_digits` after the trunk lacks its area code, and one
// with more than `max_digits` is from somewhere else, or already has its country code.
pub table Country | code: Str | trunk: Str | exit: Str | min_digits: Int | max_digits: Int {
  at              | "43"      | "0"        | "00"      | 7               | 13
  au              | "61"      | "0"        | "0011"    | 9               | 9
  be              | "32"      | "0"        | "00"      | 8               | 9
  ca              | "1"       | "1"        | "011"     | 10              | 10
  ch              | "41"      | "0"        | "00"      | 9               | 9
  de              | "49"      | "0"        | "00"      | 6               | 13
  dk              | "45"      | ""         | "00"      | 8               | 8
  es              | "34"      | ""         | "00"      | 9               | 9
  fr              | "33"      | "0"        | "00"      | 9               | 9
  gb              | "44"      | "0"        | "00"      | 9               | 10
  ie              | "353"     | "0"        | "00"      | 7               | 10
  it              | "39"      | ""         | "00"      | 8               | 11
  nl              | "31"      | "0"        | "00"      | 9               | 9
  no              | "47"      | ""         | "00"      | 8               | 8
  nz              | "64"      | "0"        | "00"      | 8               | 10
  pl              | "48"      | ""         | "00"      | 9               | 9
  pt              | "351"     | ""         | "00"      | 9               | 9
  se              | "46"      | "0"        | "00"      | 7               | 10
  us              | "1"       | "1"        | "011"     | 10              | 10
  za              | "27"      | "0"        | "00"      | 9               | 9
}

// A longer mark has to come before any shorter one that it contains.
const extension_marks: List<Text> = [";ext=", "extension", "ext.", "ext", "x", "#", ",", ";"]

// No phone number has more, by E.164. Longer ones are two, as in "020 7946 0000 020 7946 0001".
const max_total_digits = 15
const padding = ascii_set("+0")

// Returns a number such as "+442079460000 x12", or none if the text isn't just one phone number.
// Without a country, a national number stays national.
pub fn normalize(written: Str, country: Country?) -> Text? {
  plain = unicode.nfkc(without_invisibles(written)).lower_ascii()
  (main, extension) = split_extension(plain.trim().trim_prefix("tel:"))
  if has_alternative(main, country?.exit else "00") { return none }
  number = try without_punctuation(without_optional_zero(main))
  full = without_trunk(if country is some(home) { home.international(number) } else { number })
  if full.size - full.skip(0, padding) > max_total_digits { return none }
  if extension is some(digits) { "{full} x{digits}" } else { full }
}

fn split_extension(text: Str) -> (Str, Str?) {
  for mark in extension_marks {
    if text.cut_text(mark) is (main, some(rest)) and is_extension(rest.trim()) {
      return (main.trim().trim_suffix(","), rest.trim())
    }
  }

  (text, none)
}

// Any more digits would be a second number.
fn is_extension(text: Str) -> Bool { is_digits(text) and text.size <= 6 }

// A slash may end an area code, as in "030/123456". After a whole number it starts another, or
// another ending, as in "020 7946 0000/1".
fn has_alternative(text: Str, exit: Str) -> Bool {
  pieces = text.split('/').filter_map(piece => without_punctuation(piece))
  pieces.first_items(max(pieces.size - 1, 0)).any(piece => looks_whole(piece, exit))
}

// A whole number is taken to have seven digits or more, or nine with its country's code.
fn looks_whole(number: Str, exit: Str) -> Bool {
  foreign = number.strip_prefix("+") else after_exit(number, exit)
  if foreign is some(digits) {
    digits.size >= 9
  } else {
    number.size - number.skip(0, padding) >= 7
  }
}

// Returns the rest of the number, if it starts as a call abroad does. North America's 011 also
// starts national numbers of ten or eleven digits, such as Johannesburg's and Leeds's.
fn after_exit(number: Str, exit: Str) -> Str? {
  if number.starts_with("011") and number.size is 10 | 11 { return none }
  number.strip_prefix(exit)
}

// The 0 in "+44 (0)20" is only dialed from inside the country. Italy's landlines keep theirs.
fn without_optional_zero(text: Str) -> Text {
  (before, some(after)) = text.cut_text("(0)") else return text
  code = without_punctuation(before) else return text
  rest = without_punctuation(after) else return text
  is_mobile = rest.starts_with("3") and rest.size == 10
  keeps_it = code.ends_with(Country.it.code) and not is_mobile and not rest.starts_with("0")
  if keeps_it { text } else { before + after }
}

fn without_punctuation(text: Str) -> Text? {
  var number = ""
  for c in text.chars {
    if not is_punctuation(c) { number.push_char(c) }
  }

  if is_digits(number.trim_prefix("+")) { number } else { none }
}

fn is_punctuation(c: Char) -> Bool {
  c is ' ' | '-' | '.' | '/' | '(' | ')' | '\u{2010}'..='\u{2015}'
}

fn is_digits(text: Str) -> Bool { not text.is_empty() and text.bytes.all(b => b.is_digit()) }

// Returns the number with its country code, or as it is if there's no telling what that would be.
fn Country.international(self, number: Str) -> Text {
  if number.starts_with("+") or number.size < @min_digits { return number }
  if after_exit(number, @exit) is some(foreign) { return "+{foreign}" }

  // North Americans usually leave their trunk prefix out.
  national = number.trim_prefix(@trunk)
  is_whole = @is_national(national) and (number.starts_with(@trunk) or @code == "1")
  if is_whole { "+{@code}{national}" } else { number }
}

// These digits could follow the country's code.
fn Country.is_national(self, digits: Str) -> Bool {
  @min_digits <= digits.size <= @max_digits and (self is :it or not digits.starts_with("0"))
}

// People often leave the trunk prefix in after the country's code, as in "+44 020".
fn without_trunk(number: Str) -> Text {
  for country in Country.all {
    if number.strip_prefix("+{country.code}{country.trunk}") is some(national)
        and country.is_national(national) {
      return "+{country.code}{national}"
    }
  }

  number
}
