// A detail is a phone, an email or an address: the three things that compete for slots.
import unicode
import ./phone { Country }
import ./visible { without_invisibles }

pub table Kind | slots: Size | title: Str {
  phone        | 3           | "Phone"
  email        | 2           | "Email"
  address      | 1           | "Address"
}

pub type Label = mobile | work | home | unlabeled | custom(Text) | main | pager | fax

// Chooses a label for lower-case words such as "work" and "fax". The device outranks the place,
// but a fax that also takes calls isn't filed as one.
pub fn Label.from_words(words: [Text]) -> Label {
  if words.any(word => is_fax(word)) and not words.has("voice") { return :fax }
  if words.has("pager") { return :pager }
  if words.any(word => word is "cell" | "mobile" | "iphone") { return :mobile }
  if words.any(word => word is "main" | "main-number") { return :main }
  if words.any(word => word is "work" | "business" | "office") { return :work }
  if words.any(word => word is "home" | "personal") { :home } else { :unlabeled }
}

// As in "work fax" and Apple's "workfax", but not "halifax".
fn is_fax(word: Str) -> Bool {
  before = word.strip_suffix("fax") else return false
  (_, stuck_on) = unicode.split_suffix_where(before, unicode.is_letter)
  stuck_on is "" | "home" | "work" | "business" | "office" | "other" | "tele"
}

// Reads a label that someone may have typed. "Old mobile" stays as it is, and isn't a mobile.
pub fn Label.from_caption(written: Str) -> Label {
  caption = without_fax_if_voice(unicode.lower(single_spaced(written)))
  label = Label.from_words([caption])
  if label is :unlabeled and caption is not "" | "other" { :custom(caption) } else { label }
}

const label_breaks = ascii_set(" /&+,-")

// Turns "voice/fax" into "voice".
fn without_fax_if_voice(caption: Str) -> Text {
  words = caption.split_in(label_breaks)
  if not words.has("voice") or not words.any(is_fax) { return caption }
  words.filter(word => not is_fax(word) and word is not "" | "and" | "or").join(" ")
}

pub fn Label.caption(self) -> Text {
  match self {
    :unlabeled => ""
    :custom(caption) => caption
    :mobile | :work | :home | :main | :pager | :fax => "{self}"
  }
}

// Two details are the same one if their ids are equal, however they were written and labeled.
pub data Id { kind: Kind, key: Text }

// A value that isn't valid, such as the phone "ask Sam", is kept for the notes as it was written.
pub data Detail { id: Id, value: Text, label: Label, is_valid: Bool }

pub fn Detail.new(kind: Kind, written: Str, label: Label, country: Country? = none) -> Detail {
  normalized = match kind {
    :phone => phone.normalize(written, country)
    :email => normalize_email(written)
    :address => normalize_address(written)
  }

  value: Text = normalized else single_spaced(written)
  key: Text = if kind is :address { address_key(value) } else { value }
  Detail { id: Id { kind, key }, value, label, is_valid: normalized is not none }
}

// Puts text on one line, with one space between its words.
pub fn single_spaced(text: Str) -> Text { unicode.nfc(unicode.words(text).join(" ")) }

pub fn as_seen(text: Str) -> Text { single_spaced(without_invisibles(text)) }

const not_in_email = ascii_set(" ,;:<>()")

// Dots and +tags are kept, since only some providers ignore them.
fn normalize_email(written: Str) -> Text? {
  lower = unicode.lower(as_seen(written))
  address = without_quotes(without_display_name(lower).trim_prefix("mailto:"))
  (user, some(domain)) = address.cut('@') else return none
  if user.is_empty() or domain.is_empty() or domain.has('@') { return none }
  if address.find_in(not_in_email) is none { address } else { none }
}

// Takes the address out of "Ann <ann@example.com>", unless that would drop another address.
fn without_display_name(text: Str) -> Str {
  (name, some(rest)) = text.cut('<') else return text
  if name.has('@') { text } else { rest.strip_suffix(">") else text }
}

// Outlook puts quotes around an address that's copied from a message.
fn without_quotes(text: Str) -> Str {
  var inner = text
  while inner.size >= 2 and inner[0] is '"' | '\'' and inner[inner.size - 1] == inner[0] {
    inner = inner[1..inner.size - 1]
  }

  inner
}

const address_breaks = ascii_set(",\r\n")

fn normalize_address(written: Str) -> Text? {
  parts = written.split_in(address_breaks).map(single_spaced).filter(part => not part.is_empty())
  if parts.is_empty() { none } else { parts.join(", ") }
}

// The two addresses would be the same if their words were in the same order.
pub fn have_same_words(address: Str, other: Str) -> Bool {
  sorted_words(address) == sorted_words(other)
}

fn sorted_words(address: Str) -> List<Text> {
  address_key(single_spaced(address)).words().map(word => copy word).sorted()
}

fn address_key(address: Str) -> Text {
  lower = unicode.name_key(without_invisibles(address)).replace(",", " ")
  lower.words().map(word => abbreviated(word.trim_suffix("."))).join(" ")
}

fn abbreviated(word: Str) -> Str {
  match word {
    "street" => "st"
    "road" => "rd"
    "avenue" => "ave"
    "boulevard" => "blvd"
    "drive" => "dr"
    "lane" => "ln"
    "apartment" => "apt"
    "suite" => "ste"
    else => word
  }
}
