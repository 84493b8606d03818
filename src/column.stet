// What the columns of Google's and Outlook's CSV exports mean.
import unicode
import ./detail { Kind, Label, as_seen }

// Columns in one group belong together, as "Phone 1 - Label" and "Phone 1 - Value" do, or
// "Home Street" and "Home City". A part's `order` is its place in the name or the address.
pub type Column =
  | full_name
  | name_prefix
  | name_part(order: Int)
  | name_suffix
  | organization
  | other_organization
  | job_title
  | notes
  | label(group: Text)
  | value(group: Text, kind: Kind)
  | address_part(group: Text, order: Int)
  | private_flag
  | bookkeeping
  | other

pub fn Column.from_heading(written: Str) -> Column {
  heading = written.trim().lower_ascii().replace("e-mail", "email")
  match heading {
    "company" | "organization" | "organization name" | "organization 1 - name" => :organization
    "job title" | "organization title" | "organization 1 - title" => :job_title
    "notes" => :notes
    "private" => :private_flag
    "priority" | "sensitivity" | "initials" => :bookkeeping
    else => name_column(heading) else google_column(heading) else outlook_column(heading)
  }
}

pub fn is_name_heading(written: Str) -> Bool {
  name_column(written.trim().lower_ascii()) is not none
}

fn name_column(heading: Str) -> Column? {
  match heading {
    "name" | "full name" | "display name" => :full_name
    "title" | "name prefix" => :name_prefix
    "first name" | "given name" => :name_part(1)
    "middle name" | "additional name" => :name_part(2)
    "last name" | "family name" => :name_part(3)
    "suffix" | "name suffix" => :name_suffix
    else => none
  }
}

// As in "phone 1 - value".
fn google_column(heading: Str) -> Column? {
  (group, some(part)) = heading.cut_text(" - ") else return none
  if part == "name" and group.strip_prefix("organization ")?.to_int() is not none {
    return :other_organization
  }

  kind = Kind.from_name(group.cut(' ').0) else return :other
  match part {
    "label" | "type" => :label(group)
    "value" | "formatted" => :value(group, kind)
    else => address_part(group, part)
  }
}

// As in "business phone 2", "email 2 address" or "home city".
fn outlook_column(heading: Str) -> Column {
  words = heading.words().filter(word => word.to_int() is none)
  (place, part) = heading.cut(' ')
  match words {
    ["email"] | ["email", "address"] => :value(heading, :email)
    ["email", "type"] => :bookkeeping
    ["address"] | ["business" | "home" | "other", "address"] => :value(heading, :address)
    [.., "phone" | "mobile" | "fax" | "pager"] => :value(heading, :phone)
    ["business" | "home" | "other", ..] if part is some(named) => address_part(place, named)
    else => :other
  }
}

fn address_part(group: Str, part: Str) -> Column {
  order = match part {
    "po box" | "address po box" => 0
    "extended address" => 1
    "street" | "street 2" | "street 3" => 2
    "city" => 3
    "region" | "state" => 4
    "postal code" => 5
    "country" | "country/region" => 6
    else => return :other
  }

  :address_part(group, order)
}

// A `dropped` cell is Outlook's own bookkeeping. Unlike a blank, it still makes its row a card.
pub type Content = blank | dropped | kept

// Outlook has its own words for no date and no gender. In a name, a detail or the like, someone
// typed them.
pub fn Column.content_of(self, cell: Str) -> Content {
  text = cell.trim()
  if text == "" { return :blank }
  match self {
    :other | :other_organization | :private_flag if text is "0/0/00" | "Unspecified" => :blank
    :private_flag if as_seen(text).lower_ascii() is "true" | "false" => :dropped
    :bookkeeping if not may_be_detail(text) => :dropped
    else => :kept
  }
}

// A sheet that's made by hand may put one under Outlook's headings. A lone digit is just a
// priority.
fn may_be_detail(text: Str) -> Bool {
  text.has('@') or (text.chars.any(unicode.is_digit) and text.char_count() > 1)
}

// Outlook has no label columns, and says it in the heading.
pub fn label_of_group(group: Str) -> Label {
  if group.starts_with("assistant") { return :custom("assistant") }
  Label.from_words(group.words().map(word => copy word))
}
