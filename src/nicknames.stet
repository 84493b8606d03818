// Common English nicknames.

// Each line has a formal name and then its short forms. A short form may be on several lines.
const families: List<Text> = [
  "alexander alex",
  "alexandra alex",
  "andrew andy drew",
  "anthony tony",
  "benjamin ben",
  "catherine cathy kate",
  "charles charlie chuck",
  "christine chris",
  "christopher chris",
  "daniel dan danny",
  "david dave",
  "deborah deb debbie",
  "edward ed eddie ted",
  "elizabeth liz lizzie beth",
  "gregory greg",
  "james jim jimmy",
  "jeffrey jeff",
  "jennifer jen jenny",
  "jessica jess",
  "john johnny",
  "jonathan jon",
  "joseph joe",
  "joshua josh",
  "katherine kate katie kathy",
  "kenneth ken",
  "margaret maggie meg",
  "matthew matt",
  "michael mike mick",
  "nicholas nick",
  "patricia pat trish",
  "patrick pat",
  "peter pete",
  "philip phil",
  "rebecca becky",
  "richard rich rick dick",
  "robert rob bob bobby",
  "samantha sam",
  "samuel sam",
  "stephen steve",
  "steven steve",
  "susan sue",
  "thomas tom tommy",
  "timothy tim",
  "victoria vicky",
  "william will bill billy",
]

const formal_names: Map<Text, List<Text>> = index_by_form()

fn index_by_form() -> Map<Text, List<Text>> {
  var index = Map<Text, List<Text>>()
  for forms in families {
    for form in forms.words() { index.get_or_insert(form, []).push(forms.cut(' ').0) }
  }

  index
}

// Returns true if `given`, in lower case, is a form of a formal name that passes the test.
pub fn is_form_of(given: Str, is_wanted: fn(Str) -> Bool) -> Bool {
  formal_names.get(given) is some(names) and names.any(formal => is_wanted(formal))
}

pub fn formal_names_of(given: Str) -> List<Text> { formal_names.get(given) else [] }

pub fn are_one_name(a: Str, b: Str) -> Bool {
  is_form_of(a, formal => is_form_of(b, other => other == formal))
}
