// Common English nicknames.

// Each line has the forms of one name. A short form may be on several lines.
const families: List<Text> = [
  "alexander alex",
  "alexandra alex",
  "andrew andy drew",
  "anthony tony",
  "benjamin ben",
  "catherine cathy kate",
  "charles charlie chuck",
  "christine chris",
  "christopher chris",
  "daniel dan danny",
  "david dave",
  "deborah deb debbie",
  "edward ed eddie ted",
  "elizabeth liz lizzie beth",
  "gregory greg",
  "james jim jimmy",
  "jeffrey jeff",
  "jennifer jen jenny",
  "jessica jess",
  "john johnny",
  "jonathan jon",
  "joseph joe",
  "joshua josh",
  "katherine kate katie kathy",
  "kenneth ken",
  "margaret maggie meg",
  "matthew matt",
  "michael mike mick",
  "nicholas nick",
  "patricia pat trish",
  "patrick pat",
  "peter pete",
  "philip phil",
  "rebecca becky",
  "richard rich rick dick",
  "robert rob bob bobby",
  "samantha sam",
  "samuel sam",
  "stephen steve",
  "steven steve",
  "susan sue",
  "thomas tom tommy",
  "timothy tim",
  "victoria vicky",
  "william will bill billy",
]

const families_by_form: Map<Text, List<Size>> = index_families()

fn index_families() -> Map<Text, List<Size>> {
  var index = Map<Text, List<Size>>()
  for family, forms in families {
    for form in forms.words() { index.get_or_insert(form, []).push(family) }
  }

  index
}

// Both names have to be in lower case.
pub fn are_one_name(a: Str, b: Str) -> Bool {
  of_a = families_by_form.get(a) else return false
  of_b = families_by_form.get(b) else return false
  of_a.any(family => of_b.has(family))
}
