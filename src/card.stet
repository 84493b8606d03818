// A card is one entry in one address book, whatever format it came in.
import unicode
import ./affixes { Affixes }
import ./detail { Detail, Kind, Label, single_spaced }
import ./name { Name }
import ./organization { Organization }
import ./phone { Country }

// Where a card starts.
pub data Source { file: Text, line: Int }

Source is Ordered

// Something that the directory has no column for, such as a birthday.
pub data Extra { field: Text, value: Text }

pub data Card {
  source: Source,
  revised: Moment? = none,
  name: Text = "",
  spelled_name: Text = "",  // from its given name, family name and other parts
  affixes: List<Affixes> = [],  // of each name that it spells out with a prefix or a suffix
  organizations: List<Organization> = [],  // If one heads the card, it comes first.
  job_title: Text = "",
  details: List<Detail> = [],
  notes: List<Text> = [],
  extras: List<Extra> = [],
  attachments: List<Text> = [],  // what they are, as in "Photo", since notes can't hold them
}

// Who the card is for, going by both of its names.
pub fn Card.who(self) -> Name? { Name.of(@name, @spelled_name, @affixes) }

// Who it's for, going by its display name alone.
pub fn Card.shown_as(self) -> Name? { Name.parse(@name, @affixes) }

// Returns the organization in its heading, which may be blank.
pub fn Card.organization(self) -> Str {
  if @organizations.first() is some(first) and first.role is :heading { first.name } else { "" }
}

// A sort key for revision dates. A card with no date counts as older than any that has one.
pub fn newest_first(revised: Moment?) -> Int {
  if revised is some(moment) { -moment.micros() } else { Int.max_value() }
}

// The card has this phone, email or address under some label, unless it's blank.
pub spec fn Card.has_read(self, kind: Kind, written: Str, country: Country?) -> Bool {
  unicode.trim(written) == "" or any listed in @details {
    Detail(kind, written, listed.label, country) returns _
      and Detail(kind, written, listed.label, country) == listed
  }
}

// Exports are full of blank fields, which these methods skip.

pub fn Card.add_detail(edit self, kind: Kind, written: Str, label: Label, country: Country?) {
  claim @has_read(kind, written, country) and (old @details).is_prefix_of(@details)

  if unicode.trim(written) != "" { @details.push(Detail(kind, written, label, country)) }
}

pub fn Card.add_note(edit self, written: Str) {
  note = unicode.trim(written).replace("\r\n", "\n")
  if note != "" { @notes.push(note) }
}

pub fn Card.add_extra(edit self, field: Str, written: Str) {
  value = single_spaced(written)
  if value != "" { @extras.push(Extra { field, value }) }
}

// The first organization that may head the card does, and any other goes in the notes, as `noted`
// under `field`. `firms` are the parts of it that count alone, unless one is the whole of it.
pub fn Card.add_organization(
  edit self,
  written: Str,
  firms: [Str],
  field: Str,
  noted: Str,
  may_head: Bool = true,
) {
  whole = single_spaced(written)
  if may_head and @organization() == "" {
    if whole != "" {
      @organizations.insert(0, Organization { name: whole, role: :heading })
    }
  } else {
    @add_extra(field, noted)
    if whole == "" { return }

    // A vCard's note keeps its semicolons, where a heading has commas. Both spellings count.
    if noted != written {
      @organizations.push(Organization { name: single_spaced(noted), role: :noted })
    }

    @organizations.push(Organization { name: whole, role: :noted })
  }

  for firm in firms {
    name = single_spaced(firm)
    if name != whole { @organizations.push(Organization { name, role: :firm }) }
  }
}

// Takes the name that the card spells out in parts. If the card is already headed by another, such
// as "Mum", this one is kept for the notes. `own` has its given, middle and family names.
pub fn Card.add_spelled_name(edit self, prefix: Str, own: Str, suffix: Str) {
  if prefix != "" or suffix != "" { @affixes.push(Affixes { prefix, own, suffix }) }

  spelled = "{prefix} {own} {suffix}"
  if @spelled_name == "" { @spelled_name = single_spaced(spelled) }
  if @name == "" {
    @name = single_spaced(spelled)
  } else if not single_spaced(spelled).words().all(word => @name.contains(word)) {
    @add_extra("Name", spelled)
  }
}

// Joins the parts of an organization or an address, leaving out the blank ones.
pub fn join_parts(parts: [Text], separator: Str) -> Text {
  parts.filter(part => unicode.trim(part) != "").join(separator)
}
