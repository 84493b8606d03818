// What a card's organizations count as, both for namesakes and in the list of duplicates.
import unicode
import ./detail { as_seen }

// An organization either heads its card or goes in the notes. Each firm that it names counts too,
// as "Acme" does for the vCard's "Acme;Sales" and for the CSV cell "Acme ::: Beta".
pub type Role = heading | noted | firm

pub data Organization { name: Text, role: Role }

// Organizations with one key are the same. A blank key is nothing to have in common.
pub fn Organization.key(self) -> Text { unicode.name_key(as_seen(@name)) }

// A whole organization says more than its firm alone, so it's tried and cited first.
pub fn firms_last(take all: List<Organization>) -> List<Organization> {
  all.sort_by(one => one.role is :firm)
  all
}
