import ./detail { Id }
import ./samples { cards_from }

// The number 100 is a switchboard.
fn one_contact(body: Str) -> List<Contact> {
  [Contact(cards_from([body]), Set.of([Id { kind: :phone, key: "100" }]))]
}

const crowded = "FN:Ann Lee|ORG:Acme|TEL;CELL:1|TEL;WORK:100|TEL:2|TEL:3|EMAIL:none|ADR;HOME:;;1 High St;Leeds|BDAY:May|NOTE:Vegan|PHOTO:x"

test "an empty directory has just its header" {
  expect directory([])
    == "Contact,Name,Organization,Job title,"
      + "Phone 1,Phone 1 label,Phone 2,Phone 2 label,Phone 3,Phone 3 label,"
      + "Email 1,Email 1 label,Email 2,Email 2 label,Address,Address label,Notes\r\n"
}

test "a row has every slot, and the rest in its notes" {
  row = csv.rows(directory(one_contact(crowded)), ',')[1]
  expect row[..16].join("|") == "1|Ann Lee|Acme||1|mobile|2||3||||||1 High St, Leeds|home"
  expect row[16..] == ["Phone (shared work): 100\nEmail: none\nBirthday: May\nVegan"]
}

test "the report says what got no slot, why, and where it came from" {
  expect csv.rows(loss_report(one_contact(crowded)), ',').map(row => row.join("|")) == [
    "Contact|Name|Field|Label|Value|Outcome|Reason|Sources",
    "1|Ann Lee|Phone|shared work|100|in notes|no slot left|a.vcf:1",
    "1|Ann Lee|Email||none|in notes|not valid|a.vcf:1",
    "1|Ann Lee|Birthday||May|in notes|no column for it|a.vcf:1",
    "1|Ann Lee|Photo|||left out|notes can't hold it|a.vcf:1",
  ]
}

test "a spreadsheet can't run a cell of the report" {
  row = csv.rows(loss_report(one_contact("FN:=A1|TEL:=A2")), ',')[1]
  expect (row[1], row[4]) == ("'=A1", "'=A2")
}

test "a spreadsheet can't run or round a cell of the list" {
  contacts = one_contact("FN:=A1|ORG:@B1|TEL:007|ADR:-C1") + one_contact("FN:+D1|TEL:447700900001")
  found = Duplicate { contact: 1, other: 0, reason: :own_detail, value: "=E1" }
  expect csv.rows(duplicate_list([found], contacts), ',')[1].filter(cell => cell != "").join("|")
    == "'+D1|a.vcf:1|'=A1|a.vcf:1|'=E1|own detail|2|'447700900001|1|'@B1|'007|'-C1"
}

test "the list is marked as UTF-8, for Excel" {
  expect duplicate_list([], []).starts_with("\u{feff}Decision,")
}
