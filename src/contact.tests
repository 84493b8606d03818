import ./samples { cards_from }

fn merged(bodies: [Text]) -> Contact { Contact(cards_from(bodies), Set()) }

fn Contact.extra_lines(self) -> List<Text> {
  @extras.keys().map(extra => "{extra.field}: {extra.value}")
}

test "the fullest name heads the contact, and the others are kept" {
  bob = merged([
    "REV:2020-01-01|FN:Bob Smith",
    "FN:Robert Smith",
    "FN:ROBERT SMITH",
    "FN:a.long.address@x.test",
  ])
  expect bob.heading.name == "Robert Smith"
  expect bob.extra_lines() == ["Name: Bob Smith", "Name: a.long.address@x.test"]
}

test "an old job's title doesn't follow someone to a new organization" {
  ann = merged(["ORG:Acme|TITLE:Buyer", "REV:2020-01-01|ORG:Zenith"])
  expect ann.heading == Heading { name: "", organization: "Zenith", job_title: "" }
  expect ann.extra_lines() == ["Organization: Acme", "Job title: Buyer"]
  expect merged(["TITLE:Buyer", "REV:2020-01-01|ORG:Acme"]).heading.job_title == "Buyer"
}

test "what several cards repeat is kept once" {
  body = "NOTE:Vegan|BDAY:1980-02-03|PHOTO:x|TEL:1"
  ann = merged([body, body])
  expect (ann.notes.size, ann.extras.size, ann.phones.size) == (1, 1, 1)
  expect ann.attachments["Photo"].map(source => source.line) == [1, 7]
}

test "every kind of detail overflows" {
  ann = merged(["TEL:1|TEL:2|TEL:3|TEL:4|EMAIL:a@x|EMAIL:b@x|EMAIL:c@x|ADR:York|ADR:Leeds"])
  expect ann.overflow.map(pushed => pushed.detail.value) == ["4", "c@x", "Leeds"]
  for kind in Kind.all {
    expect ann.slots(kind).count(kept => kept.detail.id.kind == kind) == kind.slots
  }
}

test "a prefix or a suffix doesn't make a name fuller" {
  expect merged(["N:Ray;T.;;Capt.;FRICS", "FN:Tom Ray"]).heading.name == "Tom Ray"
}
