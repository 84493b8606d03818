import ./samples { cards_from }

fn groups_in(bodies: [Text]) -> List<List<Size>> {
  groups(cards_from(bodies), Set.of([Id { kind: :phone, key: "100" }]))
}

test "namesakes have one display name, whatever its case and accents" {
  (one, other) = each(
    ("Zoë Park", "ZOE PARK"),
    ("Zoe Park", " Zoe\u{a0} Park\u{200e}"),
    ("J. Smith", "j. smith"),
    ("Dr Lee", "Dr Lee"),
    ("Иван Петров", "ИВАН ПЕТРОВ"),
  )
  expect groups_in(["FN:{one}|ORG:Acme", "FN:Bo Ek|ORG:Acme", "FN:{other}|ORG:Acme"]) == [[0, 2]]
}

test "names that only agree aren't enough" {
  other = each("Bob Ray", "Ray, Robert", "Ray Robert", "Dr Robert Ray", "Robert|N:Ray;Robert")
  expect groups_in(["FN:Robert Ray|ORG:Acme", "FN:{other}|ORG:Acme"]) == []
}

test "a blank, a number, a stand-in or a single word isn't enough" {
  written = each(
    "",
    "020 7946 0000",
    "020 7946 0000 ext. 12",
    "No Name",
    "(null) (null)",
    "ann@x.test",
    "Dave",
    "Dave 2",
    "Dave \u{200e}",
    "Dave \u{3164}",
    "Dave ❤",
    "Dave|N:Lee;Dave",
    "Mary-Jane",
    "Managing Director|N:;;;Managing Director",
  )
  expect groups_in(List.filled(2, "FN:{written}|ORG:Acme")) == []
}

test "they need an organization, an address, a phone or an email in common" {
  (one, other) = each(
    ("ORG:Acme", "ORG:ACME"),
    ("ORG:Acme", "ORG:Zenith|ORG:Acme"),
    ("ADR:;;1 High Street;Leeds", "ADR:York|ADR:;;1 High St;Leeds"),
    ("ADR:شارع ٥", "ADR:شارع ٥"),
    ("TEL:1-2", "TEL:12"),
    ("EMAIL:a@x", "EMAIL:A@X"),
  )
  expect groups_in(["FN:Ann Lee|{one}", "FN:Ann Lee|{other}", "FN:Ann Lee|ORG:Acmé"]) == [[0, 1]]
}

test "a name alone, an invalid value, a job title or a switchboard isn't enough" {
  line = each("", "TEL:ask Sam", "EMAIL:none", "ORG:\u{200e}", "TITLE:Buyer", "TEL:100")
  expect groups_in(List.filled(2, "FN:Ann Lee|{line}")) == []
}

test "an email comes first, then a phone, an address and an organization" {
  lines = ["ORG:Acme", "ADR:LS1", "TEL:1", "EMAIL:a@x", "ORG:Acme|ADR:LS1|TEL:1|EMAIL:a@x"]
  expect groups_in(lines.map(line => "FN:Ann Lee|{line}")) == [[3, 4], [2, 4], [1, 4], [0, 4]]
}
