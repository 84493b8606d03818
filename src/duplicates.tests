import ./pooling { Settings }
import ./samples { book_of }

// Shows each row with the numbers that the directory gives its contacts.
fn listed(bodies: [Text]) -> List<Text> {
  found = pooling.pool([book_of(bodies)], Settings { country: none, shared_at: 3 }).duplicates
  found.map(row => "{row.contact + 1} {row.other + 1} {row.reason.text}: {row.value}")
}

test "a personal phone or email lists two contacts, whatever their names" {
  expect listed(["FN:Ann Lee|TEL:1", "FN:Bo Ek|TEL:1"]) == ["2 1 own detail: 1"]
  expect listed(["FN:Ann Lee|EMAIL:a@x", "EMAIL:A@x|TEL:2"]) == ["2 1 own detail: a@x"]
}

test "a switchboard lists different names only if both label it mobile" {
  expect listed(["FN:Ann|TEL;MAIN:1", "FN:Bo|TEL:1"]) == []
  expect listed(["FN:Ann|TEL:1", "FN:Bo|TEL;CELL:1", "FN:Cy|TEL:1"]) == []
  expect listed(["FN:Ann|TEL{each(";MAIN", "")}:1", "FN:Bo|TEL;CELL:1", "FN:Cy|TEL;CELL:1"])
    == ["3 2 own detail: 1"]
}

test "namesakes are listed if they have something in common" {
  (one, other) = each(("Zoë Park", "ZOE PARK"), ("Zoe Park", "Zoe Park\u{200e}"), ("", ""))
  (line, value) = each(("ORG:Acme", "Acme"), ("ADR:Leeds", "Leeds"), ("TEL;MAIN:1", "1"))
  expect listed(["FN:{one}|{line}", "FN:{other}|{line}"]) == ["2 1 same name: {value}"]
}

test "a name, an invalid value or an organization alone lists nobody" {
  line = each("", "TEL:ask Sam", "EMAIL:none", "ORG:\u{200e}")
  expect listed(["FN:Ann|{line}", "FN:Ann|{line}"]) == []
  expect listed(["FN:Ann|ORG:Acme|ADR:Leeds", "FN:Bo|ORG:Acme|ADR:Leeds"]) == []
}

test "what's in the notes counts" {
  expect listed(["FN:Ann|TEL:1|TEL:2|TEL:3|TEL:4", "FN:Bo|TEL:4"]) == ["2 1 own detail: 4"]
  expect listed(["FN:Ann|ORG:Zenith|TEL:1", "FN:Ann|ORG:Acme|TEL:1", "FN:Ann|ORG:ACME"])
    == ["2 1 same name: ACME"]
}

test "a contact is listed once, against the first under the strongest reason" {
  expect listed(["FN:Ann|ORG:Acme", "FN:Ann|ORG:Acme|TEL;MAIN:1", "FN:Ann|ORG:Acme|TEL:1"])
    == ["2 1 same name: Acme", "3 1 same name: Acme"]
  expect listed(["ORG:Acme", "ORG:Acme|TEL:1|TEL:2", "ORG:Acme|TEL:1|TEL:3"])
    == ["2 1 same name: Acme", "3 2 own detail: 1"]
}

test "names that only agree are listed last" {
  expect listed(["FN:Bob Smith|ORG:Acme", "FN:Robert Smith|ORG:Acme", "FN:Robert Smith|ORG:Acme"])
    == ["2 1 similar name: Acme", "3 2 same name: Acme"]
  expect listed(["FN:Bob Smith|ORG:Acme", "ORG:Acme", "FN:Robert Smith|ORG:Zenith"]) == []
}

test "a department in common is cited before its firm, and a blank ORG is nothing in common" {
  sales = each("ORG:Acme;Sales", "ORG:Zenith|ORG;WORK:Acme;Sales")
  expect listed(["FN:Ann|ORG:Acme;IT", "FN:Bo|ORG:Acme;Sales", "FN:Bo|{sales}"])
    == ["3 2 same name: Acme, Sales"]
  expect listed(["FN:Ann|ORG:;IT|ORG:;", "FN:Ann|ORG:;Sales|ORG:;"]) == []
}

test "a second ORG counts both as the notes write it and as a heading would" {
  second = "FN:Ann|ORG:Zenith|ORG:Acme;Sales"
  expect listed([second, `FN:Ann|ORG:Acme\;Sales`]) == ["2 1 same name: Acme;Sales"]
  expect listed([second, "FN:Ann|ORG:Acme, Sales"]) == ["2 1 same name: Acme, Sales"]
}

test "a firm is cited as it's written alone, if the contact has it so" {
  expect listed(["FN:Ann|ORG:acme", "FN:Ann|ORG:Acme;IT|ORG:ACME"]) == ["2 1 same name: ACME"]
}
