import ./samples { cards_from }

fn values(list: [Candidate]) -> Text { list.map(each => each.detail.value).join(" ") }

// Shows the slots, and after a slash what overflows. The number 100 is a switchboard.
fn filled(bodies: [Text], kind: Kind = :phone) -> Text {
  switchboard = Id { kind: :phone, key: "100" }
  outcome = fill(candidates(cards_from(bodies), Set.of([switchboard])), kind)
  "{values(outcome.slots)} / {values(outcome.overflow)}"
}

test "there are three phones, two emails and one address, chosen by label" {
  expect filled(["TEL;FAX:1|TEL:2|TEL;HOME:3|TEL;WORK:4|TEL;CELL:5"]) == "5 4 3 / 2 1"
  expect filled(["EMAIL:a@x|EMAIL;HOME:b@x|EMAIL;WORK:c@x"], :email) == "c@x b@x / a@x"
  expect filled(["ADR;HOME:;;Leeds|ADR;WORK:;;York"], :address) == "York / Leeds"
}

test "within a label the newest wins, and undated is oldest" {
  expect filled(["TEL:1", "REV:1960-01-01|TEL:2", "REV:9999-12-31|TEL:3", "REV:2020-01-01|TEL:4"])
    == "3 4 2 / 1"
}

test "a detail is as new as the newest card that lists it" {
  expect filled(["REV:2010-01-01|TEL:1", "REV:2015-01-01|TEL:2", "REV:2020-01-01|TEL:1"])
    == "1 2 / "
}

test "old mobiles don't crowd out the desk phone" {
  bodies: List<Text> = [
    "REV:2010-01-01|TEL;CELL:1|TEL;WORK:4", "REV:2020-01-01|TEL;CELL:2",
    "REV:2015-01-01|TEL;CELL:3",
  ]
  expect filled(bodies) == "2 4 3 / 1"
}

test "a switchboard comes after personal numbers, and before a fax" {
  expect filled(["REV:2020-01-01|TEL;FAX:1|TEL;WORK:100", "TEL:2"]) == "2 100 1 / "
}

test "a tie goes to the detail on more cards, and then to the one listed first" {
  expect filled(["TEL:4|TEL:3|TEL:3|TEL:2|TEL:1", "TEL:1"]) == "1 4 3 / 2"
}

test "the newest card that labels a detail decides its label" {
  cards = cards_from(["TEL;HOME:1", "REV:2020-01-01|TEL:1", "REV:2015-01-01|TEL;WORK:1"])
  expect candidates(cards, Set()).map(each => each.detail.label) == [:work]
}

test "an invalid value never takes a slot" { expect filled(["TEL;CELL:none|TEL:1"]) == "1 / none" }
