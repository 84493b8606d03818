import ./card { Extra }

// Reads an export with one row, given as its headings and cells.
fn read_one(cells: [(Text, Text)]) -> Card {
  var sheet = csv.Writer.for_programs(',')
  sheet.write_row(cells.map(cell => cell.0))
  sheet.write_row(cells.map(cell => cell.1))
  [only] = read_cards("a.csv", sheet.take_text(), none) else panic("one card")
  only
}

fn listed(one: Card) -> List<Text> {
  one.details.map(found => "{found.label.caption()}|{found.value}")
}

test "Google's columns are read" {
  ann = read_one([
    ("Last Name", "Lee"),
    ("First Name", "Ann"),
    ("Organization Name", "Acme"),
    ("E-mail 1 - Label", "* Work"),
    ("E-mail 1 - Value", "a@x ::: b@x"),
    ("Phone 1 - Type", "Work Fax"),
    ("Phone 1 - Value", "1"),
    ("Address 1 - Label", "Home"),
    ("Address 1 - City", "Leeds ::: York"),
    ("Address 1 - Street", " ::: 1 High St"),
    ("Website 1 - Value", "x.test"),
  ])
  expect (ann.name, ann.organization, ann.source.line) == ("Ann Lee", "Acme", 2)
  expect listed(ann) == ["work|a@x", "work|b@x", "fax|1", "home|Leeds", "home|1 High St, York"]
  expect ann.extras == [Extra { field: "Website 1 - Value", value: "x.test" }]
}

test "Outlook's columns are read" {
  ann = read_one([
    ("Title", "Dr"),
    ("First Name", "Ann"),
    ("Job Title", "Buyer"),
    ("Business Street", "1 High St\r\nFloor 2"),
    ("Business Postal Code", "LS1"),
    ("Business Phone 2", "1"),
    ("Company Main Phone", "2"),
    ("Assistant's Phone", "3"),
    ("Mobile Phone", "4"),
    ("E-mail 2 Address", "a@x"),
    ("E-mail 2 Type", "SMTP"),
    ("Birthday", "0/0/00"),
    ("Notes", "Vegan"),
    ("Telex", "5"),
  ])
  expect (ann.name, ann.job_title) == ("Dr Ann", "Buyer") and ann.notes == ["Vegan"]
  expect listed(ann)
    == ["work|1", "main|2", "assistant|3", "mobile|4", "|a@x", "work|1 High St, Floor 2, LS1"]
  expect ann.extras == [Extra { field: "Telex", value: "5" }]
}

test "semicolons may separate the cells, and a blank row isn't a card" {
  expect read_cards("a", "Name;Phone\nLee, Ann;1\n;\n", none).map(listed) == [["|1"]]
}

test "a row that doesn't fit the header is refused" {
  text = "Name,Phone\nAnn,1\n{each("Bo", "Bo,1,2", "Bo,\"1")}"
  expect read_cards("a", text, none) fails Damage { line: 3, reason: :bad_row }
}

test "a file with no column of names isn't an export" {
  expect read_cards("a", each("Item,Price\npen,1", "a\"b"), none) fails Damage {
    line: 1,
    reason: :unknown_format,
  }
}
