import ./card { Extra }

fn read_one(body: Str) -> Card {
  [only] = read_cards("a.vcf", "BEGIN:VCARD\n{body}\nEND:VCARD\n", :us) else panic("one card")
  only
}

fn details_of(body: Str) -> List<Text> {
  read_one(body).details.map(found => "{found.label.caption()}|{found.value}")
}

test "a card's fields are sorted into columns, notes, extras and attachments" {
  body = """
    VERSION:3.0
    FN:Ann  Lee
    ORG:Acme;;Sales
    TITLE:Buyer
    TITLE:First aider
    NOTE:Met in\\nLeeds
    BDAY:1980-02-03
    URL;TYPE=work:https://acme.test
    PHOTO;ENCODING=b:AAAA
    ring 555 0100
    """
  expect read_one(body) == Card {
    source: Source { file: "a.vcf", line: 1 },
    name: "Ann Lee",
    organization: "Acme, Sales",
    job_title: "Buyer",
    notes: ["Met in\nLeeds"],
    extras: [
      Extra { field: "Job title", value: "First aider" },
      Extra { field: "Birthday", value: "1980-02-03" },
      Extra { field: "URL (work)", value: "https://acme.test" },
      Extra { field: "Unreadable line", value: "ring 555 0100" },
    ],
    attachments: ["Photo"],
  }
}

test "a card with no full name gets one from its parts" {
  expect read_one("N:Lee;Ann;B.;Dr;Jr").name == "Dr Ann B. Lee Jr"
  expect read_one("N:Lee").name == "Lee"
}

test "a name's parts are kept if they say more than the full name" {
  expect read_one("N:Lee;Ann\nFN:Mum").extras == [Extra { field: "Name", value: "Ann Lee" }]
  expect read_one("N:Lee;Ann\nFN:Lee, Ann").extras.is_empty()
}

test "labels are read in each version's style" {
  expect details_of("TEL;WORK;FAX:1\nTEL;type=HOME;type=CELL:2\nTEL;TYPE=\"voice,home\":tel:3")
    == ["fax|1", "mobile|2", "home|3"]
  expect details_of("a.TEL:1\na.X-ABLabel:_$!<Main>!$_\nb.TEL;CELL:2\nb.X-ABLabel:Old mobile")
    == ["main|1", "old mobile|2"]
}

test "an address is read from its parts or its printable form" {
  body = each(
    "ADR;HOME:;;1 High St;Leeds;;;",
    `LABEL;HOME:1 High St\nLeeds`,
    `ADR;HOME;LABEL="1 High St\nLeeds":;;;;;;`,
  )
  expect details_of(body) == ["home|1 High St, Leeds"]
}

test "blank details are skipped" { expect details_of("TEL: \nEMAIL:\nADR:;;;;;;").is_empty() }

test "a revision is read in its long and short forms" {
  written = each(
    "2024-03-01T00:00:00Z",
    "20240301T000000Z",
    "2024-03-01",
    "20240301T010000+01",
    "2024-02-29T19:00:00.250-05:00",
  )
  expect read_one("REV:{written}").revised == time.parse("2024-03-01T00:00:00Z")
}

test "a revision that isn't a date leaves the card undated" {
  written = each("yesterday", "2024-02-30", "202é301")
  undated = read_one("REV:{written}")
  expect undated.revised is none and undated.extras == [Extra { field: "Revised", value: written }]
}

test "an assistant's card inside another is a card of its own" {
  text = "BEGIN:VCARD\nFN:Ann\nAGENT:\nBEGIN:VCARD\nFN:Bo\nEND:VCARD\nTEL:1\nEND:VCARD"
  expect read_cards("a", text, none).map(one => "{one.name} {one.details.size}")
    == ["Bo 0", "Ann 1"]
}

test "a file that's cut short or run together is refused" {
  cut_short = "\nBEGIN:VCARD\nFN:Ann\n{each("", "BEGIN:VCARD\nFN:Bo\nEND:VCARD")}"
  expect read_cards("a", cut_short, none) fails Damage { line: 2, reason: :unfinished_card }
  expect read_cards("a", "BEGIN:VCARD\nEND:VCARD\nTEL:1", none) fails Damage {
    line: 3,
    reason: :outside_card,
  }
}
