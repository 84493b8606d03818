// These tests run the real main on a simulated machine. Those here are about its command line and
// its files. The others are in main_*.tests, by subject, and use the helpers at the top.
import csv
import server/scenarios {
  CommandResult, check_all_or_nothing, check_concurrent, read_file, run_command, write_file,
}
import ./samples { shown_rows, vcards }

// Runs the tool on these books and files of decisions, each a name and its text, and hands over
// what it printed. By default it's run as a British office would.
pub fn pool_files(
  books: [(Text, Text)],
  decisions: [(Text, Text)] = [],
  options: Str = "",
  country: Str = "gb",
  check: fn(CommandResult),
) {
  scenarios.run(main, autostart: false, () => {
    for (name, text) in copy books + decisions { write_file(name, text) }
    words = books.map(file => file.0) + decisions.map(file => "--decisions {file.0}")
    check(run_command("{words.join(" ")} --country {country} -o out {options}".trim()))
  })
}

pub fn crlf_vcards(bodies: [Text]) -> Text { vcards(bodies).replace("\n", "\r\n") }

pub fn success(pooled: Str, pushed: Int, shared: Int = 0, listed: Int = 0) -> CommandResult {
  CommandResult {
    stdout: "Pooled {pooled}.\nShared numbers and mailboxes: {shared}\n"
      + "Phones, emails and addresses pushed into notes: {pushed}\n"
      + "Likely duplicates to review: {listed}\n",
  }
}

pub fn expect_refusal(ran: CommandResult, message: Str) {
  expect ran == CommandResult { exit_code: 1, stderr: "contact-slots: {message}\n" }
  expect outputs() == (none, none, none)
}

pub fn outputs() -> (Text?, Text?, Text?) {
  (
    read_file("out/directory.csv"),
    read_file("out/loss-report.csv"),
    read_file("out/duplicates.csv"),
  )
}

fn written(file: Str) -> Text { read_file("out/{file}") else panic("it was written") }

pub fn directory_rows() -> List<Text> { shown_rows(written(directory_file)) }
pub fn report_rows() -> List<Text> { shown_rows(written(report_file)) }

// The first seven columns of each row of the list.
pub fn listed_rows() -> List<Text> {
  csv.rows(written(list_file), ',')[1..].map(row => row[..7].join(","))
}

fn with_tool(scene: fn()) {
  scenarios.run(main, autostart: false, () => {
    write_file("a.vcf", vcards([
      "FN:Ann Lee|TEL:202 555 0101|TEL:100|ADR:York",
      "FN:Bo Ek|TEL:100",
    ]))
    write_file("b.vcf", vcards(["FN:Ann Lee|TEL:+1 202 555 0101|ADR:Leeds"]))
    scene()
  })
}

test "it writes its three files, in whichever order the files come" with scenarios {
  with_tool(() => {
    expect run_command("{each("a.vcf b.vcf", "b.vcf a.vcf")} -o out --country us")
      == CommandResult {
        stdout: "Pooled 3 cards into 2 contacts.\nShared numbers and mailboxes: 0\n"
          + "Phones, emails and addresses pushed into notes: 1\nLikely duplicates to review: 1\n",
      }

    (some(directory), some(report), some(list)) = outputs() else panic("all three are written")
    expect directory.lines()[1..]
      == ["1,Ann Lee,,,+12025550101,,100,,,,,,,,Leeds,,Address: York", "2,Bo Ek,,,100,,,,,,,,,,,,"]
    expect report.lines()[1..] == ["1,Ann Lee,Address,,York,in notes,no slot left,a.vcf:1"]
    expect csv.rows(list, ',').map(row => row.join(",")) == [
      "Decision,Name,Card,Other name,Other card,Value,Reason,"
        + "Contact,Organization,Phone 1,Phone 2,Phone 3,Email 1,Email 2,Address,"
        + "Other contact,Other organization,Other phone 1,Other phone 2,Other phone 3,"
        + "Other email 1,Other email 2,Other address",
      ",Bo Ek,a.vcf:7,Ann Lee,b.vcf:1,100,own detail,2,,100,,,,,,1,,'+12025550101,100,,,,Leeds",
    ]
  })
}

test "--shared-at sets how many names make a number shared" with scenarios {
  with_tool(() => {
    expect run_command("a.vcf -o out --shared-at 2").stdout.contains("mailboxes: 1\n")
  })
}

test "a wrong command line or a missing file exits with 2, and writes nothing" with scenarios {
  with_tool(() => {
    wrong = each(
      "-o out",
      "a.vcf",
      "a.vcf -o out --shared-at 1",
      "a.vcf -o out --country xx",
      "a.vcf -o out --join-namesakes=yes",
      "a.vcf gone -o out",
      "a.vcf --decisions gone -o out",
    )
    expect run_command(wrong).exit_code == 2
    expect outputs() == (none, none, none)
  })
}

test "a damaged export exits with 1, and leaves the last run's output" with scenarios {
  with_tool(() => {
    expect run_command("a.vcf -o out").exit_code == 0
    before = outputs()
    write_file("cut.vcf", "\nBEGIN:VCARD\nFN:Cy")
    expect run_command("b.vcf cut.vcf -o out") == CommandResult {
      exit_code: 1,
      stderr: "contact-slots: cut.vcf:2: this card has no END:VCARD\n",
    }

    expect outputs() == before
  })
}

test "an input is never overwritten" with scenarios {
  with_tool(() => {
    file = "out/{each(directory_file, report_file, list_file)}"
    write_file(file, vcards(["FN:Cy"]))
    expect run_command("{each("", "a.vcf --decisions ")}./{file} -o out") == CommandResult {
      exit_code: 2,
      stderr: "contact-slots: ./{file} is an input, and would be overwritten\n",
    }

    expect read_file(file) == vcards(["FN:Cy"])
  })
}

test "if the directory can't be saved, it exits with 3 and saves nothing else" with scenarios {
  with_tool(() => {
    write_file("out/directory.csv/in-the-way", "")
    expect run_command("a.vcf -o out").exit_code == 3
    expect read_file("out/loss-report.csv") is none and read_file("out/duplicates.csv") is none
  })
}

test "two runs at once leave one run's three files" with scenarios {
  with_tool(() => check_concurrent("a.vcf -o out", "a.vcf b.vcf -o out --country us"))
}

test "whatever fails, each file is the old one or the new one" with scenarios {
  set_time_limit(120s)
  with_tool(() => {
    expect run_command("a.vcf -o out").exit_code == 0
    files: List<Text> = ["out/{directory_file}", "out/{report_file}", "out/{list_file}"]
    watched = files[each(0..3)]
    others = files.filter(file => file != watched)
    check_all_or_nothing("a.vcf b.vcf -o out --country us", ignored_files: others)
  })
}

test "a main number, or one that has extensions, joins nobody" with scenarios {
  cards = crlf_vcards([
    "VERSION:3.0|FN:John Smith|TEL;TYPE=MAIN:020 7946 0000|TEL;TYPE=CELL:07700 900001",
    "VERSION:3.0|FN:John|TEL;TYPE=WORK:020 7946 0000|TEL;TYPE=CELL:07700 900002",
    "VERSION:3.0|FN:Mary Ray|TEL;TYPE=WORK:020 7946 0100|EMAIL:mary@x.test",
    "VERSION:3.0|FN:M Ray|TEL;TYPE=WORK:020 7946 0100|EMAIL:mark@x.test",
    "VERSION:3.0|FN:Bob Dunn|TEL;TYPE=WORK:020 7946 0100 x12",
    "VERSION:3.0|FN:Bob Dunn|TEL;TYPE=WORK:+44 20 7946 0100 x12|EMAIL:bob@x.test",
  ])
  pool_files([("a.vcf", cards)], ran => {
    expect ran == success("6 cards into 5 contacts", 0, listed: 2)
    expect directory_rows() == [
      "1|Bob Dunn|+442079460100 x12|work|bob@x.test",
      "2|John|+447700900002|mobile|+442079460000|work",
      "3|John Smith|+447700900001|mobile|+442079460000|main",
      "4|M Ray|+442079460100|work|mark@x.test",
      "5|Mary Ray|+442079460100|work|mary@x.test",
    ]
  })
}

test "Outlook's Company Main Phone joins nobody" with scenarios {
  sheet = "Name,Business Phone,Company Main Phone\nJohn Smith,100,100\nJohn,100,\n"
  pool_files([("a.csv", sheet)], ran => {
    expect ran == success("2 cards into 2 contacts", 0, listed: 1)
  })
}

fn three_anns() -> List<(Text, Text)> {
  [
    (
      "a.vcf",
      vcards([
        "VERSION:3.0|FN:Ann Lee|TEL;TYPE=CELL:07700 900001|EMAIL:ann@x.test",
        "VERSION:3.0|FN:John Smith|TEL;TYPE=MAIN:020 7946 0000",
        "VERSION:3.0|ORG:Acme|TEL:0113 496 0001",
        "VERSION:3.0|FN:Mary Ray|TEL;TYPE=WORK:020 7946 0000",
      ]),
    ),
    (
      "b.vcf",
      vcards([
        "VERSION:3.0|FN:Anne Lee|TEL;TYPE=CELL:07700 900001|EMAIL:anne@y.test",
        "VERSION:3.0|FN:Ann Lee-Jones|TEL;TYPE=CELL:+44 7700 900001|EMAIL:alj@z.test",
        "VERSION:3.0|FN:John Smith|TEL;TYPE=WORK:020 7946 0000",
        "VERSION:3.0|ORG:Acme|TEL:0113 496 0002",
      ]),
    ),
  ]
}

test "likely duplicates are listed, each against the first of its kind" with scenarios {
  pool_files(three_anns(), ran => {
    expect ran == success("8 cards into 8 contacts", 0, shared: 1, listed: 4)
    expect listed_rows() == [
      ",Ann Lee-Jones,b.vcf:7,Ann Lee,a.vcf:1,'+447700900001,own detail",
      ",Anne Lee,b.vcf:1,Ann Lee,a.vcf:1,'+447700900001,own detail",
      ",John Smith,b.vcf:13,John Smith,a.vcf:7,'+442079460000,same name",
      ",,b.vcf:18,,a.vcf:12,Acme,same name",
    ]
  })
}

test "a number that's decided shared joins nobody" with scenarios {
  cards = vcards([
    "VERSION:3.0|FN:John Smith|TEL;TYPE=WORK:020 7946 0000|TEL;TYPE=CELL:07700 900001",
    "VERSION:3.0|FN:John|TEL;TYPE=WORK:020 7946 0000|TEL;TYPE=CELL:07700 900002",
  ])
  decided = "Value,Decision\n+44 (0)20 7946 0000,shared\nnobody@x.test,shared\n"
  pool_files([("a.vcf", cards)], decisions: [("d.csv", decided)], ran => {
    expect ran == success("2 cards into 2 contacts", 0, shared: 1, listed: 1)
  })
}

test "a decisions file that can't be obeyed exits with 1, and writes nothing" with scenarios {
  (decided, message) = each(
    ("Name\nAnn\n", "1: expected a CSV header with a Decision column"),
    ("Decision\n\nyes\n", "3: expected same, different or shared, and not \"yes\""),
  )
  pool_files(
    [("a.vcf", "")],
    decisions: [("d.csv", decided)],
    ran => expect_refusal(ran, "d.csv:{message}"),
  )
}

test "decisions may come from several files, with or without lines" with scenarios {
  sheet = "Name,Mobile Phone,E-mail Address\nCy Dunn,07700 900003,\nSue Park,07700 900004,\n"
    + "Sue Hart,,sue@x.test\n"
  cards = vcards([
    "VERSION:3.0|FN:Sue Hart|EMAIL:sue@x.test|TEL;TYPE=HOME:0113 496 0004",
    "VERSION:3.0|FN:Mum|TEL;TYPE=WORK:020 7946 0004|TEL;TYPE=PAGER:07700 900009",
  ])
  saved = "\u{feff}Decision;Name;Card;Other name;Other card\r\n"
    + "SAME;Sue Park;a.csv:2;Sue Hart;a.csv:3\r\n"
  typed = "Decision,Name,Card,Other name,Other card,Value\nsame,Mum,b.vcf,Sue Park,a.csv,\n"
  pool_files(
    [("a.csv", sheet), ("b.vcf", cards)],
    decisions: [("d.csv", saved), ("e.csv", typed)],
    ran => { expect ran == success("5 cards into 2 contacts", 1) },
  )
}

test "a decision may name any copy of a book" with scenarios {
  cards = vcards(["FN:Ann", "FN:Bo"])
  decided = "Decision,Name,Card,Other name,Other card\nsame,Ann,z.vcf:1,Bo,a.vcf:4\n"
  pool_files(
    [("z.vcf", cards), ("m.vcf", ""), ("a.vcf", cards)],
    decisions: [("d.csv", decided)],
    ran => { expect ran == success("2 cards into 1 contact", 0) },
  )
}

test "a card that can't be singled out exits with 1" with scenarios {
  cards = vcards([
    "VERSION:3.0|FN:John Smith|TEL:07700 900001",
    "VERSION:3.0|FN:Ann Lee|TEL:07700 900002",
    "VERSION:3.0|FN:John Smith|TEL:07700 900003",
  ])
  decided = "Decision,Name,Card,Other name,Other card,Value\n"
    + "same,John Smith,a.vcf:6,John Smith,a.vcf:11,\n"
  pool_files([("a.vcf", cards)], decisions: [("d.csv", decided)], ran => {
    expect_refusal(
      ran,
      "d.csv:2: can't find \"John Smith\" in \"a.vcf:6\": "
        + "that book has several cards with that name, so give the line where one starts",
    )
  })
}

test "the list is filled in and obeyed, but not from where it would be overwritten" with scenarios {
  pool_files(three_anns(), _ => {
    write_file(
      "d.csv",
      """
        Decision,Name,Card,Other name,Other card,Value,Reason
        same,Anne Lee,b.vcf:1,Ann Lee,a.vcf:1,'+447700900001,own detail
        Same,Ann Lee-Jones,b.vcf:7,Ann Lee,a.vcf:1,'+447700900001,own detail
        ,John Smith,b.vcf:13,John Smith,a.vcf:7,'+442079460000,same name
        different,,b.vcf:18,,a.vcf:12,Acme,same name
        """,
    )
    expect run_command("b.vcf a.vcf --decisions d.csv --country gb -o out")
      == success("8 cards into 6 contacts", 1, listed: 1)
    expect directory_rows()[0].starts_with("1|Ann Lee-Jones|+447700900001|mobile|")
    expect listed_rows() == [",John Smith,b.vcf:13,John Smith,a.vcf:7,'+442079460000,same name"]

    before = outputs()
    expect run_command("a.vcf b.vcf --decisions out/duplicates.csv --country gb -o out")
      == CommandResult {
        exit_code: 2,
        stderr: "contact-slots: out/duplicates.csv is an input, and would be overwritten\n",
      }

    expect outputs() == before
  })
}

test "different cards aren't joined through another" with scenarios {
  cards = vcards([
    "VERSION:3.0|FN:John Smith|TEL;TYPE=CELL:07700 900001|EMAIL:john@x.test",
    "VERSION:3.0|FN:John Smith|TEL;TYPE=HOME:0113 496 0001|EMAIL:john@x.test",
    "VERSION:3.0|FN:John Smith|TEL;TYPE=HOME:0113 496 0001|TEL;TYPE=CELL:07700 900002",
  ])
  decided = "Decision,Name,Card,Other name,Other card,Value\n"
    + "different,John Smith,a.vcf:1,John Smith,a.vcf:13,\n"
  pool_files([("a.vcf", cards)], decisions: [("d.csv", decided)], ran => {
    expect ran == success("3 cards into 2 contacts", 0)
    expect directory_rows() == [
      "1|John Smith|+447700900001|mobile|+441134960001|home|john@x.test",
      "2|John Smith|+447700900002|mobile|+441134960001|home",
    ]
  })
}

test "a different whose cards are linked by same exits with 1" with scenarios {
  cards = vcards([
    "VERSION:3.0|FN:Ann Lee|TEL:07700 900001",
    "VERSION:3.0|FN:Ann Ray|TEL:07700 900002",
    "VERSION:3.0|FN:Ann Dunn|TEL:07700 900003",
  ])
  decided = """
    Decision,Name,Card,Other name,Other card,Value
    same,Ann Lee,a.vcf:1,Ann Ray,a.vcf:6,
    different,Ann Dunn,a.vcf:11,Ann Lee,a.vcf:1,
    same,Ann Ray,a.vcf:6,Ann Dunn,a.vcf:11,
    """
  pool_files([("a.vcf", cards)], decisions: [("d.csv", decided)], ran => {
    expect_refusal(
      ran,
      "d.csv:3: these cards can't be different, since \"same\" decisions link them",
    )
  })
}

fn pool_namesakes(books: [(Text, Text)], decisions: [(Text, Text)] = [], check: fn(CommandResult)) {
  pool_files(books, decisions, options: "--join-namesakes", check)
}

test "--join-namesakes joins equal full names with something in common, and no others"
    with scenarios {
  ours = vcards([
    "VERSION:3.0|FN:Ann Lee|ORG:Acme|TEL;TYPE=CELL:07700 900001",
    "VERSION:3.0|FN:Zoë Park|ADR:;;1 High Street;Leeds;;;|TEL;TYPE=CELL:07700 900002",
    "VERSION:3.0|FN:Dave|ORG:Acme|TEL;TYPE=CELL:07700 900003",
    "VERSION:3.0|FN:Robert Ray|ORG:Birch|TEL;TYPE=CELL:07700 900004",
    "VERSION:3.0|FN:John Smith|ORG:Acme|TEL;TYPE=CELL:07700 900005",
  ])
  theirs = vcards([
    "VERSION:3.0|FN:ANN LEE|ORG:ACME|EMAIL:ann@x.test",
    "VERSION:3.0|FN:Zoe Park|ADR:;;1 High St;Leeds;;;|EMAIL:zoe@x.test",
    "VERSION:3.0|FN:Dave|ORG:Acme|EMAIL:dave@x.test",
    "VERSION:3.0|FN:Bob Ray|ORG:Birch|EMAIL:bob@y.test",
    "VERSION:3.0|FN:John Smith|ORG:Birch|EMAIL:john@y.test",
  ])
  pool_files([("a.vcf", ours), ("b.vcf", theirs)], ran => {
    expect ran == success("10 cards into 10 contacts", 0, listed: 4)
    expect run_command("--join-namesakes b.vcf a.vcf --country gb -o out")
      == success("10 cards into 8 contacts", 0, listed: 2)
    expect directory_rows()[0] == "1|ANN LEE|ACME|+447700900001|mobile|ann@x.test"
    expect listed_rows() == [
      ",Dave,a.vcf:13,Dave,b.vcf:13,Acme,same name",
      ",Robert Ray,a.vcf:19,Bob Ray,b.vcf:19,Birch,similar name",
    ]
  })
}

test "namesakes join in a chain, and bring along the cards joined to them" with scenarios {
  cards = vcards([
    "VERSION:3.0|FN:Ann Lee|ORG:Acme|TEL;TYPE=CELL:07700 900001",
    "VERSION:3.0|FN:Ann Lee|ORG:Acme|ADR:;;1 High St;Leeds;;;|TEL;TYPE=CELL:07700 900002",
    "VERSION:3.0|FN:A. Lee|EMAIL:ann@x.test|TEL;TYPE=CELL:07700 900003",
  ])
  sheet = "Name,Phone 1 - Value,E-mail 1 - Value,Address 1 - Formatted\n"
    + "Ann Lee,0113 496 0001,ann@x.test,\"1 High St, Leeds\"\n"
  pool_namesakes([("a.vcf", cards), ("b.csv", sheet)], ran => {
    expect ran == success("4 cards into 1 contact", 1)
  })
}

test "blank names, reversed names and a name alone aren't joined as namesakes" with scenarios {
  cards = vcards([
    "VERSION:3.0|ORG:Acme|TEL;TYPE=CELL:07700 900001",
    "VERSION:3.0|ORG:Acme|TEL;TYPE=CELL:07700 900002",
    "VERSION:3.0|FN:Ann Lee|ORG:Birch|TEL;TYPE=CELL:07700 900003",
    "VERSION:3.0|FN:Lee\\, Ann|ORG:Birch|TEL;TYPE=CELL:07700 900004",
    "VERSION:3.0|FN:Wei Wang|TEL;TYPE=CELL:07700 900005",
    "VERSION:3.0|FN:Wei Wang|TEL;TYPE=CELL:07700 900006",
  ])
  pool_namesakes([("a.vcf", cards)], ran => {
    expect ran == success("6 cards into 6 contacts", 0, listed: 2)
  })
}

const pair_header = "Decision,Name,Card,Other name,Other card\n"

test "a namesake that fits two different people joins just one" with scenarios {
  cards =
    vcards([1, 2, 3].map(n => "VERSION:3.0|FN:John Smith|ORG:Acme|TEL;TYPE=CELL:07700 90000{n}"))
  decided = "{pair_header}different,John Smith,a.vcf:1,John Smith,a.vcf:7\n"
  pool_namesakes([("a.vcf", cards)], decisions: [("d.csv", decided)], ran => {
    expect ran == success("3 cards into 2 contacts", 0)
    expect directory_rows() == [
      "1|John Smith|Acme|+447700900001|mobile|+447700900003|mobile",
      "2|John Smith|Acme|+447700900002|mobile",
    ]
  })
}

test "a namesake never takes a card from the person that it's joined to" with scenarios {
  (john, cell) = ("VERSION:3.0|FN:John Smith|ORG:Acme", "TEL;TYPE=CELL:07700 90000")
  cards = vcards(["{john}|{cell}1", "{john}|{cell}2|{cell}3", "{john}|{cell}3|{cell}4|{cell}5"])
  decided = "{pair_header}different,John Smith,a.vcf:1,John Smith,a.vcf:14\n"
  pool_namesakes([("a.vcf", cards)], decisions: [("d.csv", decided)], ran => {
    expect ran == success("3 cards into 2 contacts", 1)
    expect directory_rows()[0] == "1|John Smith|Acme|+447700900001|mobile"
  })
}

test "each card of a same is joined by its own namesakes" with scenarios {
  ours = vcards([
    "VERSION:3.0|FN:Sue Park|ORG:Acme|TEL;TYPE=CELL:07700 900001",
    "VERSION:3.0|FN:Sue Hart|ORG:Birch|TEL;TYPE=CELL:07700 900002",
  ])
  theirs = vcards([
    "VERSION:3.0|FN:Sue Park|ORG:Acme|EMAIL:sue@x.test",
    "VERSION:3.0|FN:Sue Hart|ORG:Birch|EMAIL:sue@y.test",
  ])
  decided = "{pair_header}same,Sue Park,a.vcf,Sue Hart,a.vcf\n"
  pool_namesakes([("a.vcf", ours), ("b.vcf", theirs)], decisions: [("d.csv", decided)], ran => {
    expect ran == success("4 cards into 1 contact", 0)
  })
}

test "namesakes with only a switchboard or a team mailbox in common stay apart, and are listed"
    with scenarios {
  (line, others, shared) = each(
    ("TEL:100", "TEL:100", 1),
    ("TEL;CELL:100", "TEL:100", 1),
    ("EMAIL:sales@x", "EMAIL:sales@x", 1),
    ("EMAIL:decided@x", "", 1),
    ("TEL;MAIN:100", "", 0),
  )
  cards = vcards(["FN:Ann Lee|{line}", "FN:Ann Lee|{line}", "FN:Bo|{others}", "FN:Cy|{others}"])
  pool_namesakes(
    [("a.vcf", cards)],
    decisions: [("d.csv", "Decision,Value\nshared,decided@x")],
    ran => {
      expect ran == success("4 cards into 4 contacts", 0, shared, listed: 1)
    },
  )
}

test "namesakes never put different names in one contact" with scenarios {
  cards = vcards([
    "FN:John Smith|TEL:1",
    "FN:J. Smith|ORG:Acme|TEL:1",
    "FN:J. Smith|ORG:Acme|TEL:2",
    "FN:Jane Smith|TEL:2",
    "FN:J. Smith|N:Smith;Jane|ORG:Acme|TEL:3",
  ])
  pool_namesakes([("a.vcf", cards)], _ => {
    expect directory_rows() == [
      "1|Jane Smith|Acme|2|3|Name: J. Smith\nName: Jane Smith",
      "2|John Smith|Acme|1|Name: J. Smith",
    ]
  })
}

test "a title isn't a given name that someone else's initial fits" with scenarios {
  sheet = "Title,First Name,Last Name,Business Phone,E-mail Address\n"
    + "Professor,Ann,Smith,020 7946 0000,ann@x.test\n,P.,Smith,020 7946 0000,paul@x.test\n"
  pool_files([("a.csv", sheet)], options: "--shared-at 2", ran => {
    expect ran == success("2 cards into 2 contacts", 0, shared: 1)
  })
}

test "titles and degrees don't split one person, and are still written" with scenarios {
  sheet = "Title,First Name,Last Name,Suffix,E-mail Address\nProfessor,Ann,Lee,,ann@x.test\n"
    + ",Ann,Lee,MSc,ann@x.test\n,Ann,Lee,,ann@x.test\nDirector,Tom,Ray,,tom@x.test\n"
  cards = vcards([
    "VERSION:3.0|FN:Capt. Tom Ray FRICS|N:Ray;Tom;;Capt.;FRICS|EMAIL:tom@x.test",
    "VERSION:3.0|FN:Sir Tom Ray|EMAIL:tom@x.test",
  ])
  pool_files([("a.csv", sheet), ("b.vcf", cards)], ran => {
    expect ran == success("6 cards into 2 contacts", 0)
    expect directory_rows() == [
      "1|Capt. Tom Ray FRICS|tom@x.test|Name: Sir Tom Ray\nName: Director Tom Ray",
      "2|Professor Ann Lee|ann@x.test|Name: Ann Lee MSc\nName: Ann Lee",
    ]
  })
}

test "Rev. and CFA join no two people, and Jr still parts them" with scenarios {
  cards = vcards([
    "VERSION:3.0|FN:J. Smith|N:Smith;John;;Rev.;|TEL:020 7946 0001",
    "VERSION:3.0|FN:Jane Smith|TEL:020 7946 0001",
    "VERSION:3.0|FN:Ann Park\\, CFA|TEL:020 7946 0002",
    "VERSION:3.0|FN:C. Park|TEL:020 7946 0002",
    "VERSION:3.0|FN:Tom Ray|N:Ray;Tom;;;Jr|TEL:020 7946 0003",
    "VERSION:3.0|FN:Tom Ray|TEL:020 7946 0003",
  ])
  pool_files([("a.vcf", cards)], ran => {
    expect ran == success("6 cards into 6 contacts", 0, listed: 3)
  })
}

test "an address with no digit joins no namesakes, but still lists them" with scenarios {
  sheet = """
    First Name,Last Name,Company,Mobile Phone,Business Street,Business City,Business Country/Region
    John,Smith,Acme,07700 900001,,,United States of America
    John,Smith,Beta,07700 900002,,,United States of America
    Ann,Lee,Acme,07700 900003,,London,United Kingdom
    Ann,Lee,Beta,07700 900004,,London,United Kingdom
    Tom,Ray,Acme,07700 900005,1 High St,Leeds,
    Tom,Ray,Beta,07700 900006,1 High St,Leeds,
    """
  pool_namesakes([("a.csv", sheet)], ran => {
    expect ran == success("6 cards into 5 contacts", 0, listed: 2)
    expect listed_rows() == [
      ",Ann Lee,a.csv:5,Ann Lee,a.csv:4,London, United Kingdom,same name",
      ",John Smith,a.csv:3,John Smith,a.csv:2,United States of America,same name",
    ]
  })
}

test "namesakes who are decided to be John and Jane stay apart" with scenarios {
  ours = "Name,Company,Email\nJ. Smith,Acme,\nJohn Smith,,john@x.test\n"
  theirs = "Name,Company,Email\nJ. Smith,Acme,\nJane Smith,,jane@x.test\n"
  decided =
    "{pair_header}same,J. Smith,a.csv,John Smith,a.csv\nsame,J. Smith,b.csv,Jane Smith,b.csv\n"
  pool_namesakes([("a.csv", ours), ("b.csv", theirs)], decisions: [("d.csv", decided)], ran => {
    expect ran == success("4 cards into 2 contacts", 0)
    expect directory_rows() == [
      "1|Jane Smith|Acme|jane@x.test|Name: J. Smith",
      "2|John Smith|Acme|john@x.test|Name: J. Smith",
    ]
  })
}

test "namesakes whose other names differ are joined once a third has both" with scenarios {
  (hart, park, lee) = ("FN:Sue Hart|ORG:Acme", "FN:Sue Park", "FN:Sue Lee")
  books: List<(Text, Text)> = [("a.vcf", vcards([hart, park])), ("b.vcf", vcards([hart, lee]))]
  decided = "{pair_header}same,Sue Hart,a.vcf,Sue Park,a.vcf\nsame,Sue Hart,b.vcf,Sue Lee,b.vcf\n"
  pool_namesakes(books, decisions: [("d.csv", decided)], ran => {
    expect ran == success("4 cards into 2 contacts", 0, listed: 1)

    write_file("c.vcf", vcards([park, lee, hart]))
    write_file("e.csv", decided.replace("a.vcf", "c.vcf").replace("b.vcf", "c.vcf"))
    expect run_command(
      "a.vcf b.vcf c.vcf --decisions d.csv --decisions e.csv --join-namesakes -o out"
    ) == success("7 cards into 1 contact", 0)
  })
}

test "a second organization, or a firm with a department, is one in common" with scenarios {
  lines = ["ORG:Acme", "ORG:Beta|ORG;TYPE=work:Acme", "ORG:Acme;Sales", "ORG:Delta;Sales"]
  cards = vcards(lines.map(line => "VERSION:3.0|FN:Ann Lee|{line}"))
  sheet = "Name,Organization 1 - Name,Organization 2 - Name\nAnn Lee,Cedar,Acme\n"
  pool_namesakes([("a.vcf", cards), ("b.csv", sheet)], ran => {
    expect ran == success("5 cards into 2 contacts", 0)
    expect run_command("a.vcf b.csv -o out") == success("5 cards into 5 contacts", 0, listed: 3)
    expect listed_rows().all(row => row.ends_with(",a.vcf:1,Acme,same name"))
    expect directory_rows() == [
      "1|Ann Lee|Acme",
      "2|Ann Lee|Beta|Organization (work): Acme",
      "3|Ann Lee|Acme, Sales",
      "4|Ann Lee|Delta, Sales",
      "5|Ann Lee|Cedar|Organization 2 - Name: Acme",
    ]
  })
}

test "an organization that ::: parts is one in common, and one before a comma isn't"
    with scenarios {
  sheet = "Name,Company\nAnn Lee,Acme ::: Beta\nAnn Lee,BETA\nAnn Lee,\"Beta, Sales\"\n"
  pool_namesakes([("a.csv", sheet)], ran => { expect ran == success("3 cards into 2 contacts", 0) })
}

test "Major, Rev. and MBE split nobody, and Obe is a family name after one word" with scenarios {
  cards = vcards([
    "VERSION:3.0|FN:Major John Major|N:Major;John;;Major;|EMAIL:john@x.test",
    "VERSION:3.0|FN:John Major|EMAIL:john@x.test",
    "VERSION:3.0|FN:Lee\\, Rev. Mary|EMAIL:mary@x.test",
    "VERSION:3.0|FN:Mary Lee MBE|EMAIL:mary@x.test",
    "VERSION:3.0|FN:Ann Obe|TEL:020 7946 0001",
    "VERSION:3.0|FN:Ann Ray|TEL:020 7946 0001",
  ])
  pool_files([("a.vcf", cards)], ran => {
    expect ran == success("6 cards into 4 contacts", 0, listed: 1)
  })
}

test "decisions with no Decision column stop a run that has cards" with scenarios {
  (sheet, decided) = ("Name,Phone\nAnn Lee,020 7946 0001\n", "Name,Card\nAnn Lee,a.csv\n")
  pool_files([("a.csv", sheet)], decisions: [("d.csv", decided)], ran => {
    expect_refusal(ran, "d.csv:1: expected a CSV header with a Decision column")
  })
}
