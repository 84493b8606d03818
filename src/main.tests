// These tests run the real main on a simulated machine. Those here are about its command line and
// its files. The others are in main_*.tests, by subject, and use the helpers at the top.
import csv
import server/scenarios {
  CommandResult, check_all_or_nothing, check_concurrent, read_file, run_command, write_file,
}
import ./samples { shown_rows, vcards }

// Runs the tool on these books and files of decisions, each a name and its text, and hands over
// what it printed. By default it's run as a British office would.
pub fn pool_files(
  books: [(Text, Text)],
  decisions: [(Text, Text)] = [],
  options: Str = "",
  country: Str = "gb",
  check: fn(CommandResult),
) {
  scenarios.run(main, autostart: false, () => {
    for (name, text) in copy books + decisions { write_file(name, text) }
    words = books.map(file => file.0) + decisions.map(file => "--decisions {file.0}")
    check(run_command("{words.join(" ")} --country {country} -o out {options}".trim()))
  })
}

pub fn crlf_vcards(bodies: [Text]) -> Text { vcards(bodies).replace("\n", "\r\n") }

pub fn success(pooled: Str, pushed: Int, shared: Int = 0, listed: Int = 0) -> CommandResult {
  CommandResult {
    stdout: "Pooled {pooled}.\nShared numbers and mailboxes: {shared}\n"
      + "Phones, emails and addresses pushed into notes: {pushed}\n"
      + "Likely duplicates to review: {listed}\n",
  }
}

pub fn expect_refusal(ran: CommandResult, message: Str) {
  expect ran == CommandResult { exit_code: 1, stderr: "contact-slots: {message}\n" }
  expect outputs() == (none, none, none)
}

pub fn outputs() -> (Text?, Text?, Text?) {
  (
    read_file("out/directory.csv"),
    read_file("out/loss-report.csv"),
    read_file("out/duplicates.csv"),
  )
}

fn written(file: Str) -> Text { read_file("out/{file}") else panic("it was written") }

pub fn directory_rows() -> List<Text> { shown_rows(written(directory_file)) }
pub fn report_rows() -> List<Text> { shown_rows(written(report_file)) }

// The first seven columns of each row of the list.
pub fn listed_rows() -> List<Text> {
  csv.rows(written(list_file), ',')[1..].map(row => row[..7].join(","))
}

fn with_tool(scene: fn()) {
  scenarios.run(main, autostart: false, () => {
    write_file("a.vcf", vcards([
      "FN:Ann Lee|TEL:202 555 0101|TEL:100|ADR:York",
      "FN:Bo Ek|TEL:100",
    ]))
    write_file("b.vcf", vcards(["FN:Ann Lee|TEL:+1 202 555 0101|ADR:Leeds"]))
    scene()
  })
}

test "it writes its three files, in whichever order the files come" with scenarios {
  with_tool(() => {
    expect run_command("{each("a.vcf b.vcf", "b.vcf a.vcf")} -o out --country us")
      == CommandResult {
        stdout: "Pooled 3 cards into 2 contacts.\nShared numbers and mailboxes: 0\n"
          + "Phones, emails and addresses pushed into notes: 1\nLikely duplicates to review: 1\n",
      }

    (some(directory), some(report), some(list)) = outputs() else panic("all three are written")
    expect directory.lines()[1..]
      == ["1,Ann Lee,,,+12025550101,,100,,,,,,,,Leeds,,Address: York", "2,Bo Ek,,,100,,,,,,,,,,,,"]
    expect report.lines()[1..] == ["1,Ann Lee,Address,,York,in notes,no slot left,a.vcf:1"]
    expect csv.rows(list, ',').map(row => row.join(",")) == [
      "Decision,Name,Card,Other name,Other card,Value,Reason,"
        + "Contact,Organization,Phone 1,Phone 2,Phone 3,Email 1,Email 2,Address,"
        + "Other contact,Other organization,Other phone 1,Other phone 2,Other phone 3,"
        + "Other email 1,Other email 2,Other address",
      ",Bo Ek,a.vcf:7,Ann Lee,b.vcf:1,100,own detail,2,,100,,,,,,1,,'+12025550101,100,,,,Leeds",
    ]
  })
}

test "--shared-at sets how many names make a number shared" with scenarios {
  with_tool(() => {
    expect run_command("a.vcf -o out --shared-at 2").stdout.contains("mailboxes: 1\n")
  })
}

test "a wrong command line or a missing file exits with 2, and writes nothing" with scenarios {
  with_tool(() => {
    wrong = each(
      "-o out",
      "a.vcf",
      "a.vcf -o out --shared-at 1",
      "a.vcf -o out --country xx",
      "a.vcf -o out --join-namesakes=yes",
      "a.vcf gone -o out",
      "a.vcf --decisions gone -o out",
    )
    expect run_command(wrong).exit_code == 2
    expect outputs() == (none, none, none)
  })
}

test "a damaged export exits with 1, and leaves the last run's output" with scenarios {
  with_tool(() => {
    expect run_command("a.vcf -o out").exit_code == 0
    before = outputs()
    write_file("cut.vcf", "\nBEGIN:VCARD\nFN:Cy")
    expect run_command("b.vcf cut.vcf -o out") == CommandResult {
      exit_code: 1,
      stderr: "contact-slots: cut.vcf:2: this card has no END:VCARD\n",
    }

    expect outputs() == before
  })
}

test "an input is never overwritten" with scenarios {
  with_tool(() => {
    file = "out/{each(directory_file, report_file, list_file)}"
    write_file(file, vcards(["FN:Cy"]))
    expect run_command("{each("", "a.vcf --decisions ")}./{file} -o out") == CommandResult {
      exit_code: 2,
      stderr: "contact-slots: ./{file} is an input, and would be overwritten\n",
    }

    expect read_file(file) == vcards(["FN:Cy"])
  })
}

test "if the directory can't be saved, it exits with 3 and saves nothing else" with scenarios {
  with_tool(() => {
    write_file("out/directory.csv/in-the-way", "")
    expect run_command("a.vcf -o out").exit_code == 3
    expect read_file("out/loss-report.csv") is none and read_file("out/duplicates.csv") is none
  })
}

test "two runs at once leave one run's three files" with scenarios {
  with_tool(() => check_concurrent("a.vcf -o out", "a.vcf b.vcf -o out --country us"))
}

test "whatever fails, each file is the old one or the new one" with scenarios {
  set_time_limit(120s)
  with_tool(() => {
    expect run_command("a.vcf -o out").exit_code == 0
    files: List<Text> = ["out/{directory_file}", "out/{report_file}", "out/{list_file}"]
    watched = files[each(0..3)]
    others = files.filter(file => file != watched)
    check_all_or_nothing("a.vcf b.vcf -o out --country us", ignored_files: others)
  })
}

fn pool_namesakes(books: [(Text, Text)], decisions: [(Text, Text)] = [], check: fn(CommandResult)) {
  pool_files(books, decisions, options: "--join-namesakes", check)
}

test "--join-namesakes joins equal full names with something in common, and no others"
    with scenarios {
  ours = vcards([
    "VERSION:3.0|FN:Ann Lee|ORG:Acme|TEL;TYPE=CELL:07700 900001",
    "VERSION:3.0|FN:Zoë Park|ADR:;;1 High Street;Leeds;;;|TEL;TYPE=CELL:07700 900002",
    "VERSION:3.0|FN:Dave|ORG:Acme|TEL;TYPE=CELL:07700 900003",
    "VERSION:3.0|FN:Robert Ray|ORG:Birch|TEL;TYPE=CELL:07700 900004",
    "VERSION:3.0|FN:John Smith|ORG:Acme|TEL;TYPE=CELL:07700 900005",
  ])
  theirs = vcards([
    "VERSION:3.0|FN:ANN LEE|ORG:ACME|EMAIL:ann@x.test",
    "VERSION:3.0|FN:Zoe Park|ADR:;;1 High St;Leeds;;;|EMAIL:zoe@x.test",
    "VERSION:3.0|FN:Dave|ORG:Acme|EMAIL:dave@x.test",
    "VERSION:3.0|FN:Bob Ray|ORG:Birch|EMAIL:bob@y.test",
    "VERSION:3.0|FN:John Smith|ORG:Birch|EMAIL:john@y.test",
  ])
  pool_files([("a.vcf", ours), ("b.vcf", theirs)], ran => {
    expect ran == success("10 cards into 10 contacts", 0, listed: 4)
    expect run_command("--join-namesakes b.vcf a.vcf --country gb -o out")
      == success("10 cards into 8 contacts", 0, listed: 2)
    expect directory_rows()[0] == "1|ANN LEE|ACME|+447700900001|mobile|ann@x.test"
    expect listed_rows() == [
      ",Dave,a.vcf:13,Dave,b.vcf:13,Acme,same name",
      ",Robert Ray,a.vcf:19,Bob Ray,b.vcf:19,Birch,similar name",
    ]
  })
}

test "namesakes join in a chain, and bring along the cards joined to them" with scenarios {
  cards = vcards([
    "VERSION:3.0|FN:Ann Lee|ORG:Acme|TEL;TYPE=CELL:07700 900001",
    "VERSION:3.0|FN:Ann Lee|ORG:Acme|ADR:;;1 High St;Leeds;;;|TEL;TYPE=CELL:07700 900002",
    "VERSION:3.0|FN:A. Lee|EMAIL:ann@x.test|TEL;TYPE=CELL:07700 900003",
  ])
  sheet = "Name,Phone 1 - Value,E-mail 1 - Value,Address 1 - Formatted\n"
    + "Ann Lee,0113 496 0001,ann@x.test,\"1 High St, Leeds\"\n"
  pool_namesakes([("a.vcf", cards), ("b.csv", sheet)], ran => {
    expect ran == success("4 cards into 1 contact", 1)
  })
}

test "blank names, reversed names and a name alone aren't joined as namesakes" with scenarios {
  cards = vcards([
    "VERSION:3.0|ORG:Acme|TEL;TYPE=CELL:07700 900001",
    "VERSION:3.0|ORG:Acme|TEL;TYPE=CELL:07700 900002",
    "VERSION:3.0|FN:Ann Lee|ORG:Birch|TEL;TYPE=CELL:07700 900003",
    "VERSION:3.0|FN:Lee\\, Ann|ORG:Birch|TEL;TYPE=CELL:07700 900004",
    "VERSION:3.0|FN:Wei Wang|TEL;TYPE=CELL:07700 900005",
    "VERSION:3.0|FN:Wei Wang|TEL;TYPE=CELL:07700 900006",
  ])
  pool_namesakes([("a.vcf", cards)], ran => {
    expect ran == success("6 cards into 6 contacts", 0, listed: 2)
  })
}

const pair_header = "Decision,Name,Card,Other name,Other card\n"

test "a namesake that fits two different people joins just one" with scenarios {
  cards =
    vcards([1, 2, 3].map(n => "VERSION:3.0|FN:John Smith|ORG:Acme|TEL;TYPE=CELL:07700 90000{n}"))
  decided = "{pair_header}different,John Smith,a.vcf:1,John Smith,a.vcf:7\n"
  pool_namesakes([("a.vcf", cards)], decisions: [("d.csv", decided)], ran => {
    expect ran == success("3 cards into 2 contacts", 0)
    expect directory_rows() == [
      "1|John Smith|Acme|+447700900001|mobile|+447700900003|mobile",
      "2|John Smith|Acme|+447700900002|mobile",
    ]
  })
}

test "a namesake never takes a card from the person that it's joined to" with scenarios {
  (john, cell) = ("VERSION:3.0|FN:John Smith|ORG:Acme", "TEL;TYPE=CELL:07700 90000")
  cards = vcards(["{john}|{cell}1", "{john}|{cell}2|{cell}3", "{john}|{cell}3|{cell}4|{cell}5"])
  decided = "{pair_header}different,John Smith,a.vcf:1,John Smith,a.vcf:14\n"
  pool_namesakes([("a.vcf", cards)], decisions: [("d.csv", decided)], ran => {
    expect ran == success("3 cards into 2 contacts", 1)
    expect directory_rows()[0] == "1|John Smith|Acme|+447700900001|mobile"
  })
}

test "each card of a same is joined by its own namesakes" with scenarios {
  ours = vcards([
    "VERSION:3.0|FN:Sue Park|ORG:Acme|TEL;TYPE=CELL:07700 900001",
    "VERSION:3.0|FN:Sue Hart|ORG:Birch|TEL;TYPE=CELL:07700 900002",
  ])
  theirs = vcards([
    "VERSION:3.0|FN:Sue Park|ORG:Acme|EMAIL:sue@x.test",
    "VERSION:3.0|FN:Sue Hart|ORG:Birch|EMAIL:sue@y.test",
  ])
  decided = "{pair_header}same,Sue Park,a.vcf,Sue Hart,a.vcf\n"
  pool_namesakes([("a.vcf", ours), ("b.vcf", theirs)], decisions: [("d.csv", decided)], ran => {
    expect ran == success("4 cards into 1 contact", 0)
  })
}

test "namesakes with only a switchboard or a team mailbox in common stay apart, and are listed"
    with scenarios {
  (line, others, shared) = each(
    ("TEL:100", "TEL:100", 1),
    ("TEL;CELL:100", "TEL:100", 1),
    ("EMAIL:sales@x", "EMAIL:sales@x", 1),
    ("EMAIL:decided@x", "", 1),
    ("TEL;MAIN:100", "", 0),
  )
  cards = vcards(["FN:Ann Lee|{line}", "FN:Ann Lee|{line}", "FN:Bo|{others}", "FN:Cy|{others}"])
  pool_namesakes(
    [("a.vcf", cards)],
    decisions: [("d.csv", "Decision,Value\nshared,decided@x")],
    ran => {
      expect ran == success("4 cards into 4 contacts", 0, shared, listed: 1)
    },
  )
}

test "namesakes never put different names in one contact" with scenarios {
  cards = vcards([
    "FN:John Smith|TEL:1",
    "FN:J. Smith|ORG:Acme|TEL:1",
    "FN:J. Smith|ORG:Acme|TEL:2",
    "FN:Jane Smith|TEL:2",
    "FN:J. Smith|N:Smith;Jane|ORG:Acme|TEL:3",
  ])
  pool_namesakes([("a.vcf", cards)], _ => {
    expect directory_rows() == [
      "1|Jane Smith|Acme|2|3|Name: J. Smith\nName: Jane Smith",
      "2|John Smith|Acme|1|Name: J. Smith",
    ]
  })
}

test "an address with no digit joins no namesakes, but still lists them" with scenarios {
  sheet = """
    First Name,Last Name,Company,Mobile Phone,Business Street,Business City,Business Country/Region
    John,Smith,Acme,07700 900001,,,United States of America
    John,Smith,Beta,07700 900002,,,United States of America
    Ann,Lee,Acme,07700 900003,,London,United Kingdom
    Ann,Lee,Beta,07700 900004,,London,United Kingdom
    Tom,Ray,Acme,07700 900005,1 High St,Leeds,
    Tom,Ray,Beta,07700 900006,1 High St,Leeds,
    """
  pool_namesakes([("a.csv", sheet)], ran => {
    expect ran == success("6 cards into 5 contacts", 0, listed: 2)
    expect listed_rows() == [
      ",Ann Lee,a.csv:5,Ann Lee,a.csv:4,London, United Kingdom,same name",
      ",John Smith,a.csv:3,John Smith,a.csv:2,United States of America,same name",
    ]
  })
}

test "namesakes who are decided to be John and Jane stay apart" with scenarios {
  ours = "Name,Company,Email\nJ. Smith,Acme,\nJohn Smith,,john@x.test\n"
  theirs = "Name,Company,Email\nJ. Smith,Acme,\nJane Smith,,jane@x.test\n"
  decided =
    "{pair_header}same,J. Smith,a.csv,John Smith,a.csv\nsame,J. Smith,b.csv,Jane Smith,b.csv\n"
  pool_namesakes([("a.csv", ours), ("b.csv", theirs)], decisions: [("d.csv", decided)], ran => {
    expect ran == success("4 cards into 2 contacts", 0)
    expect directory_rows() == [
      "1|Jane Smith|Acme|jane@x.test|Name: J. Smith",
      "2|John Smith|Acme|john@x.test|Name: J. Smith",
    ]
  })
}

test "namesakes whose other names differ are joined once a third has both" with scenarios {
  (hart, park, lee) = ("FN:Sue Hart|ORG:Acme", "FN:Sue Park", "FN:Sue Lee")
  books: List<(Text, Text)> = [("a.vcf", vcards([hart, park])), ("b.vcf", vcards([hart, lee]))]
  decided = "{pair_header}same,Sue Hart,a.vcf,Sue Park,a.vcf\nsame,Sue Hart,b.vcf,Sue Lee,b.vcf\n"
  pool_namesakes(books, decisions: [("d.csv", decided)], ran => {
    expect ran == success("4 cards into 2 contacts", 0, listed: 1)

    write_file("c.vcf", vcards([park, lee, hart]))
    write_file("e.csv", decided.replace("a.vcf", "c.vcf").replace("b.vcf", "c.vcf"))
    expect run_command(
      "a.vcf b.vcf c.vcf --decisions d.csv --decisions e.csv --join-namesakes -o out"
    ) == success("7 cards into 1 contact", 0)
  })
}

test "a second organization, or a firm with a department, is one in common" with scenarios {
  lines = ["ORG:Acme", "ORG:Beta|ORG;TYPE=work:Acme", "ORG:Acme;Sales", "ORG:Delta;Sales"]
  cards = vcards(lines.map(line => "VERSION:3.0|FN:Ann Lee|{line}"))
  sheet = "Name,Organization 1 - Name,Organization 2 - Name\nAnn Lee,Cedar,Acme\n"
  pool_namesakes([("a.vcf", cards), ("b.csv", sheet)], ran => {
    expect ran == success("5 cards into 2 contacts", 0)
    expect run_command("a.vcf b.csv -o out") == success("5 cards into 5 contacts", 0, listed: 3)
    expect listed_rows().all(row => row.ends_with(",a.vcf:1,Acme,same name"))
    expect directory_rows() == [
      "1|Ann Lee|Acme",
      "2|Ann Lee|Beta|Organization (work): Acme",
      "3|Ann Lee|Acme, Sales",
      "4|Ann Lee|Delta, Sales",
      "5|Ann Lee|Cedar|Organization 2 - Name: Acme",
    ]
  })
}

test "an organization that ::: parts is one in common, and one before a comma isn't"
    with scenarios {
  sheet = "Name,Company\nAnn Lee,Acme ::: Beta\nAnn Lee,BETA\nAnn Lee,\"Beta, Sales\"\n"
  pool_namesakes([("a.csv", sheet)], ran => { expect ran == success("3 cards into 2 contacts", 0) })
}
