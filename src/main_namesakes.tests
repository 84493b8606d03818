// Tests of the whole command: --join-namesakes.
import server/scenarios { CommandResult, run_command, write_file }
import ./main { directory_rows, listed_rows, pool_files, success }
import ./samples { vcards }

fn pool_namesakes(books: [(Text, Text)], decisions: [(Text, Text)] = [], check: fn(CommandResult)) {
  pool_files(books, decisions, options: "--join-namesakes", check)
}

test "--join-namesakes joins equal full names with something in common, and no others"
    with scenarios {
  ours = vcards([
    "VERSION:3.0|FN:Ann Lee|ORG:Acme|TEL;TYPE=CELL:07700 900001",
    "VERSION:3.0|FN:Zoë Park|ADR:;;1 High Street;Leeds;;;|TEL;TYPE=CELL:07700 900002",
    "VERSION:3.0|FN:Dave|ORG:Acme|TEL;TYPE=CELL:07700 900003",
    "VERSION:3.0|FN:Robert Ray|ORG:Birch|TEL;TYPE=CELL:07700 900004",
    "VERSION:3.0|FN:John Smith|ORG:Acme|TEL;TYPE=CELL:07700 900005",
  ])
  theirs = vcards([
    "VERSION:3.0|FN:ANN LEE|ORG:ACME|EMAIL:ann@x.test",
    "VERSION:3.0|FN:Zoe Park|ADR:;;1 High St;Leeds;;;|EMAIL:zoe@x.test",
    "VERSION:3.0|FN:Dave|ORG:Acme|EMAIL:dave@x.test",
    "VERSION:3.0|FN:Bob Ray|ORG:Birch|EMAIL:bob@y.test",
    "VERSION:3.0|FN:John Smith|ORG:Birch|EMAIL:john@y.test",
  ])
  pool_files([("a.vcf", ours), ("b.vcf", theirs)], ran => {
    expect ran == success("10 cards into 10 contacts", 0, listed: 4)
    expect run_command("--join-namesakes b.vcf a.vcf --country gb -o out")
      == success("10 cards into 8 contacts", 0, listed: 2)
    expect directory_rows()[0] == "1|ANN LEE|ACME|+447700900001|mobile|ann@x.test"
    expect listed_rows() == [
      ",Dave,a.vcf:13,Dave,b.vcf:13,Acme,same name",
      ",Robert Ray,a.vcf:19,Bob Ray,b.vcf:19,Birch,similar name",
    ]
  })
}

test "namesakes join in a chain, and bring along the cards joined to them" with scenarios {
  cards = vcards([
    "VERSION:3.0|FN:Ann Lee|ORG:Acme|TEL;TYPE=CELL:07700 900001",
    "VERSION:3.0|FN:Ann Lee|ORG:Acme|ADR:;;1 High St;Leeds;;;|TEL;TYPE=CELL:07700 900002",
    "VERSION:3.0|FN:A. Lee|EMAIL:ann@x.test|TEL;TYPE=CELL:07700 900003",
  ])
  sheet = "Name,Phone 1 - Value,E-mail 1 - Value,Address 1 - Formatted\n"
    + "Ann Lee,0113 496 0001,ann@x.test,\"1 High St, Leeds\"\n"
  pool_namesakes([("a.vcf", cards), ("b.csv", sheet)], ran => {
    expect ran == success("4 cards into 1 contact", 1)
  })
}

test "blank names, reversed names and a name alone aren't joined as namesakes" with scenarios {
  cards = vcards([
    "VERSION:3.0|ORG:Acme|TEL;TYPE=CELL:07700 900001",
    "VERSION:3.0|ORG:Acme|TEL;TYPE=CELL:07700 900002",
    "VERSION:3.0|FN:Ann Lee|ORG:Birch|TEL;TYPE=CELL:07700 900003",
    "VERSION:3.0|FN:Lee\\, Ann|ORG:Birch|TEL;TYPE=CELL:07700 900004",
    "VERSION:3.0|FN:Wei Wang|TEL;TYPE=CELL:07700 900005",
    "VERSION:3.0|FN:Wei Wang|TEL;TYPE=CELL:07700 900006",
  ])
  pool_namesakes([("a.vcf", cards)], ran => {
    expect ran == success("6 cards into 6 contacts", 0, listed: 2)
  })
}

test "namesakes with only a switchboard or a team mailbox in common stay apart, and are listed"
    with scenarios {
  (line, others, shared) = each(
    ("TEL:100", "TEL:100", 1),
    ("TEL;CELL:100", "TEL:100", 1),
    ("EMAIL:sales@x", "EMAIL:sales@x", 1),
    ("EMAIL:decided@x", "", 1),
    ("TEL;MAIN:100", "", 0),
  )
  cards = vcards(["FN:Ann Lee|{line}", "FN:Ann Lee|{line}", "FN:Bo|{others}", "FN:Cy|{others}"])
  pool_namesakes(
    [("a.vcf", cards)],
    decisions: [("d.csv", "Decision,Value\nshared,decided@x")],
    ran => {
      expect ran == success("4 cards into 4 contacts", 0, shared, listed: 1)
    },
  )
}

test "an address with no digit joins no namesakes, but still lists them" with scenarios {
  sheet = """
    First Name,Last Name,Company,Mobile Phone,Business Street,Business City,Business Country/Region
    John,Smith,Acme,07700 900001,,,United States of America
    John,Smith,Beta,07700 900002,,,United States of America
    Ann,Lee,Acme,07700 900003,,London,United Kingdom
    Ann,Lee,Beta,07700 900004,,London,United Kingdom
    Tom,Ray,Acme,07700 900005,1 High St,Leeds,
    Tom,Ray,Beta,07700 900006,1 High St,Leeds,
    """
  pool_namesakes([("a.csv", sheet)], ran => {
    expect ran == success("6 cards into 5 contacts", 0, listed: 2)
    expect listed_rows() == [
      ",Ann Lee,a.csv:5,Ann Lee,a.csv:4,London, United Kingdom,same name",
      ",John Smith,a.csv:3,John Smith,a.csv:2,United States of America,same name",
    ]
  })
}

test "a second organization, or a firm with a department, is one in common" with scenarios {
  lines = ["ORG:Acme", "ORG:Beta|ORG;TYPE=work:Acme", "ORG:Acme;Sales", "ORG:Delta;Sales"]
  cards = vcards(lines.map(line => "VERSION:3.0|FN:Ann Lee|{line}"))
  sheet = "Name,Organization 1 - Name,Organization 2 - Name\nAnn Lee,Cedar,Acme\n"
  pool_namesakes([("a.vcf", cards), ("b.csv", sheet)], ran => {
    expect ran == success("5 cards into 2 contacts", 0)
    expect run_command("a.vcf b.csv -o out") == success("5 cards into 5 contacts", 0, listed: 3)
    expect listed_rows().all(row => row.ends_with(",a.vcf:1,Acme,same name"))
    expect directory_rows() == [
      "1|Ann Lee|Acme",
      "2|Ann Lee|Beta|Organization (work): Acme",
      "3|Ann Lee|Acme, Sales",
      "4|Ann Lee|Delta, Sales",
      "5|Ann Lee|Cedar|Organization 2 - Name: Acme",
    ]
  })
}

test "an organization that ::: parts is one in common, and one before a comma isn't"
    with scenarios {
  sheet = "Name,Company\nAnn Lee,Acme ::: Beta\nAnn Lee,BETA\nAnn Lee,\"Beta, Sales\"\n"
  pool_namesakes([("a.csv", sheet)], ran => { expect ran == success("3 cards into 2 contacts", 0) })
}

test "namesakes never put different names in one contact" with scenarios {
  cards = vcards([
    "FN:John Smith|TEL:1",
    "FN:J. Smith|ORG:Acme|TEL:1",
    "FN:J. Smith|ORG:Acme|TEL:2",
    "FN:Jane Smith|TEL:2",
    "FN:J. Smith|N:Smith;Jane|ORG:Acme|TEL:3",
  ])
  pool_namesakes([("a.vcf", cards)], _ => {
    expect directory_rows() == [
      "1|Jane Smith|Acme|2|3|Name: J. Smith\nName: Jane Smith",
      "2|John Smith|Acme|1|Name: J. Smith",
    ]
  })
}

const pair_header = "Decision,Name,Card,Other name,Other card\n"

test "a namesake that fits two different people joins just one" with scenarios {
  cards =
    vcards([1, 2, 3].map(n => "VERSION:3.0|FN:John Smith|ORG:Acme|TEL;TYPE=CELL:07700 90000{n}"))
  decided = "{pair_header}different,John Smith,a.vcf:1,John Smith,a.vcf:7\n"
  pool_namesakes([("a.vcf", cards)], decisions: [("d.csv", decided)], ran => {
    expect ran == success("3 cards into 2 contacts", 0)
    expect directory_rows() == [
      "1|John Smith|Acme|+447700900001|mobile|+447700900003|mobile",
      "2|John Smith|Acme|+447700900002|mobile",
    ]
  })
}

test "a namesake never takes a card from the person that it's joined to" with scenarios {
  (john, cell) = ("VERSION:3.0|FN:John Smith|ORG:Acme", "TEL;TYPE=CELL:07700 90000")
  cards = vcards(["{john}|{cell}1", "{john}|{cell}2|{cell}3", "{john}|{cell}3|{cell}4|{cell}5"])
  decided = "{pair_header}different,John Smith,a.vcf:1,John Smith,a.vcf:14\n"
  pool_namesakes([("a.vcf", cards)], decisions: [("d.csv", decided)], ran => {
    expect ran == success("3 cards into 2 contacts", 1)
    expect directory_rows()[0] == "1|John Smith|Acme|+447700900001|mobile"
  })
}

test "each card of a same is joined by its own namesakes" with scenarios {
  ours = vcards([
    "VERSION:3.0|FN:Sue Park|ORG:Acme|TEL;TYPE=CELL:07700 900001",
    "VERSION:3.0|FN:Sue Hart|ORG:Birch|TEL;TYPE=CELL:07700 900002",
  ])
  theirs = vcards([
    "VERSION:3.0|FN:Sue Park|ORG:Acme|EMAIL:sue@x.test",
    "VERSION:3.0|FN:Sue Hart|ORG:Birch|EMAIL:sue@y.test",
  ])
  decided = "{pair_header}same,Sue Park,a.vcf,Sue Hart,a.vcf\n"
  pool_namesakes([("a.vcf", ours), ("b.vcf", theirs)], decisions: [("d.csv", decided)], ran => {
    expect ran == success("4 cards into 1 contact", 0)
  })
}

test "namesakes who are decided to be John and Jane stay apart" with scenarios {
  ours = "Name,Company,Email\nJ. Smith,Acme,\nJohn Smith,,john@x.test\n"
  theirs = "Name,Company,Email\nJ. Smith,Acme,\nJane Smith,,jane@x.test\n"
  decided =
    "{pair_header}same,J. Smith,a.csv,John Smith,a.csv\nsame,J. Smith,b.csv,Jane Smith,b.csv\n"
  pool_namesakes([("a.csv", ours), ("b.csv", theirs)], decisions: [("d.csv", decided)], ran => {
    expect ran == success("4 cards into 2 contacts", 0)
    expect directory_rows() == [
      "1|Jane Smith|Acme|jane@x.test|Name: J. Smith",
      "2|John Smith|Acme|john@x.test|Name: J. Smith",
    ]
  })
}

test "namesakes whose other names differ are joined once a third has both" with scenarios {
  (hart, park, lee) = ("FN:Sue Hart|ORG:Acme", "FN:Sue Park", "FN:Sue Lee")
  books: List<(Text, Text)> = [("a.vcf", vcards([hart, park])), ("b.vcf", vcards([hart, lee]))]
  decided = "{pair_header}same,Sue Hart,a.vcf,Sue Park,a.vcf\nsame,Sue Hart,b.vcf,Sue Lee,b.vcf\n"
  pool_namesakes(books, decisions: [("d.csv", decided)], ran => {
    expect ran == success("4 cards into 2 contacts", 0, listed: 1)

    write_file("c.vcf", vcards([park, lee, hart]))
    write_file("e.csv", decided.replace("a.vcf", "c.vcf").replace("b.vcf", "c.vcf"))
    expect run_command(
      "a.vcf b.vcf c.vcf --decisions d.csv --decisions e.csv --join-namesakes -o out"
    ) == success("7 cards into 1 contact", 0)
  })
}
