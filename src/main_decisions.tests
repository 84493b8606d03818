// Tests of the whole command: the list of duplicates, and what's decided about it.
import server/scenarios { CommandResult, run_command, write_file }
import ./main { directory_rows, expect_refusal, listed_rows, outputs, pool_files, success }
import ./samples { vcards }

fn three_anns() -> List<(Text, Text)> {
  [
    (
      "a.vcf",
      vcards([
        "VERSION:3.0|FN:Ann Lee|TEL;TYPE=CELL:07700 900001|EMAIL:ann@x.test",
        "VERSION:3.0|FN:John Smith|TEL;TYPE=MAIN:020 7946 0000",
        "VERSION:3.0|ORG:Acme|TEL:0113 496 0001",
        "VERSION:3.0|FN:Mary Ray|TEL;TYPE=WORK:020 7946 0000",
      ]),
    ),
    (
      "b.vcf",
      vcards([
        "VERSION:3.0|FN:Anne Lee|TEL;TYPE=CELL:07700 900001|EMAIL:anne@y.test",
        "VERSION:3.0|FN:Ann Lee-Jones|TEL;TYPE=CELL:+44 7700 900001|EMAIL:alj@z.test",
        "VERSION:3.0|FN:John Smith|TEL;TYPE=WORK:020 7946 0000",
        "VERSION:3.0|ORG:Acme|TEL:0113 496 0002",
      ]),
    ),
  ]
}

test "likely duplicates are listed, each against the first of its kind" with scenarios {
  pool_files(three_anns(), ran => {
    expect ran == success("8 cards into 8 contacts", 0, shared: 1, listed: 4)
    expect listed_rows() == [
      ",Ann Lee-Jones,b.vcf:7,Ann Lee,a.vcf:1,'+447700900001,own detail",
      ",Anne Lee,b.vcf:1,Ann Lee,a.vcf:1,'+447700900001,own detail",
      ",John Smith,b.vcf:13,John Smith,a.vcf:7,'+442079460000,same name",
      ",,b.vcf:18,,a.vcf:12,Acme,same name",
    ]
  })
}

test "the list is filled in and obeyed, but not from where it would be overwritten" with scenarios {
  pool_files(three_anns(), _ => {
    write_file(
      "d.csv",
      """
        Decision,Name,Card,Other name,Other card,Value,Reason
        same,Anne Lee,b.vcf:1,Ann Lee,a.vcf:1,'+447700900001,own detail
        Same,Ann Lee-Jones,b.vcf:7,Ann Lee,a.vcf:1,'+447700900001,own detail
        ,John Smith,b.vcf:13,John Smith,a.vcf:7,'+442079460000,same name
        different,,b.vcf:18,,a.vcf:12,Acme,same name
        """,
    )
    expect run_command("b.vcf a.vcf --decisions d.csv --country gb -o out")
      == success("8 cards into 6 contacts", 1, listed: 1)
    expect directory_rows()[0].starts_with("1|Ann Lee-Jones|+447700900001|mobile|")
    expect listed_rows() == [",John Smith,b.vcf:13,John Smith,a.vcf:7,'+442079460000,same name"]

    before = outputs()
    expect run_command("a.vcf b.vcf --decisions out/duplicates.csv --country gb -o out")
      == CommandResult {
        exit_code: 2,
        stderr: "contact-slots: out/duplicates.csv is an input, and would be overwritten\n",
      }

    expect outputs() == before
  })
}

test "decisions may come from several files, with or without lines" with scenarios {
  sheet = "Name,Mobile Phone,E-mail Address\nCy Dunn,07700 900003,\nSue Park,07700 900004,\n"
    + "Sue Hart,,sue@x.test\n"
  cards = vcards([
    "VERSION:3.0|FN:Sue Hart|EMAIL:sue@x.test|TEL;TYPE=HOME:0113 496 0004",
    "VERSION:3.0|FN:Mum|TEL;TYPE=WORK:020 7946 0004|TEL;TYPE=PAGER:07700 900009",
  ])
  saved = "\u{feff}Decision;Name;Card;Other name;Other card\r\n"
    + "SAME;Sue Park;a.csv:2;Sue Hart;a.csv:3\r\n"
  typed = "Decision,Name,Card,Other name,Other card,Value\nsame,Mum,b.vcf,Sue Park,a.csv,\n"
  pool_files(
    [("a.csv", sheet), ("b.vcf", cards)],
    decisions: [("d.csv", saved), ("e.csv", typed)],
    ran => { expect ran == success("5 cards into 2 contacts", 1) },
  )
}

test "a decision may name any copy of a book" with scenarios {
  cards = vcards(["FN:Ann", "FN:Bo"])
  decided = "Decision,Name,Card,Other name,Other card\nsame,Ann,z.vcf:1,Bo,a.vcf:4\n"
  pool_files(
    [("z.vcf", cards), ("m.vcf", ""), ("a.vcf", cards)],
    decisions: [("d.csv", decided)],
    ran => { expect ran == success("2 cards into 1 contact", 0) },
  )
}

test "a number that's decided shared joins nobody" with scenarios {
  cards = vcards([
    "VERSION:3.0|FN:John Smith|TEL;TYPE=WORK:020 7946 0000|TEL;TYPE=CELL:07700 900001",
    "VERSION:3.0|FN:John|TEL;TYPE=WORK:020 7946 0000|TEL;TYPE=CELL:07700 900002",
  ])
  decided = "Value,Decision\n+44 (0)20 7946 0000,shared\nnobody@x.test,shared\n"
  pool_files([("a.vcf", cards)], decisions: [("d.csv", decided)], ran => {
    expect ran == success("2 cards into 2 contacts", 0, shared: 1, listed: 1)
  })
}

test "different cards aren't joined through another" with scenarios {
  cards = vcards([
    "VERSION:3.0|FN:John Smith|TEL;TYPE=CELL:07700 900001|EMAIL:john@x.test",
    "VERSION:3.0|FN:John Smith|TEL;TYPE=HOME:0113 496 0001|EMAIL:john@x.test",
    "VERSION:3.0|FN:John Smith|TEL;TYPE=HOME:0113 496 0001|TEL;TYPE=CELL:07700 900002",
  ])
  decided = "Decision,Name,Card,Other name,Other card,Value\n"
    + "different,John Smith,a.vcf:1,John Smith,a.vcf:13,\n"
  pool_files([("a.vcf", cards)], decisions: [("d.csv", decided)], ran => {
    expect ran == success("3 cards into 2 contacts", 0)
    expect directory_rows() == [
      "1|John Smith|+447700900001|mobile|+441134960001|home|john@x.test",
      "2|John Smith|+447700900002|mobile|+441134960001|home",
    ]
  })
}

test "a decisions file that can't be obeyed exits with 1, and writes nothing" with scenarios {
  (decided, message) = each(
    ("Name\nAnn\n", "1: expected a CSV header with a Decision column"),
    ("Decision\n\nyes\n", "3: expected same, different or shared, and not \"yes\""),
  )
  pool_files(
    [("a.vcf", "")],
    decisions: [("d.csv", decided)],
    ran => expect_refusal(ran, "d.csv:{message}"),
  )
}

test "decisions with no Decision column stop a run that has cards" with scenarios {
  (sheet, decided) = ("Name,Phone\nAnn Lee,020 7946 0001\n", "Name,Card\nAnn Lee,a.csv\n")
  pool_files([("a.csv", sheet)], decisions: [("d.csv", decided)], ran => {
    expect_refusal(ran, "d.csv:1: expected a CSV header with a Decision column")
  })
}

test "a card that can't be singled out exits with 1" with scenarios {
  cards = vcards([
    "VERSION:3.0|FN:John Smith|TEL:07700 900001",
    "VERSION:3.0|FN:Ann Lee|TEL:07700 900002",
    "VERSION:3.0|FN:John Smith|TEL:07700 900003",
  ])
  decided = "Decision,Name,Card,Other name,Other card,Value\n"
    + "same,John Smith,a.vcf:6,John Smith,a.vcf:11,\n"
  pool_files([("a.vcf", cards)], decisions: [("d.csv", decided)], ran => {
    expect_refusal(
      ran,
      "d.csv:2: can't find \"John Smith\" in \"a.vcf:6\": "
        + "that book has several cards with that name, so give the line where one starts",
    )
  })
}

test "a different whose cards are linked by same exits with 1" with scenarios {
  cards = vcards([
    "VERSION:3.0|FN:Ann Lee|TEL:07700 900001",
    "VERSION:3.0|FN:Ann Ray|TEL:07700 900002",
    "VERSION:3.0|FN:Ann Dunn|TEL:07700 900003",
  ])
  decided = """
    Decision,Name,Card,Other name,Other card,Value
    same,Ann Lee,a.vcf:1,Ann Ray,a.vcf:6,
    different,Ann Dunn,a.vcf:11,Ann Lee,a.vcf:1,
    same,Ann Ray,a.vcf:6,Ann Dunn,a.vcf:11,
    """
  pool_files([("a.vcf", cards)], decisions: [("d.csv", decided)], ran => {
    expect_refusal(
      ran,
      "d.csv:3: these cards can't be different, since \"same\" decisions link them",
    )
  })
}
