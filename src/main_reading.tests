// Tests of the whole command: how it reads address books.
import server/scenarios { CommandResult, run_command }
import ./main {
  crlf_vcards, directory_rows, expect_refusal, outputs, pool_files, report_rows, success,
}
import ./samples { vcards }

test "a copy of a book counts once, under the name that sorts first" with scenarios {
  cards = crlf_vcards([
    "VERSION:3.0|FN:Ann Lee|ADR:;;1 High St;Leeds;;;",
    "VERSION:3.0|FN:Bob Ray|TEL:07700 900001",
  ])
  pool_files([("copy.vcf", cards), ("a.vcf", cards)], _ => {
    expect run_command("copy.vcf a.vcf ./a.vcf -o out") == success("2 cards into 2 contacts", 0)
  })

  noted = crlf_vcards(["FN:Ann Lee|BDAY:May"])
  pool_files([("a.vcf", noted), ("Z.vcf", noted), ("é.vcf", noted)], _ => {
    expect report_rows() == ["1|Ann Lee|Birthday|May|in notes|no column for it|Z.vcf:1"]
  })
}

test "a book that's cut short after a whole card exits with 1, and writes nothing" with scenarios {
  cut = vcards(["VERSION:3.0|FN:Ann Lee"]) + "BEGIN:VCARD\nVERSION:3.0\nFN:Bob Ray\nTEL:020 79"
  pool_files([("a.vcf", cut)], ran => expect_refusal(ran, "a.vcf:5: this card has no END:VCARD"))
}

test "a fold keeps its space in vCard 2.1, and not in 3.0" with scenarios {
  older = crlf_vcards([
    "VERSION:2.1|FN:Ann| Lee|TEL;CELL:07700 900001|ADR;WORK:;;1 High| Street;Leeds;;LS1 1AA;",
  ])
  newer = crlf_vcards([
    "VERSION:3.0|FN:Ann Lee|TEL;TYPE=CELL:07700 900001|ADR;TYPE=WORK:;;1 High Str| eet;Leeds;;LS1 1AA;",
  ])
  pool_files([("old.vcf", older), ("new.vcf", newer)], ran => {
    expect ran == success("2 cards into 1 contact", 0)
    expect directory_rows() == ["1|Ann Lee|+447700900001|mobile|1 High Street, Leeds, LS1 1AA|work"]
  })
}

test "a row that repeats the header is skipped" with scenarios {
  header = "First Name,Last Name,Mobile Phone\n"
  sheet = "\u{feff}{header}Ann,Lee,07700 900001\n\u{feff}{header}Bob,Ray,07700 900002\n"
    + "{header}Cy,Dunn,07700 900003\n"
  pool_files([("a.csv", sheet)], ran => { expect ran == success("3 cards into 3 contacts", 0) })
}

test "a different header further down exits with 1, and writes nothing" with scenarios {
  sheet = "First Name,Last Name,Mobile Phone,E-mail Address\nAnn,Lee,07700 900001,ann@x.test\n"
    + "Last Name,First Name,Business Fax,Business Phone\nRay,Bob,020 7946 0002,020 7946 0003\n"
  pool_files([("a.csv", sheet)], ran => {
    expect ran == CommandResult {
      exit_code: 1,
      stderr: "contact-slots: a.csv:3: this row is a header, and isn't the same as the first\n",
    }

    expect outputs() == (none, none, none)
  })
}

test "Google's formatted address and its parts are one address" with scenarios {
  parts = [
    "Label", "Formatted", "Street", "City", "PO Box", "Region", "Postal Code", "Country",
    "Extended Address",
  ]
  sheet = "First Name,Last Name,{parts.map(part => "Address 1 - {part}").join(",")}\n"
    + "Ann,Lee,Home,\"1 High St\nFlat 2\nLeeds LS1 1AA\nGB\",1 High St,Leeds,,,LS1 1AA,GB,Flat 2\n"
  pool_files([("a.csv", sheet)], ran => {
    expect ran == success("1 card into 1 contact", 0)
    expect directory_rows() == ["1|Ann Lee|1 High St, Flat 2, Leeds LS1 1AA, GB|home"]
  })
}

test "a phone under the heading Private is in the notes and the report" with scenarios {
  sheet = "Name,Mobile,Private\nAnn Lee,07700 900001,0113 496 0001\nTom Ray,07700 900002,False\n"
  pool_files([("a.csv", sheet)], ran => {
    expect ran == success("2 cards into 2 contacts", 0)
    expect directory_rows()
      == ["1|Ann Lee|+447700900001|mobile|Private: 0113 496 0001", "2|Tom Ray|+447700900002|mobile"]
    expect report_rows() == ["1|Ann Lee|Private|'0113 496 0001|in notes|no column for it|a.csv:2"]
  })
}

test "a phone under Priority is kept, and Outlook's own words are dropped" with scenarios {
  sheet = "Name\tMobile Phone\tPriority\tPrivate\tGender\n"
    + "Park, Sue\t07700 900001\tNormal\tFALSE\tUnspecified\n"
    + "Sue Hart\t07700 900002\t0113 496 0001\tTrue\tUnspecified\n"
  decided = "CARD|name|Decision|Other card|Other name\na.csv|Park, Sue|Same|a.csv|Sue Hart\n"
  pool_files([("a.csv", sheet)], decisions: [("d.csv", decided)], ran => {
    expect ran == success("2 cards into 1 contact", 0)
    expect directory_rows() == [
      "1|Park, Sue|+447700900001|mobile|+447700900002|mobile|Name: Sue Hart\nPriority: 0113 496 0001",
    ]
    expect report_rows() == [
      "1|Park, Sue|Name|Sue Hart|in notes|no column for it|a.csv:3",
      "1|Park, Sue|Priority|'0113 496 0001|in notes|no column for it|a.csv:3",
    ]
  })
}
