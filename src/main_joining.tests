// Tests of the whole command: whom it joins by default.
import server/scenarios
import ./main { crlf_vcards, directory_rows, pool_files, success }
import ./samples { vcards }

test "a main number, or one that has extensions, joins nobody" with scenarios {
  cards = crlf_vcards([
    "VERSION:3.0|FN:John Smith|TEL;TYPE=MAIN:020 7946 0000|TEL;TYPE=CELL:07700 900001",
    "VERSION:3.0|FN:John|TEL;TYPE=WORK:020 7946 0000|TEL;TYPE=CELL:07700 900002",
    "VERSION:3.0|FN:Mary Ray|TEL;TYPE=WORK:020 7946 0100|EMAIL:mary@x.test",
    "VERSION:3.0|FN:M Ray|TEL;TYPE=WORK:020 7946 0100|EMAIL:mark@x.test",
    "VERSION:3.0|FN:Bob Dunn|TEL;TYPE=WORK:020 7946 0100 x12",
    "VERSION:3.0|FN:Bob Dunn|TEL;TYPE=WORK:+44 20 7946 0100 x12|EMAIL:bob@x.test",
  ])
  pool_files([("a.vcf", cards)], ran => {
    expect ran == success("6 cards into 5 contacts", 0, listed: 2)
    expect directory_rows() == [
      "1|Bob Dunn|+442079460100 x12|work|bob@x.test",
      "2|John|+447700900002|mobile|+442079460000|work",
      "3|John Smith|+447700900001|mobile|+442079460000|main",
      "4|M Ray|+442079460100|work|mark@x.test",
      "5|Mary Ray|+442079460100|work|mary@x.test",
    ]
  })
}

test "Outlook's Company Main Phone joins nobody" with scenarios {
  sheet = "Name,Business Phone,Company Main Phone\nJohn Smith,100,100\nJohn,100,\n"
  pool_files([("a.csv", sheet)], ran => {
    expect ran == success("2 cards into 2 contacts", 0, listed: 1)
  })
}

test "a title isn't a given name that someone else's initial fits" with scenarios {
  sheet = "Title,First Name,Last Name,Business Phone,E-mail Address\n"
    + "Professor,Ann,Smith,020 7946 0000,ann@x.test\n,P.,Smith,020 7946 0000,paul@x.test\n"
  pool_files([("a.csv", sheet)], options: "--shared-at 2", ran => {
    expect ran == success("2 cards into 2 contacts", 0, shared: 1)
  })
}

test "titles and degrees don't split one person, and are still written" with scenarios {
  sheet = "Title,First Name,Last Name,Suffix,E-mail Address\nProfessor,Ann,Lee,,ann@x.test\n"
    + ",Ann,Lee,MSc,ann@x.test\n,Ann,Lee,,ann@x.test\nDirector,Tom,Ray,,tom@x.test\n"
  cards = vcards([
    "VERSION:3.0|FN:Capt. Tom Ray FRICS|N:Ray;Tom;;Capt.;FRICS|EMAIL:tom@x.test",
    "VERSION:3.0|FN:Sir Tom Ray|EMAIL:tom@x.test",
  ])
  pool_files([("a.csv", sheet), ("b.vcf", cards)], ran => {
    expect ran == success("6 cards into 2 contacts", 0)
    expect directory_rows() == [
      "1|Capt. Tom Ray FRICS|tom@x.test|Name: Sir Tom Ray\nName: Director Tom Ray",
      "2|Professor Ann Lee|ann@x.test|Name: Ann Lee MSc\nName: Ann Lee",
    ]
  })
}

test "Rev. and CFA join no two people, and Jr still parts them" with scenarios {
  cards = vcards([
    "VERSION:3.0|FN:J. Smith|N:Smith;John;;Rev.;|TEL:020 7946 0001",
    "VERSION:3.0|FN:Jane Smith|TEL:020 7946 0001",
    "VERSION:3.0|FN:Ann Park\\, CFA|TEL:020 7946 0002",
    "VERSION:3.0|FN:C. Park|TEL:020 7946 0002",
    "VERSION:3.0|FN:Tom Ray|N:Ray;Tom;;;Jr|TEL:020 7946 0003",
    "VERSION:3.0|FN:Tom Ray|TEL:020 7946 0003",
  ])
  pool_files([("a.vcf", cards)], ran => {
    expect ran == success("6 cards into 6 contacts", 0, listed: 3)
  })
}

test "Major, Rev. and MBE split nobody, and Obe is a family name after one word" with scenarios {
  cards = vcards([
    "VERSION:3.0|FN:Major John Major|N:Major;John;;Major;|EMAIL:john@x.test",
    "VERSION:3.0|FN:John Major|EMAIL:john@x.test",
    "VERSION:3.0|FN:Lee\\, Rev. Mary|EMAIL:mary@x.test",
    "VERSION:3.0|FN:Mary Lee MBE|EMAIL:mary@x.test",
    "VERSION:3.0|FN:Ann Obe|TEL:020 7946 0001",
    "VERSION:3.0|FN:Ann Ray|TEL:020 7946 0001",
  ])
  pool_files([("a.vcf", cards)], ran => {
    expect ran == success("6 cards into 4 contacts", 0, listed: 1)
  })
}
