// These tests run the real main on a simulated machine. Those here are about its command line and
// its files. The others are in main_*.tests, by subject, and use the helpers at the top.
import csv
import server/scenarios {
  CommandResult, check_all_or_nothing, check_concurrent, read_file, run_command, write_file,
}
import ./samples { shown_rows, vcards }

// Runs the tool on these books and files of decisions, each a name and its text, and hands over
// what it printed. By default it's run as a British office would.
pub fn pool_files(
  books: [(Text, Text)],
  decisions: [(Text, Text)] = [],
  options: Str = "",
  country: Str = "gb",
  check: fn(CommandResult),
) {
  scenarios.run(main, autostart: false, () => {
    for (name, text) in copy books + decisions { write_file(name, text) }
    words = books.map(file => file.0) + decisions.map(file => "--decisions {file.0}")
    check(run_command("{words.join(" ")} --country {country} -o out {options}".trim()))
  })
}

pub fn crlf_vcards(bodies: [Text]) -> Text { vcards(bodies).replace("\n", "\r\n") }

pub fn success(pooled: Str, pushed: Int, shared: Int = 0, listed: Int = 0) -> CommandResult {
  CommandResult {
    stdout: "Pooled {pooled}.\nShared numbers and mailboxes: {shared}\n"
      + "Phones, emails and addresses pushed into notes: {pushed}\n"
      + "Likely duplicates to review: {listed}\n",
  }
}

pub fn expect_refusal(ran: CommandResult, message: Str) {
  expect ran == CommandResult { exit_code: 1, stderr: "contact-slots: {message}\n" }
  expect outputs() == (none, none, none)
}

pub fn outputs() -> (Text?, Text?, Text?) {
  (
    read_file("out/directory.csv"),
    read_file("out/loss-report.csv"),
    read_file("out/duplicates.csv"),
  )
}

fn written(file: Str) -> Text { read_file("out/{file}") else panic("it was written") }

pub fn directory_rows() -> List<Text> { shown_rows(written(directory_file)) }
pub fn report_rows() -> List<Text> { shown_rows(written(report_file)) }

// The first seven columns of each row of the list.
pub fn listed_rows() -> List<Text> {
  csv.rows(written(list_file), ',')[1..].map(row => row[..7].join(","))
}

fn with_tool(scene: fn()) {
  scenarios.run(main, autostart: false, () => {
    write_file("a.vcf", vcards([
      "FN:Ann Lee|TEL:202 555 0101|TEL:100|ADR:York",
      "FN:Bo Ek|TEL:100",
    ]))
    write_file("b.vcf", vcards(["FN:Ann Lee|TEL:+1 202 555 0101|ADR:Leeds"]))
    scene()
  })
}

test "it writes its three files, in whichever order the files come" with scenarios {
  with_tool(() => {
    expect run_command("{each("a.vcf b.vcf", "b.vcf a.vcf")} -o out --country us")
      == CommandResult {
        stdout: "Pooled 3 cards into 2 contacts.\nShared numbers and mailboxes: 0\n"
          + "Phones, emails and addresses pushed into notes: 1\nLikely duplicates to review: 1\n",
      }

    (some(directory), some(report), some(list)) = outputs() else panic("all three are written")
    expect directory.lines()[1..]
      == ["1,Ann Lee,,,+12025550101,,100,,,,,,,,Leeds,,Address: York", "2,Bo Ek,,,100,,,,,,,,,,,,"]
    expect report.lines()[1..] == ["1,Ann Lee,Address,,York,in notes,no slot left,a.vcf:1"]
    expect csv.rows(list, ',').map(row => row.join(",")) == [
      "Decision,Name,Card,Other name,Other card,Value,Reason,"
        + "Contact,Organization,Phone 1,Phone 2,Phone 3,Email 1,Email 2,Address,"
        + "Other contact,Other organization,Other phone 1,Other phone 2,Other phone 3,"
        + "Other email 1,Other email 2,Other address",
      ",Bo Ek,a.vcf:7,Ann Lee,b.vcf:1,100,own detail,2,,100,,,,,,1,,'+12025550101,100,,,,Leeds",
    ]
  })
}

test "--shared-at sets how many names make a number shared" with scenarios {
  with_tool(() => {
    expect run_command("a.vcf -o out --shared-at 2").stdout.contains("mailboxes: 1\n")
  })
}

test "a wrong command line or a missing file exits with 2, and writes nothing" with scenarios {
  with_tool(() => {
    wrong = each(
      "-o out",
      "a.vcf",
      "a.vcf -o out --shared-at 1",
      "a.vcf -o out --country xx",
      "a.vcf -o out --join-namesakes=yes",
      "a.vcf gone -o out",
      "a.vcf --decisions gone -o out",
    )
    expect run_command(wrong).exit_code == 2
    expect outputs() == (none, none, none)
  })
}

test "a damaged export exits with 1, and leaves the last run's output" with scenarios {
  with_tool(() => {
    expect run_command("a.vcf -o out").exit_code == 0
    before = outputs()
    write_file("cut.vcf", "\nBEGIN:VCARD\nFN:Cy")
    expect run_command("b.vcf cut.vcf -o out") == CommandResult {
      exit_code: 1,
      stderr: "contact-slots: cut.vcf:2: this card has no END:VCARD\n",
    }

    expect outputs() == before
  })
}

test "an input is never overwritten" with scenarios {
  with_tool(() => {
    file = "out/{each(directory_file, report_file, list_file)}"
    write_file(file, vcards(["FN:Cy"]))
    expect run_command("{each("", "a.vcf --decisions ")}./{file} -o out") == CommandResult {
      exit_code: 2,
      stderr: "contact-slots: ./{file} is an input, and would be overwritten\n",
    }

    expect read_file(file) == vcards(["FN:Cy"])
  })
}

test "if the directory can't be saved, it exits with 3 and saves nothing else" with scenarios {
  with_tool(() => {
    write_file("out/directory.csv/in-the-way", "")
    expect run_command("a.vcf -o out").exit_code == 3
    expect read_file("out/loss-report.csv") is none and read_file("out/duplicates.csv") is none
  })
}

test "two runs at once leave one run's three files" with scenarios {
  with_tool(() => check_concurrent("a.vcf -o out", "a.vcf b.vcf -o out --country us"))
}

test "whatever fails, each file is the old one or the new one" with scenarios {
  set_time_limit(120s)
  with_tool(() => {
    expect run_command("a.vcf -o out").exit_code == 0
    files: List<Text> = ["out/{directory_file}", "out/{report_file}", "out/{list_file}"]
    watched = files[each(0..3)]
    others = files.filter(file => file != watched)
    check_all_or_nothing("a.vcf b.vcf -o out --country us", ignored_files: others)
  })
}
