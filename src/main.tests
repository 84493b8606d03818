// These tests run the real main on a simulated machine.
import server/scenarios {
  CommandResult, check_all_or_nothing, check_concurrent, read_file, run_command, write_file,
}
import ./samples { vcards }

fn with_tool(scene: fn()) {
  scenarios.run(main, autostart: false, () => {
    write_file("a.vcf", vcards([
      "FN:Ann Lee|TEL:202 555 0101|TEL:100|ADR:York",
      "FN:Bo Ek|TEL:100",
    ]))
    write_file("b.vcf", vcards(["FN:Ann Lee|TEL:+1 202 555 0101|ADR:Leeds"]))
    scene()
  })
}

fn outputs() -> (Text?, Text?) {
  (read_file("out/directory.csv"), read_file("out/loss-report.csv"))
}

test "it writes the directory and the report, in whichever order the files come" with scenarios {
  with_tool(() => {
    expect run_command("{each("a.vcf b.vcf", "b.vcf a.vcf")} -o out --country us")
      == CommandResult {
        stdout: "Pooled 3 cards into 2 contacts.\nShared numbers and mailboxes: 0\n"
          + "Phones, emails and addresses pushed into notes: 1\n",
      }

    (some(directory), some(report)) = outputs() else panic("both files are written")
    expect directory.lines()[1..]
      == ["1,Ann Lee,,,+12025550101,,100,,,,,,,,Leeds,,Address: York", "2,Bo Ek,,,100,,,,,,,,,,,,"]
    expect report.lines()[1..] == ["1,Ann Lee,Address,,York,in notes,no slot left,a.vcf:1"]
  })
}

test "--shared-at sets how many names make a number shared" with scenarios {
  with_tool(() => {
    expect run_command("a.vcf -o out --shared-at 2").stdout.contains("mailboxes: 1\n")
  })
}

test "a wrong command line or a missing file exits with 2, and writes nothing" with scenarios {
  with_tool(() => {
    wrong = each(
      "-o out",
      "a.vcf",
      "a.vcf -o out --shared-at 1",
      "a.vcf -o out --country xx",
      "a.vcf gone -o out",
    )
    expect run_command(wrong).exit_code == 2
    expect outputs() == (none, none)
  })
}

test "a damaged export exits with 1, and leaves the last run's output" with scenarios {
  with_tool(() => {
    expect run_command("a.vcf -o out").exit_code == 0
    before = outputs()
    write_file("cut.vcf", "\nBEGIN:VCARD\nFN:Cy")
    expect run_command("b.vcf cut.vcf -o out") == CommandResult {
      exit_code: 1,
      stderr: "contact-slots: cut.vcf:2: this card has no END:VCARD\n",
    }

    expect outputs() == before
  })
}

test "an input is never overwritten" with scenarios {
  with_tool(() => {
    file = "out/{each(directory_file, report_file)}"
    write_file(file, vcards(["FN:Cy"]))
    expect run_command("./{file} -o out") == CommandResult {
      exit_code: 2,
      stderr: "contact-slots: ./{file} is an input, and would be overwritten\n",
    }

    expect read_file(file) == vcards(["FN:Cy"])
  })
}

test "if the directory can't be saved, it exits with 3 and saves no report" with scenarios {
  with_tool(() => {
    write_file("out/directory.csv/in-the-way", "")
    expect run_command("a.vcf -o out").exit_code == 3
    expect read_file("out/loss-report.csv") is none
  })
}

test "two runs at once leave one run's directory and report" with scenarios {
  with_tool(() => check_concurrent("a.vcf -o out", "a.vcf b.vcf -o out --country us"))
}

test "whatever fails, each file is the old one or the new one" with scenarios {
  with_tool(() => {
    expect run_command("a.vcf -o out").exit_code == 0
    other = "out/{each(directory_file, report_file)}"
    check_all_or_nothing("a.vcf b.vcf -o out --country us", ignored_files: [other])
  })
}
