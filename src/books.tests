import ./card { Source }
import ./samples { Charset, vcards }

// Each has its own cell for the row under it.
table Heading | text: Str         | cell: Str {
  name        | "Name"            | "Zoë Park"
  last_name   | "Last Name"       | "Roy"
  mobile      | "Mobile Phone"    | "1"
  fax         | "Business Fax"    | "2"
  email       | "E-mail Address"  | "a@x.test"
  city        | "Home City"       | "Orléans"
  google      | "Phone 1 - Value" | "3"
  notes       | "Notes"           | "Mobile\nName"
  blank       | ""                | "Name"
}

data Sheet { headings: [Heading; 3], is_quoted: Bool, charset: Charset }

fn Sheet.contents(self) -> List<u8> {
  header = @headings.map(heading => if @is_quoted { "\"{heading.text}\"" } else { heading.text })
  row = @headings.map(heading => "\"{heading.cell}\"")
  @charset.file_of("{header.join(",")}\r\n{row.join(",")}\r\n")
}

// Leaves out where each card starts.
fn cards_in(contents: [u8]) -> List<Card> {
  read_cards(Input { contents: copy contents, file: "a" }, none)
    .map(one => Card { ..one, source: Source { file: "a", line: 1 } })
}

test "sheets that are put end to end read as they do apart, or are refused if their headers differ" (
  others: [Heading; 2],
  name_at: u8,
  second_headings: [Heading; 3],
  is_quoted: (Bool, Bool),
) {
  var headings = [Heading.name, others[0], others[1]]
  headings.swap(0, name_at % 3)
  pairs: List<(Charset, Charset)> = [
    (:utf8, :utf8),
    (:utf8, :marked_utf8),
    (:marked_utf8, :utf8),
    (:marked_utf8, :marked_utf8),
    (:windows_1252, :windows_1252),
    (:windows_1252, :marked_utf8),
    (:utf16, :utf16),
  ]

  for (ours, theirs) in pairs {
    first = Sheet { headings, is_quoted: is_quoted.0, charset: ours }.contents()
    same = Sheet { headings, is_quoted: is_quoted.1, charset: theirs }
    expect cards_in(first + same.contents()) == cards_in(first) + cards_in(same.contents())

    if second_headings == headings { continue }
    together = first + Sheet { ..same, headings: second_headings }.contents()
    is_header = not second_headings.has(:blank)
      and second_headings.any(heading => heading is :name | :last_name)
      and second_headings.any(heading => heading is not :name | :last_name | :notes)
    if is_header {
      line = 3 + headings.count(heading => heading is :notes)
      expect (cards_in(together).size catch damage { -damage.line }) == -line
    } else if second_headings.any(heading => heading is not :blank) {
      expect cards_in(together).size == 3
    }
  }
}

test "a marked vCard isn't decoded again by the character set that it names" {
  file = each(Charset.utf16, :marked_utf8).file_of(vcards(["FN;CHARSET=Windows-1252:José Núñez"]))
  expect cards_in(file).map(one => one.name) == ["José Núñez"]
}

test "a marked vCard and one in Windows-1252 read end to end as they do apart" {
  text = vcards(["FN{each("", ";CHARSET=Windows-1252")}:José"])
  (marked, unmarked) = (Charset.marked_utf8.file_of(text), Charset.windows_1252.file_of(text))
  together = each(marked + unmarked, unmarked + marked, concat([unmarked.trim(), marked]))
  expect cards_in(together).map(one => one.name) == ["José", "José"]
}

test "a vCard with no mark goes by the character set that it names" {
  file = vcards(["NOTE:a\u{feff}b|FN;CHARSET=Windows-1252:é"])
  expect cards_in(file).map(one => one.name) == ["Ã©"]
}

// `escape` is how quoted-printable writes é in it.
table Declared | parameter: Str          | escape: Str? {
  nothing      | ""                      | "=C3=A9"
  guessed      | ""                      | "=E9"
  utf8         | ";CHARSET=UTF-8"        | "=C3=A9"
  windows      | ";CHARSET=Windows-1252" | "=E9"
  latin        | ";charset=iso-8859-1"   | "=E9"
  utf16        | ";CHARSET=UTF-16"       | none
  japanese     | ";CHARSET=Shift_JIS"    | none
}

// An escaped é is written as quoted-printable, if the property can be.
table Letter | text: Str {
  plain      | "a"
  accent     | "é"
  escaped    | "é"
  euro       | "€"
  chinese    | "王"
  emoji      | "😀"
}

test "a marked vCard's text is kept, and only its escapes go by the character set that it names" (
  letters: List<Letter>,
  declared: Declared,
  is_quoted_printable: Bool,
  is_big_endian: Bool,
) {
  escape = if is_quoted_printable { declared.escape } else { none }
  written = letters.map(letter => (if letter is :escaped { escape } else { none }) else letter.text)
  head = "{declared.parameter}{if is_quoted_printable { ";QUOTED-PRINTABLE" } else { "" }}"
  text = "\u{feff}{vcards(["FN{head}:{written.join("")}"])}"
  file = text.to_utf16()
    .flat_map(unit => copy (if is_big_endian { unit.be_bytes() } else { unit.le_bytes() })[..])
  expect cards_in(file).map(one => one.name) == [letters.map(letter => letter.text).join("")]
  expect cards_in(text) == cards_in(file)
}
