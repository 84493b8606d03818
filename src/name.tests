fn named(written: Str) -> Name { Name.parse(written) else panic("that's a name") }

test "spellings of one name agree" {
  other = each(
    "ROBERT  SMITH",
    "Smith, Robert",
    "Smith Robert",
    "Bob Smith",
    "R. Smith",
    "Robert S.",
    "Rob",
    "Dr. Robert J. Smith, PhD",
    "Róbert Smith",
    "\u{202a}Robert Smith\u{202c}",
    "Robert Smith ❤\u{fe0f}",
    "Robert Smith (Sales)",
  )
  expect agree(named("Robert Smith"), named(other))
  expect agree(named("Sean O’Neil"), named("Seán ONeil"))
}

test "different people's names don't agree" {
  (a, b) = each(
    ("John Smith", "Jane Smith"),
    ("John Smith", "John Smithson"),
    ("John A. Smith", "John B. Smith"),
    ("John Smith", "John Smith, Jr."),
    ("John Smith", "Mrs Smith"),
    ("Mr J Smith", "Mrs J Smith"),
    ("John Smith (IT)", "John Smith (Sales)"),
    ("Samuel Lee", "Samantha Lee"),
    ("Dan Lee", "Dana Lee"),
    ("Room 1", "Room 12"),
    ("王伟", "王芳"),
  )
  expect not agree(named(a), named(b))
}

test "an initial needn't be a Latin letter" {
  expect agree(named("И. Петров"), named("Иван Петров"))
  expect named("Ян Ли").fullest_first() < named("Я. Александрович Ли").fullest_first()
  expect not agree(named("王"), named("王芳"))
}

test "a degree isn't someone's initials" {
  expect not agree(named("Ann Lee, M.D."), named("Mary Lee"))
  expect not agree(named("Ann Lee M.D."), named("Ann Davis"))
  expect agree(named("Ann Lee, Ph.D."), named("Ann Lee"))
}

test "initials aren't a degree" {
  (a, b) = each(
    ("Lee, M.D.", "Mary Lee"),
    ("Dr Lee, M.D.", "Mary Lee"),
    ("de Vries, J.P.", "J.P. de Vries"),
    ("Smith, John A.B.", "John Adam Smith"),
    ("Rahman, Md", "Md Rahman"),
  )
  expect agree(named(a), named(b))
  expect not agree(named("Garcia Lopez, M.D."), named("Garcia Lopez, J.D."))
  expect not agree(named("Smith, John A.B."), named("John Carl Smith"))
}

test "a stand-in for a name isn't one" {
  expect Name.parse(each("", " ", "ann@x.test", "+1 202 555 0100", "Unknown", "Dr")) is none
  expect Name.parse(each("(No name)", "(Unnamed)", "(none)", "(null) (null)")) is none
}

test "a full name sorts before a shortened one" {
  expect named("Jo Li").fullest_first()
    < named(each("J. Alexander Li", "Josephine")).fullest_first()
  expect named("Robert Smith").fullest_first() < named("Bob Smith").fullest_first()
}

test "any text is either no name, or one that agrees with itself" (written: Text) {
  if Name.parse(written) is some(name) { expect agree(name, name) }
}

test "what can't be seen doesn't make a different name, wherever it is" {
  (written, mark) = ("Dr Ann Lee, M.D. (IT)", each("\u{ad}", "\u{200b}", "\u{200e}", "\u{fe0f}"))
  for at in 0..=written.size {
    expect named("{written[..at]}{mark}{written[at..]}") == named(written)
  }
}

test "a leading Professor, Rev, Reverend or Sir counts as Prof does" {
  title = each("Professor", "Rev.", "REVEREND", "Sir", "Rev Dr", "Prof.Sir")
  for form in ["_ Ann Lee", "_ Lee", "Lee, _ Ann", "_ Lee, Ann", "_ Lee, M.D.", "Mrs _ Lee (IT)"] {
    expect named(form.replace("_", title)) == named(form.replace("_", "Prof"))
  }

  expect Name.parse("Professor") is none
}

test "BSc, MSc, CFA, MBE or OBE after a whole name is a degree" {
  degree = each("BSc", "MSc", "CFA", "MBE", "OBE")
  for whole in ["Ann Lee", "Ann Lee,", "Lee, Ann", "Lee, A.B.,", "Van Morrison", "de Vries, Jan,"] {
    expect named("{whole} {degree}") == Name { ..named(whole), degrees: degree.lower_ascii() }
  }
}

test "anywhere else those words are names" {
  word = each("sir", "rev", "obe")
  for form in ["Ann _", "_, Ann", "Mr _", "Ann _, M.D.", "Ann _ MSc"] {
    expect named(form.replace("_", word)).family == word
  }

  expect named(each("Obe Lee", "Lee, Obe", "de Vries, Obe")).given == "obe"
}
