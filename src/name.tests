pub fn named(written: Str) -> Name { Name.parse(written) else panic("that's a name") }

test "spellings of one name agree" {
  other = each(
    "ROBERT  SMITH",
    "Smith, Robert",
    "Smith Robert",
    "Bob Smith",
    "R. Smith",
    "Robert S.",
    "Rob",
    "Dr. Robert J. Smith, PhD",
    "Róbert Smith",
    "\u{202a}Robert Smith\u{202c}",
    "Robert Smith ❤\u{fe0f}",
    "Robert Smith (Sales)",
  )
  expect agree(named("Robert Smith"), named(other))
  expect agree(named("Sean O’Neil"), named("Seán ONeil"))
}

test "different people's names don't agree" {
  (a, b) = each(
    ("John Smith", "Jane Smith"),
    ("John Smith", "John Smithson"),
    ("John A. Smith", "John B. Smith"),
    ("John Smith", "John Smith, Jr."),
    ("John Smith", "Mrs Smith"),
    ("Mr J Smith", "Mrs J Smith"),
    ("John Smith (IT)", "John Smith (Sales)"),
    ("Samuel Lee", "Samantha Lee"),
    ("Dan Lee", "Dana Lee"),
    ("Room 1", "Room 12"),
    ("王伟", "王芳"),
  )
  expect not agree(named(a), named(b))
}

test "an initial needn't be a Latin letter" {
  expect agree(named("И. Петров"), named("Иван Петров"))
  expect named("Ян Ли").fullest_first() < named("Я. Александрович Ли").fullest_first()
  expect not agree(named("王"), named("王芳"))
}

test "a stand-in for a name isn't one" {
  expect Name.parse(each("", " ", "ann@x.test", "+1 202 555 0100", "Unknown", "Dr")) is none
  expect Name.parse(each("(No name)", "(Unnamed)", "(none)", "(null) (null)")) is none
}

test "a full name sorts before a shortened one" {
  expect named("Jo Li").fullest_first()
    < named(each("J. Alexander Li", "Josephine")).fullest_first()
  expect named("Robert Smith").fullest_first() < named("Bob Smith").fullest_first()
}

test "any text is either no name, or one that agrees with itself" (written: Text) {
  if Name.parse(written) is some(name) { expect agree(name, name) }
}

test "what can't be seen doesn't make a different name, wherever it is" {
  (written, mark) = ("Dr Ann Lee, M.D. (IT)", each("\u{ad}", "\u{200b}", "\u{200e}", "\u{fe0f}"))
  for at in 0..=written.size {
    expect named("{written[..at]}{mark}{written[at..]}") == named(written)
  }
}
