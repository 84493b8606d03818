fn unlabeled(kind: Kind, written: Str) -> Detail { Detail(kind, written, :unlabeled) }

test "an email has one spelling" {
  written = each(" Ann@Example.COM ", "mailto:ann@example.com", "Lee, Ann <ann@example.com>")
  email = unlabeled(:email, written)
  expect email.is_valid and email.value == "ann@example.com" and email.id.key == email.value
}

test "invisible marks and quotes around an email aren't part of it" {
  written = each("\u{200e}ann@x.test\u{200b}", "'ann@x.test'", "\"ann@x.test\"")
  expect unlabeled(:email, written) == unlabeled(:email, "ann@x.test")
}

test "dots and tags make a different email" {
  expect unlabeled(:email, each("a.nn@x.test", "ann+hr@x.test")).id
    != unlabeled(:email, "ann@x.test").id
}

test "what isn't one email is kept as it was written" {
  written =
    each("None", "@x.test", "ann@", "a@x.test, b@x.test", "a@x.test <b@x.test>", "a b@x.test")
  email = unlabeled(:email, written)
  expect not email.is_valid and email.value == written
}

test "what isn't a phone number is kept as it was written" {
  number = unlabeled(:phone, "ask Sam")
  expect not number.is_valid and number.value == "ask Sam"
}

test "an address goes on one line" {
  expect unlabeled(:address, ",,1  High Street\r\nLeeds,").value == "1 High Street, Leeds"
}

test "case, commas and abbreviations don't make a different address" {
  expect unlabeled(:address, "1 High Street, Leeds").id
    == unlabeled(:address, "1 HIGH ST. Leeds").id
}

test "a different house number makes a different address" {
  other = unlabeled(:address, "{each("1-3", "1/3", "1.3", "1, 3")} High St")
  expect other.id != unlabeled(:address, "13 High St").id
}

test "a normalized value is the same detail when it's read again" (kind: Kind, written: Text) {
  once = unlabeled(kind, written)
  expect not once.is_valid or unlabeled(kind, once.value).id == once.id
}

test "Halifax isn't a fax" { expect Label.from_caption("Halifax") == :custom("halifax") }

test "a label's word means nothing inside another word" (letter: u8, is_before: Bool) {
  extra = Char('a' + letter % 26)
  for word in ["fax", "pager", "cell", "mobile", "main", "work", "office", "home", "other"] {
    longer = if is_before { "{extra}{word}" } else { "{word}{extra}" }
    expect Label.from_caption(longer) == :custom(longer)
    expect Label.from_words([longer]) == :unlabeled
  }
}

test "a fax is known by each address book's name for it" {
  caption =
    each("Fax", "HomeFAX", "WorkFAX", "OtherFAX", "Work Fax", "Leeds fax", "x-fax", "Telefax")
  expect Label.from_caption(caption) == :fax
}

table Mark       | text: Str {
  soft_hyphen    | "\u{ad}"
  zero_width     | "\u{200b}"
  left_to_right  | "\u{200e}"
  end_of_embed   | "\u{202c}"
  emoji_selector | "\u{fe0f}"
  byte_order     | "\u{feff}"
}

test "what can't be seen doesn't make a different detail, wherever it is" (mark: Mark, kind: Kind) {
  written = match kind {
    :phone => "tel:+44 (0)20 7946 0000 ext. 12"
    :email => "Ann <ann@x.test>"
    :address => "1 High Street, Leeds"
  }

  for at in 0..=written.size {
    marked = unlabeled(kind, "{written[..at]}{mark.text}{written[at..]}")
    expect marked.is_valid and marked.id == unlabeled(kind, written).id
  }
}
