test "a number has one spelling, however it's written" {
  written = each(
    "+44 20 7946 0000",
    "+44 (0)20 7946-0000",
    "(020) 7946.0000",
    "0044 (0)20 7946 0000",
    "tel:+44-20-7946-0000",
    "\u{202a}+44\u{a0}20\u{2011}7946 0000\u{202c}",
  )
  expect normalize(written, :gb) == "+442079460000"
}

test "an extension is part of the number" {
  written = each(" x12", " Ext. 12", ", ext 12", ";ext=12", " extension 12", ",12", " #12")
  expect normalize("+1 202 555 0100{written}", none) == "+12025550100 x12"
}

test "each country has its own prefixes" {
  expect normalize(each("(202) 555-0100", "1-202-555-0100"), :us) == "+12025550100"
  expect normalize("011 44 20 7946 0000", :us) == "+442079460000"
  expect normalize("0011 44 20 7946 0000", :au) == "+442079460000"
  expect normalize("06 1234 5678", :it) == "+390612345678"
}

test "a country code is never guessed" {
  expect normalize("020 7946 0000", none) == "02079460000"
  expect normalize("020 7946 0000", :us) == "02079460000"
  expect normalize("555-0100", :us) == "5550100"
  expect normalize("202 555 0100", :gb) == "2025550100"
  expect normalize("007", :gb) == "007"
}

test "the country's code isn't added to a number that can't be a national one" {
  expect normalize("34 912 345 678", :es) == "34912345678"
  expect normalize("020 7946 0000", :es) == "02079460000"
  expect normalize("0044 20 7946 0000", :au) == "00442079460000"
}

test "a zero after the country's code is dropped, except in Italy" {
  expect normalize(each("+44 020 7946 0000", "011 44 (0)20 7946 0000"), :us) == "+442079460000"
  expect normalize("+39 (0)6 1234 5678", none) == "+390612345678"
}

test "anything but one number is refused" {
  written = each("", "+", "x12", "ask Sam", "1-800-FLOWERS", "5550100, 5550101", "12+34")
  expect normalize(written, :us) is none
}

test "two numbers aren't run together into one" {
  written = "020 7946 0000{each(" / ", " ", " - ")}020 7946 0001"
  expect normalize(written, each(none, some(Country.gb))) is none
  expect normalize("+49 1234567890123", none) == "+491234567890123"
  expect normalize("0049 1234567890123", none) == "00491234567890123"
  expect normalize("+49 12345678901234", none) is none
}

test "a zero that isn't a trunk prefix counts as a digit" {
  expect normalize("010000000000", :pt) == "+351010000000000"
  expect normalize("0100000000000", :pt) is none
}

test "normalizing twice changes nothing" (number: u64, zeros: u8, country: Country?) {
  written = "{"0".repeat(zeros % 3)}{number}"
  once = normalize(written, country) else {
    // Only length can rule out plain digits, and a country's code adds three at most.
    expect written.size + 3 > 15
    return
  }

  expect normalize(once, country) == once
}
