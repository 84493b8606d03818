import random

test "a number has one spelling, however it's written" {
  written = each(
    "+44 20 7946 0000",
    "+44 (0)20 7946-0000",
    "(020) 7946.0000",
    "0044 (0)20 7946 0000",
    "tel:+44-20-7946-0000",
    "\u{202a}+44\u{a0}20\u{2011}7946 0000\u{202c}",
  )
  expect normalize(written, :gb) == "+442079460000"
}

test "an extension is part of the number" {
  written = each(" x12", " Ext. 12", ", ext 12", ";ext=12", " extension 12", ",12", " #12")
  expect normalize("+1 202 555 0100{written}", none) == "+12025550100 x12"
}

test "each country has its own prefixes" {
  expect normalize(each("(202) 555-0100", "1-202-555-0100"), :us) == "+12025550100"
  expect normalize("011 44 20 7946 0000", :us) == "+442079460000"
  expect normalize("0011 44 20 7946 0000", :au) == "+442079460000"
  expect normalize("06 1234 5678", :it) == "+390612345678"
}

test "a country code is never guessed" {
  expect normalize("020 7946 0000", none) == "02079460000"
  expect normalize("020 7946 0000", :us) == "02079460000"
  expect normalize("555-0100", :us) == "5550100"
  expect normalize("202 555 0100", :gb) == "2025550100"
  expect normalize("007", :gb) == "007"
}

test "the country's code isn't added to a number that can't be a national one" {
  expect normalize("34 912 345 678", :es) == "34912345678"
  expect normalize("020 7946 0000", :es) == "02079460000"
  expect normalize("0044 20 7946 0000", :au) == "00442079460000"
}

test "a zero after the country's code is dropped, except in Italy" {
  expect normalize(each("+44 020 7946 0000", "011 44 (0)20 7946 0000"), :us) == "+442079460000"
  expect normalize("+39 (0)6 1234 5678", none) == "+390612345678"
}

test "anything but one number is refused" {
  written = each("", "+", "x12", "ask Sam", "1-800-FLOWERS", "5550100, 5550101", "12+34")
  expect normalize(written, :us) is none
}

test "two numbers aren't run together into one" {
  written = "020 7946 0000{each(" / ", " ", " - ")}020 7946 0001"
  expect normalize(written, each(none, some(Country.gb))) is none
  expect normalize("+49 1234567890123", none) == "+491234567890123"
  expect normalize("0049 1234567890123", none) == "00491234567890123"
  expect normalize("+49 12345678901234", none) is none
}

test "a slash after a whole number starts another" {
  written = each("555-0100 / 555-0101", "020 7946 0000/1", "+44 7700 900123 / 456")
  expect normalize(written, :gb) is none
}

test "a zero that isn't a trunk prefix counts as a digit" {
  expect normalize("+351 010000000000", :pt) == "+351010000000000"
  expect normalize("+351 0100000000000", :pt) is none
}

test "normalizing twice changes nothing" (number: u64, zeros: u8, country: Country?) {
  written = "{"0".repeat(zeros % 3)}{number}"
  once = normalize(written, country) else {
    // Only length can rule out plain digits, and a country's code adds three at most.
    expect written.size + 3 > 15
    return
  }

  expect normalize(once, country) == once
}

// A number from each country, as it's dialed from abroad and from inside.
table Sample   | country: Country | code: Str | abroad: Str     | inside: Str {
  vienna       | :at              | "43"      | "1 2345678"     | "01 2345678"
  sydney       | :au              | "61"      | "2 5550 1234"   | "02 5550 1234"
  brussels     | :be              | "32"      | "2 123 45 67"   | "02/123 45 67"
  belgian_cell | :be              | "32"      | "470 12 34 56"  | "0470/12.34.56"
  toronto      | :ca              | "1"       | "416 555 0100"  | "1-416-555-0100"
  zurich       | :ch              | "41"      | "44 668 18 00"  | "044 668 18 00"
  berlin       | :de              | "49"      | "30 123456"     | "030 / 123456"
  german_cell  | :de              | "49"      | "151 23456789"  | "0151/23456789"
  copenhagen   | :dk              | "45"      | "45 12 34 56"   | "45 12 34 56"
  madrid       | :es              | "34"      | "912 345 678"   | "912 345 678"
  paris        | :fr              | "33"      | "1 23 45 67 89" | "01/23/45/67/89"
  london       | :gb              | "44"      | "20 7946 0000"  | "(020) 7946 0000"
  dublin       | :ie              | "353"     | "1 234 5678"    | "01 234 5678"
  rome         | :it              | "39"      | "06 1234 5678"  | "06 1234 5678"
  brescia      | :it              | "39"      | "030 1234567"   | "030 1234567"
  italian_cell | :it              | "39"      | "393 123 4567"  | "393 123 4567"
  amsterdam    | :nl              | "31"      | "20 123 4567"   | "020-1234567"
  oslo         | :no              | "47"      | "21 23 45 67"   | "21 23 45 67"
  kiwi_cell    | :nz              | "64"      | "21 1234 5678"  | "021 1234 5678"
  warsaw       | :pl              | "48"      | "22 123 45 67"  | "22 123 45 67"
  lisbon       | :pt              | "351"     | "212 345 678"   | "212 345 678"
  stockholm    | :se              | "46"      | "8 123 456 78"  | "08-123 456 78"
  washington   | :us              | "1"       | "202 555 0100"  | "202/555-0100"
  johannesburg | :za              | "27"      | "11 123 4567"   | "011 123 4567"
}

fn digits_of(text: Str) -> Text {
  text.chars.filter(c => c.is_digit()).map(c => "{c}").join("")
}

fn Sample.in_full(self) -> Text { "+{@code}{digits_of(@abroad)}" }

// The ways that people write it after its country code.
fn Sample.after_code(self) -> List<Text> {
  var forms: List<Text> = [@abroad]
  if @code != "1" { forms.push("(0){@abroad.trim_prefix("0")}") }
  if @inside.trim_prefix("(").starts_with("0") { forms.push(@inside) }
  forms
}

test "every country's numbers come out as they're dialed from abroad" {
  for sample in Sample.all {
    expect normalize(sample.inside, sample.country) == sample.in_full()
    for rest in sample.after_code() {
      expect normalize("+{sample.code} {rest}", none) == sample.in_full()
      for home in Country.all {
        for prefix in ["+", home.exit] {
          expect normalize("{prefix} {sample.code} {rest}", home) == sample.in_full()
        }
      }
    }
  }
}

test "a number that has its country code never gets another" {
  for sample in Sample.all {
    bare = "{sample.code} {sample.abroad}"
    expect normalize(bare, sample.country)
      == if sample.code == "1" { sample.in_full() } else { digits_of(bare) }
    for home in Country.all {
      expect normalize("00{bare}", home)
        == if home.exit == "00" { sample.in_full() } else { "00{digits_of(bare)}" }
    }
  }
}

test "no country's number takes on digits from after a slash" (more: u32, is_spaced: Bool) {
  slash = if is_spaced { " / " } else { "/" }
  for sample in Sample.all {
    for whole in [sample.inside.replace("/", " "), "+{sample.code} {sample.abroad}"] {
      expect normalize("{whole}{slash}{more}", sample.country) is none
      expect normalize("{whole}{slash}", sample.country) == sample.in_full()
    }

    // A slash may still end the area code.
    (area, some(rest)) = sample.abroad.cut(' ') else panic("each has an area code")
    expect normalize("+{sample.code} {area}{slash}{rest}", none) == sample.in_full()
  }
}

// It may pass for a number of the office's own country, and then only its trunk prefix goes.
test "a national number keeps its digits, whichever country it's read in" (seed: u32) {
  var rng = random.new(seed)
  for area in 10..100 {
    digits = "0{area}{rng.below(100_000_000).zero_pad(8)[rng.below(3)..]}"
    for home in Country.all {
      kept: List<Text?> = [digits, "+{home.code}{digits.trim_prefix(home.trunk)}"]
      expect kept.has(normalize(digits, home))
      expect normalize("{digits} x1234", home) == "{normalize(digits, home) else ""} x1234"
    }
  }
}

test "a national number takes on no digits after a slash, whichever country it's read in" (
  more: u16,
) {
  for sample in Sample.all {
    for home in Country.all {
      expect normalize("{sample.inside.replace("/", " ")}/{more}", home) is none
    }
  }
}

test "011 is a call abroad only before nine digits or more, unlike 00" {
  home = each(Country.us, :ca)
  expect normalize("011 298 123456", home) == "+298123456"
  expect normalize("011 298 12345 x6", home) == "01129812345 x6"
  expect normalize("011 49 6221/123456", home) == "+496221123456"
  expect normalize("00 298 12345", :gb) == "+29812345"
}

test "a slash ends a number once seven digits follow 011" {
  expect normalize("011 49 6221/123", :us) == "+496221123"
  expect normalize("011 49 62211/23", :us) is none
}
