import random
import ./name { agree }

const given_names: List<Text> = [
  "", "r", "b", "bob", "rob", "robert", "sam", "samuel", "samantha", "lee", "l", "王", "王伟", "1",
]

const other_names: List<Text> = ["", "", "l", "lee", "lu", "bob", "r", "ж", "жук", "王", "王伟"]

fn pick(edit rng: random.Rng, words: [Text]) -> Text { words[rng.below(words.size)] }

fn drawn_name(edit rng: random.Rng) -> Name {
  var middle = List<Text>()
  while rng.below(3) == 0 { middle.push(pick(edit rng, other_names[2..])) }
  Name {
    given: pick(edit rng, given_names),
    middle,
    family: pick(edit rng, other_names),
    generation: pick(edit rng, ["", "", "", "", "jr", "sr"]),
    degrees: pick(edit rng, ["", "", "md", "rn"]),
    courtesy: pick(edit rng, ["", "", "mr", "ms"]),
    remark: pick(edit rng, ["", "", "s", "sales"]),
  }
}

fn pairs_in(names: [Name], few: Size) -> Set<(Size, Size)> {
  var pairs = Set<(Size, Size)>()
  for group in groups(names, few) {
    expect group.filed.is_sorted()
    for one in group.seekers { pairs.extend(group.filed.map(other => (one, other))) }
  }

  pairs
}

// A pair that's missing would go unlisted, and one too many could be thousands that cost time.
test "names that agree meet in a group, and no others do once it's split in full" (seed: u32) {
  var rng = random.new(seed), names = List<Name>(), agreeing = Set<(Size, Size)>()
  for _ in 0..60 { names.push(drawn_name(edit rng)) }
  for a, one in names {
    for b, other in names {
      if agree(one, other) { agreeing.add((a, b)) }
    }
  }

  expect pairs_in(names, few: 0) == agreeing
  expect pairs_in(names, few: 3).has_all(agreeing)
}
