// Sorts names into groups that may agree, so that a switchboard's thousands needn't all be compared
// with each other. Agreement isn't transitive, so no one key will do. For each part of a name, it's
// filed under some keys, and seeks under those where the names that agree with it are filed.
import ./name { Name }
import ./name_words { is_initial }
import ./nicknames

// Both are positions in the list of names, in rising order.
pub data Group { seekers: List<Size>, filed: List<Size> }

// If two names agree, some group has the one among its seekers and the other on file.
// A group isn't split any further once it has only `few` of either.
pub fn groups(names: [Name], few: Size = 8) -> List<Group> {
  positions: List<Size> = List.filled_by(names.size, at => at)
  all = Group { seekers: positions, filed: positions }
  if names.size <= few { return [all] }

  var done = List<Group>(), waiting: List<(Group, Part)> = [(all, :given), (all, :reversed)]
  while waiting.pop() is some((group, part)) {
    if group.filed.is_empty() { continue }

    has_no_more = part is :middle(at) and group.seekers.all(one => names[one].middle.size <= at)
    if has_no_more or min(group.seekers.size, group.filed.size) <= few {
      done.push(group)
    } else {
      for piece in take split(group, part, names) { waiting.push((piece, part.next())) }
    }
  }

  done
}

fn split(group: Group, part: Part, names: [Name]) -> List<Group> {
  var pieces = Map<Text, Group>()
  for one in group.seekers {
    for key in sought_under(names[one], part) {
      pieces.get_or_insert(key, Group { seekers: [], filed: [] }).seekers.push(one)
    }
  }

  for one in group.filed {
    for key in filed_under(names[one], part) {
      if edit pieces.get(key) is some(piece) { piece.filed.push(one) }
    }
  }

  pieces.values()
}

// Two names agree in `given` and `family`, or else in `reversed`, and then in all the others.
type Part = given | family | reversed | generation | remark | degrees | courtesy | middle(Size)

fn Part.next(self) -> Part {
  match self {
    :given => :family
    :family | :reversed => :generation
    :generation => :remark
    :remark => :degrees
    :degrees => :courtesy
    :courtesy => :middle(0)
    :middle(at) => :middle(at + 1)
  }
}

// No part of a name has a star in it. This key stands for every word, and "j*" for all that start
// with j.
const any_word = "*"

fn filed_under(one: Name, part: Part) -> List<Text> {
  match part {
    :given => forms_of(one.given).flat_map(form => word_filed_under(form))
    :family => word_filed_under(one.family) + [any_word]
    :reversed => ["{one.given} {one.family}"]
    :generation => [one.generation]
    :remark => [one.remark, any_word]
    :degrees => [one.degrees, any_word]
    :courtesy => [one.courtesy, any_word]
    :middle(at) => word_filed_under(one.middle.get(at) else "") + [any_word]
  }
}

fn sought_under(one: Name, part: Part) -> List<Text> {
  match part {
    :given => forms_of(one.given).flat_map(form => word_sought_under(form))
    :family => or_missing(one.family, word_sought_under(one.family))
    :reversed => if one.given == "" or one.family == "" { [] } else { ["{one.family} {one.given}"] }
    :generation => [one.generation]
    :remark => or_missing(one.remark, [one.remark])
    :degrees => or_missing(one.degrees, [one.degrees])
    :courtesy => or_missing(one.courtesy, [one.courtesy])
    :middle(at) => {
      word = one.middle.get(at) else ""
      or_missing(word, word_sought_under(word))
    }
  }
}

fn forms_of(given: Str) -> List<Text> {
  [copy given] + nicknames.formal_names_of(given).filter(formal => formal != given)
}

fn word_filed_under(word: Str) -> List<Text> {
  if initial_of(word) is some(initial) { [word, "{initial}{any_word}"] } else { [word] }
}

fn word_sought_under(word: Str) -> List<Text> {
  initial = initial_of(word) else return [word]
  if initial == word { ["{initial}{any_word}"] } else { [word, initial] }
}

fn or_missing(own: Str, take keys: List<Text>) -> List<Text> {
  if own == "" { [any_word] } else { keys + [""] }
}

fn initial_of(word: Str) -> Text? {
  first = "{try word.chars.first()}"
  if is_initial(first) { first } else { none }
}
