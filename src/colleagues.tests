// The claims about joining take Name's word for what a card is called. These tests know who is
// behind each card, and go through the readers.
import csv
import ./directory { Directory }
import ./input { Input }
import ./pooling { Settings }
import ./samples { book_of, input_of }

table Colleague | given: Str | family: Str {
  ann_lee       | "Ann"      | "Lee"
  ann_davis     | "Ann"      | "Davis"
  mary_lee      | "Mary"     | "Lee"
  bo_ek         | "Bo"       | "Ek"
  ivan          | "Иван"     | "Петров"
  nikos         | "Νίκος"    | "Παππάς"
  emile         | "Émile"    | "Roy"
}

// What people and their address books put around a name.
table Wrapping | before: Str      | after: Str {
  plain        | ""               | ""
  title        | "Dr. "           | ""
  quotes       | "'"              | "'"
  parentheses  | "("              | ")"
  remark       | ""               | " (Sales)"
  at_company   | ""               | " @ Acme"
  tight_at     | ""               | "@Acme"
  with_mailbox | ""               | " <sales@x.test>"
  in_remark    | ""               | " (sales@x.test)"
  mailbox      | "sales@x.test "  | ""
  as_comment   | "a@x.test ("     | ")"
  number       | "555 0100 ("     | ")"
  unknown      | "Unknown ("      | ")"
  doctor       | ""               | ", M.D."
  no_comma     | ""               | " M.D."
  no_dots      | ""               | ", MD"
  two_degrees  | "Dr "            | ", M.B.A., Ph.D."
  any_letters  | ""               | ", B.E. (Sales)"
  professor    | "Professor Sir " | ""
  reverend     | "Reverend "      | " BSc"
  rev          | "Dr Rev. "       | ", MSc, CFA"
  honors       | ""               | " MBE OBE"
}

// A card's display name may be anything, so long as the name is spelled out in its parts.
type Display = whole | blank | given | family | formal | initial | mailbox | company

data Entry { wrapping: Wrapping, display: Display, has_parts: Bool, is_sheet: Bool }

fn Entry.display_name(self, who: Colleague) -> Text {
  match @display {
    :whole => "{@wrapping.before}{who.given} {who.family}{@wrapping.after}"
    :blank => ""
    :given => who.given
    :family => who.family
    :formal => "Dr {who.family}"
    :initial => "{who.given.char_list()[0]}. {who.family}"
    :mailbox => "sales@x.test"
    :company => "Acme"
  }
}

fn Entry.export(self, who: Colleague, number: Str, file: Str) -> Input {
  shown = @display_name(who)
  (given, family) = if @has_parts or @display is not :whole {
    (who.given, who.family)
  } else {
    ("", "")
  }

  if not @is_sheet {
    card = "FN:{shown}|N:{family};{given}|TEL:{number}"
    return book_of([card], file)
  }

  var sheet = csv.Writer.for_programs(',')
  sheet.write_row(["Name", "First Name", "Last Name", "Phone"])
  sheet.write_row([shown, given, family, number])
  input_of(sheet.take_text(), file)
}

fn pooled(exports: [Input]) -> Directory {
  pooling.pool(copy exports, Settings { country: none, shared_at: 2 })
}

test "two people on one number stay apart and make it shared, however they're written" (
  one: Entry,
  other: Entry,
) {
  for a in Colleague.all {
    for b in Colleague.all.filter(b => b != a) {
      found = pooled([one.export(a, "100", "a"), other.export(b, "100", "b")])
      expect (found.contacts.size, found.shared_count) == (2, 1)
    }
  }
}

test "someone's cards are joined by their own number, however they're written" (
  one: Entry,
  who: Colleague,
) {
  // A card that's headed by another name is only joined to those with that heading.
  plain = Entry { ..one, wrapping: :plain, display: :whole, has_parts: false }
  other = if one.display is :company { one } else { plain }
  found = pooled([one.export(who, "100", "a"), other.export(who, "100", "b")])
  expect (found.contacts.size, found.shared_count) == (1, 0)
}

// What may be in a prefix or a suffix field. Some are a colleague's own name or initial.
table Affix | text: Str {
  blank     | ""
  rank      | "Capt."
  two_ranks | "Lt.Col."
  job       | "Head of Sales"
  letters   | "FRICS"
  dotted    | "F.R.I.C.S."
  several   | "CEng, MICE"
  slashed   | "MA/LLB"
  honors    | "BA (Hons)"
  mixed     | "Dr.-Ing."
  given     | "Mary"
  family    | "Lee"
  initial   | "M."
  foreign   | "Иван"
}

// Which of the two its display name repeats, and where.
type Layout = absent | bare | both | prefix | suffix | comma | filed | formal

data Honored { prefix: Affix, suffix: Affix, layout: Layout, is_sheet: Bool }

fn Honored.display_name(self, who: Colleague) -> Text {
  (prefix, suffix) = (@prefix.text, @suffix.text)
  match @layout {
    :absent => ""
    :bare => "{who.given} {who.family}"
    :both => "{prefix} {who.given} {who.family} {suffix}"
    :prefix => "{prefix} {who.given} {who.family}"
    :suffix => "{who.given} {who.family} {suffix.replace(".", "")}"
    :comma => "{prefix} {who.given} {who.family}, {suffix}"
    :filed => "{who.family}, {prefix} {who.given} {suffix}"
    :formal => "{prefix} {who.family}"
  }
}

fn Honored.export(self, who: Colleague, number: Str, file: Str) -> Input {
  (shown, prefix, suffix) = (@display_name(who), @prefix.text, @suffix.text)
  if not @is_sheet {
    parts = "{who.family};{who.given};;{prefix};{suffix}"
    card = "FN:{shown}|N:{parts}|TEL:{number}|ORG:Acme"
    return book_of([card], file)
  }

  var sheet = csv.Writer.for_programs(',')
  sheet.write_row(["Name", "Suffix", "Title", "First Name", "Last Name", "Phone", "Company"])
  sheet.write_row([shown, suffix, prefix, who.given, who.family, number, "Acme"])
  input_of(sheet.take_text(), file)
}

test "no prefix or suffix changes whom a card is joined to or listed against" (one: Honored) {
  plain = Honored { prefix: :blank, suffix: :blank, layout: :bare, is_sheet: false }
  for a in Colleague.all {
    for b in Colleague.all {
      by_phone = pooled([one.export(a, "100", "a"), plain.export(b, "100", "b")])
      expect (by_phone.contacts.size, by_phone.shared_count) == if a == b { (1, 0) } else { (2, 1) }

      // The list goes by display names alone, and "Prof Lee" doesn't agree with "Ann Lee".
      is_alike =
        one.display_name(a) == plain.display_name(b) or (a == b and one.layout is not :formal)
      by_firm = pooled([one.export(a, "1", "a"), plain.export(b, "2", "b")])
      expect by_firm.duplicates.size == Int(is_alike)
    }
  }
}
