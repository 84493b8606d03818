// Why a file can't be read. Carrying on past any of these could lose someone's details, or a
// decision.

pub table Reason  | message: Str {
  bad_encoding    | "the text is damaged, or isn't in UTF-8, UTF-16 or Windows-1252"
  outside_card    | "expected BEGIN:VCARD"
  unfinished_card | "this card has no END:VCARD"
  bad_row         | "this row has a stray quote, or the wrong number of cells"
  second_header   | "this row is a header, and isn't the same as the first"
  unknown_format  | "expected BEGIN:VCARD, or a CSV header with a column of names"
  no_decisions    | "expected a CSV header with a Decision column"
}

pub data Damage { line: Int, reason: Reason }
