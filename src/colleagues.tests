// The claims about joining take Name's word for what a card is called. These tests know who is
// behind each card, and go through the readers.
import ./pooling { Directory, Export, Settings }
import ./samples { vcards }

table Colleague | given: Str | family: Str {
  ann_lee       | "Ann"      | "Lee"
  ann_davis     | "Ann"      | "Davis"
  mary_lee      | "Mary"     | "Lee"
  bo_ek         | "Bo"       | "Ek"
  ivan          | "Иван"     | "Петров"
}

// What people and their address books put around a name.
table Wrapping | before: Str     | after: Str {
  plain        | ""              | ""
  title        | "Dr. "          | ""
  quotes       | "'"             | "'"
  parentheses  | "("             | ")"
  remark       | ""              | " (Sales)"
  at_company   | ""              | " @ Acme"
  tight_at     | ""              | "@Acme"
  with_mailbox | ""              | " <sales@x.test>"
  in_remark    | ""              | " (sales@x.test)"
  mailbox      | "sales@x.test " | ""
  as_comment   | "a@x.test ("    | ")"
  number       | "555 0100 ("    | ")"
  unknown      | "Unknown ("     | ")"
}

data Entry { wrapping: Wrapping }

fn Entry.export(self, who: Colleague, number: Str, file: Str) -> Export {
  shown = "{@wrapping.before}{who.given} {who.family}{@wrapping.after}"
  Export { contents: vcards(["FN:{shown}|TEL:{number}"]).into_bytes(), file }
}

fn pooled(exports: [Export]) -> Directory {
  pooling.pool(copy exports, Settings { country: none, shared_at: 2 })
}

test "two people on one number stay apart and make it shared, however they're written" (
  one: Entry,
  other: Entry,
) {
  for a in Colleague.all {
    for b in Colleague.all.filter(b => b != a) {
      found = pooled([one.export(a, "100", "a"), other.export(b, "100", "b")])
      expect (found.contacts.size, found.shared_count) == (2, 1)
    }
  }
}

test "someone's cards are joined by their own number, however they're written" (
  one: Entry,
  who: Colleague,
) {
  plain = Entry { wrapping: :plain }
  found = pooled([one.export(who, "100", "a"), plain.export(who, "100", "b")])
  expect (found.contacts.size, found.shared_count) == (1, 0)
}
