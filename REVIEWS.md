# Reviews

## 2027-01-06, at dbee78b
Tried on the built program: about 100 hand-written cases of namesakes, decisions, names in several
scripts, phone spellings and labels; files that were cut short, concatenated, nested, linked, piped
or fed back in; and 100,000 cards, which took under 2 s. In 1,500 random offices, run with and
without `--join-namesakes` and in reverse order, no detail was lost, no decision was disobeyed, the
option parted nobody and order changed nothing. No real export was at hand.

### Bugs, worst first
Each run exits with 0 and gives no warning. A slash separates a vCard's lines or a CSV file's rows.

1. **After a `same`, `--join-namesakes` joins John Smith to Jane Smith.**
   - Input: `a.csv b.csv --decisions d.csv --join-namesakes -o out`, where
     - a.csv is `Name,Company,Email` / `J. Smith,Acme,` / `John Smith,,john@x.test`
     - b.csv is `Name,Company,Email` / `J. Smith,Acme,` / `Jane Smith,,jane@x.test`
     - d.csv is `Decision,Name,Card,Other name,Other card` / `same,J. Smith,a.csv,John Smith,a.csv` /
       `same,J. Smith,b.csv,Jane Smith,b.csv`
   - Right: two contacts. README.md and NOTES.md say that namesakes stay apart when one "J. Smith" is
     joined to John and the other to Jane. No decision links the two (rule 2).
   - Got: one contact, Jane Smith, with both emails. John is only in her notes, and nothing is listed.
     One `same` is enough, if the other J. Smith is joined to Jane by an email.
2. **Cards with one heading are joined though they spell out different people, even by a switchboard.**
   - Input: three cards with `FN:Acme Sales` / `TEL:020 7946 0000`, an email each, and
     `N:Kim;Min-jun`, `N:Kim;Min-seo` and `N:Kim;Min-ho`. No options.
   - Right: three contacts and a shared number, as with no hyphens, or with those names in FN. NOTES.md
     says that a "Mum" isn't joined to one who's spelled out as someone else. See also rules 1 and 2.
   - Got: one contact, with nothing shared or listed.
   - Also joined: `N:Smith;John;A` and `N:Smith;John;B`, both under `FN:Acme Ltd` / `ORG:Acme`, with
     the option; and `N:Smith;Jane` and `N:Smith;John`, both under `FN:John Smith` on one phone.
3. **A switchboard joins two people if their extensions are in parentheses.**
   - Input: two cards with `FN:John Smith` / `TEL:020 7946 0000`. One also has
     `TEL:020 7946 0000 (ext. 12)`, and the other `TEL:020 7946 0000 (ext. 13)`.
   - Right: two contacts, each with its extension in a slot, as without the parentheses. README.md
     says that a number joins nobody if a card lists it with an extension.
   - Got: one contact. Both extensions are in the notes as "not valid", with two slots free.
     The endings `ext: 12`, `Extn 12`, `,,12` and `,12#` aren't valid either.
4. **A phone under the CSV heading Private is lost.** Such a file is hand-made, but it's accepted.
   - Input: `Name,Mobile,Private` / `Ann Lee,07700 900001,0113 496 0001`.
   - Right: 0113 496 0001 is in a slot, the notes or the report (SPEC.md). Under an unknown heading,
     such as Business, it goes in the notes.
   - Got: it's in none of the three files.
5. **Some organizations in the notes don't count,** for the list or for the option.
   - Input: `Name,Organization 1 - Name,Organization 2 - Name` / `Ann Lee,Beta,Acme` / `Ann Lee,Acme,`.
     Or two Ann Lee vCards, one with `ORG:Beta` / `ORG;TYPE=work:Acme` and one with `ORG:Acme`.
   - Right: a `same name` row, or one contact with the option. The ticket and NOTES.md say that an
     organization in the notes counts, and a plain second `ORG:Acme` does.
   - Got: two contacts and an empty list, with or without the option.

### For the owner to decide
Each of these was seen. They follow the written rules or fall in a gap that's named, but could hurt.
- **README.md's way to undo a namesake join can miss people.** Three different John Smiths at Acme
  get two rows. With `different` in both, the option still joins the second and third, and lists
  nothing. It takes another run without the option to see that pair. And a John Smith who shares a
  home phone with Amy Smith gets that row, so there's no `same name` row to find.
- **A fresh export can point a decision at the wrong card.** Two John Smiths in one book were decided
  `different` by line. With a third added above them, the lines meant other cards, without a word.
- **A country alone is an address in common.** The option joins John Smith of Acme to John Smith of
  Beta if both have only "United States of America" under Business Country/Region.
- **The option takes more than full names.** At one firm it joins two cards named "Dave @ Acme",
  "Dave (plumber)", "Unknown Caller", "N/A N/A" or "Front Desk".
- **Only the exact label "main" marks a switchboard.** John Smith and J Smith are joined by a number
  labeled "Switchboard", "Company Main" or `_$!<CompanyMain>!$_`, by `X-MS-TEL;VOICE;COMPANY`, and by
  `TYPE=main` with the caption "Reception". So are they by a sales@ mailbox that nobody else uses.
- **Names that only agree may be two people.** One home phone joins "Kim Min-jun" to "Kim Jun", and
  "John & Jane Smith" to "John Smith".
- **A vCard's department hides its firm.** Ann Lee with `ORG:Acme;Sales` is neither joined to nor
  listed against Ann Lee with Company Acme and Department Sales in a CSV file.
- **Numbers that can't be dialed take slots,** and aren't reported: "555-0100 555-0101" becomes
  55501005550101, and "+44 20 7946 0000 (12)" becomes +44207946000012.
- **A `shared` Value that no card has is ignored,** as when a spreadsheet turns 02079460000 into
  2079460000. The number goes on joining cards.
- **A UTF-8 CSV file with a Windows-1252 one added to it** is garbled, if it has no byte-order mark:
  "Zoë" becomes "ZoÃ«".

Namesakes who must stay apart took 0.8 s for 10,000 and 3.4 s for 20,000, which seems harmless.
