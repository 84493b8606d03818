# Reviews
Fixed since: the first review's bugs 1, 4 and 5, and the second's 1, 2 and 3. So are two of the gaps, a
country alone and a vCard's department, and a job title under Title no longer counts as a name.

## 2027-01-06, at dbee78b
Tried on the built program: about 100 hand-written cases of namesakes, decisions, names in several
scripts, phone spellings and labels; files that were cut short, concatenated, nested, linked, piped
or fed back in; and 100,000 cards, which took under 2 s. In 1,500 random offices, run with and
without `--join-namesakes` and in reverse order, no detail was lost, no decision was disobeyed, the
option parted nobody and order changed nothing. No real export was at hand.

### Bugs, worst first
Each run exits with 0 and gives no warning. A slash separates a vCard's lines or a CSV file's rows.

1. **After a `same`, `--join-namesakes` joins John Smith to Jane Smith.**
   - Input: `a.csv b.csv --decisions d.csv --join-namesakes -o out`, where
     - a.csv is `Name,Company,Email` / `J. Smith,Acme,` / `John Smith,,john@x.test`
     - b.csv is `Name,Company,Email` / `J. Smith,Acme,` / `Jane Smith,,jane@x.test`
     - d.csv is `Decision,Name,Card,Other name,Other card` / `same,J. Smith,a.csv,John Smith,a.csv` /
       `same,J. Smith,b.csv,Jane Smith,b.csv`
   - Right: two contacts. README.md and NOTES.md say that namesakes stay apart when one "J. Smith" is
     joined to John and the other to Jane. No decision links the two (rule 2).
   - Got: one contact, Jane Smith, with both emails. John is only in her notes, and nothing is listed.
     One `same` is enough, if the other J. Smith is joined to Jane by an email.
2. **Cards with one heading are joined though they spell out different people, even by a switchboard.**
   - Input: three cards with `FN:Acme Sales` / `TEL:020 7946 0000`, an email each, and
     `N:Kim;Min-jun`, `N:Kim;Min-seo` and `N:Kim;Min-ho`. No options.
   - Right: three contacts and a shared number, as with no hyphens, or with those names in FN. NOTES.md
     says that a "Mum" isn't joined to one who's spelled out as someone else. See also rules 1 and 2.
   - Got: one contact, with nothing shared or listed.
   - Also joined: `N:Smith;John;A` and `N:Smith;John;B`, both under `FN:Acme Ltd` / `ORG:Acme`, with
     the option; and `N:Smith;Jane` and `N:Smith;John`, both under `FN:John Smith` on one phone.
3. **A switchboard joins two people if their extensions are in parentheses.**
   - Input: two cards with `FN:John Smith` / `TEL:020 7946 0000`. One also has
     `TEL:020 7946 0000 (ext. 12)`, and the other `TEL:020 7946 0000 (ext. 13)`.
   - Right: two contacts, each with its extension in a slot, as without the parentheses. README.md
     says that a number joins nobody if a card lists it with an extension.
   - Got: one contact. Both extensions are in the notes as "not valid", with two slots free.
     The endings `ext: 12`, `Extn 12`, `,,12` and `,12#` aren't valid either.
4. **A phone under the CSV heading Private is lost.** Such a file is hand-made, but it's accepted.
   - Input: `Name,Mobile,Private` / `Ann Lee,07700 900001,0113 496 0001`.
   - Right: 0113 496 0001 is in a slot, the notes or the report (SPEC.md). Under an unknown heading,
     such as Business, it goes in the notes.
   - Got: it's in none of the three files.
5. **Some organizations in the notes don't count,** for the list or for the option.
   - Input: `Name,Organization 1 - Name,Organization 2 - Name` / `Ann Lee,Beta,Acme` / `Ann Lee,Acme,`.
     Or two Ann Lee vCards, one with `ORG:Beta` / `ORG;TYPE=work:Acme` and one with `ORG:Acme`.
   - Right: a `same name` row, or one contact with the option. The ticket and NOTES.md say that an
     organization in the notes counts, and a plain second `ORG:Acme` does.
   - Got: two contacts and an empty list, with or without the option.

### For the owner to decide
Each of these was seen. They follow the written rules or fall in a gap that's named, but could hurt.
- **README.md's way to undo a namesake join can miss people.** Three different John Smiths at Acme
  get two rows. With `different` in both, the option still joins the second and third, and lists
  nothing. It takes another run without the option to see that pair. And a John Smith who shares a
  home phone with Amy Smith gets that row, so there's no `same name` row to find.
- **A fresh export can point a decision at the wrong card.** Two John Smiths in one book were decided
  `different` by line. With a third added above them, the lines meant other cards, without a word.
- **A country alone is an address in common.** The option joins John Smith of Acme to John Smith of
  Beta if both have only "United States of America" under Business Country/Region.
- **The option takes more than full names.** At one firm it joins two cards named "Dave @ Acme",
  "Dave (plumber)", "Unknown Caller", "N/A N/A" or "Front Desk".
- **Only the exact label "main" marks a switchboard.** John Smith and J Smith are joined by a number
  labeled "Switchboard", "Company Main" or `_$!<CompanyMain>!$_`, by `X-MS-TEL;VOICE;COMPANY`, and by
  `TYPE=main` with the caption "Reception". So are they by a sales@ mailbox that nobody else uses.
- **Names that only agree may be two people.** One home phone joins "Kim Min-jun" to "Kim Jun", and
  "John & Jane Smith" to "John Smith".
- **A vCard's department hides its firm.** Ann Lee with `ORG:Acme;Sales` is neither joined to nor
  listed against Ann Lee with Company Acme and Department Sales in a CSV file.
- **Numbers that can't be dialed take slots,** and aren't reported: "555-0100 555-0101" becomes
  55501005550101, and "+44 20 7946 0000 (12)" becomes +44207946000012.
- **A `shared` Value that no card has is ignored,** as when a spreadsheet turns 02079460000 into
  2079460000. The number goes on joining cards.
- **A UTF-8 CSV file with a Windows-1252 one added to it** is garbled, if it has no byte-order mark:
  "Zoë" becomes "ZoÃ«".

Namesakes who must stay apart took 0.8 s for 10,000 and 3.4 s for 20,000, which seems harmless.

## 2027-01-06, second review, at f8d37d8
The code is the same, so this looked where the first review didn't. Tried on the built program:
about 60 hand-written cases of titles and suffixes, foreign numbers, Outlook's and Android's labels,
each vCard version's escapes, revision dates, line endings and invisible characters. No real export
was at hand. These held:
- A write that fails, or a folder in a file's place, exits with 3 and leaves the old output. Three
  runs at once leave one run's three files (10 times of 10). A replaced file keeps its mode.
- A row of the list can be filled in and handed back, for 161 pairs of odd names and book names.
- 20,000 files, 50,000 cards for one person, 100,000 phones on one card and 300 MB of photos each
  take about a second. The photos need 1 GB.

### Bugs, worst first
Each run exits with 0 and gives no warning. A slash separates a vCard's lines or a CSV file's rows.

1. **With a title such as Professor or Rev., two people are joined, even by a switchboard.**
   - Input, with `--shared-at 2`: `Title,First Name,Last Name,Business Phone,E-mail Address` /
     `Professor,Ann,Smith,020 7946 0000,ann@x.test` / `,P.,Smith,020 7946 0000,paul@x.test`.
   - Right: two contacts and a shared number, as with `Prof`. Ann isn't P. (NOTES.md, rules 1 and 2).
   - Got: one contact, Professor Ann Smith, with Paul's email in a slot. Nothing is shared or listed.
   - Also joined by one phone, with no options: `FN:J. Smith` / `N:Smith;John;;Rev.` to `FN:Jane Smith`,
     which leaves John only in Jane's notes; and "Ann Smith, CFA" to "C. Smith".
2. **Such a title or degree also splits one person, and her own email is called shared.**
   - Input: `Title,First Name,Last Name,Suffix,E-mail Address` / `Professor,Ann,Lee,,ann@x.test` /
     `,Ann,Lee,MSc,ann@x.test` / `,Ann,Lee,,ann@x.test`.
   - Right: one contact, as with `Prof` and `M.Sc.`. README.md says that names agree despite common
     titles and degrees, and these are in columns of their own.
   - Got: three contacts, with ann@x.test labeled `shared` on each, and an empty list.
   - Two vCards with `FN:Ann Lee` and one email also stay apart, even with `--join-namesakes`, if
     they have `N:Lee;Ann;;Professor;` and `N:Lee;Ann;;;OBE`. Those two are listed.
3. **`--country` turns a number from elsewhere into one that doesn't exist, and the real one is lost.**
   - Input, with `--country us`: `FN:Ann Lee` / `TEL:0113 496 0001` / `TEL:011 234 5678`, which are
     national numbers in Leeds and Johannesburg.
   - Right: 01134960001 and 0112345678, as a London number stays 02079460000. NOTES.md says that any
     but a national number "keeps just the digits that it had". Both are too short for a call abroad.
   - Got: +34960001 (Spain) and +2345678 (Nigeria) in slots, with nothing in the notes or the report.
4. **A vCard's label is dropped, so an assistant's phone passes for the person's own and displaces it.**
   - Input: `FN:Ann Lee` / `TEL;CELL:07700 900001` / `TEL;WORK:020 7946 0001` /
     `X-MS-TEL;VOICE;ASSISTANT:020 7946 0002` / `TEL;VOICE:020 7946 0003`.
   - Right: 0003 gets the third slot, since no label comes before "any other" (README.md's fourth
     rule), and 0002 is noted as the assistant's. That's what the same contact gets from Outlook's CSV.
   - Got: 0002 has the slot with no label, and 0003 is in the notes. No file says "assistant".
     The labels in Android's `TEL;X-Old` and `TEL;X-CUSTOM(…)`, and in `TYPE=wife`, vanish too.
5. **A backslash in a vCard 2.1 note garbles it.**
   - Input: `VERSION:2.1` / `FN:Ann Lee` / `NOTE:See \\srv\new\notes`.
   - Right: the note as written. A card's own notes are kept, and `\n` isn't an escape in version 2.1.
   - Got: three lines, `See \srv`, `ew` and `otes`.
6. **"Ann Lee, Ph.D." is joined to "Ann Lee, M.D."**
   - Input: those two names, each with `TEL:7654321`.
   - Right: two contacts, as for D.D.S. and M.D. NOTES.md says that different degrees make names differ.
   - Got: one contact.

### For the owner to decide
Each of these was seen. They follow the written rules or fall in a gap, but could hurt.
- **A decisions file is accepted as an address book,** as in `*.csv --decisions decided.csv`. Its row
  becomes a card, so a John Smith's notes get the phone and email of the one he's `different` from.
- **A CSV column headed Title is always part of the name,** as in Outlook. If it holds job titles,
  the directory has "Director Ann Lee", who is joined to "D. Lee" and not to "Ann Lee".
- **A firm's nameless card can take over a person's heading.** A dated one with just `ORG:Regus
  Reception` and a phone joins Ann Lee, CEO of Beta. She's then at Regus Reception, with no job title.
- **A name agrees with its reverse,** which README.md doesn't say. One phone joins James Thomas to
  Thomas James, even when each card says which is the family name.
- **A remark counts only against another remark.** One phone joins "John Smith (wife)" to "John
  Smith". It also joins "Miss Jones" to "Mrs Jones".
- **A stand-in phone is valid.** "0" or "000-000-0000" joins Dave of Acme to David Jones of Beta.
- **Unusable values can push out good ones.** `mailto:ann@x.test?subject=Hi` and `ann@x.test.` take
  both slots from ann@x.test, and a work address of only direction marks beats a real home address.
- **Labels of two words mostly rank as "any other".** "Work Pager", "Fax 2" and "Fax (work)" keep a
  "Work Mobile" that's listed after them out of the slots.
- **A number as the display name beats a real name.** `FN:07700 900001` / `N:Lee;Ann` is filed under
  the number, with Ann Lee in the notes.
- **`--country it` adds +39 to any 8 to 11 digits,** so "39 06 1234567" becomes +3939061234567 and
  "1 212 555 0100" becomes +3912125550100.
- **Thunderbird's headings are half understood.** Primary Email and Mobile Number go in the notes with
  every slot free, and "Leeds, UK" takes the address slot from its own street.
- **Mixed line endings can empty a vCard.** If its lines from VERSION on are parted by a bare CR, but
  BEGIN and END by LF, it's a blank contact and its phone is nowhere. A file with only CRs is refused.
