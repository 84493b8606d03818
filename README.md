# contact-slots

This command pools an office's address books into one directory, which has room for three phones,
two emails and one address for each contact. It joins the cards that are one person's, and tells a
switchboard or a team mailbox from someone's own by how many names use it. Whatever doesn't fit in
a slot goes in the contact's notes, and is reported.

It reads vCard files (2.1, 3.0 and 4.0), and Google's and Outlook's CSV exports with English
headings.

## Pooling address books
**First, build the program and run it on the books.** `--country` says where the numbers that have
no country code are from.

    stet build
    tmp/main example/priya.vcf example/tom.vcf --country gb --out pooled

That prints

    Pooled 8 cards into 7 contacts.
    Shared numbers and mailboxes: 2
    Phones, emails and addresses pushed into notes: 2
    Likely duplicates to review: 2

and writes three files:
- **pooled/directory.csv** has a row for each contact, with the slots, their labels and the notes.
  It's for importing, so its cells are exact. A spreadsheet may take one for a formula or a number.
- **pooled/loss-report.csv** lists what was pushed into the notes or left out, with the reason and
  the cards that it came from. It's safe to open in a spreadsheet.
- **pooled/duplicates.csv** lists the contacts that may be one person, for you to decide on. It's
  safe to open in a spreadsheet too.

**Next, decide on the duplicates.** Robert Smith and Bob Smith were joined, since their names agree
and they have an email in common. Two other pairs have a phone in common, but their names differ, so
they're only listed. Open duplicates.csv, and write `same` or `different` in its first column. Here
Sue has changed her surname, and the Rays share a home phone:

| Decision | Name | Card | Other name | Other card |
|-|-|-|-|-|
| same | Sue Park | example/tom.vcf:17 | Sue Hart | example/priya.vcf:20 |
| different | Will Ray | example/tom.vcf:22 | Tess Ray | example/priya.vcf:27 |

Save it **somewhere else**, since each run replaces duplicates.csv. The file example/decided.csv is
this list, filled in and saved.

**Then run again with your decisions.**

    tmp/main example/priya.vcf example/tom.vcf --country gb --decisions example/decided.csv --out pooled

That prints

    Pooled 8 cards into 6 contacts.
    Shared numbers and mailboxes: 2
    Phones, emails and addresses pushed into notes: 2
    Likely duplicates to review: 0

Sue is now one contact, with her old name in the notes, and the Rays are no longer listed. The
directory is ready to import. Pass the decisions on every later run, since the program remembers
nothing.

## What's proved, and what's only tested
What's proved holds for every input, and `stet prove` checks it. What's only tested was tried on
written or randomly drawn cases, which `stet test --scripts` runs. Some of those tests compare the
program with a slow model, which is a second, plainer version of its rules.

The proofs are about the cards as the program reads them, and reading them rightly is mostly just
tested. The [limits](#limits) below include the cards that it's known to misread.

**Reading.** Unless a file is refused, it's proved that:
- Each phone, email and address property that's found in a vCard is on a card.
- So is each value in a CSV row's phone, email and address columns, unless the row repeats the
  header. An address that's given in parts may be kept as another with the same words.
- The directory is made from all the cards that were read, and no others. Of files with the same
  bytes, only the one whose name sorts first counts.

The rest of reading is only tested. That includes telling a file's format and character set, finding
and decoding a vCard's properties, knowing what a CSV heading means, and never taking a second
header for a contact. It also includes splitting a cell at `:::`, putting an address's parts together
or letting its Formatted text stand for them, reading labels and dates, normalizing values, and
putting each detail on the right card of its file. Drawn exports try each version's folds,
quoted-printable, UTF-16, grouped labels, several values in a cell, and files that were cut short,
copied or concatenated.

**Joining.** It's proved that:
- A switchboard or a team mailbox never joins two people, even through other cards. That means a
  number or a mailbox that `--shared-at` different names use or that's decided `shared`, and a number
  with no extension that some card labels main or lists with an extension that the program can read.
- Nor does an invalid value, or a name alone. You can still join any two cards with `same`.
- An address or an organization joins nobody, except that with `--join-namesakes` it may join two
  cards with the same display name of two words or more. An address with no digit never does.
- Cards that are joined without `--join-namesakes` are still joined with it.
- All the names [agree](#who-is-joined) in a contact that has no `same`. Two names that don't agree
  share a contact with `--join-namesakes` only if they share one without it. Nothing else is proved
  about the names in a contact that has a `same`, even those of cards that it doesn't mention.
- Whatever is decided, each card goes into exactly one contact. A contact has every phone, email and
  address on its own cards, and none from any other card.

These rely on work that's only tested. The program has to read a card's name, titles, degrees and
organizations, and a number's label and extension. It has to tell which names agree, how many words
they have, whether a value is valid, and which spellings are the same. A mistake there can still
join two people, or take two details for one and keep just one of them.

It's also only tested that cards which should be joined are, and that nothing is called shared when
too few names use it. Both are checked against slow models, with mailboxes, extensions, main numbers,
nameless cards, namesakes and a name that fits two people.

**Decisions.** It's proved that in a run that succeeds, the two cards of each `same` are in one
contact and those of each `different` aren't, in whatever order they come.

That's for the decisions as they were read. It's only tested that no row is skipped, and that each is
matched to the right cards or Value. A slow model tests that a contact with a `same` gets just the
cards joined to each side, that no more joins give way than have to, and that email goes first. It
also tests what's labeled and counted as shared, that only a real contradiction is refused, and that
the decisions' order changes nothing.

**The list of duplicates** is only tested. The tests compare its rows with a slow model's, and check
that it's safe in a spreadsheet and that each row can be filled in and handed back.

**Slots.** It's proved that:
- No contact has more than three phones, two emails and one address in slots, and these are valid.
- A valid phone, email or address misses out only if all the slots for its kind are full, and none
  holds one that ranks lower by [the six rules](#what-gets-a-slot).

Working out the facts that those rules compare is only tested, against a slow model. They are a
detail's label, date and number of cards, whether it's marked as shared, and whether the third rule
favors it. The order within the slots is only tested too, and so are ties.

**Writing.** It's proved that:
- Read back as CSV, directory.csv has one row for each contact, with its name and each slot's value
  in the right column. Each detail that missed a slot is on a line of that row's notes.
- Each of those also has a row in loss-report.csv, with its contact's number.
- Every address book and decisions file on the command line is read, and the cards are pooled with
  the options given there.
- Only the three output files are saved. Once the cards are pooled, a run exits with 0 only if saving
  all three reported no error.

The headers, labels and other columns are only tested, and so are birthdays, notes, photos and the
like. It's only tested that the notes and the report have nothing extra, and that saving survives
crashes and failures.

**Order.** If a run succeeds, it's proved that giving the address books in any other order makes the
same contacts and the same list.

**Your address books and decisions.** Each input is checked on every run not to be one of the three
output files, and it's proved that nothing is saved unless they all pass. The check itself is only
tested.

The proofs rely on the claims of Stet's own libraries, such as its CSV reader and writer, and say
nothing of a run that panics or runs out of memory. The sample exports were written by hand, and not
by real address books. No real spreadsheet has saved the list, either.

Scripts pool 100,000 cards, list 100,000 people on one switchboard, obey as many decisions and join
as many namesakes, each of which takes a few seconds. Namesakes who have to stay apart are compared
in pairs, so 20,000 different people under one display name at one firm take about 15 seconds, or 30
if it's `same` that tells them apart. Everything is held in memory, at about 3 to 4 KB a card.

## Limits
These are the known bugs and gaps, worst first. None of them gives a warning.

1. **A bare CR inside a vCard can lose a phone.** It doesn't end a line, so what follows is read as
   part of the line before. After VERSION, that's in none of the three files. A file that has only
   CRs is refused.
2. **Some extensions aren't understood,** such as "(ext. 12)", "ext: 12", "Extn 12", ",,12" and
   ",12#". Such a number goes in the notes as not valid, and doesn't mark its switchboard, which can
   then join two John Smiths.
3. **One display name can join people who are spelled out differently.** One phone, even a
   switchboard, joins Min-jun and Min-seo Kim if both cards are headed "Acme Sales". It joins John
   and Jane Smith if both are headed "John Smith". So does `--join-namesakes`.
4. **Only the label "main" marks a switchboard.** "Switchboard", "Company Main" and
   `X-MS-TEL;COMPANY` don't, nor does `TYPE=main` under a caption such as "Reception". Such a number
   joins John Smith to J. Smith if few names use it, as do a little-used sales@ mailbox and a
   stand-in such as "000-000-0000".
5. **Names that agree may be two people's.** One phone joins "Kim Min-jun" to "Kim Jun", "John & Jane
   Smith" or "John Smith (wife)" to "John Smith", "Ann Lee, Sales" to "Sales", James Thomas to Thomas
   James, Miss Jones to Mrs Jones, and "Ann Lee, Ph.D." to "Ann Lee, M.D."
6. **`--join-namesakes` takes more than full names,** such as "Dave (plumber)", "Front Desk" and
   "Unknown Caller". Its wrong joins can also take [several rounds](#namesakes) to find.
7. **Decisions can go astray.** After a fresh export, a line can point at another card of the same
   name. A `shared` Value does nothing once a spreadsheet has dropped its leading 0. A decisions file
   that's given as an address book, as by `*.csv`, is read as cards that mix two people's details.
8. **"Capt. Tom Ray" with a prefix field isn't joined to the same name without one,** even by
   `--join-namesakes`. The two are listed if they have something in common.
9. **Values that can't be used can take slots from good ones.** "555-0100 555-0101" and
   "+44 20 7946 0000 (12)" each become one long number, and `--country it` puts +39 before any 8 to
   11 digits. `ann@x.test.`, `mailto:ann@x.test?subject=Hi` and an address of only invisible
   characters all count as valid.
10. **Some labels and headings aren't understood.** A vCard's own types, such as ASSISTANT and
    `TYPE=wife`, are dropped, so an assistant's phone passes for the person's own. "Work Mobile" and
    "Work Pager" rank as any other label. Thunderbird's Primary Email and Mobile Number go in the
    notes, and its street and town are two addresses.
11. **A contact can get the wrong heading.** A newer card with only a firm and a phone gives the
    person that firm, and takes away their job title. A number as the display name beats a name
    that's spelled out. A job title in a CSV column headed Title is written as part of the name.
12. **Some text is garbled.** Backslashes in a vCard 2.1 note, as in `\\srv\new`, are read as escapes.
    If a Windows-1252 CSV file is added to a UTF-8 one with no byte-order mark, "Zoë" becomes "ZoÃ«".

## The command line
| Option | What it does |
|-|-|
| `-o`, `--out FOLDER` | The three files go in this folder, and replace an earlier run's. |
| `--country NAME` | National numbers are from this country, such as `us` or `gb`. `--help` lists them. Without it, `020 7946 0000` and `+44 20 7946 0000` are two numbers. For `us` and `ca`, a leading 011 means a call abroad only if nine digits or more follow, apart from any extension. Otherwise the number keeps its digits, so Leeds's `0113 496 0001` is `01134960001`. |
| `--shared-at N` | A phone or an email is shared once this many different names use it. It's 3 by default, and 2 is the most cautious. |
| `--decisions FILE` | The run obeys the [decisions](#decisions) in this CSV file. The option may be repeated. |
| `--join-namesakes` | Cards that have the same name and something in common are joined too. See [Namesakes](#namesakes). |

Files with the very same bytes are one book, and the report cites the name that sorts first, byte by
byte. In a CSV file, a row that repeats the header is skipped. Any other row makes the file damaged
if it has no blank cell, a name heading, and a phone, email or address heading.

The program exits with 1 for a damaged export or a decision that can't be obeyed, and 2 for a wrong
command line, a file that can't be read or an input that's one of the outputs. Neither writes
anything. It exits with 3 if the output can't be saved.

## Who is joined
Cards are joined when they have a phone or an email in common and their names agree. Names agree
despite case, accents, [titles and degrees](#titles-and-degrees), initials, common English nicknames,
`Smith, John` order, and a missing middle or family name. A card goes by its display name, filled out
from the name that it spells out in parts. Where those two differ, the spelled-out name doesn't
always keep people apart, as the third [limit](#limits) says.

| Different names that use a phone or an email | It joins |
|-|-|
| one | its cards |
| more than one, as in a household | only cards with the very same name |
| `--shared-at` or more: a switchboard or a team mailbox | nobody, and is labeled `shared` |

A number with no extension also joins nobody if any card labels it main, as Outlook's Company Main
Phone does, or lists it with an extension such as "x12", "ext. 12", "#12" or ",12". That doesn't make
it `shared`, and the number with its extension joins as any other does. An unmarked switchboard that
too few names use can't be recognized, so it can join two people whose names agree.

## Titles and degrees
These words are known in any name, in any case. **Any other word passes for part of the name,** so
"Capt. Tom Ray" agrees with "C. Ray" and not with "Tom Ray", unless its card gives Capt. as a prefix.

| Words | Count as |
|-|-|
| Mr, Mrs, Ms, Miss, Mx, Dr, Prof | titles. Mr differs from Mrs, Ms and Miss. |
| Professor, Rev, Reverend, Sir | titles, if they lead the name |
| Jr, Sr, II, III, IV | generations, which have to match |
| PhD, Ph.D., Esq | nothing |
| BSc, MSc, CFA, MBE, OBE, MD, DDS, RN, MBA, CPA, and other dotted letters such as M.D. | degrees, after a whole name. Two names differ if both have these, and not the same ones. |

What a card gives in a name's prefix or suffix field is never a given, middle or family name on that
card, even where its display name repeats it. Those fields are in a vCard's N, and under CSV's Title,
Name Prefix, Suffix and Name Suffix. Words such as Mrs and Jr keep their meaning there. Any other
prefix counts as Prof does, and any other suffix as a degree.

## Namesakes
With `--join-namesakes`, two cards are also joined if their display names are equal, ignoring case
and accents, and those two cards have an organization, an address or a valid phone or email in
common. The name needs two words or more, so a blank, a number or "Dave" isn't enough. Nor are names
that only agree, such as "Bob Ray" and "Robert Ray". Each card brings along those that it's joined to.

An address counts here only if it has a digit, so "London, United Kingdom" joins nobody. The list
still counts any address.

Here and in the list, each of a card's organizations counts, and a vCard's also counts by its firm
alone. So `ORG:Acme;Sales` has Acme in common with `ORG:Acme;IT`, and nothing with `ORG:Beta;Sales`.

These joins come after all the others, and undo none. Namesakes still stay apart if:
- all that they have in common is a switchboard or a team mailbox, whether it's shared or marked
- joining them would bring different names together, as when one "J. Smith" is joined to John Smith
  and the other to Jane Smith, even by `same`. Two names that one side already has don't count, so a
  second Sue Hart still joins the one whom you decided is Sue Park. Equal display names can differ
  too, if only one card gives a word such as Capt. as a prefix.
- a `different` is in the way. A card that fits both of its people joins just one.

**The option can join two real people who have one name and work at one firm,** and once they're one
contact, duplicates.csv doesn't show them. To undo that:
1. Run without the option, and find their `same name` row in duplicates.csv.
2. Put `different` in its Decision column, and save the list somewhere else.
3. Run with both `--join-namesakes` and `--decisions FILE` from then on.

Those steps can miss people, since a contact has only one row. Three John Smiths get two rows, and
the option still joins the second to the third. So repeat the first two steps, with your decisions,
until no such row is left. A contact that's listed for `own detail` has no `same name` row until you
decide that one. If a card ends up with the wrong person, decide `same` for it and the right one.

## Likely duplicates
A contact has one row at most in duplicates.csv, against the lowest-numbered earlier contact under
the first of these reasons that finds one. What's in the notes counts.

| Reason | The two contacts have |
|-|-|
| `own detail` | a valid phone or email in common that's neither shared nor a marked switchboard, or that both label mobile and no decision calls shared |
| `same name` | the same name in the directory, ignoring case and accents, or none, and an organization, an address or a valid phone or email in common |
| `similar name` | the same, with names that only agree |

A row has a blank Decision, each side's name and a card that bears it, one Value that they have in
common and the Reason. Then come each side's contact number, organization and slots.

## Decisions
You can fill in the list, as [above](#pooling-address-books), or write rows yourself. These work with
the books in example/:

    Decision,Name,Card,Other name,Other card,Value
    same,Sue Park,example/tom.vcf,Sue Hart,example/priya.vcf,
    different,Will Ray,example/tom.vcf,Tess Ray,example/priya.vcf,
    shared,,,,,0113 496 0001

| Decision | |
|-|-|
| `same` | The two cards go in one contact, whatever their names, with the cards joined to each. |
| `different` | The two cards never share a contact, and their contacts aren't listed against each other. A card that fits both joins just one, by email before phone. |
| `shared` | The phone or email in Value joins nobody, and is labeled, ranked and counted as shared. If no card has it, nothing happens. |

Those six columns are found by heading, and any but Decision may be absent. Other columns, and rows
with a blank Decision, are ignored. Unless it's decided `shared`, a phone or an email that ends up on
just one contact isn't labeled, ranked or counted as shared.

A card is found by its book, as named on the command line (any copy will do), and its display name.
A line, as in `tom.vcf:12`, counts only if the book has several cards of that name, so other decisions
survive a fresh export.

A run stops at an unknown Decision, a card that can't be found or singled out, a `shared` Value that
isn't valid, or a `different` whose cards are one card or are linked by `same`.

## What gets a slot
Each rule settles what those above it leave tied.
1. An address that the directory writes with no comma and no digit, such as "United Kingdom", comes
   after every other address.
2. A person's own details come before shared ones, and those before pagers and faxes.
3. One mobile, one work and one home detail come before any others. Each is the best with its label,
   by the other rules.
4. Labels go in this order: mobile, work, home, main, none, any other, pager and fax.
5. The one on the most recently revised card wins. An undated card, as all from CSV are, is oldest.
6. The one on more cards wins.
