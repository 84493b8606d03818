# contact-slots

Pools address books into one directory that gives each contact three phones, two emails and one
address. It reads vCard files (2.1, 3.0 and 4.0), and Google's and Outlook's CSV exports with
English headings.

    stet build
    tmp/main example/priya.vcf example/tom.vcf --country gb --out pooled

That prints

    Pooled 4 cards into 3 contacts.
    Shared numbers and mailboxes: 2
    Phones, emails and addresses pushed into notes: 2

and writes two files:
- **pooled/directory.csv** has a row for each contact, with the slots, their labels and the notes.
  It's for importing, so its cells are exact. A spreadsheet may take one for a formula or a number.
- **pooled/loss-report.csv** lists everything that was pushed into the notes or left out, with the
  reason and the cards that it came from. It's safe to open in a spreadsheet.

| Option | |
|-|-|
| `-o`, `--out FOLDER` | Where to write. An earlier run's two files are replaced. |
| `--country NAME` | Where national numbers are from, such as `us` or `gb`. `--help` lists them. Without it, `020 7946 0000` and `+44 20 7946 0000` are two numbers. |
| `--shared-at N` | How many different names make a phone or an email shared. It's 3 by default, and 2 is the most cautious. |

Files with the very same bytes are one book, and the report cites the name that sorts first, byte by
byte. In a CSV file, a row that repeats the header is skipped. Any other row makes the file damaged
if it has no blank cell, a name heading, and a phone, email or address heading.

It exits with 1 for a damaged export, and 2 for a wrong command line or a file that can't be read.
Neither writes anything. It exits with 3 if the output can't be saved.

## Who is joined
Cards are joined when they have a phone or an email in common and their names agree. Names agree
despite case, accents, common titles and degrees, initials, common English nicknames, `Smith, John`
order, and a missing middle or family name. Both a card's display name and the name that it spells
out in parts count.

| Different names that use a phone or an email | It joins |
|-|-|
| one | its cards |
| more than one, as in a household | only cards with the very same name |
| `--shared-at` or more: a switchboard or a team mailbox | nobody, and is labeled `shared` |

A number with no extension also joins nobody if any card labels it main, as Outlook's Company Main
Phone does, or lists it with an extension. That doesn't make it `shared`, and the number with its
extension joins as any other does. An unmarked switchboard that too few names use can't be
recognized, so it can join two people whose names agree.

## What gets a slot
Each rule settles what those above it leave tied.
1. An address that the directory writes with no comma and no digit, such as "United Kingdom", comes
   after every other address.
2. A person's own details come before shared ones, and those before pagers and faxes.
3. One mobile, one work and one home detail come before any others. Each is the best with its label,
   by the other rules.
4. Labels go in this order: mobile, work, home, main, none, any other, pager and fax.
5. The one on the most recently revised card wins. An undated card, as all from CSV are, is oldest.
6. The one on more cards wins.

## What's proved, and what's only tested
**Reading.** Unless a file is refused, each phone, email and address property of a vCard is proved
to be on a card. So is each value in a CSV row's phone, email and address columns, unless the row
repeats the header, though an address's parts may be there as another address with the same words.
The directory is proved to be made from all the cards that were read, and no others, and to take a
file's copies only under the name that sorts first.
- Only tested: telling a file's format and character set; splitting a vCard into properties and
  decoding them; what a CSV heading means, and that a second header is never a contact; splitting a
  cell at `:::`; putting an address's parts together, and when its Formatted text stands for them;
  labels and dates; normalizing; and that a detail is on the right card of its file. Drawn exports
  try each version's folds, quoted-printable, UTF-16, grouped labels, several values in a cell, and
  files that were cut short, copied or concatenated.

**Joining.** It's proved that:
- A number or a mailbox that `--shared-at` different names use never joins two people, even through
  other cards. Nor does a number with no extension that some card labels main or lists with one, an
  address, an invalid value or a name alone.
- The names on any two cards of one contact agree.
- Each card goes into exactly one contact. A contact has every phone, email and address on its own
  cards, and none from any other card.
- These take it as given what each card's name is, or that it has none, what a number's label and
  extension are, and which spellings of a name, a number or a mailbox are the same. All of that is
  only tested, with known people and numbers written in many ways. A mistake there can still join
  two people.
- Also only tested: that cards which should be joined are, and that nothing is called shared when
  too few names use it. Both are checked against slow models, with mailboxes, extensions, main
  numbers, nameless cards and a name that fits two people.

**Slots.** It's proved that:
- No contact has more than three phones, two emails and one address in slots, and these are valid.
- A valid detail misses out only if all its kind's slots are full, and the six rules put it above
  none of them.
- Only tested, against a slow model: working out the facts that those rules compare, which are a
  detail's label, date and number of cards, whether it's marked as shared, and which ones the third
  rule favors; the order within the slots; and ties.

**Writing.** It's proved that:
- Read back as CSV, directory.csv has one row for each contact, with its name and each slot's value
  in the right column. Each detail that missed a slot is on a line of that row's notes.
- Each of those also has a row in loss-report.csv, with its contact's number.
- Every file on the command line is pooled, with the options given there. These two texts are all
  that's handed over to be saved, and a run that has pooled them exits with 0 only if that succeeded.
- Only tested: the headers, labels and other columns; birthdays, notes, photos and the like; that
  the notes and the report have nothing extra; and the saving itself, through crashes and failures.

**Order.** Exports that can be pooled are proved to give the same contacts in any order.

**Your address books.** Each input is checked on every run not to be one of the two output files,
and it's proved that nothing is saved unless they all pass. The check itself is only tested.

The proofs rely on the claims of Stet's own libraries, such as its CSV reader and writer, and say
nothing of a run that panics or runs out of memory. The sample exports were written by hand, and not
by real address books. A script pools 100,000 cards, which takes a second or two. Everything is held
in memory, at about 3 KB a card.
