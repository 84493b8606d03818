# contact-slots

Pools address books into one directory that gives each contact three phones, two emails and one
address. It reads vCard files (2.1, 3.0 and 4.0), and Google's and Outlook's CSV exports with
English headings.

    stet build
    tmp/main example/priya.vcf example/tom.vcf --country gb --out pooled

That prints

    Pooled 4 cards into 3 contacts.
    Shared numbers and mailboxes: 2
    Phones, emails and addresses pushed into notes: 2

and writes two files:
- **pooled/directory.csv** has a row for each contact, with the slots, their labels and the notes.
  It's for importing, so its cells are exact. A spreadsheet may take one for a formula or a number.
- **pooled/loss-report.csv** lists everything that was pushed into the notes or left out, with the
  reason and the cards that it came from. It's safe to open in a spreadsheet.

| Option | |
|-|-|
| `-o`, `--out FOLDER` | Where to write. An earlier run's two files are replaced. |
| `--country NAME` | Where national numbers are from, such as `us` or `gb`. `--help` lists them. Without it, `020 7946 0000` and `+44 20 7946 0000` are two numbers. |
| `--shared-at N` | How many different names make a phone or an email shared. It's 3 by default, and 2 is the most cautious. |

It exits with 1 for a damaged export, and 2 for a wrong command line or a file that can't be read.
Neither writes anything. It exits with 3 if the output can't be saved.

## Who is joined
Cards are joined when they have a phone or an email in common and their names agree. Names agree
despite case, accents, titles, initials, common English nicknames, `Smith, John` order, and a
missing middle or family name.

| Different names that use a phone or an email | It joins |
|-|-|
| one | its cards |
| more than one, as in a household | only cards with the very same name |
| `--shared-at` or more: a switchboard or a team mailbox | nobody, and is labeled `shared` |

## What gets a slot
Each rule settles what those above it leave tied.
1. A person's own details come before shared ones, and those before pagers and faxes.
2. One mobile, one work and one home detail come before any others. Each is the best with its label,
   by the other rules.
3. Labels go in this order: mobile, work, home, main, none, any other, pager and fax.
4. The one on the most recently revised card wins. An undated card, as all from CSV are, is oldest.
5. The one on more cards wins.

## What's proved, and what's only tested
Proved, of the cards as they've been read:
- A number or a mailbox that was found to be shared never joins two people, even through other
  cards. Finding which are shared is only tested, against a slow model.
- The names on any two joined cards agree. Which spellings count as agreeing is only tested.
- Every phone, email and address on a card is in a contact's slots, or in the overflow from which
  the notes and the report are written.
- No contact has more than three phones, two emails and one address in slots.
- A valid detail overflows only if all its kind's slots hold ones that rank at least as well. That
  the ranking is the one above is only tested.
- Exports that can be pooled give the same contacts in any order.

Only tested: reading and normalizing the exports; that cards which should be joined are, and that
each group becomes its own row; writing the two files; and that an input is never overwritten. The
sample exports were written by hand, and not by real address books. A script pools 100,000 cards,
which takes a second or two. Everything is held in memory, at about 3 KB a card.
