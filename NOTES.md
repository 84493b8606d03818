# Notes

## Rules that must always hold
1. Unless I decide `same`, a switchboard number or team mailbox never joins two people.
2. Only `same` puts people with different names in one contact, even through a chain of cards.
3. Every distinct phone, email and address ends up in a slot, in the notes or in the loss report, whatever I decide.
4. Nobody has more than three phones, two emails and one address in slots.
5. Nothing usable is pushed into the notes while a slot is free, or holds something that ranks lower.
6. Reordering the input files changes nothing.
7. My address books and decisions files are never overwritten.
8. A run that succeeds obeys every decision, whatever the order of their rows and files.
9. Cards that share a contact without `--join-namesakes` still share one with it.
10. A namesake join never brings together two differing names, unless one of its two sides already has both.

A card that's misread can still break rules 1, 2, 3, 5 and 10. README.md lists the known cases among its limits.

## Other rules

### Files and character sets
- An empty file is an empty address book.
- Text that isn't UTF-8 or UTF-16 is read as Windows-1252. Non-ASCII text that declares another character set is refused.
- A byte-order mark overrules that. A CSV file that's marked as UTF-8 and isn't is refused, and a mark at the start of a later line is dropped, with the character set guessed afresh from there. In a marked vCard, a declared character set applies only to quoted-printable escapes, so no other text is refused for it, and a value that isn't UTF-8 despite the mark is read as if there were none.
- Each output file is replaced whole. A crash between them can leave one or two old, until the next run.

### vCards
- A line ends at LF, with or without CRs before it.
- BEGIN:VCARD at the end of any line starts a card, so files may be concatenated. If the card before it is unfinished, the file is refused.
- A fold's space stays in the values of a vCard 2.1 card, and is dropped in later versions. A card with no VERSION goes by the card that it's inside, or else by the later versions.

### CSV exports
- The separator is the comma, semicolon, tab or bar that gives the most known headings.
- A repeated header has the very same cells, quoted or not. One that differs even in case is another header.
- These cells are dropped, and anything else under their headings goes in the notes and the report:
  - Outlook's "Unspecified" and "0/0/00", in a column that we don't know, such as Gender, and under Private and Google's later organizations. They count as blank.
  - True and False under Private, in any case.
  - A cell under Priority, Sensitivity, Initials or E-mail Type that has no @ and no digit, or is just one digit.
- A Google label that has no value is dropped.

### Names
- A card's display name is filled out from its spelled-out name, so "Ann" with the family name Lee is Ann Lee, and two "J. Smith" cards that are spelled out as John and Jane differ. If a card's two names don't agree, as "Mum" and Ann Lee don't, it goes by the display name. The spelled-out name still gives it any Mr, Jr, degree or remark. Of that name's other words, only the first and the last count, and only against another "Mum" whose two names don't agree either.
- A name agrees with its reverse, as "Wang Wei" does with "Wei Wang", even if each card says which is the family name.
- Two names differ if both have a remark, and the remarks differ. A remark is what's in parentheses, what follows an @, or an email beside the name.
- Invisible characters, such as direction marks, never make two names or details differ.

### Titles and degrees
- One word after a title is a family name, so "Dr Lee" doesn't agree with "Lee" or "Ann Lee".
- A title also leads a name after other titles or after its first comma, as in "Dr Rev. Ann Lee" and "Lee, Rev. Ann". In "Mr Sir" and "Rev, Ann" the word is a family name.
- Dotted letters after a whole name, as in "Ann Lee, M.D.", are a degree and not initials, unless the name starts with de, van, von, ten or ter.
- Before BSc, MSc, CFA, MBE or OBE, a whole name is two words besides titles, though not "de Vries,". So "Ann Obe" keeps her family name. "Ann Marie Obe" is Ann Marie, OBE, even if her card gives Obe as the family name, and isn't joined to Ann Obe.
- A card's prefix and suffix fields count only for that card. A display name repeats one of their words if it has it as a whole word, with or without dots, more often than the name's other parts do. So John Major keeps his family name with the prefix Major.
- Single letters repeat a prefix only at the start of a name or after a comma, and a suffix only at the end or before one. So "J.D. Smith" keeps his initials with the suffix J.D.

### Phones, emails and addresses
- A phone or an email that isn't valid takes no slot, and goes in the notes as written.
- A phone with more than 15 digits, counting its country code but no zeros before that, isn't valid, since it's likely to be two. Nor is one with more digits after a slash that follows seven or more, or nine with a country code, as in "020 7946 0000/1". Seven after a leading 011 are enough, as in "011 234 5678/9". Two short numbers with nothing to tell them from one, such as "555-0100 555-0101" and "123456/654321", are taken for one.
- A number gets the code of `--country` only if it has the length and the prefix of a national number there. Any other keeps just the digits that it had.
- A number with an extension is distinct from the number without it.
- Emails are put in lower case, and lose any quotes around them. Dots and +tags count.
- Addresses are the same if they differ only in case, commas, spacing or abbreviations such as St.
- Google's Formatted address stands for its own parts if it has the same words, each as many times, in any order. Otherwise both are kept. Order counts between any other two addresses, even on one card.

### Organizations
- Organizations are the same if they differ only in case.
- A CSV cell counts for each organization that `:::` parts in it. A comma parts nothing, so "Acme, Sales" there isn't Acme.

### Joining
- A card with no name, or only an email or a number for one, is joined only if it has a single detail.
- A card that fits two people, as "J. Smith" may, joins one of them at most, by email before phone.

### Namesakes
- A word of a name stands between spaces and has a letter. So "Dr Lee" and "J. Smith" have two, and "Mary-Jane", "Dave 2" and "王伟" have one. "No Name" isn't a name, and nor is one with only the words Unknown, Unnamed, None and Null.
- The digit that an address needs may be of any script.
- What namesakes have in common has to be on those two cards, and not just on a card with another display name that one of them is joined to.
- A namesake that fits two people joins one by an email first, then a phone, an address and an organization, and then by the order of the cards.
- In rule 10, a side already has a name only if it has that very name, apart from case, accents and titles such as Dr. So a second Sue Hart joins the one who's decided to be Sue Park, but not if she's spelled out as Mrs Sue Hart, or brings along an "S. Hart".
- Namesakes that only the names from a `same` keep apart are joined after all, if other namesake joins give one side both names. Those whose names differ without any `same` stay apart even then.

### Decisions
- A decisions file may have any separator and character set that a CSV export may. Headings are in any case, the first of two alike counts, a repeated header is skipped, and a short row's missing cells are blank.
- A decisions file with no Decision heading, even an empty one, or with a stray quote, exits with 1.
- A blank or absent Name stands for a card with no display name. Spacing and invisible characters in a name don't count, but case and accents do.
- `same` for a card and itself does nothing. `same` and `different` ignore Value, and `shared` ignores the names and cards.
- `same` doesn't change what a phone or an email joins. One that's shared still joins nobody, even once it's no longer labeled so. One that joins two "J. Smith" cards still does when they're decided to be John and Jane, so all four make one contact until a `different` parts them.
- Cards that `different` keeps from one user of a phone or an email are still joined to each other by it.

### Labels and slots
- A detail's label comes from the newest card that gives it one. A "preferred" mark is ignored, and so is any vCard type that we don't know.
- A number that's typed as main and also as a mobile, a pager or a fax without voice has that label, so it isn't marked as a switchboard.
- If one card marks a number as both voice and fax, or lists it as a fax and also under another label or none, that card's label for it is the one that it would have without the fax. If that's none, an older card's label counts, even fax. So a number that a card lists as a fax and also with no label, as under Outlook's Other Phone, has none.
- In ranking an address, a digit of any script counts, and a line break is a comma. If cards write it differently, the newest one's spelling is ranked and written.
- A revision date in the future is believed, so that the output never depends on the day.
- Details that tie on every rule stay in the order listed, with files ordered by their contents.

### The directory and the loss report
- A contact gets its fullest display name, not counting titles and degrees, its newest organization and the newest job title held there. The others go in the notes.
- Contacts are sorted by name as it's written, ignoring case and accents, with the nameless last.
- Fields with no column, such as birthdays, and unreadable lines in a card go in the notes and the report.
- Photos, logos, sounds and keys are left out and reported. A card's bookkeeping, such as its UID, isn't reported.
- A card's own notes come after what was pushed there, and aren't in the report. Backslash escapes in them are undone, even in vCard 2.1.

### The list of duplicates
- Name and Card are the later contact's. Value is a phone if the two have one in common that fits the reason, and else an email, an address or an organization, in that order.
- `similar name` compares only the two names in the directory, and none that's in the notes or spelled out in a card's parts. Each is read with the prefix and suffix fields of the card that the list cites.
- Whether both label a number mobile goes by the labels that the directory gives.
