# Notes

## Open questions
- **Should a phone or an email still join two "J. Smith" cards that are decided to be John and Jane?**
  Here it does, as before, so all four make one contact until a `different` parts them. The ticket
  limits only namesake joins, and README.md says that `same` brings along the cards joined to each.
- **When does a side "already have" a name, in rule 10?** Here it takes that very name, apart from
  case, accents and titles such as Dr. So a second Sue Hart joins the one who's decided to be Sue Park,
  but not if she's spelled out as Mrs Sue Hart, or brings along an "S. Hart".
- **Is Obe a degree even in a card's family name field?** Here it is, after a whole name, since the
  ticket says "in any name". So Ann Marie Obe is read as Ann Marie, OBE, and isn't joined to Ann Obe.

## Rules that must always hold
1. Unless I decide `same`, a switchboard number or team mailbox never joins two people.
2. Only `same` puts people with different names in one contact, even through a chain of cards.
3. Every distinct phone, email and address ends up in a slot, in the notes or in the loss report, whatever I decide.
4. Nobody has more than three phones, two emails and one address in slots.
5. Nothing usable is pushed into the notes while a slot is free, or holds something that ranks lower.
6. Reordering the input files changes nothing.
7. My address books and decisions files are never overwritten.
8. A run that succeeds obeys every decision, whatever the order of their rows and files.
9. Cards that share a contact without `--join-namesakes` still share one with it.
10. A namesake join never brings together two differing names, unless one of its two sides already has both.

## Other rules
- Three different names make a phone or an email shared, unless `--shared-at` gives another figure.
- Cards whose names differ are joined only by `same`, whatever they share, so someone who changed their surname gets two rows until then.
- A name may leave out a middle or family name and still agree. So if no other name uses their number, "John & Jane Smith" is joined to "John Smith", "Kim Min-jun" to "Kim Jun", and "Ann Lee, Sales" to "Sales".
- Without `--join-namesakes`, only phones and emails join cards. An address doesn't, since households and offices share them.
- Two short numbers with nothing to tell them from one, such as "555-0100 555-0101" and "123456/654321", are taken for one number.
- There's one report. All that misses a slot is both in the notes and in the loss report.
- A card with no name, or only an email or a number for one, is joined only if it has a single detail.
- A card's display name is filled out from its spelled-out name, so "Ann" with the family name Lee is Ann Lee. If the two differ, as "Mum" and Ann Lee do, it's joined by the display name, but not to a "Mum" who is spelled out as someone else.
- One word after a title is a family name, so "Dr Lee" doesn't agree with "Lee" or "Ann Lee".
- A card that fits two people, as "J. Smith" may, joins one of them at most, by email before phone.
- Dotted letters after a whole name, as in "Ann Lee, M.D.", are a degree and not initials, unless the name starts with de, van, von, ten or ter.
- A card's prefix and suffix fields count only for that card. A display name repeats one of their words if it has it as a whole word, with or without dots, more often than the name's other parts do. So John Major keeps his family name with the prefix Major.
- Single letters repeat a prefix only at the start of a name or after a comma, and a suffix only at the end or before one. So "J.D. Smith" keeps his initials with the suffix J.D.
- A title also leads a name after other titles or after its first comma, as in "Dr Rev. Ann Lee" and "Lee, Rev. Ann". In "Mr Sir" and "Rev, Ann" the word is a family name.
- Before BSc, MSc, CFA, MBE or OBE, a whole name is two words besides titles, though not "de Vries,". So "Ann Obe" keeps her family name.
- Jr and Sr, Mr and Mrs, different degrees and different remarks make names differ. A remark is what's in parentheses, what follows an @, or an email beside the name.
- A contact gets its fullest display name, not counting titles and degrees, its newest organization and the newest job title held there. The others go in the notes.
- Contacts are sorted by name as it's written, ignoring case and accents, with the nameless last.
- A number with an extension is distinct from the number without it.
- A number that's typed as main and also as a mobile, a pager or a fax without voice has that label, so it isn't marked as a switchboard.
- A number gets the code of `--country` only if it has the length and the prefix of a national number there. Any other keeps just the digits that it had.
- Invisible characters, such as direction marks, never make two names or details differ.
- Emails are put in lower case, and lose any quotes around them. Dots and +tags count.
- Addresses are the same if they differ only in case, commas, spacing or abbreviations such as St.
- Google's Formatted address stands for its own parts if it has the same words, each as many times, in any order. Otherwise both are kept. Order counts between any other two addresses, even on one card.
- In ranking an address, a digit of any script counts, and a line break is a comma. If cards write it differently, the newest one's spelling is ranked and written.
- A phone or an email that isn't valid takes no slot and joins nobody. It goes in the notes as written.
- A phone with more than 15 digits, counting its country code but no zeros before that, isn't valid, since it's likely to be two. Nor is one with more digits after a slash that follows seven or more, or nine with a country code, as in "020 7946 0000/1". Seven after a leading 011 are enough, as in "011 234 5678/9".
- A detail's label comes from the newest card that gives it one. A "preferred" mark is ignored.
- If one card marks a number as both voice and fax, or lists it as a fax and also under another label or none, that card's label for it is the one that it would have without the fax. If that's none, an older card's label counts, even fax. So a number that a card lists as a fax and also with no label, as under Outlook's Other Phone, has none.
- A revision date in the future is believed, so that the output never depends on the day.
- Details that tie on every rule stay in the order listed, with files ordered by their contents.
- Fields with no column, such as birthdays, and unreadable lines in a card go in the notes and the report.
- Photos, logos, sounds and keys are left out and reported. A card's bookkeeping, such as its UID, isn't reported.
- A card's own notes are kept, after what was pushed there, and aren't in the report.
- Text that isn't UTF-8 or UTF-16 is read as Windows-1252. Non-ASCII text that declares another character set is refused, and so is a CSV file that's marked as UTF-8 and isn't.
- After a UTF-8 or UTF-16 byte-order mark, a vCard's declared character set applies only to quoted-printable escapes, so no other text is refused for it. A value that isn't UTF-8 despite the mark is read as if there were none.
- A CSV file's separator is the comma, semicolon, tab or bar that gives the most known headings.
- A repeated CSV header has the very same cells, quoted or not. One that differs even in case is another header.
- A byte-order mark at the start of any line of a CSV file is dropped, and the character set is guessed afresh from there.
- Outlook's "Unspecified" and "0/0/00" count as blank only in a column that we don't know, such as Gender, and under Private and Google's later organizations.
- Under the CSV heading Private, True and False are dropped, in any case. Anything else goes in the notes and the report.
- A cell under Priority, Sensitivity, Initials or E-mail Type goes in the notes and the report if it has an @ or a digit, and isn't just one digit. Otherwise it's dropped, as is a Google label that has no value.
- A fold's space stays in the values of a vCard 2.1 card, and is dropped in later versions. A card with no VERSION goes by the card that it's inside, or else by the later versions.
- BEGIN:VCARD at the end of any line starts a card, so files may be concatenated. If the card before it is unfinished, the file is refused.
- An empty file is an empty address book.
- Each output file is replaced whole. A crash between them can leave one or two old, until the next run.
- In the list, Name and Card are the later contact's. Value is a phone if the two have one in common that fits the reason, and else an email, an address or an organization, in that order.
- `similar name` compares only the two names in the directory, and none that's in the notes or spelled out in a card's parts. Each is read with the prefix and suffix fields of the card that the list cites.
- In the list, an organization in the notes counts, organizations are the same if they differ only in case, and "labeled mobile" goes by the label that the directory gives.
- A CSV cell counts for each organization that `:::` parts in it. A comma parts nothing, so "Acme, Sales" there isn't Acme.
- `same` doesn't change how many names use a phone or an email, so one that's shared still joins nobody, even once it's no longer labeled so.
- Cards that `different` keeps from one user of a phone or an email are still joined to each other by it.
- `same` for a card and itself does nothing. `same` and `different` ignore Value, and `shared` ignores the names and cards.
- A blank or absent Name stands for a card with no display name. Spacing and invisible characters in a name don't count, but case and accents do.
- A decisions file may have any separator and character set that a CSV export may. Headings are in any case, the first of two alike counts, a repeated header is skipped, and a short row's missing cells are blank.
- A decisions file with no Decision heading, even an empty one, or with a stray quote, exits with 1.
- For `--join-namesakes`, a word stands between spaces and has a letter. So "Dr Lee" and "J. Smith" have two, and "Mary-Jane", "Dave 2" and "王伟" have one. A stand-in such as "No Name" isn't a name.
- For `--join-namesakes`, the digit that an address needs may be of any script.
- Namesakes who are spelled out as different people, as two "J. Smith" cards may be, stay apart.
- What namesakes have in common has to be on those two cards, and not just on a card with another display name that one of them is joined to.
- A namesake that fits two people joins one by an email first, then a phone, an address and an organization, and then by the order of the cards.
- Namesakes that only the names from a `same` keep apart are joined after all, if other namesake joins give one side both names.
