# Notes

## Open questions
- **How many names make a number or a mailbox shared?** The spec gives no figure. It's three, and
  `--shared-at` changes that. A switchboard may turn up under only two names, so cards whose names
  differ are never joined, whatever they share. The price is two rows for someone who changed
  their surname.
- **Is an address a personal detail that joins cards?** Here it isn't, since households and offices
  share them. Only phones and emails join.
- **Are the "report of everything pushed into notes" and the "loss report" one report?** Here they
  are. The spec doesn't limit the notes, so all that misses a slot is both in the notes and in the
  report.

## Rules that must always hold
1. A shared switchboard number or team mailbox is never enough to join two people.
2. People with different names never end up in one contact, even through a chain of cards.
3. Every distinct phone, email and address ends up in a slot, in the notes or in the loss report.
4. Nobody has more than three phones, two emails and one address in slots.
5. Nothing usable is pushed into the notes while a slot is free, or holds something that ranks lower.
6. Reordering the input files changes nothing.
7. My address books are never overwritten.
