// Finds the card that a decision mentions.
import csv
import unicode
import ./card { Card }
import ./decision_rows { Mention }
import ./detail { as_seen }

pub table Miss  | message: Str {
  no_book       | "that book isn't on the command line"
  no_card       | "that book has no card with that name"
  several_cards | "that book has several cards with that name, so give the line where one starts"
}

pub data NotFound { mention: Mention, miss: Miss }

// Each card is filed both with its line and with none.
data Entry { book: Text, name: Text, line: Int? }

pub type Catalog {
  books: Map<Text, Text>,
  positions: Map<Entry, List<Size>>,
  pub readonly cards: ProofOnly<List<Card>>,
}
  claim every entry, found in @positions { are_filed_under(found, entry, @cards) }

// These are the positions of just the cards that the entry describes.
spec fn are_filed_under(found: [Size], entry: Entry, cards: [Card]) -> Bool {
  found.all(at => at < cards.size) and every at in 0..cards.size {
    found.any(each => each == at) == is_described(cards[at], entry)
  }
}

spec fn is_described(one: Card, entry: Entry) -> Bool {
  one.source.file == entry.book
    and (entry.line is none or entry.line == one.source.line)
    and as_seen(one.name) returns _
    and as_seen(one.name) == entry.name
}

// There's a card at this position, and no other is just like it.
pub spec fn is_unique(at: Int, cards: [Card]) -> Bool {
  0 <= at < cards.size and every other in 0..cards.size { other == at or cards[other] != cards[at] }
}

// For each name on the command line, `books` has the one that its cards cite, which differs for a
// copy.
pub fn Catalog.new(cards: [Card], take books: Map<Text, Text>) -> Catalog {
  claim result.cards == cards

  var positions = Map<Entry, List<Size>>()
  for at, one in cards {
    invariant every entry, found in positions { are_filed_under(found, entry, cards[..at]) }
    invariant every entry: Entry {
      every done in 0..at {
        if is_described(cards[done], entry) { positions.has(entry) }
      }
    }

    entry = Entry { book: one.source.file, name: as_seen(one.name), line: none }
    positions.get_or_insert(entry, []).push(at)
    positions.get_or_insert(Entry { ..entry, line: one.source.line }, []).push(at)
  }

  Catalog { books, positions, cards: proof_only(cards) }
}

// Returns the card's position.
pub fn Catalog.find(self, mention: Mention) -> Size {
  claim if succeeds { is_unique(result, @cards) }

  places = readings(mention.card).filter_map(cell => @book_and_line(cell))
  (book, line) = places.first() else fail NotFound { mention, miss: :no_book }

  entries = readings(mention.name).map(name => Entry { book, name: as_seen(name), line: none })
  entry = entries.first_where(each => @positions.has(each))
    else fail NotFound { mention, miss: :no_card }

  @only_card(entry)
    else @only_card(Entry { ..entry, line })
    else fail NotFound { mention, miss: :several_cards }
}

fn Catalog.only_card(self, entry: Entry) -> Size? {
  claim if result is some(at) { is_unique(at, @cards) }

  if @positions.get(entry) is some([only]) { only } else { none }
}

// The list puts a ' before some cells, which a spreadsheet may keep or drop. A name may also start
// with one of its own.
fn readings(cell: Str) -> List<Text> {
  [csv.unescape_formula(cell), cell, csv.unescape_formula(unicode.trim(cell))]
}

// Reads "tom.vcf:12" or "tom.vcf". The book's own name may have a colon in it.
fn Catalog.book_and_line(self, cell: Str) -> (Text, Int?)? {
  (before, after) = cell.cut_last(':')
  line = (after else "").trim().to_int()
  if line is not none and @books.get(before) is some(book) { return (book, line) }
  (try (@books.get(cell) else @books.get(before)), none)
}
