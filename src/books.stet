// Reads the cards in the address books, whatever their formats. A book that has copies counts once.
import ./card { Card }
import ./csv_cards
import ./damage { Damage }
import ./encoding
import ./input { BadInput, Input }
import ./phone { Country }
import ./vcard

pub fn read_all(exports: [Input], country: Country?) -> List<Card> {
  claim if succeeds { are_read_from(result, exports, country) }

  exports.flat_map(export => read_export(export, country))
}

pub spec fn are_read_from(cards: [Card], exports: [Input], country: Country?) -> Bool {
  exports.all(export => read_export(export, country) returns own and own.all(one => cards.has(one)))
    and cards.all(
      one => exports.any(export => read_export(export, country) returns own and own.has(one))
    )
}

fn read_export(export: Input, country: Country?) -> List<Card> {
  read_cards(export, country) catch damage { fail BadInput { file: export.file, damage } }
}

fn read_cards(export: Input, country: Country?) -> List<Card> {
  bytes = encoding.without_byte_order_mark(export.contents)
    else fail Damage { line: 1, reason: :bad_encoding }
  if is_vcard(bytes) {
    is_marked = encoding.has_byte_order_mark(export.contents)
    return vcard.read_cards(export.file, bytes, country, is_marked)
  }

  csv_cards.read_cards(export.file, encoding.sheet_text(export.contents), country)
}

// An empty address book is exported as an empty file.
fn is_vcard(bytes: [u8]) -> Bool {
  start = bytes.trim_start().first_items(6)
  start.is_empty() or start.equals_no_case_ascii("begin:")
}

// Gives each file the name of its first copy.
pub fn cited_names(sorted: [Input]) -> Map<Text, Text> {
  var books = Map<Text, Text>()
  for copies in sorted.chunks_by(export => export.contents[..]) {
    for export in copies { books[export.file] = copies[0].file }
  }

  books
}

pub fn without_copies(take exports: List<Input>) -> List<Input> {
  proved require exports.is_sorted()

  claim result.strictly_sorted((a, b) => a < b)
  claim every export: Input {
    result.has(export) == ((old exports).has(export) and is_first_copy(export, old exports))
  }

  // The first of each run of copies has the name that sorts first.
  prove every a in 0..exports.size {
    every b in a..exports.size {
      exports[a].contents <= exports[b].contents
        and (exports[a].contents != exports[b].contents or exports[a].file <= exports[b].file)
    }
  }

  exports.dedup_by(export => export.contents)
  prove every export in exports { (old exports).has(export) }
  prove every export in exports { is_first_copy(export, old exports) }
  exports
}

pub spec fn is_first_copy(export: Input, exports: [Input]) -> Bool {
  every other in exports {
    if other.contents == export.contents { export.file <= other.file }
  }
}
