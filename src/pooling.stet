// The whole job, from the files' bytes to the directory.
import ./books { are_read_from, is_first_copy }
import ./decision_rows
import ./decisions
import ./directory { Directory }
import ./input { Input }
import ./phone { Country }
import ./sharing { Threshold }

pub data Settings { country: Country?, shared_at: Threshold, join_namesakes: Bool = false }

pub fn pool(
  take exports: List<Input>,
  settings: Settings,
  decision_files: [Input] = [],
) -> Directory {
  claim if succeeds { result.shared_at == settings.shared_at }
  claim if succeeds { result.join_namesakes == settings.join_namesakes }

  // The directory is made from all the cards of all the exports, and no others. Of those with the
  // same bytes, it reads only the one whose name sorts first.
  claim if succeeds {
    are_read_from(
      result.cards,
      (old exports).filter(export => is_first_copy(export, old exports)),
      settings.country,
    )
  }

  // Everything after this sees the same list, whatever order the files were given in.
  exports.sort()
  cited = books.cited_names(exports)
  distinct = books.without_copies(exports)
  prove every export: Input {
    distinct.has(export) == ((old exports).has(export) and is_first_copy(export, old exports))
  }

  pool_in_order(distinct, cited, settings, decision_files)
}

fn pool_in_order(
  exports: [Input],
  cited: Map<Text, Text>,
  settings: Settings,
  decision_files: [Input],
) -> Directory {
  claim if succeeds { result.shared_at == settings.shared_at }
  claim if succeeds { result.join_namesakes == settings.join_namesakes }
  claim if succeeds { are_read_from(result.cards, exports, settings.country) }

  cards = books.read_all(exports, settings.country)
  rows = decision_rows.read_all(decision_files)
  decided = decisions.resolve(rows, cards, cited, settings.country)
  Directory(cards, settings.shared_at, decided, settings.join_namesakes)
}

pub proof fn order_changes_nothing(
  one: List<Input>,
  other: List<Input>,
  settings: Settings,
  decision_files: [Input],
) {
  require is_permutation(one, other)

  claim if pool(one, settings, decision_files) returns pooled {
    identical(pool(other, settings, decision_files), pooled)
  }

  permutation_sorted(one.sorted(), other.sorted(), (a, b) => a < b)
}
