import ./samples { index_of, page_name, random_site }

// The standing of a page in a search for "tea", where page 0 has that word and page 1 doesn't.
fn standing_of(number: Int, growth: Int, later_nanos: Int, is_size_only: Bool) -> Standing {
  built = index_of([["tea"], ["cup"]], 0)
  seen = built.groups[0].files[min(number, 1)]
  file = PageFile {
    name: page_name(number),
    size: seen.size + growth,
    modified: FileTime.from_seconds(
      seen.modified.seconds,
      seen.modified.subsecond_nanos + later_nanos,
    ),
  }

  Triage(built, ["tea"], []).standing(file, is_size_only)
}

test standing_of {
  0, 0, 0, false  => :candidate
  1, 0, 0, false  => :ruled_out
  2, 0, 0, false  => :changed
  2, 0, 0, true   => :changed
  1, 1, 0, false  => :changed
  1, -1, 0, true  => :changed
  1, 0, 1, false  => :changed
  1, 0, -1, false => :changed
  1, 0, 1, true   => :ruled_out
  0, 0, 1, true   => :candidate
}

test "a search has the candidates that `inspect` counts" (seed: u64, page_count: u8, word: u8) {
  built = index_of(random_site(seed, page_count), 10)
  words = ["w{word}", "w{word % 4}"]
  indexed = Triage(built, words, []).indexed
  expect indexed.size == page_count
  expect Set.of(indexed.keys().filter(name => indexed[name].is_candidate))
    == built.candidates(words)
}

// At this share, "tea", "milk" and "sugar" have their own rows, and "lemon" is hashed.
fn candidates_without(unwanted: List<List<Text>>) -> List<Int> {
  built =
    index_of([["tea", "milk"], ["tea", "milk", "sugar"], ["tea", "sugar", "lemon"], ["cup"]], 25)
  indexed = Triage(built, ["tea"], unwanted).indexed
  List.filled_by(4, number => number).filter(number => indexed[page_name(number)].is_candidate)
}

test candidates_without {
  []                    => [0, 1, 2]
  [["milk"]]            => [2]
  [["milk", "sugar"]]   => [0, 2]
  [["milk"], ["sugar"]] => []
  [["lemon"]]           => [0, 1, 2]
  [["sugar", "lemon"]]  => [0, 1, 2]
  [["lemon"], ["milk"]] => [2]
}
