test bits_for {
  1, 3000    => 8
  46, 3000   => 8
  47, 3000   => 7
  300, 3000  => 5
  1500, 3000 => 2
  3000, 3000 => 1
  7, 10      => 8
  8, 10      => 2
}

test is_common {
  10, 100, 10   => false
  11, 100, 10   => true
  1, 8, 12.5    => false
  1, 8, 12.49   => true
  1, 10_000, 0  => true
  100, 100, 100 => false
}

test "only words that are on many pages are listed" {
  counts = Map<Text, Size>.of_pairs([("the", 990), ("tea", 100), ("and", 101), ("oolong", 2)])
  vocabulary = Vocabulary.plan(counts, 1000, 10)
  expect vocabulary.common.keys() == ["and", "the"] and vocabulary.middling.keys() == ["tea"]
  expect vocabulary.term("the") == :own_row(1)
  expect vocabulary.term("tea") is :hashed(_, 5)
  expect vocabulary.term("oolong") is :hashed(_, 8)
  expect vocabulary.term("unheard") is :hashed(_, 8)
}
