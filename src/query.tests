import ./samples { query_of, unwanted_of }

expect Query.parse(" ?! ") is none

test "a search word is split into pieces, and each word and piece is kept once" {
  wanted = query_of("Tea東京東 tea 京")
  expect wanted.pieces.keys() == ["tea", "東", "東京", "京", "京東"]
  expect wanted.words.keys() == [[0], [1, 2, 3, 4, 1], [3]]
}

expect Unwanted.parse(["tea", "?!"]) is none and Unwanted.parse([""]) is none

test "each unwanted value is split by itself, and they share their words" {
  unwanted = unwanted_of(["E-mail", "mail 東", "京"])
  expect unwanted.all.pieces.keys() == ["e", "mail", "東", "京"]
  expect unwanted.values == [[0, 1], [1, 2], [3]]
}

test "its pieces don't tell whether a page has three letters together" {
  unwanted = unwanted_of(["e-mail", "東京都", "東京", "tea 東東東", "京"])
  expect unwanted.telling_pieces() == [["e", "mail"], ["東", "東京", "京"], ["京"]]
}
