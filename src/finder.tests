import ./plain
import ./samples { any_prose, any_search, query_of }
import ./window

fn check_hits(text: Str, search: Str) {
  wanted = query_of(search)
  var hits = List<Hit>(), folded = List<u8>()
  Finder(wanted).find(window.padded(text), 1 + text.size, edit hits, edit folded)
  expect hits == plain.hits_in(" {text}", wanted)
}

test "the finder agrees with looking at every word" (size: u8) {
  text = any_prose(size)
  for _ in 0..4 { check_hits(text, any_search()) }
}

test "no character that the finder passes over can be part of an ASCII word" {
  for (from, to) in [(0, 0x100), (0x2000, 0x3000)] {
    for code in from..to {
      char = Char.of(u32(code)) else panic("it isn't a surrogate")
      for word in plain.distinct_words("x{char}y") { check_hits("x{char}y", word) }
    }
  }
}

test "any ASCII character may come before, after or between search words" {
  search = "a z 0 9 00 99"
  for code in 0..128 {
    char = Char(u8(code))
    for word in "{search} A Z A’Z".words() {
      check_hits("{char}{word}{char}{word}{char}{char} {word}{char}", search)
    }
  }
}

test "a word is found at any place in a block, whatever its size" {
  for size in [1, 8, 9, 16, 17, 32, 33, 70] {
    word = "w".repeat(size)
    for at in 0..66 {
      check_hits("{" ".repeat(at)}{word} {word}w {word.upper_ascii()}", word)
    }
  }
}

test "a search of many words finds each of them" {
  text = List.filled_by(max_needles + 1, number => "w{number}").join(" ")
  check_hits("{text} more {text}", text)
}
