import sim
import ./plain

// Returns each word with its offsets, which the table and the plain version have to agree on.
fn places_in(text: Str) -> List<(Text, Size, Size)> {
  var found = List<(Text, Size, Size)>(), expected = List<(Text, Size, Size)>(), folded = List<u8>()
  each_word(text, edit folded, (word, start, end) => found.push((word.utf8_lossy(), start, end)))
  plain_each_word(text, (word, start, end) => expected.push((word, start, end)))
  expect found == expected
  found
}

fn words_of(text: Str) -> Text { places_in(text).map(place => copy place.0).join(" ") }

test words_of {
  ""                          => ""
  " ... "                     => ""
  "Bit-sliced, 64 at a TIME." => "bit sliced 64 at a time"
  "don't don’t snake_case"    => "don t don t snake case"
  "Café CAFE\u{301} Éclair"   => "café café éclair"
  "Straße STRASSE ΟΔΟΣ οδος"  => "strasse strasse οδοσ οδοσ"
  "hy\u{ad}phen a\u{200b}b"   => "hyphen a b"
  "a\u{a0}b—c🙂d ❤\u{fe0f}"   => "a b c d"
  "in東京都now"               => "in 東 東京 京 京都 都 now"
  "コーヒ、か\u{3099}"        => "コ コー ー ーヒ ヒ が"
  "一〇〇円"                  => "一 一〇 〇 〇〇 〇 〇円 円"
  "ﾃﾚﾋﾞCM"                    => "ﾃ ﾃﾚ ﾚ ﾚﾋﾞ ﾋﾞ cm"
}

expect plain.distinct_words("to be or not To Be").keys() == ["to", "be", "or", "not"]

test "words come in order, and a search for one as it's written finds it" (text: Text) {
  var last_start = 0, last_end = 0
  for (word, start, end) in places_in(text) {
    expect last_start <= start < end and last_end <= end
    expect not word.is_empty() and plain.distinct_words(text[start..end]).has(word)
    (last_start, last_end) = (start, end)
  }
}

test "the shortcut for ASCII agrees with the Unicode tables" {
  for code in 0..128 {
    char = Char(u8(code))
    text = "a{char}b"
    expect words_of(text) == if role_of(char) is :letter { normalize(text) } else { "a b" }
  }
}

fn char_of(code: Int) -> Char { Char.of(u32(code)) else panic("it isn't a surrogate") }

test "the table agrees with Unicode's on every character that it has, and on punctuation" {
  for (from, to) in [(0, 0x540), (0x2000, 0x2070)] {
    for code in from..to { _ = places_in("{char_of(code)} É{char_of(code)}z") }
  }
}

test "letters fold the same way beside any others" (size: u8) {
  var text = ""
  for _ in 0..size {
    text.push_char(char_of(Sim.below(sim.one_of([0x80, 0x300, 0x540, 0x3100]))))
  }

  _ = places_in(text)
}

// Returns the characters that Unicode says are used with the script.
fn used_with(script: Str) -> List<Char> {
  ends = unicode.property_ranges("scx={script}") else panic("it's a script's name")
  var chars = List<Char>()
  for at in 0..ends.size by 2 {
    for code in ends[at]..=ends[at + 1] { chars.push(char_of(code)) }
  }

  chars
}

test "no letter that's only used without spaces runs into a Latin word after it" {
  set_time_limit(120s)
  latin = Set.of(used_with("Latin"))
  scripts = ["Han", "Hiragana", "Katakana", "Thai", "Lao", "Khmer", "Myanmar"]
  joined = scripts.flat_map(script => used_with(script)).filter(char => {
    unicode.category(char) is not :decimal_number
      and not latin.has(char)
      and not plain.distinct_words("字{char}tea").has("tea")
  })

  expect joined == []
}

// `WordTable` relies on this, since it pads a short word with zeros.
test "no character makes an empty word, or one with a zero byte" {
  set_time_limit(120s)
  for code in 0..=0x10_ffff {
    char = Char.of(u32(code)) else continue
    plain_each_word("{char}", (word, _, _) => { expect not word.is_empty() and not word.has(0) })
  }
}
