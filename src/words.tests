fn words_of(text: Str) -> Text {
  var found = List<Text>()
  each_word(text, (word, _, _) => found.push(word))
  found.join(" ")
}

test words_of {
  ""                          => ""
  " ... "                     => ""
  "Bit-sliced, 64 at a TIME." => "bit sliced 64 at a time"
  "don't don’t snake_case"    => "don t don t snake case"
  "Café CAFE\u{301} Éclair"   => "café café éclair"
  "Straße STRASSE ΟΔΟΣ οδος"  => "strasse strasse οδοσ οδοσ"
  "hy\u{ad}phen a\u{200b}b"   => "hyphen a b"
  "a\u{a0}b—c🙂d ❤\u{fe0f}"   => "a b c d"
  "in東京都now"               => "in 東 東京 京 京都 都 now"
  "コーヒ、か\u{3099}"        => "コ コー ー ーヒ ヒ が"
}

expect distinct_words("to be or not To Be").keys() == ["to", "be", "or", "not"]

test "words come in order, and a search for one as it's written finds it" (text: Text) {
  var last_start = 0, last_end = 0
  each_word(text, (word, start, end) => {
    expect last_start <= start < end and last_end <= end
    expect not word.is_empty() and distinct_words(text[start..end]).has(word)
    (last_start, last_end) = (start, end)
  })
}

test "the shortcut for ASCII agrees with the Unicode tables" {
  for code in 0..128 {
    char = Char(u8(code))
    text = "a{char}b"
    expect words_of(text) == if role_of(char) is :letter { normalize(text) } else { "a b" }
  }
}
