fn WordTable.add(edit self, word: [u8]) -> WordNumber {
  if ShortWord.of(word) is some(short) { @intern(short) } else { @intern_long(word) }
}

test "words of every size are numbered in order, and found again after the table grows" {
  written = List.filled_by(3000, number => concat(["{number}", "é".repeat(number % 10)]))
  var table = WordTable()
  for at, word in written { expect table.add(word) == at + 1 }
  for at, word in written {
    expect table.add(word) == at + 1 and table.number_of(word) == WordNumber(at + 1)
    expect table.with_word(at + 1, found => found == word)
  }
}

test "a word isn't taken for another that only adds a zero byte" {
  var table = WordTable()
  _ = table.add("tea")
  expect table.number_of("tea\0") is none and table.number_of("") is none
}
