// Why the parts' words make the right index, however the pages were dealt among them.
part of corpus

proof fn Corpus.count_is_exact(self, number: Int) {
  require 1 <= number < @known.table.end()
  claim @known.count(number) == @pages_with(@known.table.word(number))

  @known.table.words_are_distinct()
  prove every page in @pages {
    page.words.has(number) == @has_word(page, @known.table.word(number))
  }
}

// Whether the word is frequent, and this is the first part that has an even share of `fewest`.
spec fn adds_up(parts: [Corpus], position: Int, word: [u8], fewest: Int) -> Bool {
  0 <= position < parts.size
    and total_pages_with(parts, word) >= fewest
    and parts[position].pages_with(word) * parts.size >= fewest
    and every earlier in 0..position { parts[earlier].pages_with(word) * parts.size < fewest }
}

proof fn some_part_adds_up(parts: [Corpus], word: [u8], fewest: Int) {
  require 1 <= fewest <= total_pages_with(parts, word)
  claim any position in 0..parts.size { adds_up(parts, position, word, fewest) }

  if parts.find_where(part => part.pages_with(word) * parts.size >= fewest) is some(position) {
    prove adds_up(parts, position, word, fewest)
  } else {
    prove every count in 0..=parts.size {
      total_pages_with(parts[..count], word) * parts.size <= count * (fewest - 1)
    }
  }
}
