// Why the parts' words make the right index, however the pages were dealt among them.
part of corpus

proof fn Corpus.count_is_exact(self, number: Int) {
  require 1 <= number < @known.table.end()
  claim @known.count(number) == @pages_with(@known.table.word(number))

  @known.table.words_are_distinct()
}

// Whether the word is frequent, and this is the first part that has an even share of `fewest`.
spec fn adds_up(parts: [Corpus], position: Int, word: [u8], fewest: Int) -> Bool {
  0 <= position < parts.size
    and total_pages_with(parts, word) >= fewest
    and parts[position].pages_with(word) * parts.size >= fewest
    and every earlier in 0..position { parts[earlier].pages_with(word) * parts.size < fewest }
}

proof fn some_part_adds_up(parts: [Corpus], word: [u8], fewest: Int) {
  require 1 <= fewest <= total_pages_with(parts, word)
  claim any position in 0..parts.size { adds_up(parts, position, word, fewest) }

  if parts.find_where(part => part.pages_with(word) * parts.size >= fewest) is none {
    prove every count in 0..=parts.size {
      total_pages_with(parts[..count], word) * parts.size <= count * (fewest - 1)
    }
  }
}

proof fn members_add_up(parts: [Corpus], count: Int, word: [u8]) {
  require 0 <= count <= parts.size <= 1 << 48
  decreases count
  claim members_of(parts[..count]).count(member => words_of(parts, member).has(word))
    == total_pages_with(parts[..count], word)

  if count > 0 {
    members_add_up(parts, count - 1, word)
    prove every page in parts[count - 1].pages {
      words_of(parts, Member { page, part: count - 1 }).has(word)
        == parts[count - 1].has_word(page, word)
    }
  }
}

proof fn members_are_from_parts(parts: [Corpus]) {
  require parts.size <= 1 << 48
  claim every member in members_of(parts) {
    member.part < parts.size and parts[member.part].pages.has(member.page)
  }

  if parts.size > 0 { members_are_from_parts(parts[..parts.size - 1]) }
}

proof fn members_are_the_site(parts: [Corpus], members: [Member]) {
  require is_permutation(members, members_of(parts)), parts.size <= 1 << 48
  require every number, member in members { member.page.number == number }
  claim site_of(parts, members.size) == members.map(member => words_of(parts, member))
  claim every member in members {
    member.part < parts.size and parts[member.part].pages.has(member.page)
  }

  claim every word: Text {
    model.pages_with(site_of(parts, members.size), word) == total_pages_with(parts, word)
  } by {
    members_add_up(parts, parts.size, word)
  }

  members_are_from_parts(parts)
}

// Whether each member's numbers have the terms of its page's words.
spec fn are_pages_of(
  members: [Member],
  terms: [Terms],
  site: [PageWords],
  planned: Vocabulary,
) -> Bool {
  members.size == site.size and every at, member in members {
    member.part < terms.size
      and has_terms_of(member.page.words.numbers(), terms[member.part], site[at], planned)
  }
}

spec fn has_terms_of(
  numbers: [WordNumber],
  terms: Terms,
  page: PageWords,
  planned: Vocabulary,
) -> Bool {
  numbers.size == page.size
    and every at in 0..page.size { terms.term(numbers[at]) == planned.term_of(page[at]) }
}

spec fn size_by_terms(numbers: [WordNumber], terms: Terms) -> Int {
  signatures.size_to_hold(numbers.sum(number => terms.term(number).length()))
}

proof fn sizes_are_the_models(
  sizes: [Size],
  members: [Member],
  terms: [Terms],
  site: [PageWords],
  planned: Vocabulary,
) {
  require are_pages_of(members, terms, site, planned), sizes.size == site.size
  require every at, member in members {
    sizes[at] == size_by_terms(member.page.words.numbers(), terms[member.part])
  }

  claim every at in 0..site.size { sizes[at] == model.size_of(site[at], planned) }
}

spec fn positions_of(sizes: [Size], size: Size) -> [Int] {
  range_list(0, sizes.size).filter(at => sizes.get(at) == size)
}

spec fn has_members(
  group: Group,
  numbers: [Int],
  files: [PageFile],
  members: [Member],
  terms: [Terms],
) -> Bool {
  group.files.size == numbers.size and every column, number in numbers {
    files.get(number) == group.files[column]
      and is_signed(group.signatures, column, members, number, terms)
  }
}

proof fn group_is_the_models(
  group: Group,
  sizes: [Size],
  files: [PageFile],
  members: [Member],
  terms: [Terms],
  site: [PageWords],
  planned: Vocabulary,
) {
  require are_pages_of(members, terms, site, planned),
    sizes.size == site.size,
    files.size == site.size
  require every at in 0..site.size { sizes[at] == model.size_of(site[at], planned) }
  require group.signatures.own_rows == planned.common.size, sizes.has(group.signatures.size())
  require has_members(group, positions_of(sizes, group.signatures.size()), files, members, terms)
  claim model.is_group_of(group, files, site, planned)

  spec numbers = positions_of(sizes, group.signatures.size())
  prove numbers == model.numbers_of_size(site, planned, group.signatures.size())
  if sizes.find(group.signatures.size()) is some(first) { prove numbers.has(first) }
}

spec fn unlisted(word: [u8]) -> Term {
  :hashed(if word.size <= 1 << 48 { xxh.xxh64(word) } else { 0 }, max_bits)
}

spec fn is_signed(
  built: Signatures,
  column: Int,
  members: [Member],
  number: Int,
  terms: [Terms],
) -> Bool {
  members.get(number) is some(member)
    and member.part < terms.size
    and every row in 0..built.matrix.row_count {
      built.matrix.has(row, column) == any word in member.page.words.numbers() {
        signatures.uses_row(terms[member.part].term(word), row, built.own_rows, built.size())
      }
    }
}
