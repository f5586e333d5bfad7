// The steps from the model to the rules.
part of rules

proof fn column_holds_its_words(
  built: Signatures,
  column: Int,
  page: PageWords,
  planned: Vocabulary,
  word: Text,
) {
  require model.is_column_of(built, column, page, planned), built.own_rows == planned.common.size
  require page.has(word)
  claim built.holds(column, planned.term(word))

  prove planned.term_of(word) == planned.term(word)
}

proof fn own_row_is_its_words(
  built: Signatures,
  column: Int,
  page: PageWords,
  planned: Vocabulary,
  word: Text,
) {
  require model.is_column_of(built, column, page, planned), built.own_rows == planned.common.size
  require planned.term(word) is :own_row(_), built.holds(column, planned.term(word))
  claim page.has(word)

  built.holds_the_rows_used(column, planned.term(word))
  if planned.term(word) is :own_row(row) {
    prove every other in page {
      if signatures.uses_row(planned.term_of(other), row, built.own_rows, built.size()) {
        other == word.bytes
      }
    }
  }
}

proof fn non_candidate_cannot_match(
  built: Signatures,
  column: Int,
  page: PageWords,
  planned: Vocabulary,
  words: [Text],
  unwanted: [List<Text>],
) {
  require model.is_column_of(built, column, page, planned), built.own_rows == planned.common.size
  require not triage.is_candidate(planned, built, column, words, unwanted)
  claim cannot_match(page, words, unwanted)

  prove every word in words {
    if page.has(word) { built.holds(column, planned.term(word)) }
  } by {
    column_holds_its_words(built, column, page, planned, word)
  }

  prove every value in unwanted, word in value {
    if triage.shows_all(planned, built, column, value) { page.has(word) }
  } by {
    own_row_is_its_words(built, column, page, planned, word)
  }
}

spec fn have_same_terms(a: Vocabulary, b: Vocabulary) -> Bool {
  a.common.keys() == b.common.keys()
    and every word: Text { a.middling.get(word) == b.middling.get(word) }
}

proof fn term_is_unique(a: Vocabulary, b: Vocabulary, word: [u8]) {
  require have_same_terms(a, b)
  claim a.term_of(word) == b.term_of(word)
}

proof fn vocabulary_is_unique(
  a: Vocabulary,
  b: Vocabulary,
  site_a: [PageWords],
  site_b: [PageWords],
  share: Percent,
) {
  require model.is_vocabulary_of(a, site_a, share), model.is_vocabulary_of(b, site_b, share)
  require site_a.size == site_b.size,
    every number in 0..site_a.size { is_permutation(site_a[number], site_b[number]) }
  claim have_same_terms(a, b) and a.middling == b.middling

  prove every word: Text { pages_with(site_a, word) == pages_with(site_b, word) } by {
    prove every number in 0..site_a.size { site_a[number].has(word) == site_b[number].has(word) }
  }

  prove every word: Text {
    a.common.has(word) == b.common.has(word) and a.middling.get(word) == b.middling.get(word)
  } by {
    prove a.stores(word, pages_with(site_a, word), site_a.size, share)
    prove b.stores(word, pages_with(site_a, word), site_a.size, share)
  }

  same_members_sorted(a.common.keys(), b.common.keys(), (x, y) => x < y)
}

proof fn size_is_unique(a: Vocabulary, b: Vocabulary, page_a: PageWords, page_b: PageWords) {
  require have_same_terms(a, b), is_permutation(page_a, page_b)
  claim model.size_of(page_a, a) == model.size_of(page_b, b)

  prove every word in page_a { a.term_of(word) == b.term_of(word) } by {
    term_is_unique(a, b, word)
  }
}

spec fn sizes_of(built: Index) -> [Int] { built.groups.map(group => Int(group.signatures.size())) }

proof fn sizes_are_the_pages(built: Index, files: [PageFile], site: [PageWords], share: Percent) {
  require is_index_of(built, files, site, share)
  claim every size in sizes_of(built) {
    any page in site { model.size_of(page, built.vocabulary) == size }
  }

  claim every page in site { sizes_of(built).has(model.size_of(page, built.vocabulary)) }
}

proof fn group_is_unique(
  a: Group,
  b: Group,
  files: [PageFile],
  site_a: [PageWords],
  site_b: [PageWords],
  planned_a: Vocabulary,
  planned_b: Vocabulary,
) {
  require model.is_group_of(a, files, site_a, planned_a),
    model.is_group_of(b, files, site_b, planned_b)
  require a.signatures.size() == b.signatures.size(), have_same_terms(planned_a, planned_b)
  require every number in 0..files.size { is_permutation(site_a[number], site_b[number]) }
  require every number in 0..files.size {
    model.size_of(site_a[number], planned_a) == model.size_of(site_b[number], planned_b)
  }

  claim are_alike(a, b)

  spec numbers = model.numbers_of_size(site_a, planned_a, a.signatures.size())
  filter_same(
    range_list(0, files.size),
    number => model.size_of(site_a.get(number) else [], planned_a) == a.signatures.size(),
    number => model.size_of(site_b.get(number) else [], planned_b) == a.signatures.size(),
  )
  prove numbers == model.numbers_of_size(site_b, planned_b, a.signatures.size())
  prove every column, number in numbers, row in 0..a.signatures.matrix.row_count {
    a.signatures.matrix.has(row, column) == b.signatures.matrix.has(row, column)
  } by {
    prove every word in site_a[number] { planned_a.term_of(word) == planned_b.term_of(word) } by {
      term_is_unique(planned_a, planned_b, word)
    }

    prove model.is_column_of(a.signatures, column, site_a[number], planned_a)
    prove model.is_column_of(b.signatures, column, site_b[number], planned_b)
  }
}
