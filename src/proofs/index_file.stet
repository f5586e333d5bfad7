// Lemmas about the index's file.
part of index_file

// A number is read if all of its bytes are there, and otherwise the read fails.
proof fn number_reads_back(rest: [u8], number: u64) {
  require overlaps(rest, number_bytes(Int(number)))
  claim if rest.size >= number_bytes(Int(number)).size {
    leb128.end(rest, 0) == number_bytes(Int(number)).size and leb128.first(rest) == number
  } else {
    leb128.end(rest, 0) == 0
  }

  if rest.size < number_bytes(Int(number)).size { never_ends(rest, 0) }
}

proof fn never_ends(rest: [u8], at: Int) {
  require every byte in rest { byte >= 128 }
  decreases 10 - at
  claim leb128.end(rest, at) == 0

  if 0 <= at < 10 { never_ends(rest, at + 1) }
}

// What reading the middling word at this position does, if there is one.
spec fn is_next_middling(saved: Vocabulary, at: Int) -> Bool {
  word = middling_words(saved).get(at) else return true
  bits = saved.middling.get(word) else return false
  middling_from(saved, at)
      == name_bytes(middling_before(saved, at), word) + [u8(bits)] + middling_from(saved, at + 1)
    and middling_before(saved, at + 1) == word.bytes
    and every other: Text {
      bits_so_far(saved, other, at + 1)
        == if other == word { some(bits) } else { bits_so_far(saved, other, at) }
    }
}

proof fn next_middling(saved: Vocabulary, at: Size) { claim is_next_middling(saved, at) }

// Whether a column holds all of a list's terms just when it has each row that the list needs.
spec fn are_needs_of(needs: [Need], built: Signatures, lists: [List<Term>]) -> Bool {
  every list, terms in lists, column in 0..built.matrix.column_count {
    (every need in needs { need.list != list or built.matrix.has(need.row, column) })
      == built.holds_all(column, terms)
  }
}

// The same, of the packed rows.
spec fn decide_terms(needs: [Need], saved: Signatures, lists: [List<Term>]) -> Bool {
  count = saved.matrix.column_count
  every list, terms in lists, column in 0..count {
    (every need in needs {
      need.list != list or is_set(saved.matrix.packed, need.row * count + column)
    }) == saved.holds_all(column, terms)
  }
}

proof fn rows_decide_terms(needs: [Need], saved: Signatures, lists: [List<Term>]) {
  require every need in needs { need.row < saved.matrix.row_count }
  require are_needs_of(needs, saved, lists)
  claim decide_terms(needs, saved, lists)
}

// Whether each list's bits say which columns hold all of its terms.
spec fn are_holders(holders: [List<u64>], saved: Signatures, lists: [List<Term>]) -> Bool {
  holders.size == lists.size
    and every list, terms in lists, column in 0..saved.matrix.column_count {
      has_column(holders[list], column) == saved.holds_all(column, terms)
    }
}

proof fn holders_decide_criteria(
  holders: [List<u64>],
  survivors: [u64],
  saved: Signatures,
  criteria: Criteria,
) {
  require are_holders(holders, saved, criteria.unwanted + [criteria.wanted])
  require every column in 0..saved.matrix.column_count {
    has_column(survivors, column) == is_only_in_last(holders, column, holders.size - 1)
  }

  claim every column in 0..saved.matrix.column_count {
    has_column(survivors, column) == criteria.admit(saved, column)
  }
}

pub proof fn same_index_says_the_same(
  a: Index,
  b: Index,
  found: Triage,
  words: [Text],
  unwanted: [List<Text>],
) {
  require is_same_index(a, b), found.is_of(a, words, unwanted)
  claim found.is_of(b, words, unwanted)

  prove every word in words { a.vocabulary.term(word) == b.vocabulary.term(word) }
  prove every criteria: Criteria {
    if criteria.are_for(a.vocabulary, words, unwanted) {
      criteria.are_for(b.vocabulary, words, unwanted)
    }
  } by {
    criteria.suit_the_same_terms(a.vocabulary, b.vocabulary, words, unwanted)
  }
}
