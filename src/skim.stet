// Reads what one search needs from an index file. All of the file passes through a small buffer and
// is checked as `decode` would check it. It keeps the pages, and works out which are candidates as
// the search's rows go by, whether those are own rows or hashed ones.
part of index_file

// Returns none if anything is amiss, and leaves `decode` to say what.
pub fn skim(
  path: Path,
  words: Set<Text>,
  unwanted: [List<Text>],
  piece_size: Size = 1 << 16,
) -> Triage? {
  claim never panics
  claim never uses files except [files.read]
  claim every contents: List<u8> {
    if io.holds(path.display(), contents) and result is not none { is_sealed(contents) }
  }

  claim every saved: Index, contents: List<u8> {
    if io.holds(path.display(), contents) and contents == file_bytes(saved) and is_saveable(saved) {
      if result is some(found) { found.is_of(saved, words.keys(), unwanted) }
    }
  }

  {
    stat = try io.stat(path)
    if stat.kind is not :file { return none }  // A pipe can only be read once.
    file = io.open(path)
    left = try Size.of(file.size() - 4)
    var input = Pieces { file, left, buffer: List.filled(piece_size, u8(0)) }
    skim_pieces(edit input, words, unwanted)
  } catch _ {
    none
  }
}

fn skim_pieces(edit input: Pieces, words: Set<Text>, unwanted: [List<Text>]) -> Triage {
  claim every contents: List<u8> {
    if succeeds and io.holds(old input.file.name, contents) and (old input).is_in(contents) {
      is_sealed(contents)
    }
  }

  claim every saved: Index, contents: List<u8> {
    if succeeds
        and (old input).is_before(contents, header.bytes + index_bytes(saved))
        and is_saveable(saved) {
      result.is_of(saved, words.keys(), unwanted)
    }
  }

  if input.item(item => item.bytes(header.size) != header.bytes) { fail Refusal.other_version }
  _ = input.share()
  known = skim_vocabulary(edit input, words)
  criteria = Criteria(known, words.keys(), unwanted)
  prove every saved: Index, contents: List<u8> {
    if (old input).is_before(contents, header.bytes + index_bytes(saved)) {
      input.is_before(contents, groups_bytes(saved.groups))
        and known.common.size == saved.vocabulary.common.size
        and criteria.are_for(saved.vocabulary, words.keys(), unwanted)
    }
  } by {
    criteria.suit_the_same_terms(known, saved.vocabulary, words.keys(), unwanted)
  }

  found = skim_groups(edit input, known.common.size, criteria)
  if input.start < input.end or input.left > 0 { fail Refusal.damaged }
  ending = input.file.read_exact(input.offset, 4) else fail Refusal.damaged
  if ending.le32(0) != input.checksum { fail Refusal.damaged }
  found
}

// Of the middling words, it only keeps those in `words`.
fn skim_vocabulary(edit input: Pieces, words: Set<Text>) -> Vocabulary {
  claim if succeeds { input.follows(old input) }
  claim every contents: List<u8>, saved: Vocabulary {
    if succeeds and (old input).is_before(contents, vocabulary_bytes(saved)) {
      input.is_past(old input, vocabulary_bytes(saved))
        and result.common.keys() == saved.common.keys()
        and every word in words { result.term(word) == saved.term(word) }
    }
  }

  var names = Names {}
  common = skim_common(edit input, edit names)
  Vocabulary { common, middling: skim_middling(edit input, edit names, words) }
}

fn skim_common(edit input: Pieces, edit names: Names) -> Set<Text> {
  proved require names.last.is_empty()
  claim if succeeds { input.follows(old input) }
  claim every contents: List<u8>, saved: Vocabulary {
    if succeeds and (old input).is_before(contents, common_bytes(saved)) {
      input.is_past(old input, common_bytes(saved))
        and result.keys() == saved.common.keys()
        and names.last == middling_before(saved, 0)
    }
  }

  count = input.size()
  var common = Set<Text>()
  for at in 0..count {
    invariant input.follows(old input)
    invariant every contents: List<u8>, saved: Vocabulary {
      if (old input).is_before(contents, common_bytes(saved)) {
        count == saved.common.size
          and common.keys() == saved.common.keys()[..at]
          and names.last == name_before(saved.common.keys(), at)
          and input.has_left(
            old input,
            contents,
            common_bytes(saved),
            common_from(saved.common.keys(), at),
          )
      }
    }

    common.put(input.name(edit names))
  }

  common
}

fn skim_middling(edit input: Pieces, edit names: Names, words: Set<Text>) -> Map<Text, Bits> {
  claim if succeeds { input.follows(old input) }
  claim every contents: List<u8>, saved: Vocabulary {
    if succeeds
        and (old input).is_before(contents, middling_bytes(saved))
        and old names.last == middling_before(saved, 0) {
      input.is_past(old input, middling_bytes(saved))
        and every word in words { result.get(word) == saved.middling.get(word) }
    }
  }

  count = input.size()
  var middling = Map<Text, Bits>()
  for at in 0..count {
    invariant input.follows(old input)
    invariant every contents: List<u8>, saved: Vocabulary {
      if (old input).is_before(contents, middling_bytes(saved))
          and old names.last == middling_before(saved, 0) {
        count == saved.middling.size
          and (every word in words { middling.get(word) == bits_so_far(saved, word, at) })
          and names.last == middling_before(saved, at)
          and input.has_left(old input, contents, middling_bytes(saved), middling_from(saved, at))
      }
    }

    prove every saved: Vocabulary { is_next_middling(saved, at) } by { next_middling(saved, at) }
    bits = input.middling_word(edit names)
    word = names.text()
    if words.has(word) { middling.put(word, bits) }
  }

  middling
}

fn skim_groups(edit input: Pieces, own_rows: Size, criteria: Criteria) -> Triage {
  proved require criteria.fit(own_rows)
  claim if succeeds { input.follows(old input) }
  claim every contents: List<u8>, groups: List<Group> {
    if succeeds
        and (old input).is_before(contents, groups_bytes(groups))
        and are_saveable(groups, own_rows) {
      result.covers(groups, criteria)
    }
  }

  count = input.size()
  var found = Triage { indexed: Map() }
  for at in 0..count {
    invariant input.follows(old input)
    invariant every contents: List<u8>, groups: List<Group> {
      if (old input).is_before(contents, groups_bytes(groups)) and are_saveable(groups, own_rows) {
        count == groups.size
          and found.covers(groups[..at], criteria)
          and input.is_before(contents, groups_from(groups, at))
      }
    }

    skim_group(edit input, own_rows, criteria, edit found)
  }

  found
}

fn skim_group(edit input: Pieces, own_rows: Size, criteria: Criteria, edit found: Triage) {
  proved require criteria.fit(own_rows)
  claim never panics
  claim if succeeds { input.follows(old input) }
  claim every contents: List<u8>, group: Group {
    if succeeds
        and (old input).is_before(contents, group_bytes(group))
        and is_saveable_group(group, own_rows) {
      input.is_past(old input, group_bytes(group)) and found.has_gained(old found, group, criteria)
    }
  }

  first = found.indexed.size
  column_count = skim_pages(edit input, edit found)
  survivors = skim_signatures(edit input, own_rows, column_count, criteria)
  mark(edit found, first, survivors)
}

// Whether it's the earlier one, followed by these pages.
spec fn has_added(found: Triage, earlier: Triage, files: [PageFile]) -> Bool {
  (before, after) = (earlier.indexed.entry_list(), found.indexed.entry_list())
  after.size == before.size + files.size
    and after[..before.size] == before
    and every column, file in files {
      entry = after[before.size + column]
      entry.key == file.name
        and entry.value.size == file.size
        and entry.value.modified == file.modified
    }
}

// Adds a group's pages, with none as a candidate, and returns how many there are.
fn skim_pages(edit input: Pieces, edit found: Triage) -> Size {
  claim if succeeds { input.follows(old input) }
  claim if succeeds { found.indexed.size == old found.indexed.size + result }
  claim every contents: List<u8>, files: List<PageFile> {
    if succeeds
        and (old input).is_before(contents, pages_bytes(files))
        and files.all(is_saveable_page) {
      input.is_past(old input, pages_bytes(files)) and has_added(found, old found, files)
    }
  }

  var names = Names {}
  (first, count) = (found.indexed.size, input.size())
  for column in 0..count {
    invariant input.follows(old input)
    invariant found.indexed.size == first + column
    invariant every contents: List<u8>, files: List<PageFile> {
      if (old input).is_before(contents, pages_bytes(files)) and files.all(is_saveable_page) {
        count == files.size
          and has_added(found, old found, files[..column])
          and names.last == page_before(files, column)
          and input.has_left(old input, contents, pages_bytes(files), pages_from(files, column))
      }
    }

    file = input.page(edit names)
    found.indexed.put(take file.name, Indexed {
      size: file.size,
      modified: file.modified,
      is_candidate: false,
    })

    if found.indexed.size != first + column + 1 { fail Refusal.damaged }  // The name came twice.
  }

  count
}

// Says which of the pages from `first` on are candidates.
fn mark(edit found: Triage, first: Size, survivors: [u64]) {
  proved require first <= found.indexed.size <= first + survivors.size * 64
  claim never panics
  claim is_marked(found, old found, first, found.indexed.size, survivors)

  for at in first..found.indexed.size {
    invariant is_marked(found, old found, first, at, survivors)

    column = at - first
    found.indexed.value_at(at).is_candidate = (survivors[column / 64] >> (column % 64)) & 1 == 1
  }
}

// Whether it's the earlier one, except that the survivors give the marks from `first` up to `end`.
spec fn is_marked(found: Triage, earlier: Triage, first: Int, end: Int, survivors: [u64]) -> Bool {
  found.indexed.size == earlier.indexed.size and every at, entry in found.indexed.entry_list() {
    was = earlier.indexed.entry_list()[at]
    entry.key == was.key
      and entry.value
        == if first <= at < end {
          Indexed { ..was.value, is_candidate: has_column(survivors, at - first) }
        } else {
          was.value
        }
  }
}

// Returns a bit for each of a group's columns, which is set if the criteria admit the column.
fn skim_signatures(
  edit input: Pieces,
  own_rows: Size,
  column_count: Size,
  criteria: Criteria,
) -> List<u64> {
  proved require criteria.fit(own_rows)
  claim never panics
  claim if succeeds {
    input.follows(old input) and result.size == (column_count + 63) / 64
  }

  claim every contents: List<u8>, saved: Signatures {
    if succeeds
        and (old input).is_before(contents, signatures_bytes(saved))
        and saved.own_rows == own_rows
        and saved.matrix.column_count == column_count {
      input.is_past(old input, signatures_bytes(saved)) and every column in 0..column_count {
        has_column(result, column) == criteria.admit(saved, column)
      }
    }
  }

  (size, packed_size) = (input.size(), input.size())
  prove every contents: List<u8>, saved: Signatures {
    if (old input).is_before(contents, signatures_bytes(saved)) {
      saved.size() == size
        and saved.matrix.packed.size == packed_size
        and input.is_before(contents, saved.matrix.packed)
    }
  }

  row_count = Size.of(own_rows + size) else fail Refusal.damaged
  if size == 0 or not matrix.fits(row_count, column_count, packed_size) { fail Refusal.damaged }

  // The rows only go by once, so one pass finds the holders of every list of terms, wanted or not.
  // The wanted list goes last, so that each unwanted one keeps the number that it has in
  // `criteria`.
  lists = criteria.unwanted + [copy criteria.wanted]
  needs = needs_of(lists, own_rows, size)
  prove every saved: Signatures {
    if saved.own_rows == own_rows and saved.size() == size { decide_terms(needs, saved, lists) }
  } by {
    rows_decide_terms(needs, saved, lists)
  }

  holders = combine_rows(edit input, needs, lists.size, row_count, column_count, packed_size)
  survivors = last_less_the_rest(holders, (column_count + 63) / 64)
  prove every saved: Signatures {
    if saved.matrix.column_count == column_count and are_holders(holders, saved, lists) {
      every column in 0..column_count {
        has_column(survivors, column) == criteria.admit(saved, column)
      }
    }
  } by {
    holders_decide_criteria(holders, survivors, saved, criteria)
  }

  survivors
}

// A column needs this row, to hold all of the terms in the list that has this number.
data Need { row: Size, list: Size }

// The file is only read once, so the rows of all the lists are put in one order.
fn needs_of(lists: [List<Term>], own_rows: Size, size: Size) -> List<Need> {
  proved require size > 0 and own_rows + size <= 1 << 56
  proved require every terms in lists, term in terms { term.fits(own_rows) }
  claim never panics
  claim result.sorted((a, b) => a.row < b.row)
  claim every need in result { need.row < own_rows + size and need.list < lists.size }
  claim every built: Signatures {
    if built.own_rows == own_rows and built.size() == size { are_needs_of(result, built, lists) }
  }

  var needs = List<Need>()
  for list, terms in lists {
    invariant every need in needs { need.row < own_rows + size and need.list < list }
    invariant every built: Signatures {
      if built.own_rows == own_rows and built.size() == size {
        are_needs_of(needs, built, lists[..list])
      }
    }

    needs.append(signatures.rows_for(terms, own_rows, size).map(row => Need { row, list }))
  }

  needs.sort_by_int(need => need.row)
  needs
}

// Moves past a packed matrix. For each list, returns a bit for each column, which is set if all of
// the rows that the list needs have it.
fn combine_rows(
  edit input: Pieces,
  needs: [Need],
  list_count: Size,
  row_count: Size,
  column_count: Size,
  packed_size: Size,
) -> List<List<u64>> {
  proved require matrix.fits(row_count, column_count, packed_size)
  proved require needs.sorted((a, b) => a.row < b.row)
  proved require every need in needs { need.row < row_count and need.list < list_count }
  claim never panics
  claim if succeeds { input.follows(old input) }
  claim if succeeds {
    result.size == list_count and every bits in result { bits.size == (column_count + 63) / 64 }
  }

  claim if succeeds { input.position() == (old input).position() + packed_size }
  claim every contents: List<u8>, packed: List<u8> {
    if succeeds and (old input).is_before(contents, packed) and packed.size == packed_size {
      every list in 0..list_count, column in 0..column_count {
        has_column(result[list], column) == every need in needs {
          need.list != list or is_set(packed, need.row * column_count + column)
        }
      }
    }
  }

  var holders = List.filled(list_count, List.filled((column_count + 63) / 64, u64.max_value()))
  var passed: Size = 0
  for done, need in needs {
    invariant input.follows(old input)
    invariant holders.size == list_count and passed <= packed_size
    invariant every bits in holders { bits.size == (column_count + 63) / 64 }
    invariant every later in done..needs.size { passed <= needs[later].row * column_count / 8 }
    invariant input.position() == (old input).position() + passed
    invariant every contents: List<u8>, packed: List<u8> {
      if (old input).is_before(contents, packed) and packed.size == packed_size {
        every list in 0..list_count, column in 0..column_count {
          has_column(holders[list], column) == every i in 0..done {
            needs[i].list != list or is_set(packed, needs[i].row * column_count + column)
          }
        }
      }
    }

    position = i128(need.row) * column_count
    (byte, bit) = (Size(position / 8), Size(position % 8))
    input.skip(byte - passed)
    passed = byte
    bytes = input.ahead((bit + column_count + 7) / 8)
    if bytes.size * 8 < bit + column_count { fail Refusal.damaged }
    keep_those_set(edit holders[need.list], bytes, bit)
  }

  input.skip(packed_size - passed)
  holders
}

spec fn has_column(survivors: [u64], column: Int) -> Bool {
  has_bit(survivors.get(column / 64) else 0, column % 64)
}

// Tests sixty-four columns at a time against the row that starts at this bit.
inline fn keep_those_set(edit survivors: [u64], bytes: [u8], first: Size) {
  claim every column in 0..survivors.size * 64 {
    has_column(survivors, column)
      == (has_column(old survivors, column) and is_set(bytes, first + column))
  }

  for block, edit survivor in survivors { survivor &= matrix.word_at(bytes, first + block * 64) }
}

// Returns the columns that are set in the last of the lists, and in no other.
fn last_less_the_rest(holders: [List<u64>], size: Size) -> List<u64> {
  proved require holders.size > 0 and every bits in holders { bits.size == size }
  claim never panics
  claim result.size == size and every column in 0..size * 64 {
    has_column(result, column) == is_only_in_last(holders, column, holders.size - 1)
  }

  var survivors = holders[holders.size - 1]
  for list in 0..holders.size - 1 { drop_those_set(edit survivors, holders[list]) }

  survivors
}

// Whether the last of the lists has the column, and none of the first `count` does.
spec fn is_only_in_last(holders: [List<u64>], column: Int, count: Int) -> Bool {
  has_column(holders.last() else [], column)
    and every list in 0..min(count, holders.size) { not has_column(holders[list], column) }
}

fn drop_those_set(edit survivors: [u64], left_out: [u64]) {
  proved require survivors.size == left_out.size
  claim every column in 0..survivors.size * 64 {
    has_column(survivors, column)
      == (has_column(old survivors, column) and not has_column(left_out, column))
  }

  for block, edit survivor in survivors { survivor &= ~left_out[block] }
}
