// Reads what one search needs from an index file. All of the file passes through a small buffer and
// is checked as `decode` would check it, but only the pages and the words' own rows are kept.
part of index_file

// No name that's this long is skimmed. The rest of an item is at most four numbers and a byte.
const max_item_size = 1 << 13

// `buffer[start..end]` has been read and not yet used. `left` bytes follow it, and then the
// checksum.
type Pieces {
  file: io.File,
  left: Size,
  buffer: List<u8>,
  start: Size = 0,
  end: Size = 0,
  offset: Size = 0,
  checksum: u32 = 0,
}
  claim @start <= @end <= @buffer.size and @end <= @offset
  claim @offset + @left <= 1 << 56

spec fn Pieces.position(self) -> Int { @offset - (@end - @start) }

// Whether its buffer, its checksum and its counts are right for a file with these contents.
spec fn Pieces.is_in(self, contents: [u8]) -> Bool {
  @offset + @left + 4 == contents.size
    and @buffer[@start..@end] == contents[@position()..@offset]
    and @checksum == crc.crc32_of(0, contents[..@offset])
}

// Whether it has kept track of the file since it was the earlier one.
spec fn Pieces.follows(self, earlier: Pieces) -> Bool {
  @file.name == earlier.file.name and every contents: List<u8> {
    if io.holds(@file.name, contents) and earlier.is_in(contents) { @is_in(contents) }
  }
}

// Whether the file has these contents, and these bytes come next.
spec fn Pieces.is_before(self, contents: [u8], bytes: [u8]) -> Bool {
  io.holds(@file.name, contents) and @is_in(contents) and appears_at(contents, bytes, @position())
}

// Returns none if anything is amiss, and leaves `decode` to say what.
pub fn skim(path: Path, words: Set<Text>, piece_size: Size = 1 << 16) -> Triage? {
  claim never panics
  claim never uses files except [files.read]
  claim every contents: List<u8> {
    if io.holds(path.display(), contents) and result is not none { is_sealed(contents) }
  }

  {
    stat = try io.stat(path)
    if stat.kind is not :file { return none }  // A pipe can only be read once.
    file = io.open(path)
    left = try Size.of(file.size() - 4)
    var input = Pieces { file, left, buffer: List.filled(piece_size, u8(0)) }
    skim_pieces(edit input, words)
  } catch _ {
    none
  }
}

fn skim_pieces(edit input: Pieces, words: Set<Text>) -> Triage {
  claim every contents: List<u8> {
    if succeeds and io.holds(old input.file.name, contents) and (old input).is_in(contents) {
      is_sealed(contents)
    }
  }

  if input.item(item => item.bytes(header.size) != header.bytes) { fail Refusal.other_version }
  _ = input.item(item => read_share(edit item))
  known = skim_vocabulary(edit input, words)
  terms = words.map(word => known.term(word))

  var found = Triage { indexed: Map() }
  for _ in 0..input.size() {
    invariant input.follows(old input)

    skim_group(edit input, known.common.size, terms, edit found)
  }

  if input.start < input.end or input.left > 0 { fail Refusal.damaged }
  ending = input.file.read_exact(input.offset, 4) else fail Refusal.damaged
  if ending.le32(0) != input.checksum { fail Refusal.damaged }
  found
}

// Of the middling words, it only keeps those in `words`.
fn skim_vocabulary(edit input: Pieces, words: Set<Text>) -> Vocabulary {
  claim if succeeds { input.follows(old input) }

  var names = Names {}, common = Set<Text>(), middling = Map<Text, Bits>()
  for _ in 0..input.size() {
    invariant input.follows(old input)

    common.put(input.item(item => names.read(edit item)))
  }

  for _ in 0..input.size() {
    invariant input.follows(old input)

    input.item(item => {
      names.advance(edit item)
      (word, bits) = (names.text(), read_bits(edit item))
      if words.has(word) { middling.put(word, bits) }
    })
  }

  Vocabulary { common, middling }
}

fn skim_group(edit input: Pieces, own_rows: Size, terms: [Term], edit found: Triage) {
  proved require every term in terms { term.fits(own_rows) }
  claim never panics
  claim if succeeds { input.follows(old input) }

  first = found.indexed.size
  column_count = skim_pages(edit input, edit found)
  (size, packed_size) = (input.size(), input.size())
  row_count = Size.of(own_rows + size) else fail Refusal.damaged
  if size == 0 or not matrix.fits(row_count, column_count, packed_size) { fail Refusal.damaged }

  rows = signatures.rows_for(terms, own_rows, size).sorted()
  survivors = combine_rows(edit input, rows, row_count, column_count, packed_size)
  for column in 0..column_count {
    invariant found.indexed.size == first + column_count

    found.indexed.value_at(first + column).is_candidate =
      (survivors[column / 64] >> (column % 64)) & 1 == 1
  }
}

// Adds a group's pages, with none as a candidate, and returns how many there are.
fn skim_pages(edit input: Pieces, edit found: Triage) -> Size {
  claim if succeeds { input.follows(old input) }
  claim if succeeds { found.indexed.size == old found.indexed.size + result }

  var names = Names {}
  (first, count) = (found.indexed.size, input.size())
  for column in 0..count {
    invariant input.follows(old input)
    invariant found.indexed.size == first + column

    file = input.item(item => read_page(edit item, edit names))
    found.indexed.put(take file.name, Indexed {
      size: file.size,
      modified: file.modified,
      is_candidate: false,
    })

    if found.indexed.size != first + column + 1 { fail Refusal.damaged }  // The name came twice.
  }

  count
}

// Moves past a packed matrix. Returns a bit for each column, set if all of these rows have it.
fn combine_rows(
  edit input: Pieces,
  rows: [Size],
  row_count: Size,
  column_count: Size,
  packed_size: Size,
) -> List<u64> {
  proved require matrix.fits(row_count, column_count, packed_size)
  proved require rows.is_sorted() and every row in rows { row < row_count }
  claim never panics
  claim if succeeds { input.follows(old input) }
  claim if succeeds { result.size == (column_count + 63) / 64 }
  claim if succeeds { input.position() == (old input).position() + packed_size }
  claim every contents: List<u8>, packed: List<u8> {
    if succeeds and (old input).is_before(contents, packed) and packed.size == packed_size {
      every column in 0..column_count {
        has_column(result, column)
          == every row in rows { is_set(packed, row * column_count + column) }
      }
    }
  }

  var survivors = List.filled((column_count + 63) / 64, u64.max_value()), passed: Size = 0
  for done, row in rows {
    invariant input.follows(old input)
    invariant survivors.size == (column_count + 63) / 64 and passed <= packed_size
    invariant every later in done..rows.size { passed <= rows[later] * column_count / 8 }
    invariant input.position() == (old input).position() + passed
    invariant every contents: List<u8>, packed: List<u8> {
      if (old input).is_before(contents, packed) and packed.size == packed_size {
        every column in 0..column_count {
          has_column(survivors, column)
            == every i in 0..done { is_set(packed, rows[i] * column_count + column) }
        }
      }
    }

    position = i128(row) * column_count
    (byte, bit) = (Size(position / 8), Size(position % 8))
    input.skip(byte - passed)
    passed = byte
    bytes = input.ahead((bit + column_count + 7) / 8)
    if bytes.size * 8 < bit + column_count { fail Refusal.damaged }
    keep_those_set(edit survivors, bytes, bit)
  }

  input.skip(packed_size - passed)
  survivors
}

spec fn has_column(survivors: [u64], column: Int) -> Bool {
  has_bit(survivors.get(column / 64) else 0, column % 64)
}

// Tests sixty-four columns at a time against the row that starts at this bit.
inline fn keep_those_set(edit survivors: [u64], bytes: [u8], first: Size) {
  claim every column in 0..survivors.size * 64 {
    has_column(survivors, column)
      == (has_column(old survivors, column) and is_set(bytes, first + column))
  }

  for block, edit survivor in survivors { survivor &= matrix.word_at(bytes, first + block * 64) }
}

fn Pieces.size(edit self) -> Size {
  claim if succeeds { @follows(old self) }

  @item(item => read_size(edit item))
}

inline fn Pieces.item<T: Owned, E>(
  edit self,
  read: fn(edit Cursor) -> T fails E | cursor.Error,
) -> T {
  var input = cursor.new(@ahead(max_item_size))
  found = read(edit input)
  @start = @end - input.remaining()
  found
}

// Returns at least `count` of the bytes that come next, or else all of them.
inline fn Pieces.ahead(edit self, count: Size) -> edit [u8] fails Refusal | io.Error {
  if @end - @start < count and @left > 0 { @refill(count) }
  @buffer[@start..@end]
}

fn Pieces.skip(edit self, count: Size) {
  claim if succeeds {
    @follows(old self) and @position() == (old self).position() + count
  }

  var rest = count
  while rest > 0 {
    invariant @follows(old self) and @position() + rest == (old self).position() + count

    step = min(@ahead(1).size, rest)
    if step == 0 { fail Refusal.damaged }
    (@start, rest) = (@start + step, rest - step)
  }
}

fn Pieces.refill(edit self, count: Size) {
  claim if succeeds { @follows(old self) and @position() == (old self).position() }

  kept = @end - @start
  @buffer.copy_items(@start, 0, kept)
  @buffer.grow_to(count, 0)
  more = min(@buffer.size - kept, @left)
  if @file.read_at(@offset, edit @buffer[kept..kept + more]) < more { fail Refusal.damaged }
  prove every contents: List<u8> {
    if io.holds(@file.name, contents) and (old self).is_in(contents) {
      crc.crc32_of(@checksum, @buffer[kept..kept + more])
        == crc.crc32_of(0, contents[..@offset + more])
    }
  } by {
    crc.crc32_of_concatenation(0, contents[..@offset], contents[@offset..@offset + more])
  }

  @checksum = crc.crc32(@checksum, @buffer[kept..kept + more])
  (@start, @end, @offset, @left) = (0, kept + more, @offset + more, @left - more)
}
