// Reads an index's file through a small buffer, an item at a time, and works out its checksum.
part of index_file

// No name that's this long is skimmed. The rest of an item is at most four numbers and a byte.
const max_item_size = 1 << 13

// `buffer[start..end]` has been read and not yet used. `left` bytes follow it, and then the
// checksum.
type Pieces {
  file: io.File,
  left: Size,
  buffer: List<u8>,
  start: Size = 0,
  end: Size = 0,
  offset: Size = 0,
  checksum: u32 = 0,
}
  claim @start <= @end <= @buffer.size and @end <= @offset
  claim @offset + @left <= 1 << 56

spec fn Pieces.position(self) -> Int { @offset - (@end - @start) }

// Whether its buffer, its checksum and its counts are right for a file with these contents.
spec fn Pieces.is_in(self, contents: [u8]) -> Bool {
  @offset + @left + 4 == contents.size
    and @buffer[@start..@end] == contents[@position()..@offset]
    and @checksum == crc.crc32_of(0, contents[..@offset])
}

// Whether it has kept track of the file since it was the earlier one.
spec fn Pieces.follows(self, earlier: Pieces) -> Bool {
  @file.name == earlier.file.name and every contents: List<u8> {
    if io.holds(@file.name, contents) and earlier.is_in(contents) { @is_in(contents) }
  }
}

// Whether the file has these contents, and these bytes come next.
spec fn Pieces.is_before(self, contents: [u8], bytes: [u8]) -> Bool {
  io.holds(@file.name, contents) and @is_in(contents) and appears_at(contents, bytes, @position())
}

spec fn Pieces.is_past(self, earlier: Pieces, bytes: [u8]) -> Bool {
  @position() == earlier.position() + bytes.size
}

// Whether `rest` is what's left of the `whole` that came next for the earlier one.
spec fn Pieces.has_left(self, earlier: Pieces, contents: [u8], whole: [u8], rest: [u8]) -> Bool {
  @is_before(contents, rest) and @position() + rest.size == earlier.position() + whole.size
}

fn Pieces.size(edit self) -> Size {
  claim if succeeds { @follows(old self) }
  claim every contents: List<u8>, size: Size {
    if succeeds and (old self).is_before(contents, number_bytes(size)) {
      @is_past(old self, number_bytes(size)) and result == size
    }
  }

  @item(item => read_size(edit item))
}

fn Pieces.share(edit self) -> Percent {
  claim if succeeds { @follows(old self) }
  claim every contents: List<u8>, share: Percent {
    bytes = number_bytes(share.units)
    if succeeds and (old self).is_before(contents, bytes) { @is_past(old self, bytes) }
  }

  @item(item => read_share(edit item))
}

inline fn Pieces.name(edit self, edit names: Names) -> Text {
  claim if succeeds { @follows(old self) }
  claim every contents: List<u8>, name: Text {
    bytes = name_bytes(old names.last, name)
    if succeeds and (old self).is_before(contents, bytes) {
      @is_past(old self, bytes) and result == name and names.last == name.bytes
    }
  }

  @item(item => names.read(edit item))
}

// Returns the word's bits, and leaves the word in `names`.
inline fn Pieces.middling_word(edit self, edit names: Names) -> Bits {
  claim if succeeds { @follows(old self) }
  claim every contents: List<u8>, word: Text, bits: Bits {
    bytes = name_bytes(old names.last, word) + [u8(bits)]
    if succeeds and (old self).is_before(contents, bytes) {
      @is_past(old self, bytes) and result == bits and names.last == word.bytes
    }
  }

  @item(item => {
    names.advance(edit item)
    read_bits(edit item)
  })
}

inline fn Pieces.page(edit self, edit names: Names) -> PageFile {
  claim if succeeds { @follows(old self) }
  claim every contents: List<u8>, file: PageFile {
    bytes = page_bytes(old names.last, file)
    if succeeds and (old self).is_before(contents, bytes) and is_saveable_page(file) {
      @is_past(old self, bytes) and result == file and names.last == file.name.bytes
    }
  }

  @item(item => read_page(edit item, edit names))
}

inline fn Pieces.item<T: Owned, E>(
  edit self,
  read: fn(edit Cursor) -> T fails E | cursor.Error,
) -> T {
  var input = cursor.new(@ahead(max_item_size))
  found = read(edit input)
  @start = @end - input.remaining()
  found
}

// Returns at least `count` of the bytes that come next, or else all of them.
inline fn Pieces.ahead(edit self, count: Size) -> edit [u8] fails Refusal | io.Error {
  if @end - @start < count and @left > 0 { @refill(count) }
  @buffer[@start..@end]
}

fn Pieces.skip(edit self, count: Size) {
  claim if succeeds {
    @follows(old self) and @position() == (old self).position() + count
  }

  var rest = count
  while rest > 0 {
    invariant @follows(old self) and @position() + rest == (old self).position() + count

    step = min(@ahead(1).size, rest)
    if step == 0 { fail Refusal.damaged }
    (@start, rest) = (@start + step, rest - step)
  }
}

fn Pieces.refill(edit self, count: Size) {
  claim if succeeds { @follows(old self) and @position() == (old self).position() }

  kept = @end - @start
  @buffer.copy_items(@start, 0, kept)
  @buffer.grow_to(count, 0)
  more = min(@buffer.size - kept, @left)
  if @file.read_at(@offset, edit @buffer[kept..kept + more]) < more { fail Refusal.damaged }

  // Continuing the checksum over the new piece gives that of all the bytes so far.
  prove every contents: List<u8> {
    if io.holds(@file.name, contents) and (old self).is_in(contents) {
      crc.crc32_of(@checksum, @buffer[kept..kept + more])
        == crc.crc32_of(0, contents[..@offset + more])
    }
  }

  @checksum = crc.crc32(@checksum, @buffer[kept..kept + more])
  (@start, @end, @offset, @left) = (0, kept + more, @offset + more, @left - more)
}
