// The index as a file. A number is a LEB128 varint, and a list is a count and then its items.
//
//   header    a line such as "sitesearch index 4 unicode 17.0.0", with the versions in `header`
//   share     a number, in hundredths of a percent
//   common    a list of names: the words that have their own rows, in the order of those rows
//   middling  a list of a name and one byte: a word and how many bits it gets
//   groups    a list of:
//     pages   a list of a name, a size, and a time as zigzag seconds and then nanoseconds
//     size    a number: the bits in each page's signature
//     rows    a list of bytes: the own rows and then the signatures' rows, as `Matrix.pack` gives
//   checksum  the CRC-32 of all the above, in four bytes, lowest first
//
// A name is one byte for how much it shares with the name before it, and a list of the other bytes.
part layout, pieces, skim, proofs/index_file

import crc
import cursor { Cursor }
import io
import leb128
import system { FileTime }
import unicode
import ./index { Group, Index, PageFile }
import ./matrix { Matrix, is_set }
import ./signatures { Signatures }
import ./triage { Criteria, Indexed, Triage }
import ./vocabulary { Bits, Hundredths, Percent, Term, Vocabulary }

// An index that split or hashed its words in another way would miss pages. So raise the version
// with any change to that, and not only with a change to the layout.
const magic = "sitesearch index "
const header: Text = "{magic}4 unicode {unicode.version}\n"
const digits = ascii_set_where(c => c is '0'..='9')

pub table Refusal | message: LogLine {
  not_an_index    | "this isn't an index"
  other_version   | "another version of sitesearch made this index, so build it again"
  damaged         | "the index is damaged, so build it again"
}

// This much of a file is enough for `begins_like_index`.
pub const start_size = 64

// Whether the file's first line begins as that of any version does. `magic` alone doesn't tell,
// since a command begins that way too.
pub fn begins_like_index(contents: [u8]) -> Bool {
  rest = contents.strip_prefix(magic) else return false
  version_size = rest.skip(0, digits)
  version_size > 0 and rest[version_size..].starts_with(" unicode ")
}

pub fn encode(saved: Index) -> List<u8> {
  claim result == file_bytes(saved) and is_sealed(result)

  var out = copy header.bytes
  put_number(edit out, saved.share.units)
  put_vocabulary(edit out, saved.vocabulary)
  put_number(edit out, saved.groups.size)
  out.reserve(
    saved.groups.sum(group => group.signatures.matrix.packed.size + 64 * group.files.size)
  )
  for at, group in saved.groups {
    invariant out + groups_from(saved.groups, at) == header.bytes + index_bytes(saved)

    put_group(edit out, group)
  }

  out.put_le32(crc.crc32(0, out))
  out
}

// `==` alone would ignore the order of the common words, which says which row is whose.
pub spec fn is_same_index(a: Index, b: Index) -> Bool {
  a.share == b.share and is_same_vocabulary(a.vocabulary, b.vocabulary) and a.groups == b.groups
}

spec fn is_same_vocabulary(a: Vocabulary, b: Vocabulary) -> Bool {
  a.common.keys() == b.common.keys() and a.middling == b.middling
}

pub fn decode(contents: [u8]) -> Index fails Refusal {
  claim never panics
  claim if succeeds { is_sealed(contents) and result.has_its_own_rows() }
  claim every saved: Index {
    if contents == file_bytes(saved) and is_saveable(saved) {
      succeeds and is_same_index(result, saved)
    }
  }

  if not begins_like_index(contents) { fail :not_an_index }
  end = contents.size - 4
  checksum = contents.le32(end) else fail :damaged
  if crc.crc32(0, contents[..end]) != checksum { fail :damaged }
  body = contents[..end].strip_prefix(header) else fail :other_version
  read_index(body) catch _ { fail :damaged }
}

pub proof fn reads_back(saved: Index) {
  require is_saveable(saved)
  claim if encode(saved) returns contents { is_same_index(decode(contents), saved) }
}

// So `decode` and `skim` both refuse a saved index in which any one byte has changed.
pub proof fn a_changed_byte_breaks_the_seal(contents: [u8], at: Size, byte: u8) {
  require is_sealed(contents), at < contents.size, byte != contents[at]
  claim not is_sealed(contents.with_item_at(at, byte))

  if at < contents.size - 4 {
    crc.crc32_shows_change(0, contents[..contents.size - 4], at, byte)
  }
}

fn put_vocabulary(edit out: List<u8>, saved: Vocabulary) {
  claim out == old out + vocabulary_bytes(saved)

  var names = Names {}
  put_number(edit out, saved.common.size)
  spec common_start = out
  for at, word in saved.common.keys() {
    invariant names.last == name_before(saved.common.keys(), at)
    invariant out + common_from(saved.common.keys(), at)
      == common_start + common_from(saved.common.keys(), 0)

    names.put(edit out, word)
  }

  put_number(edit out, saved.middling.size)
  spec middling_start = out
  for at, word in saved.middling.keys().sorted() {
    invariant names.last == middling_before(saved, at)
    invariant out + middling_from(saved, at) == middling_start + middling_from(saved, 0)

    names.put(edit out, word)
    out.push(u8(saved.middling[word]))
  }
}

fn put_group(edit out: List<u8>, group: Group) {
  claim out == old out + group_bytes(group)

  var names = Names {}
  put_number(edit out, group.files.size)
  for at, file in group.files {
    invariant names.last == page_before(group.files, at)
    invariant out + pages_from(group.files, at) == old out + pages_bytes(group.files)

    put_page(edit out, edit names, file)
  }

  put_number(edit out, group.signatures.size())
  cursor.put_length_prefixed(edit out, group.signatures.matrix.packed)
}

fn put_page(edit out: List<u8>, edit names: Names, file: PageFile) {
  claim out == old out + page_bytes(old names.last, file) and names.last == file.name.bytes

  names.put(edit out, file.name)
  put_number(edit out, file.size)
  leb128.put_zigzag(edit out, file.modified.seconds)
  put_number(edit out, file.modified.subsecond_nanos)
}

fn put_number(edit out: List<u8>, number: Int) {
  claim out == old out + number_bytes(number)

  leb128.put(edit out, u64(number))
}

// No count is trusted with memory: each item is read before there's room made for it.
fn read_index(body: [u8]) -> Index {
  claim if succeeds { result.has_its_own_rows() }
  claim every saved: Index {
    if body == index_bytes(saved) and is_saveable(saved) {
      succeeds and is_same_index(result, saved)
    }
  }

  var input = cursor.new(body)
  share = read_share(edit input)
  known = read_vocabulary(edit input)
  count = read_size(edit input)
  var groups = List<Group>()
  for at in 0..count {
    invariant every saved: Index {
      if body == index_bytes(saved) and is_saveable(saved) {
        count == saved.groups.size
          and groups == saved.groups[..at]
          and input.rest == groups_from(saved.groups, at)
      }
    }

    groups.push(read_group(edit input, known.common.size))
  }

  if not input.is_at_end() { fail Refusal.damaged }
  Index { share, vocabulary: known, groups }
}

fn read_share(edit input: Cursor) -> Percent {
  claim input.rest.size <= old input.rest.size
  claim every share: Percent {
    if overlaps(old input.rest, number_bytes(share.units)) {
      succeeds == (number_bytes(share.units).size <= old input.rest.size)
        and if succeeds {
          result == share and old input.rest == number_bytes(share.units) + input.rest
        }
    }
  }

  Percent.of(Hundredths.units(read_size(edit input))) else fail Refusal.damaged
}

fn read_bits(edit input: Cursor) -> Bits { Bits.of(input.u8()) else fail Refusal.damaged }

fn read_vocabulary(edit input: Cursor) -> Vocabulary {
  claim every saved: Vocabulary {
    if (old input.rest).starts_with(vocabulary_bytes(saved)) {
      succeeds
        and is_same_vocabulary(result, saved)
        and old input.rest == vocabulary_bytes(saved) + input.rest
    }
  }

  var names = Names {}
  common = read_common(edit input, edit names)
  Vocabulary { common, middling: read_middling(edit input, edit names) }
}

fn read_common(edit input: Cursor, edit names: Names) -> Set<Text> {
  proved require names.last.is_empty()
  claim every saved: Vocabulary {
    if (old input.rest).starts_with(common_bytes(saved)) {
      succeeds
        and result.keys() == saved.common.keys()
        and names.last == middling_before(saved, 0)
        and old input.rest == common_bytes(saved) + input.rest
    }
  }

  count = read_size(edit input)
  var common = Set<Text>()
  for at in 0..count {
    invariant every saved: Vocabulary {
      if (old input.rest).starts_with(common_bytes(saved)) {
        count == saved.common.size
          and common.keys() == saved.common.keys()[..at]
          and names.last == name_before(saved.common.keys(), at)
          and input.rest
            == common_from(saved.common.keys(), at) + (old input.rest)[common_bytes(saved).size..]
      }
    }

    common.put(names.read(edit input))
  }

  common
}

fn read_middling(edit input: Cursor, edit names: Names) -> Map<Text, Bits> {
  claim every saved: Vocabulary {
    if (old input.rest).starts_with(middling_bytes(saved))
        and old names.last == middling_before(saved, 0) {
      succeeds and result == saved.middling and old input.rest == middling_bytes(saved) + input.rest
    }
  }

  count = read_size(edit input)
  var middling = Map<Text, Bits>()
  for at in 0..count {
    invariant every saved: Vocabulary {
      if (old input.rest).starts_with(middling_bytes(saved))
          and old names.last == middling_before(saved, 0) {
        count == saved.middling.size
          and (every word: Text { middling.get(word) == bits_so_far(saved, word, at) })
          and names.last == middling_before(saved, at)
          and input.rest
            == middling_from(saved, at) + (old input.rest)[middling_bytes(saved).size..]
      }
    }

    word = names.read(edit input)
    middling.put(word, read_bits(edit input))
  }

  middling
}

fn read_group(edit input: Cursor, own_rows: Size) -> Group {
  claim if succeeds { result.signatures.own_rows == own_rows }
  claim every group: Group {
    if (old input.rest).starts_with(group_bytes(group)) and is_saveable_group(group, own_rows) {
      succeeds and result == group and old input.rest == group_bytes(group) + input.rest
    }
  }

  files = read_pages(edit input)
  row_count = Size.of(own_rows + read_size(edit input)) else fail Refusal.damaged
  if row_count == own_rows { fail Refusal.damaged }
  rows = Matrix.unpack(row_count, files.size, input.bytes(read_size(edit input)))
    else fail Refusal.damaged
  Group { files, signatures: Signatures(own_rows, rows) }
}

fn read_pages(edit input: Cursor) -> List<PageFile> {
  claim every files: List<PageFile> {
    if (old input.rest).starts_with(pages_bytes(files)) and files.all(is_saveable_page) {
      succeeds and result == files and old input.rest == pages_bytes(files) + input.rest
    }
  }

  count = read_size(edit input)
  var names = Names {}, found = List<PageFile>()
  for at in 0..count {
    invariant every files: List<PageFile> {
      if (old input.rest).starts_with(pages_bytes(files)) and files.all(is_saveable_page) {
        count == files.size
          and found == files[..at]
          and names.last == page_before(files, at)
          and input.rest == pages_from(files, at) + (old input.rest)[pages_bytes(files).size..]
      }
    }

    found.push(read_page(edit input, edit names))
  }

  found
}

fn read_page(edit input: Cursor, edit names: Names) -> PageFile {
  claim input.rest.size <= old input.rest.size
  claim every file: PageFile {
    bytes = page_bytes(old names.last, file)
    if overlaps(old input.rest, bytes) and is_saveable_page(file) {
      succeeds == (bytes.size <= old input.rest.size)
        and if succeeds {
          result == file and names.last == file.name.bytes and old input.rest == bytes + input.rest
        }
    }
  }

  name = names.read(edit input)
  size = Int.of(read_number(edit input)) else fail Refusal.damaged
  seconds = leb128.from_zigzag(read_number(edit input))
  nanos = read_size(edit input)
  if nanos >= 1_000_000_000 { fail Refusal.damaged }
  PageFile { name, size, modified: FileTime.from_seconds(seconds, nanos) }
}

inline fn read_size(edit input: Cursor) -> Size {
  claim input.rest.size <= old input.rest.size
  claim every size: Size {
    if overlaps(old input.rest, number_bytes(size)) {
      succeeds == (number_bytes(size).size <= old input.rest.size)
        and if succeeds {
          result == size and old input.rest == number_bytes(size) + input.rest
        }
    }
  }

  Size.of(read_number(edit input)) else fail Refusal.damaged
}

inline fn read_number(edit input: Cursor) -> u64 {
  claim input.rest.size <= old input.rest.size
  claim every number: u64 {
    bytes = number_bytes(Int(number))
    if overlaps(old input.rest, bytes) {
      succeeds == (bytes.size <= old input.rest.size)
        and if succeeds { result == number and old input.rest == bytes + input.rest }
    }
  } by {
    number_reads_back(old input.rest, number)
  }

  input.varint()
}

// Writes or reads a series of names, each of which leaves out what it shares with the last.
type Names { last: List<u8> = [] }

fn Names.put(edit self, edit out: List<u8>, name: Str) {
  claim out == old out + name_bytes(old @last, name) and @last == name.bytes

  most = min(min(name.size, @last.size), 255)
  var shared: Size = 0
  while shared < most and name[shared] == @last[shared] { shared += 1 }

  out.push(u8(shared))
  cursor.put_length_prefixed(edit out, name.bytes[shared..])
  @last = name.bytes
}

fn Names.read(edit self, edit input: Cursor) -> Text {
  claim input.rest.size <= old input.rest.size
  claim every name: Text {
    bytes = name_bytes(old @last, name)
    if overlaps(old input.rest, bytes) {
      succeeds == (bytes.size <= old input.rest.size)
        and if succeeds {
          result == name and @last == name.bytes and old input.rest == bytes + input.rest
        }
    }
  }

  @advance(edit input)
  @text()
}

fn Names.advance(edit self, edit input: Cursor) {
  claim input.rest.size <= old input.rest.size
  claim every name: Text {
    bytes = name_bytes(old @last, name)
    if overlaps(old input.rest, bytes) {
      succeeds == (bytes.size <= old input.rest.size)
        and if succeeds { @last == name.bytes and old input.rest == bytes + input.rest }
    }
  }

  shared = input.u8()
  if shared > @last.size { fail Refusal.damaged }
  @last.truncate(shared)
  @last.extend(input.bytes(read_size(edit input)))
}

fn Names.text(self) -> Str { @last.utf8() else fail Refusal.damaged }
