// The index as a file. A number is a LEB128 varint, and a list is a count and then its items.
//
//   header    the line "sitesearch index 1 unicode 17.0.0"
//   share     a number, in hundredths of a percent
//   common    a list of names: the words that have their own rows, in the order of those rows
//   middling  a list of a name and one byte: a word and how many bits it gets
//   groups    a list of:
//     pages   a list of a name, a size, and a time as zigzag seconds and then nanoseconds
//     size    a number: the bits in each page's signature
//     rows    a list of bytes: the own rows and then the signatures' rows, as `Matrix.pack` gives
//   checksum  the CRC-32 of all the above, in four bytes, lowest first
//
// A name is one byte for how much it shares with the name before it, and a list of the other bytes.
part layout, skim

import crc
import cursor { Cursor }
import io
import leb128
import system { FileTime }
import unicode
import ./index { Group, Index, PageFile }
import ./matrix { Matrix }
import ./signatures { Signatures }
import ./triage { Indexed, Triage }
import ./vocabulary { Bits, Hundredths, Percent, Term, Vocabulary }

// An index that split or hashed its words in another way would miss pages. So raise the version
// with any change to that, and not only with a change to the layout.
pub const magic = "sitesearch index "
const header: Text = "{magic}1 unicode {unicode.version}\n"

pub table Refusal | message: LogLine {
  not_an_index    | "this isn't an index"
  other_version   | "another version of sitesearch made this index, so build it again"
  damaged         | "the index is damaged, so build it again"
}

pub fn encode(saved: Index) -> List<u8> {
  claim result == file_bytes(saved)

  var out = copy header.bytes
  put_number(edit out, saved.share.units)
  put_vocabulary(edit out, saved.vocabulary)
  put_number(edit out, saved.groups.size)
  out.reserve(
    saved.groups.sum(group => group.signatures.matrix.packed.size + 64 * group.files.size)
  )
  for at, group in saved.groups {
    invariant out + groups_from(saved.groups, at) == header.bytes + index_bytes(saved)

    put_group(edit out, group)
  }

  out.put_le32(crc.crc32(0, out))
  out
}

pub fn decode(contents: [u8]) -> Index fails Refusal {
  claim never panics

  if not contents.starts_with(magic) { fail :not_an_index }
  end = contents.size - 4
  checksum = contents.le32(end) else fail :damaged
  if crc.crc32(0, contents[..end]) != checksum { fail :damaged }
  body = contents[..end].strip_prefix(header) else fail :other_version
  read_index(body) catch _ { fail :damaged }
}

fn put_vocabulary(edit out: List<u8>, saved: Vocabulary) {
  claim out == old out + vocabulary_bytes(saved)

  var names = Names {}
  put_number(edit out, saved.common.size)
  spec common_start = out
  for at, word in saved.common.keys() {
    invariant names.last == name_before(saved.common.keys(), at)
    invariant out + common_from(saved.common.keys(), at)
      == common_start + common_from(saved.common.keys(), 0)

    names.put(edit out, word)
  }

  put_number(edit out, saved.middling.size)
  spec middling_start = out
  for at, word in saved.middling.keys().sorted() {
    invariant names.last == middling_before(saved, at)
    invariant out + middling_from(saved, at) == middling_start + middling_from(saved, 0)

    names.put(edit out, word)
    out.push(u8(saved.middling[word]))
  }
}

fn put_group(edit out: List<u8>, group: Group) {
  claim out == old out + group_bytes(group)

  var names = Names {}
  put_number(edit out, group.files.size)
  for at, file in group.files {
    invariant names.last == page_before(group.files, at)
    invariant out + pages_from(group.files, at) == old out + pages_bytes(group.files)

    put_page(edit out, edit names, file)
  }

  put_number(edit out, group.signatures.size())
  cursor.put_length_prefixed(edit out, group.signatures.matrix.packed)
}

fn put_page(edit out: List<u8>, edit names: Names, file: PageFile) {
  claim out == old out + page_bytes(old names.last, file) and names.last == file.name.bytes

  names.put(edit out, file.name)
  put_number(edit out, file.size)
  leb128.put_zigzag(edit out, file.modified.seconds)
  put_number(edit out, file.modified.subsecond_nanos)
}

fn put_number(edit out: List<u8>, number: Int) {
  claim out == old out + number_bytes(number)

  leb128.put(edit out, u64(number))
}

// No count is trusted with memory: each item is read before there's room made for it.
fn read_index(body: [u8]) -> Index {
  var input = cursor.new(body)
  share = read_share(edit input)
  known = read_vocabulary(edit input)
  var groups = List<Group>()
  for _ in 0..input.varint_size() { groups.push(read_group(edit input, known.common.size)) }
  if not input.is_at_end() { fail Refusal.damaged }
  Index { share, vocabulary: known, groups }
}

fn read_share(edit input: Cursor) -> Percent {
  Percent.of(Hundredths.units(input.varint_size())) else fail Refusal.damaged
}

fn read_bits(edit input: Cursor) -> Bits { Bits.of(input.u8()) else fail Refusal.damaged }

fn read_vocabulary(edit input: Cursor) -> Vocabulary {
  var names = Names {}, common = Set<Text>(), middling = Map<Text, Bits>()
  for _ in 0..input.varint_size() { common.put(names.read(edit input)) }
  for _ in 0..input.varint_size() {
    word = names.read(edit input)
    middling.put(word, read_bits(edit input))
  }

  Vocabulary { common, middling }
}

fn read_group(edit input: Cursor, own_rows: Size) -> Group {
  var names = Names {}, files = List<PageFile>()
  for _ in 0..input.varint_size() { files.push(read_page(edit input, edit names)) }

  row_count = Size.of(own_rows + input.varint_size()) else fail Refusal.damaged
  if row_count == own_rows { fail Refusal.damaged }
  rows = Matrix.unpack(row_count, files.size, input.length_prefixed()) else fail Refusal.damaged
  Group { files, signatures: Signatures(own_rows, rows) }
}

fn read_page(edit input: Cursor, edit names: Names) -> PageFile {
  name = names.read(edit input)
  size = Int.of(input.varint()) else fail Refusal.damaged
  seconds = input.zigzag_varint()
  nanos = input.varint_size()
  if nanos >= 1_000_000_000 { fail Refusal.damaged }
  PageFile { name, size, modified: FileTime.from_seconds(seconds, nanos) }
}

// Writes or reads a series of names, each of which leaves out what it shares with the last.
type Names { last: List<u8> = [] }

fn Names.put(edit self, edit out: List<u8>, name: Str) {
  claim out == old out + name_bytes(old @last, name) and @last == name.bytes

  most = min(min(name.size, @last.size), 255)
  var shared: Size = 0
  while shared < most and name[shared] == @last[shared] {
    invariant shared <= most and shared_from(@last, name, shared) == shared_from(@last, name, 0)

    shared += 1
  }

  out.push(u8(shared))
  cursor.put_length_prefixed(edit out, name.bytes[shared..])
  @last = name.bytes
}

fn Names.read(edit self, edit input: Cursor) -> Text {
  @advance(edit input)
  @text()
}

fn Names.advance(edit self, edit input: Cursor) {
  shared = input.u8()
  if shared > @last.size { fail Refusal.damaged }
  @last.truncate(shared)
  @last.extend(input.length_prefixed())
}

fn Names.text(self) -> Str { @last.utf8() else fail Refusal.damaged }
