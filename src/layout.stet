// The bytes of an index's file, for claims. Each writer claims to add its part's bytes. A list is
// described from some item on, so that a loop can say what it still has to write or read.
part of index_file

pub spec fn file_bytes(saved: Index) -> [u8] { sealed(header.bytes + index_bytes(saved)) }

spec fn sealed(body: [u8]) -> [u8] {
  body + big_endian_bytes(Int(crc.crc32_of(0, body)), 4).reversed()
}

// Whether the file ends with the checksum of the rest.
pub spec fn is_sealed(contents: [u8]) -> Bool {
  end = contents.size - 4
  end >= 0 and little_endian(contents[end..]) == crc.crc32_of(0, contents[..end])
}

spec fn index_bytes(saved: Index) -> [u8] {
  number_bytes(saved.share.units) + vocabulary_bytes(saved.vocabulary) + groups_bytes(saved.groups)
}

spec fn vocabulary_bytes(saved: Vocabulary) -> [u8] { common_bytes(saved) + middling_bytes(saved) }

spec fn common_bytes(saved: Vocabulary) -> [u8] {
  number_bytes(saved.common.size) + common_from(saved.common.keys(), 0)
}

spec fn common_from(words: [Text], at: Int) -> [u8] {
  decreases words.size - at

  word = words.get(at) else return []
  name_bytes(name_before(words, at), word) + common_from(words, at + 1)
}

spec fn middling_bytes(saved: Vocabulary) -> [u8] {
  number_bytes(saved.middling.size) + middling_from(saved, 0)
}

// The first of these follows the last of the common words.
spec fn middling_from(saved: Vocabulary, at: Int) -> [u8] {
  decreases saved.middling.size - at

  word = middling_words(saved).get(at) else return []
  name_bytes(middling_before(saved, at), word)
    + [u8(saved.middling.get(word) else 0)]
    + middling_from(saved, at + 1)
}

spec fn middling_words(saved: Vocabulary) -> [Text] {
  claim result.size == saved.middling.size

  saved.middling.keys().sorted()
}

// The word's bits, if it's among the first `count` middling words.
spec fn bits_so_far(saved: Vocabulary, word: Text, count: Int) -> Bits? {
  if any at in 0..count { middling_words(saved).get(at) == word } {
    saved.middling.get(word)
  } else {
    none
  }
}

spec fn middling_before(saved: Vocabulary, at: Int) -> [u8] {
  if at == 0 {
    name_before(saved.common.keys(), saved.common.size)
  } else {
    name_before(middling_words(saved), at)
  }
}

spec fn groups_bytes(groups: [Group]) -> [u8] { number_bytes(groups.size) + groups_from(groups, 0) }

spec fn groups_from(groups: [Group], at: Int) -> [u8] {
  decreases groups.size - at

  group = groups.get(at) else return []
  group_bytes(group) + groups_from(groups, at + 1)
}

spec fn group_bytes(group: Group) -> [u8] {
  opaque

  pages_bytes(group.files) + signatures_bytes(group.signatures)
}

spec fn signatures_bytes(saved: Signatures) -> [u8] {
  number_bytes(saved.size()) + number_bytes(saved.matrix.packed.size) + saved.matrix.packed
}

spec fn pages_bytes(files: [PageFile]) -> [u8] { number_bytes(files.size) + pages_from(files, 0) }

spec fn pages_from(files: [PageFile], at: Int) -> [u8] {
  decreases files.size - at

  file = files.get(at) else return []
  page_bytes(page_before(files, at), file) + pages_from(files, at + 1)
}

spec fn page_before(files: [PageFile], at: Int) -> [u8] {
  if files.get(at - 1) is some(file) { file.name.bytes } else { [] }
}

spec fn page_bytes(last: [u8], file: PageFile) -> [u8] {
  opaque

  name_bytes(last, file.name)
    + number_bytes(file.size)
    + number_bytes(Int(leb128.zigzag(file.modified.seconds)))
    + number_bytes(file.modified.subsecond_nanos)
}

spec fn name_before(names: [Text], at: Int) -> [u8] {
  if names.get(at - 1) is some(name) { name.bytes } else { [] }
}

spec fn name_bytes(last: [u8], name: [u8]) -> [u8] {
  opaque

  shared = shared_from(last, name, 0)
  [u8(shared)] + number_bytes(name.size - shared) + name[shared..]
}

// Where the names first differ, from `at` on, or else 255.
spec fn shared_from(last: [u8], name: [u8], at: Int) -> Int {
  require 0 <= at <= min(min(last.size, name.size), 255)
  decreases 255 - at
  claim at <= result <= min(min(last.size, name.size), 255)
  claim every i in at..result { last[i] == name[i] }

  if at < min(min(last.size, name.size), 255) and last[at] == name[at] {
    shared_from(last, name, at + 1)
  } else {
    at
  }
}

spec fn number_bytes(number: Int) -> [u8] { leb128.encoding(max(number, 0)) }

// Whether a file can hold this index. A build makes no other kind, if the disk's times are valid.
pub spec fn is_saveable(saved: Index) -> Bool {
  are_saveable(saved.groups, saved.vocabulary.common.size)
}

spec fn are_saveable(groups: [Group], own_rows: Int) -> Bool {
  every group in groups { is_saveable_group(group, own_rows) }
}

spec fn is_saveable_group(group: Group, own_rows: Int) -> Bool {
  group.signatures.own_rows == own_rows
    and group.files.size > 0
    and every file in group.files { is_saveable_page(file) }
}

pub spec fn is_saveable_page(file: PageFile) -> Bool {
  file.size >= 0 and 0 <= file.modified.subsecond_nanos < 1_000_000_000
}

// Whether `rest` begins with these bytes, or is cut off partway through them, as a buffer may be.
spec fn overlaps(rest: [u8], bytes: [u8]) -> Bool {
  every at in 0..min(rest.size, bytes.size) { rest[at] == bytes[at] }
}
