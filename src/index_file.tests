import codec
import ./samples { index_of, random_site }

// Has a common word, a middling one and rare ones, in two groups.
fn sample() -> List<u8> {
  site = List.filled_by(10, page => {
    var words: List<Text> = ["the", "rare{page}"]
    if page < 8 { words.push("thé") }
    if page == 0 { words.extend(["a", "b", "c", "d", "e"]) }
    words
  })

  encode(index_of(site, 90))
}

fn with_checksum(take contents: List<u8>) -> List<u8> {
  contents.put_le32(crc.crc32(0, contents))
  contents
}

test "an index reads back as it was written" (seed: u64, page_count: u8, share: Percent) {
  built = index_of(random_site(seed, page_count), share)
  expect decode(encode(built)) == built
}

test "names read back, however much they share" (endings: List<Text>, repeats: u8) {
  written = endings.map(ending => "é".repeat(repeats) + ending)
  var out = List<u8>(), writer = Names {}, reader = Names {}
  for name in written { writer.put(edit out, name) }
  var input = cursor.new(out)
  for name in written { expect reader.read(edit input) == name }
  expect input.is_at_end()
}

// If this fails, saved indexes would be misread: raise the version in the header.
test "the format and the hashing are as they were" {
  expect codec.hex(sample().last_items(4)) == "f74d637a"
}

test "an index is refused if any byte is changed, or it's cut short" {
  whole = sample()
  for at in 0..whole.size {
    var changed = copy whole
    changed[at] ^= u8(1) << (at % 8)
    expected: Refusal = if at < magic.size { :not_an_index } else { :damaged }
    expect decode(changed) fails expected
    expect decode(whole[..at]) fails expected
  }
}

test "an index of another version is refused" {
  expect decode(with_checksum("sitesearch index 2\n".bytes)) fails :other_version
}

test "a forged index with a good checksum is refused or can be searched" {
  whole = sample()
  for at in header.size..whole.size - 4 {
    for byte in [u8(0), 1, 9, 0x7f, 0xff] {
      var forged = copy whole[..whole.size - 4]
      forged[at] = byte
      opened = decode(with_checksum(forged)) catch e {
        expect e == :damaged
        continue
      }

      expect opened.candidates(["the", "thé", "a"]).size <= opened.page_count()
    }
  }
}
