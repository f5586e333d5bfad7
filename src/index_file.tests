import codec
import system { FakeDisk }
import ./samples { index_of, random_site }

with Fs, Disk, FileInfo, FileControl = FakeDisk.new()

fn skimmed(
  contents: [u8],
  words: [Text],
  piece_size: Size = 1 << 16,
  unwanted: [List<Text>] = [],
) -> Triage? {
  Fs.files["idx"] = contents
  skim("idx", Set.of(words), unwanted, piece_size)
}

// Has a common word, a middling one and rare ones, in two groups.
fn sample() -> List<u8> {
  site = List.filled_by(10, page => {
    var words: List<Text> = ["the", "rare{page}"]
    if page < 8 { words.push("thé") }
    if page == 0 { words.extend(["a", "b", "c", "d", "e"]) }
    words
  })

  encode(index_of(site, 90))
}

fn with_checksum(take contents: List<u8>) -> List<u8> {
  contents.put_le32(crc.crc32(0, contents))
  contents
}

test "an index reads back as it was written" (seed: u64, page_count: u8, share: Percent) {
  built = index_of(random_site(seed, page_count), share)
  opened = decode(encode(built))
  expect opened == built and opened.vocabulary.common.keys() == built.vocabulary.common.keys()
}

test "skimming an index gives what decoding it does" (
  seed: u64,
  page_count: u8,
  share: Percent,
  word: u8,
) {
  built = index_of(random_site(seed, page_count), share)
  saved = encode(built)
  values: List<List<Text>> = [["w{word % 5}", "w1"], ["w{word % 23}"], ["w2", "w1"]]
  for words in [["w{word}", "w0"], ["w{word % 16}", "w{word % 4 + 16}"]] {
    for piece_size in [1, 1 << 16] {
      for unwanted in [[], copy values] {
        expect skimmed(saved, Set.of(words).keys(), piece_size, unwanted)
          == Triage(built, words, unwanted)
      }
    }
  }
}

test "an index that's several pieces long is skimmed" {
  site = List.filled_by(70, page => List.filled_by(150, at => "w{page * at}"))
  built = index_of(site, 10)
  saved = encode(built)
  expect saved.size > 2 * max_item_size
  for word in ["w0", "w60", "w149", "w10281"] {
    expect skimmed(saved, [word], 1) == Triage(built, [word], [])
    expect skimmed(saved, ["w0"], 1, [[word]]) == Triage(built, ["w0"], [[word]])
  }
}

test "names read back, however much they share" (endings: List<Text>, repeats: u8) {
  written = endings.map(ending => "é".repeat(repeats) + ending)
  var out = List<u8>(), writer = Names {}, reader = Names {}
  for name in written { writer.put(edit out, name) }
  var input = cursor.new(out)
  for name in written { expect reader.read(edit input) == name }
  expect input.is_at_end()
}

// If this fails, saved indexes would be misread: raise the version in the header.
test "the format and the hashing are as they were" {
  expect codec.hex(sample().last_items(4)) == "c1518429"
}

test "an index is refused if any byte is changed, or it's cut short" {
  whole = sample()
  telling_size = "sitesearch index 4 unicode ".size
  for at in 0..whole.size {
    var changed = copy whole
    changed[at] ^= u8(1) << (at % 8)
    expected: Refusal = if at < telling_size { :not_an_index } else { :damaged }
    is_other_digit = at == magic.size and changed[at].is_digit()
    when_changed: Refusal = if is_other_digit { :damaged } else { expected }
    expect decode(changed) fails when_changed
    expect decode(whole[..at]) fails expected
    expect skimmed(changed, ["a"]) is none and skimmed(whole[..at], ["a"]) is none
  }
}

test "an index of another version is refused" {
  expect decode(with_checksum("sitesearch index 10 unicode 99\n".bytes)) fails :other_version
  for (version, checksum) in [(2, "dabbeefd"), (3, "c1e99580")] {
    body = sample()[..sample().size - 4].replace("index 4", "index {version}")
    expect codec.hex(with_checksum(body).last_items(4)) == checksum  // It wrote just this.
    expect decode(with_checksum(body)) fails :other_version
    expect skimmed(with_checksum(body), ["a"]) is none
  }
}

test "a forged index with a good checksum is refused or can be searched" {
  whole = sample()
  for at in header.size..whole.size - 4 {
    for byte in [u8(0), 1, 9, 0x7f, 0xff] {
      var forged = copy whole[..whole.size - 4]
      forged[at] = byte
      found = skimmed(with_checksum(forged), ["the", "thé"])
      opened = decode(with_checksum(forged)) catch e {
        expect e == :damaged and found is none
        continue
      }

      expect opened.candidates(["the", "thé", "a"]).size <= opened.page_count()
      expect found is none or found == Triage(opened, ["the", "thé"], [])
    }
  }
}
