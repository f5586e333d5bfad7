// Lemmas about the index's file.
part of index_file

// A number is read if all of its bytes are there, and otherwise the read fails.
proof fn number_reads_back(rest: [u8], number: u64) {
  require overlaps(rest, number_bytes(Int(number)))
  claim if rest.size >= number_bytes(Int(number)).size {
    leb128.end(rest, 0) == number_bytes(Int(number)).size and leb128.first(rest) == number
  } else {
    leb128.end(rest, 0) == 0
  }

  if rest.size >= number_bytes(Int(number)).size {
    leb128.reads_back(rest, number)
  } else {
    number_goes_on(Int(number))
    never_ends(rest, 0)
  }
}

proof fn number_goes_on(number: Int) {
  require number >= 0
  claim every at in 0..leb128.encoding(number).size - 1 { leb128.encoding(number)[at] >= 128 }

  if number >= 128 { number_goes_on(number / 128) }
}

proof fn never_ends(rest: [u8], at: Int) {
  require every byte in rest { byte >= 128 }
  decreases 10 - at
  claim leb128.end(rest, at) == 0

  if 0 <= at < 10 { never_ends(rest, at + 1) }
}
