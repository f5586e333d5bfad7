// Why the stages of `Signatures.add_words` set the right bits.
part of signatures

spec fn Terms.is_sorted_out(
  self,
  words: [u32],
  own: [u64],
  hashes: [u64],
  bit_counts: [BitCount],
) -> Bool {
  hashed = words.filter(word => (@bits.get(word) else 0) != 0)
  own == words.filter(word => (@bits.get(word) else 0) == 0).map(word => @keys.get(word) else 0)
    and hashes == hashed.map(word => @keys.get(word) else 0)
    and bit_counts == hashed.map(word => @bits.get(word) else 0)
}

spec fn are_probes(rows: [u32], hashes: [u64], bit_counts: [BitCount], size: u32) -> Bool {
  hashes.size <= bit_counts.size and every row: u32 {
    rows.has(row) == any at in 0..hashes.size { is_probe(row, hashes[at], bit_counts[at], size) }
  }
}

// The two stages of a batch give the rows that its words use, and no others.
proof fn Terms.covers_rows(
  self,
  words: [u32],
  own: [u64],
  hashes: [u64],
  bit_counts: [BitCount],
  rows: [u32],
  own_rows: Size,
  size: u32,
) {
  require @is_sorted_out(words, own, hashes, bit_counts), are_probes(rows, hashes, bit_counts, size)
  require size > 0, own_rows + size <= 1 << 56, every key in own { key <= 1 << 56 }
  claim every r in 0..own_rows + size {
    (any word in words { uses_row(@term(word), r, own_rows, size) })
      == ((any key in own { key == r }) or any row in rows { own_rows + row == r })
  }

  spec hashed = words.filter(word => (@bits.get(word) else 0) != 0)
  prove every word in words, r in 0..own_rows + size {
    uses_row(@term(word), r, own_rows, size)
      == if (@bits.get(word) else 0) == 0 {
        (@keys.get(word) else 0) == r
      } else {
        is_probe(r - own_rows, @keys[word], @bits[word], size)
      }
  }

  prove every word in words, r in 0..own_rows + size {
    if uses_row(@term(word), r, own_rows, size) {
      (any key in own { key == r }) or any row in rows { own_rows + row == r }
    }
  } by {
    if (@bits.get(word) else 0) != 0 { prove hashed.has(word) }
  }

  prove every row in rows {
    any word in hashed { is_probe(row, @keys[word], @bits[word], size) }
  }
}
