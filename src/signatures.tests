import random
import xxh

test size_for {
  0  => 64
  44 => 64
  45 => 80
  55 => 80
  56 => 100
}

test "a hashed word never touches an own row" (hashes: List<u64>) {
  var signatures = Signatures(2, Matrix(2 + 64, 3))
  signatures.add(1, :own_row(0))
  for hash in hashes { signatures.add(2, :hashed(hash, 8)) }
  expect signatures.candidates([:own_row(0)]) == [1]
  expect signatures.candidates([:own_row(1)]) == []
  for hash in hashes { expect signatures.candidates([:hashed(hash, 8)]) == [2] }
}

// Returns how many of 6,400 tests of an absent word pass, on signatures that are as full as they
// get.
fn false_candidates(bits: vocabulary.Bits) -> Int {
  var signatures = Signatures(0, Matrix(80 * 145 * bits / 100, 64))
  for column in 0..64 {
    for word in 0..80 {
      signatures.add(column, :hashed(xxh.xxh64("{column} {word}"), bits))
    }
  }

  var total = 0
  for word in 0..100 {
    total += signatures.candidates([:hashed(xxh.xxh64("{word}"), bits)]).size
  }

  total
}

test "each bit about halves the false candidates" {
  for bits in 1..=8 {
    expected = 6400 >> bits
    expect expected / 2 < false_candidates(bits) < expected * 3 / 2
  }
}

test "adding many words at once sets the bits that adding each would" (
  seed: u64,
  size: u16,
  count: u16,
) {
  var rng = random.new(seed), terms = Terms(50)
  for word in 0..50 {
    bits = rng.below(max_bits + 1)
    terms.put(
      word,
      if bits == 0 {
        :own_row(rng.below(3))
      } else {
        :hashed(splitmix.mix(seed +% u64(word)), bits)
      },
    )
  }

  words = List.filled_by(count % 600, _ => u32(rng.below(50)))
  var fast = Signatures(3, Matrix(4 + Int(size), 3)), plain = copy fast
  fast.add_words(1, words, terms)
  plain.add_words_plainly(1, words, terms)
  expect fast == plain
}

test "scaling gives the high half of the product" (mixed: u64, size: u32) {
  expect scale(mixed, size) == mixed.mul_high(u64(size))
}
