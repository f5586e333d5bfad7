// The signatures of a group of pages, which all have one size. Each page is a column, with the
// common words' own rows on top and its signature below them.
part proofs/signatures

import splitmix
import ./matrix { Matrix }
import ./vocabulary { Term, max_bits }

const min_size = 64

pub type Signatures { pub readonly own_rows: Size, pub readonly matrix: Matrix }
  claim @own_rows < @matrix.row_count

type BitCount = u8 where it <= max_bits

// A term for each of some words, by number, in little space. If a word has no bits, its key is its
// own row, and otherwise its hash.
pub type Terms { keys: List<u64>, bits: List<BitCount> } where keys.size == bits.size

// `add_words` works out the rows of this many words before it sets any.
const batch_size = 256

pub spec fn Terms.size(self) -> Int { @keys.size }

// The term that was put for this word.
pub spec fn Terms.term(self, word: Int) -> Term {
  key = @keys.get(word) else 0
  bits = @bits.get(word) else 0
  if bits == 0 { :own_row(min(Int(key), 1 << 56)) } else { :hashed(key, bits) }
}

pub fn Terms.new(count: Size) -> Terms {
  claim result.size() == count

  Terms { keys: List.filled(count, u64(0)), bits: List.filled(count, BitCount(0)) }
}

pub fn Terms.put(edit self, word: Size, term: Term) {
  claim @size() == (old self).size() and @term(word) == term
  claim every other in 0..@size() { other == word or @term(other) == (old self).term(other) }

  (@keys[word], @bits[word]) = match term {
    :own_row(row) => (u64(row), u8(0))
    :hashed(hash, bits) => (hash, u8(bits))
  }
}

// A page's length is the number of bits that its words set in its signature.
pub fn Terms.length(self, words: [u32]) -> Size {
  claim result == words.sum(word => @term(word).length())

  words.sum(word => Int(@bits[word]))
}

// Whether the column has all of the term's bits.
pub spec fn Signatures.holds(self, column: Int, term: Term) -> Bool {
  every probe in 0..term.bits() { @matrix.has(@row_of(term, probe), column) }
}

pub spec fn Signatures.holds_all(self, column: Int, terms: [Term]) -> Bool {
  every term in terms { @holds(column, term) }
}

// Whether the row is one of the term's.
pub spec fn uses_row(term: Term, row: Int, own_rows: Size, size: Size) -> Bool {
  match term {
    :own_row(own) => row == own
    :hashed(hash, bits) => is_probe(row - own_rows, hash, bits, size)
  }
}

pub proof fn Signatures.holds_the_rows_used(self, column: Int, term: Term) {
  require if term is :own_row(row) { row < @own_rows }
  claim @holds(column, term) == every row in 0..@matrix.row_count {
    if uses_row(term, row, @own_rows, @size()) { @matrix.has(row, column) }
  }
}

// Whether one of the hash's first `bits` probes gives this row of a signature.
spec fn is_probe(row: Int, hash: u64, bits: Int, size: Size) -> Bool {
  claim if result and size > 0 { 0 <= row < size }

  any probe in 0..min(bits, max_bits) { row == probe_row(hash, probe, size) }
}

// Whether these are the earlier signatures, with the words' bits set in the column, and no others.
pub spec fn Signatures.has_gained(
  self,
  earlier: Signatures,
  column: Int,
  words: [u32],
  terms: Terms,
) -> Bool {
  @own_rows == earlier.own_rows
    and @matrix.row_count == earlier.matrix.row_count
    and @matrix.column_count == earlier.matrix.column_count
    and every r in 0..@matrix.row_count, c in 0..@matrix.column_count {
      @matrix.has(r, c)
        == (earlier.matrix.has(r, c)
          or c == column
            and any word in words { uses_row(terms.term(word), r, @own_rows, @size()) })
    }
}

// Returns the signature size for a page whose words set `length` bits, counting repeats. A
// signature that's 1 / ln 2 times as long ends up half full, which makes the most of its bits.
// Sizes go up in steps of a quarter, so that pages of similar length share one.
pub fn size_for(length: Size) -> Size {
  claim result >= min_size and result * 100 >= length * 145
  claim result == min_size or result * 100 <= length * 182

  claim result == size_to_hold(length)

  var size: Size = min_size
  while size * 100 < length * 145 { size += size / 4 }

  size
}

// What `size_for` gives, for claims, whose numbers have no limit.
pub spec fn size_to_hold(length: Int) -> Int { size_from(length, min_size) }

spec fn size_from(length: Int, least: Int) -> Int {
  decreases length * 145 - least * 100

  if least < min_size or least * 100 >= length * 145 {
    least
  } else {
    size_from(length, least + least / 4)
  }
}

// Takes the first `own_rows` rows of the matrix as own rows, and the rest as the signatures.
pub fn Signatures.new(own_rows: Size, take matrix: Matrix) -> Signatures {
  require own_rows < matrix.row_count

  Signatures { own_rows, matrix }
}

// The number of bits in each page's signature.
pub fn Signatures.size(self) -> Size { @matrix.row_count - @own_rows }

pub fn Signatures.add(edit self, column: Size, term: Term) {
  require column < @matrix.column_count
  claim @own_rows == old @own_rows and @matrix.row_count == old @matrix.row_count
  claim @matrix.column_count == old @matrix.column_count
  claim @holds(column, term)
  claim every c: Int, earlier: Term {
    if (old self).holds(c, earlier) { @holds(c, earlier) }
  }

  claim every r in 0..@matrix.row_count, c in 0..@matrix.column_count {
    @matrix.has(r, c)
      == ((old @matrix).has(r, c) or c == column and uses_row(term, r, @own_rows, @size()))
  }

  for probe in 0..term.bits() {
    invariant every r in 0..@matrix.row_count, c in 0..@matrix.column_count {
      @matrix.has(r, c)
        == ((old @matrix).has(r, c)
          or c == column and any done in 0..probe { @row_of(term, done) == r })
    }

    @matrix.set(@row_of(term, probe), column)
  }
}

// Adds the term of each word. No branch depends on a term: it works out all eight probes at once,
// and keeps those that count.
pub simd fn Signatures.add_words(edit self, column: Size, words: [u32], terms: Terms) {
  require column < @matrix.column_count
  claim @has_gained(old self, column, words, terms)

  size = u32.of(@size()) else return @add_words_plainly(column, words, terms)
  var own = [u64(0); batch_size]
  var hashes = [u64(0); batch_size]
  var bit_counts = [BitCount(0); batch_size]
  var rows = [u32(0); batch_size * max_bits]
  var at: Size = 0
  while at < words.size {
    invariant at <= words.size and @has_gained(old self, column, words[..at], terms)

    spec before = self
    batch = words[at..min(at + batch_size, words.size)]
    (own_count, count) = terms.sort_out(batch, edit own, edit hashes, edit bit_counts)
    for done, row in own[..own_count] {
      invariant every r in 0..@matrix.row_count, c in 0..@matrix.column_count {
        @matrix.has(r, c)
          == (before.matrix.has(r, c) or c == column and any k in 0..done { own[k] == r })
      }

      @matrix.set(Size(row), column)
    }

    row_count = probe_all(hashes[..count], bit_counts[..count], size, edit rows)
    proof terms.covers_rows(
      batch,
      own[..own_count],
      hashes[..count],
      bit_counts[..count],
      rows[..row_count],
      @own_rows,
      size,
    )
    @matrix.set_all(@own_rows, rows[..row_count], column)
    prove @has_gained(before, column, batch, terms)
    at += batch.size
  }
}

// Writes the words' own rows to `own`, and the rest to `hashes` and `bit_counts`. Returns how many
// there are of each kind.
inline fn Terms.sort_out(
  self,
  words: [u32],
  edit own: [u64; batch_size],
  edit hashes: [u64; batch_size],
  edit bit_counts: [BitCount; batch_size],
) -> (Size, Size) {
  require words.size <= batch_size
  claim result.0 + result.1 == words.size
  claim @is_sorted_out(words, own[..result.0], hashes[..result.1], bit_counts[..result.1])

  var count: Size = 0, own_count: Size = 0
  for done, word in words {
    // A word is written to both kinds of list, and only one of them grows to keep it.
    invariant own_count + count == done
      and @is_sorted_out(words[..done], own[..own_count], hashes[..count], bit_counts[..count])

    (key, bits) = (@keys[word], @bits[word])
    (own[own_count], hashes[count], bit_counts[count]) = (key, key, bits)
    own_count += Int(bits == 0)
    count += Int(bits != 0)
  }

  (own_count, count)
}

// Writes the signature's rows for each of the hashes, and returns how many that is.
inline fn probe_all(
  hashes: [u64],
  bit_counts: [BitCount],
  size: u32,
  edit rows: [u32; batch_size * max_bits],
) -> Size {
  require hashes.size == bit_counts.size
  proved require size > 0
  claim result <= rows.size and every row in rows[..result] { row < size }
  claim are_probes(rows[..result], hashes, bit_counts, size)

  var row_count: Size = 0
  for at, key in hashes {
    // The probes that don't count are past `row_count`, where the next hash overwrites them.
    invariant row_count <= rows.size
      and are_probes(rows[..row_count], hashes[..at], bit_counts, size)

    var mixed = [u64(0); max_bits]
    for probe in 0..max_bits { mixed[probe] = scale(mix(key, probe), size) }
    edit out = rows[row_count..row_count + max_bits]
    for probe in 0..max_bits { out[probe] = u32(mixed[probe]) }
    prove every probe in 0..max_bits { rows[row_count + probe] == probe_row(key, probe, size) }

    row_count += bit_counts[at]
  }

  row_count
}

fn Signatures.add_words_plainly(edit self, column: Size, words: [u32], terms: Terms) {
  require column < @matrix.column_count
  claim @has_gained(old self, column, words, terms)

  for done, word in words {
    invariant @has_gained(old self, column, words[..done], terms)

    (key, bits) = (terms.keys[word], terms.bits[word])
    @add(column, if bits == 0 { :own_row(Size(key)) } else { :hashed(key, bits) })
  }
}

// Returns the columns that hold all of the terms.
pub fn Signatures.candidates(self, terms: [Term]) -> List<Size> {
  claim every column in result { column < @matrix.column_count }
  claim every column in 0..@matrix.column_count {
    result.has(column) == every term in terms { @holds(column, term) }
  }

  @matrix.columns_with(rows_for(terms, @own_rows, @size()))
}

// Returns the rows that a page needs to hold all of the terms, if its signature has this size.
pub fn rows_for(terms: [Term], own_rows: Size, size: Size) -> List<Size> {
  claim if size > 0 and every term in terms { term.fits(own_rows) } {
    every row in result { row < own_rows + size }
  }

  claim every built: Signatures, column: Int {
    if built.own_rows == own_rows and built.size() == size {
      (every row in result { built.matrix.has(row, column) })
        == every term in terms { built.holds(column, term) }
    }
  }

  terms.flat_map(term => List.filled_by(term.bits(), probe => row_for(term, probe, own_rows, size)))
}

fn Signatures.row_of(self, term: Term, probe: Int) -> Size {
  row_for(term, probe, @own_rows, @size())
}

fn row_for(term: Term, probe: Int, own_rows: Size, size: Size) -> Size {
  match term {
    :own_row(row) => row
    :hashed(hash, _) => own_rows + probe_row(hash, probe, size)
  }
}

// The high half of a product scales a probe to the signature's size without a division.
fn probe_row(hash: u64, probe: Int, size: Size) -> Size {
  claim result < size or size == 0

  Size(mix(hash, probe).mul_high(u64(size)))
}

// Each probe mixes the hash afresh, so words that share one row are no likelier to share another.
inline fn mix(hash: u64, probe: Int) -> u64 {
  splitmix.mix(hash +% u64.wrap(probe) *% splitmix.increment)
}

// Gives `mixed.mul_high(size)`, by multiplications that vectors have.
inline fn scale(mixed: u64, size: u32) -> u64 {
  claim result == mixed.mul_high(u64(size))

  ((mixed >> 32) * u64(size) + (((mixed & 0xffff_ffff) * u64(size)) >> 32)) >> 32
}
