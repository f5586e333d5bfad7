// The signatures of a group of pages, which all have one size. Each page is a column, with the
// common words' own rows on top and its signature below them.
import splitmix
import ./matrix { Matrix }
import ./vocabulary { Term, max_bits }

const min_size = 64

pub type Signatures { pub readonly own_rows: Size, pub readonly matrix: Matrix }
  claim @own_rows < @matrix.row_count

type BitCount = u8 where it <= max_bits

// A term for each of some words, by number, in little space. If a word has no bits, its key is its
// own row, and otherwise its hash.
pub type Terms { keys: List<u64>, bits: List<BitCount> } where keys.size == bits.size

// `add_words` works out the rows of this many words before it sets any.
const batch_size = 256

pub fn Terms.new(count: Size) -> Terms {
  Terms { keys: List.filled(count, u64(0)), bits: List.filled(count, BitCount(0)) }
}

pub fn Terms.put(edit self, word: Size, term: Term) {
  (@keys[word], @bits[word]) = match term {
    :own_row(row) => (u64(row), u8(0))
    :hashed(hash, bits) => (hash, u8(bits))
  }
}

// A page's length is the number of bits that its words set in its signature.
pub fn Terms.length(self, words: [u32]) -> Size { words.sum(word => Int(@bits[word])) }

// Whether the column has all of the term's bits.
pub spec fn Signatures.holds(self, column: Int, term: Term) -> Bool {
  every probe in 0..term.bits() { @matrix.has(@row_of(term, probe), column) }
}

// Returns the signature size for a page whose words set `length` bits, counting repeats. A
// signature that's 1 / ln 2 times as long ends up half full, which makes the most of its bits.
// Sizes go up in steps of a quarter, so that pages of similar length share one.
pub fn size_for(length: Size) -> Size {
  claim result >= min_size and result * 100 >= length * 145
  claim result == min_size or result * 100 <= length * 182

  var size: Size = min_size
  while size * 100 < length * 145 { size += size / 4 }
  size
}

// Takes the first `own_rows` rows of the matrix as own rows, and the rest as the signatures.
pub fn Signatures.new(own_rows: Size, take matrix: Matrix) -> Signatures {
  require own_rows < matrix.row_count

  Signatures { own_rows, matrix }
}

// The number of bits in each page's signature.
pub fn Signatures.size(self) -> Size { @matrix.row_count - @own_rows }

pub fn Signatures.add(edit self, column: Size, term: Term) {
  require column < @matrix.column_count
  claim @own_rows == old @own_rows and @matrix.row_count == old @matrix.row_count
  claim @matrix.column_count == old @matrix.column_count
  claim @holds(column, term)
  claim every c: Int, earlier: Term {
    if (old self).holds(c, earlier) { @holds(c, earlier) }
  }

  for probe in 0..term.bits() { @matrix.set(@row_of(term, probe), column) }
}

// Adds the term of each word. No branch depends on a term: it works out all eight probes at once,
// and keeps those that count.
pub simd fn Signatures.add_words(edit self, column: Size, words: [u32], terms: Terms) {
  require column < @matrix.column_count
  tested claim same as Signatures.add_words_plainly

  size = u32.of(@size()) else return @add_words_plainly(column, words, terms)
  var own = [u64(0); batch_size], hashes = [u64(0); batch_size], bit_counts = [u8(0); batch_size]
  var rows = [u32(0); batch_size * max_bits]
  for batch in words.chunks(batch_size) {
    var count: Size = 0, own_count: Size = 0
    for word in batch {
      (key, bits) = (terms.keys[word], terms.bits[word])
      (own[own_count], hashes[count], bit_counts[count]) = (key, key, bits)
      own_count += Int(bits == 0)
      count += Int(bits != 0)
    }

    for row in own[..own_count] { @matrix.set(Size(row), column) }

    var row_count: Size = 0
    for at, key in hashes[..count] {
      var mixed = [u64(0); max_bits]
      for probe in 0..max_bits { mixed[probe] = scale(mix(key, probe), size) }
      edit out = rows[row_count..row_count + max_bits]
      for probe in 0..max_bits { out[probe] = u32(mixed[probe]) }
      row_count += bit_counts[at]
    }

    @matrix.set_all(@own_rows, rows[..row_count], column)
  }
}

fn Signatures.add_words_plainly(edit self, column: Size, words: [u32], terms: Terms) {
  require column < @matrix.column_count

  for word in words {
    (key, bits) = (terms.keys[word], terms.bits[word])
    @add(column, if bits == 0 { :own_row(Size(key)) } else { :hashed(key, bits) })
  }
}

// Returns the columns that hold all of the terms.
pub fn Signatures.candidates(self, terms: [Term]) -> List<Size> {
  claim every column in result { column < @matrix.column_count }
  claim every column in 0..@matrix.column_count {
    result.has(column) == every term in terms { @holds(column, term) }
  }

  @matrix.columns_with(rows_for(terms, @own_rows, @size()))
}

// Returns the rows that a page needs to hold all of the terms, if its signature has this size.
pub fn rows_for(terms: [Term], own_rows: Size, size: Size) -> List<Size> {
  terms.flat_map(term => List.filled_by(term.bits(), probe => row_for(term, probe, own_rows, size)))
}

fn Signatures.row_of(self, term: Term, probe: Int) -> Size {
  row_for(term, probe, @own_rows, @size())
}

// The high half of a product scales a probe to the signature's size without a division.
fn row_for(term: Term, probe: Int, own_rows: Size, size: Size) -> Size {
  match term {
    :own_row(row) => row
    :hashed(hash, _) => own_rows + Size(mix(hash, probe).mul_high(u64(size)))
  }
}

// Each probe mixes the hash afresh, so words that share one row are no likelier to share another.
inline fn mix(hash: u64, probe: Int) -> u64 {
  splitmix.mix(hash +% u64.wrap(probe) *% splitmix.increment)
}

// Gives `mixed.mul_high(size)`, by multiplications that vectors have.
inline fn scale(mixed: u64, size: u32) -> u64 {
  ((mixed >> 32) * u64(size) + (((mixed & 0xffff_ffff) * u64(size)) >> 32)) >> 32
}
