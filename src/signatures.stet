// The signatures of a group of pages, which all have one size. Each page is a column, with the
// common words' own rows on top and its signature below them.
import splitmix
import ./matrix { Matrix }
import ./vocabulary { Term }

const min_size = 64

pub type Signatures { pub readonly own_rows: Size, pub readonly matrix: Matrix }
  claim @own_rows < @matrix.row_count

// Whether the column has all of the term's bits.
pub spec fn Signatures.holds(self, column: Int, term: Term) -> Bool {
  every probe in 0..term.bits() { @matrix.has(@row_of(term, probe), column) }
}

// Returns the signature size for a page whose words set `length` bits, counting repeats. A
// signature that's 1 / ln 2 times as long ends up half full, which makes the most of its bits.
// Sizes go up in steps of a quarter, so that pages of similar length share one.
pub fn size_for(length: Size) -> Size {
  claim result >= min_size and result * 100 >= length * 145
  claim result == min_size or result * 100 <= length * 182

  var size: Size = min_size
  while size * 100 < length * 145 { size += size / 4 }
  size
}

// Takes the first `own_rows` rows of the matrix as own rows, and the rest as the signatures.
pub fn Signatures.new(own_rows: Size, take matrix: Matrix) -> Signatures {
  require own_rows < matrix.row_count

  Signatures { own_rows, matrix }
}

// The number of bits in each page's signature.
pub fn Signatures.size(self) -> Size { @matrix.row_count - @own_rows }

pub fn Signatures.add(edit self, column: Size, term: Term) {
  require column < @matrix.column_count
  claim @own_rows == old @own_rows and @matrix.row_count == old @matrix.row_count
  claim @matrix.column_count == old @matrix.column_count
  claim @holds(column, term)
  claim every c: Int, earlier: Term {
    if (old self).holds(c, earlier) { @holds(c, earlier) }
  }

  for probe in 0..term.bits() { @matrix.set(@row_of(term, probe), column) }
}

// Returns the columns that hold all of the terms.
pub fn Signatures.candidates(self, terms: [Term]) -> List<Size> {
  claim every column in result { column < @matrix.column_count }
  claim every column in 0..@matrix.column_count {
    result.has(column) == every term in terms { @holds(column, term) }
  }

  @matrix.columns_with(rows_for(terms, @own_rows, @size()))
}

// Returns the rows that a page needs to hold all of the terms, if its signature has this size.
pub fn rows_for(terms: [Term], own_rows: Size, size: Size) -> List<Size> {
  terms.flat_map(term => List.filled_by(term.bits(), probe => row_for(term, probe, own_rows, size)))
}

fn Signatures.row_of(self, term: Term, probe: Int) -> Size {
  row_for(term, probe, @own_rows, @size())
}

// Each probe mixes the hash afresh, so words that share one row are no likelier to share another.
// The high half of a product scales it to the signature's size without a division.
fn row_for(term: Term, probe: Int, own_rows: Size, size: Size) -> Size {
  match term {
    :own_row(row) => row
    :hashed(hash, _) => {
      mixed = splitmix.mix(hash +% u64.wrap(probe) *% splitmix.increment)
      own_rows + Size(mixed.mul_high(u64(size)))
    }
  }
}
