// A table of bits with a column for each page. It's stored a row at a time, so that one machine
// word holds the same bit of sixty-four pages.

// The rows are end to end, lowest bit first, as they are in the file. Nothing pads a row to whole
// machine words, so a group of three pages takes three bits a row.
pub type Matrix {
  pub readonly row_count: Size,
  pub readonly column_count: Size,
  pub readonly packed: List<u8>,
}
  claim @packed.size == (@row_count * @column_count + 7) / 8

const bit_masks: [u8; 8] = [1, 2, 4, 8, 16, 32, 64, 128]

pub spec fn Matrix.has(self, row: Int, column: Int) -> Bool {
  0 <= row < @row_count
    and 0 <= column < @column_count
    and is_set(@packed, row * @column_count + column)
}

pub spec fn is_set(bytes: [u8], position: Int) -> Bool {
  has_bit(bytes.get(position / 8) else 0, position % 8)
}

pub fn Matrix.new(row_count: Size, column_count: Size) -> Matrix {
  claim result.row_count == row_count and result.column_count == column_count
  claim every row in 0..row_count, column in 0..column_count { not result.has(row, column) }

  Matrix { row_count, column_count, packed: List.filled((row_count * column_count + 7) / 8, u8(0)) }
}

pub inline fn Matrix.set(edit self, row: Size, column: Size) {
  require row < @row_count, column < @column_count
  claim @row_count == old @row_count and @column_count == old @column_count
  claim every r in 0..@row_count, c in 0..@column_count {
    @has(r, c) == ((old self).has(r, c) or r == row and c == column)
  }

  position = row * @column_count + column
  @packed[position / 8] |= u8(1) << (position % 8)
}

// Sets the column's bit in each of the rows, which count from `first_row` and have to exist.
pub inline fn Matrix.set_all(edit self, first_row: Size, rows: [u32], column: Size) {
  require first_row < @row_count, column < @column_count
  proved require every row in rows { first_row + row < @row_count }
  claim @row_count == old @row_count and @column_count == old @column_count
  claim every r in 0..@row_count, c in 0..@column_count {
    @has(r, c) == ((old self).has(r, c) or c == column and any row in rows { first_row + row == r })
  }

  // With fewer columns than this, the sums below need no guards against overflow.
  if @column_count >= 1 << 24 {
    for row in rows { @set(first_row + row, column) }
    return
  }

  first = Size(first_row * @column_count + column)
  for done, row in rows {
    invariant every r in 0..@row_count, c in 0..@column_count {
      @has(r, c)
        == ((old self).has(r, c) or c == column and any i in 0..done { first_row + rows[i] == r })
    }

    position = first + Int(row) * @column_count
    @packed[position >> 3] |= bit_masks[position & 7]
  }
}

// Returns the columns that have a bit in every one of these rows, in order.
pub fn Matrix.columns_with(self, rows: [Size]) -> List<Size> {
  require every row in rows { row < @row_count }
  claim every column in result { column < @column_count }
  claim every column in 0..@column_count {
    result.has(column) == every row in rows { @has(row, column) }
  }

  var columns = List<Size>()
  for block in 0..(@column_count + 63) / 64 {
    invariant every column in columns { column < @column_count }
    invariant every column in 0..@column_count {
      columns.has(column) == (column < block * 64 and every row in rows { @has(row, column) })
    }

    var survivors = @combine(rows, block)
    while survivors != 0 {
      invariant every column in 0..@column_count {
        (columns.has(column) or has_bit(survivors, column - block * 64))
          == (column < (block + 1) * 64 and every row in rows { @has(row, column) })
      }

      column = block * 64 + take_lowest_bit(edit survivors)
      if column < @column_count { columns.push(column) }
    }
  }

  columns
}

// Returns none if there are no columns, or `packed` has the wrong size.
pub fn Matrix.unpack(row_count: Size, column_count: Size, packed: [u8]) -> Matrix? {
  claim if result is some(matrix) {
    matrix.row_count == row_count and matrix.column_count == column_count
  }

  if not fits(row_count, column_count, packed.size) { return none }
  Matrix { row_count, column_count, packed }
}

// Whether these rows and columns, of which there are some, pack into `size` bytes.
pub fn fits(row_count: Size, column_count: Size, size: Size) -> Bool {
  column_count > 0 and (i128(row_count) * column_count + 7) / 8 == size
}

// Returns the sixty-four bits from `position` on, with zeros for any past the end.
pub fn word_at(bytes: [u8], position: Size) -> u64 {
  require position / 8 < bytes.size
  claim every bit in 0..64 { has_bit(result, bit) == is_set(bytes, position + bit) }

  (at, shift) = (position / 8, position % 8)
  next = u64(bytes.get(at + 8) else 0)
  (bytes[at..].load_le64_padded() >> shift) | ((next << 1) <<% (63 - shift))
}

// Tests one block of sixty-four columns against the rows, with one AND for each row.
fn Matrix.combine(self, rows: [Size], block: Size) -> u64 {
  require block * 64 < @column_count
  proved require every row in rows { row < @row_count }
  claim every column in block * 64..min((block + 1) * 64, @column_count) {
    has_bit(result, column - block * 64) == every row in rows { @has(row, column) }
  }

  var survivors = u64.max_value()
  for done, row in rows {
    invariant every bit in 0..64 {
      has_bit(survivors, bit)
        == every i in 0..done { is_set(@packed, rows[i] * @column_count + block * 64 + bit) }
    }

    survivors &= word_at(@packed, row * @column_count + block * 64)
  }

  survivors
}

// Clears the lowest bit that's set, and returns its position.
fn take_lowest_bit(edit word: u64) -> Size {
  require word != 0
  claim result < 64 and has_bit(old word, result) by bits
  claim every bit in 0..64 {
    has_bit(word, bit) == (has_bit(old word, bit) and bit != result)
  } by bits

  position = word.trailing_zeros()
  word &= word - 1
  position
}
