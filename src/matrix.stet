// A table of bits with a column for each page. It's stored a row at a time, so that one machine
// word holds the same bit of sixty-four pages.
import cursor/low_bits

pub type Matrix {
  pub readonly row_count: Size,
  pub readonly column_count: Size,
  stride: Size,  // machine words in a row
  cells: List<u64>,
}
  claim @stride == (@column_count + 63) / 64
  claim @cells.size == @row_count * @stride

pub spec fn Matrix.has(self, row: Int, column: Int) -> Bool {
  0 <= row < @row_count
    and 0 <= column < @column_count
    and has_bit(@cells.get(row * @stride + column / 64) else 0, column % 64)
}

pub fn Matrix.new(row_count: Size, column_count: Size) -> Matrix {
  claim result.row_count == row_count and result.column_count == column_count
  claim every row in 0..row_count, column in 0..column_count { not result.has(row, column) }

  stride = (column_count + 63) / 64
  Matrix { row_count, column_count, stride, cells: List.filled(row_count * stride, u64(0)) }
}

pub fn Matrix.set(edit self, row: Size, column: Size) {
  require row < @row_count, column < @column_count
  claim @row_count == old @row_count and @column_count == old @column_count
  claim every r in 0..@row_count, c in 0..@column_count {
    @has(r, c) == ((old self).has(r, c) or r == row and c == column)
  }

  @cells[row * @stride + column / 64] |= u64(1) << (column % 64)
}

// Returns the columns that have a bit in every one of these rows, in order.
pub fn Matrix.columns_with(self, rows: [Size]) -> List<Size> {
  require every row in rows { row < @row_count }
  claim every column in result { column < @column_count }
  claim every column in 0..@column_count {
    result.has(column) == every row in rows { @has(row, column) }
  }

  var columns = List<Size>()
  for block in 0..@stride {
    invariant every column in columns { column < @column_count }
    invariant every column in 0..@column_count {
      columns.has(column) == (column < block * 64 and every row in rows { @has(row, column) })
    }

    var survivors = @combine(rows, block)
    while survivors != 0 {
      invariant every column in 0..@column_count {
        (columns.has(column) or has_bit(survivors, column - block * 64))
          == (column < (block + 1) * 64 and every row in rows { @has(row, column) })
      }

      column = block * 64 + take_lowest_bit(edit survivors)
      if column < @column_count { columns.push(column) }
    }
  }

  columns
}

// Returns the rows end to end, lowest bit first. Nothing pads a row to whole machine words, so a
// group of three pages takes three bits a row.
pub fn Matrix.pack(self) -> List<u8> {
  var writer = low_bits.Writer.new()
  for row in 0..@row_count {
    for block in 0..@stride {
      cell = @cells[row * @stride + block]
      width = min(@column_count - block * 64, 64)
      writer.put(Int(u32.wrap(cell)), min(width, 32))
      if width > 32 { writer.put(Int(cell >> 32), width - 32) }
    }
  }

  writer.finish()
}

// Undoes `pack`. Returns none if there are no columns, or `packed` has the wrong size.
pub fn Matrix.unpack(row_count: Size, column_count: Size, packed: [u8]) -> Matrix? {
  claim if result is some(matrix) {
    matrix.row_count == row_count and matrix.column_count == column_count
  }

  if column_count == 0 { return none }

  // The counts may be forged, so the cells grow only as they're read.
  stride = (column_count + 63) / 64
  var cells = List<u64>(), reader = low_bits.reader(packed)
  for row in 0..row_count {
    invariant cells.size == row * stride

    for block in 0..stride {
      cell = read_cell(edit reader, min(column_count - block * 64, 64)) catch _ { return none }
      cells.push(cell)
    }
  }

  if reader.remaining() >= 8 { return none }
  Matrix { row_count, column_count, stride, cells }
}

fn read_cell(edit reader: low_bits.Reader, width: Int) -> u64 {
  require 1 <= width <= 64

  low = u64(reader.unsigned(min(width, 32)))
  if width > 32 { low | (u64(reader.unsigned(width - 32)) << 32) } else { low }
}

// Tests one block of sixty-four columns against the rows, with one AND for each row.
fn Matrix.combine(self, rows: [Size], block: Size) -> u64 {
  require block < @stride
  proved require every row in rows { row < @row_count }
  claim every column in block * 64..min((block + 1) * 64, @column_count) {
    has_bit(result, column - block * 64) == every row in rows { @has(row, column) }
  }

  var survivors = u64.max_value()
  for done, row in rows {
    invariant every bit in 0..64 {
      has_bit(survivors, bit)
        == every i in 0..done { has_bit(@cells[rows[i] * @stride + block], bit) }
    }

    survivors &= @cells[row * @stride + block]
  }

  survivors
}

// Clears the lowest bit that's set, and returns its position.
fn take_lowest_bit(edit word: u64) -> Size {
  require word != 0
  claim result < 64 and has_bit(old word, result) by bits
  claim every bit in 0..64 {
    has_bit(word, bit) == (has_bit(old word, bit) and bit != result)
  } by bits

  position = word.trailing_zeros()
  word &= word - 1
  position
}
