type Row = Size where it < 3

test "rows combine as plain lists of bits do" (bits: List<(Row, u8)>, rows: List<Row>) {
  for width in [1, 63, 64, 65, 200] {
    var matrix = Matrix(3, width)
    cells = bits.map(((row, column)) => (row, Int(column) % width))
    for (row, column) in cells { matrix.set(row, column) }
    all_columns = List.filled_by(width, column => column)
    expect matrix.columns_with(rows)
      == all_columns.filter(column => rows.all(row => cells.has((row, column))))
  }
}

test "columns at the edges of a machine word" {
  var matrix = Matrix(2, 129)
  for column in [0, 63, 64, 127, 128] { matrix.set(0, column) }
  for column in [1, 63, 64, 128] { matrix.set(1, column) }
  expect matrix.columns_with([0]) == [0, 63, 64, 127, 128]
  expect matrix.columns_with([1, 0, 1]) == [63, 64, 128]
  expect Matrix(2, 0).columns_with([1]) == []
}

test "rows are packed with no padding between them" {
  var matrix = Matrix(3, 3)
  for (row, column) in [(0, 0), (1, 1), (2, 0), (2, 2)] { matrix.set(row, column) }
  expect matrix.packed == [0b01_010_001, 0b1]
  expect Matrix.unpack(3, 3, [0]) is none and Matrix.unpack(3, 3, [0, 0, 0]) is none
  expect Matrix.unpack(1 << 56, 1 << 56, []) is none and Matrix.unpack(1 << 56, 0, []) is none
}

test "unpacking undoes packing, at every width" (bits: List<(Row, u8)>) {
  for width in 1..=130 {
    var matrix = Matrix(3, width)
    matrix.set(1, width - 1)
    for (row, column) in bits { matrix.set(row, Int(column) % width) }
    expect Matrix.unpack(3, width, matrix.packed) == matrix
  }
}
