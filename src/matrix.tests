type Row = Size where it < 3

test "rows combine as plain lists of bits do" (bits: List<(Row, u8)>, rows: List<Row>) {
  for width in [1, 63, 64, 65, 200] {
    var matrix = Matrix(3, width)
    cells = bits.map(((row, column)) => (row, Int(column) % width))
    for (row, column) in cells { matrix.set(row, column) }
    all_columns = List.filled_by(width, column => column)
    expect matrix.columns_with(rows)
      == all_columns.filter(column => rows.all(row => cells.has((row, column))))
  }
}

test "columns at the edges of a machine word" {
  var matrix = Matrix(2, 129)
  for column in [0, 63, 64, 127, 128] { matrix.set(0, column) }
  for column in [1, 63, 64, 128] { matrix.set(1, column) }
  expect matrix.columns_with([0]) == [0, 63, 64, 127, 128]
  expect matrix.columns_with([1, 0, 1]) == [63, 64, 128]
  expect Matrix(2, 0).columns_with([1]) == []
}
