test "a word list keeps its numbers, whatever their size" (numbers: List<WordNumber>) {
  with_edges = numbers + [0xffff, 0x1_0000, 1]
  expect WordList.of(with_edges).all().sorted() == with_edges.sorted()
}
