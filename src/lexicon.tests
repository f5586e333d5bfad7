import sim
import ./plain
import ./samples { any_prose }

fn Lexicon.words_of(self, numbers: [WordNumber]) -> List<Text> {
  numbers.map(number => @table.with_word(number, word => word.utf8_lossy()))
}

// Adds the pages, and compares the words of each and the counts with plain sets.
fn check_pages(texts: [Text]) {
  var known = Lexicon(), counts = Map<Text, Int>()
  for text in texts {
    known.add(Window.whole(window.padded("{text} dropped")))
    known.reset()
    known.add(Window.whole(window.padded(text)))
    expected = plain.distinct_words(text).keys()
    expect known.words_of(known.finish_page()).sorted() == expected.sorted()
    for word in expected { counts.increment(word) }
  }

  for number in 1..known.table.end() {
    word = known.table.with_word(number, bytes => bytes.utf8_lossy())
    expect known.table.number_of(word) == WordNumber(number)
    expect known.page_count(number) == (counts.get(word) else 0)
  }

  // No word folds to capitals.
  expect known.table.number_of("ABSENT") is none
    and known.table.number_of("ABSENT".repeat(5)) is none
}

test "a lexicon agrees with plain sets of words" (size: u8) {
  check_pages(List.filled_by(3, _ => any_prose(Sim.below(2 * Int(size) + 1))))
}

test "a lexicon takes any text" (texts: List<Text>) { check_pages(texts) }

test "a word is only known in its folded form" { check_pages(["aBsent ABSENT"]) }

test "the table grows, and takes the densest text and the longest word" {
  many = List.filled_by(3000, number => "w{number}").join(" ")
  check_pages([many, "a b ".repeat(2000), "x".repeat(5000), "a—".repeat(2000), many])
}

test "a dash ends a word at any place in a block" {
  check_pages(List.filled_by(70, at => "{"x".repeat(at)}—y{at}"))
}
