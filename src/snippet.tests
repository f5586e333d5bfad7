import ./plain
import ./words

fn cut_out(text: Str, search: Str) -> Text {
  wanted = plain.distinct_words(search)
  var hits = List<Hit>()
  words.plain_each_word(text, (word, start, end) => {
    if wanted.position(word) is some(position) { hits.push(Hit { word: position, start, end }) }
  })

  var out = ""
  excerpt(text, hits).each_part((at, part) => out.add(if at % 2 == 0 { part } else { "[{part}]" }))

  out
}

test cut_out {
  "", "tea"                    => ""
  "Tea, teapot, tea.", "tea"   => "[Tea], teapot, [tea]."
  "tea\u{feff}, or", "tea"     => "[tea\u{feff}], or"
  "No hits here", "tea"        => "No hits here"
  "私は東京都に住む", "東京都" => "私は[東京都]に住む"
}

fn parts_of(cut: Snippet) -> List<Text> {
  var parts = List<Text>()
  cut.each_part((_, part) => parts.push(part))
  parts
}

test "an excerpt begins and ends with plain text, and has some between any two hits" {
  hits = [Hit { word: 0, start: 0, end: 3 }, Hit { word: 1, start: 3, end: 6 }]
  expect parts_of(excerpt("tea猫", hits)) == ["", "tea", "", "猫", ""]
  expect parts_of(excerpt("", [])) == [""]
}

test "the excerpt is where the words come together, and is cut between words" {
  filler = " and so on".repeat(30)
  expect cut_out("tea{filler} green tea{filler} green", "tea green")
    == "…so on{" and so on".repeat(3)} [green] [tea]{" and so on".repeat(9)} and…"
}

test "text with no spaces is cut between characters" {
  expect cut_out("{"あ".repeat(99)}猫{"あ".repeat(99)}", "猫")
    == "…{"あ".repeat(13)}[猫]{"あ".repeat(32)}…"
}

test "a word that's longer than an excerpt is shown whole" {
  long = "x".repeat(500)
  expect cut_out("a {long} b", long) == "a [{long}]…"
}

test "an excerpt is a short piece of the text, and shows a search word" (
  before: Text,
  after: Text,
  repeats: u8,
) {
  whole = (before.repeat(repeats) + " tea " + after.repeat(repeats))
  text = whole.replace("[", "").replace("]", "").replace("…", "")
  shown = cut_out(text, "tea")
  piece = shown.replace("[", "").replace("]", "").replace("…", "")
  expect text.contains(piece) and piece.size <= target_size
  (_, some(marked)) = shown.cut('[') else panic("something is in brackets")
  expect plain.distinct_words(marked.cut(']').0).keys() == ["tea"]
}
