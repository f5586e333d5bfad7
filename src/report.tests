import json { Json }
import ./samples { match_with }
import ./snippet

test "text is made safe as the library would" (text: Text) {
  var out = ""
  add_safely(edit out, text)
  expect out == replace_control_chars(text)
}

test "each character is made safe as the library would" {
  for (from, to) in [(0, 0x700), (0x2000, 0x2100), (0xfe00, 0xff00), (0x10_ff00, 0x11_0000)] {
    for code in from..to {
      text = "a{Char.of(u32(code)) else panic("it isn't a surrogate")}é"
      safe = replace_control_chars(text)
      var out = ""
      add_match(edit out, match_with(name: text, title: text, text: text))
      expect out == "{safe}: {safe}\n  {safe}[{safe}]{safe}\n"
    }
  }
}

data Answer { matches: Int, results: List<Entry> }
data Entry { page: Text, title: Text, class: Text, snippet: List<Text> }

Answer is Json
Entry is Json { class as "in" }

fn json_of(match_count: Size, shown: [Match]) -> Text {
  var out = List<u8>()
  write_json(match_count, shown, bytes => out.extend(bytes))
  out.into_text() else panic("it's UTF-8")
}

// The library has to read the JSON, and find in it all that the usual output has.
fn check_json(shown: [Match]) {
  line = json_of(shown.size + 1, shown)
  expect line.find('\n') == line.size - 1
  answer = json.decode_strict<Answer>(line)
  expect answer.matches == shown.size + 1
  expect answer.results.map(result => copy result.class) == shown.map(found => "{found.class.name}")

  var from_json = "", usual = List<u8>()
  for result in answer.results {
    from_json.add(if result.title == "" { result.page } else { "{result.page}: {result.title}" })
    from_json.add("\n  ")
    for at, part in result.snippet {
      from_json.add(if at % 2 == 0 { part } else { "[{part}]" })
    }

    from_json.add("\n")
  }

  write_text(shown, bytes => usual.extend(bytes))
  expect usual.utf8() == from_json
}

test "JSON has what the usual output has, whatever the matches hold" (
  texts: List<(Text, Text, Text)>,
  class: ranking.Class,
) {
  check_json(texts.map(((name, title, text)) => Match { ..match_with(name, title, text), class }))
}

test "any ASCII character can be anywhere in JSON, in a list of any length" {
  size = each(0, 1, matches_per_write - 1, matches_per_write, 2 * matches_per_write + 1)
  check_json(List.filled_by(size, number => {
    text = "{Char(u8(number % 128))}"
    match_with(name: text, title: text, text: text)
  }))
}

test "only quotes and backslashes are escaped" {
  found = Match {
    ..match_with(`a/"b".md`, "é\u{2028}\u{7f}"),
    snippet: snippet.Snippet { text: "[\\n]東\t", spans: [(4, 7)] },
  }

  expect json_of(1000, [found])
    == `{"matches":1000,"results":[{"page":"a/\"b\".md","title":"é��","in":"text",`
      + `"snippet":["[\\n]","東","�"]}]}`
      + "\n"
}
