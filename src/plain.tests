// The plain versions, which the tests compare the fast ones with.
import printf { replace_control_chars }
import ./pages { Page }
import ./query { Match, Query }
import ./snippet { Hit }
import ./words

// Returns none unless the page holds every word.
pub fn confirm(wanted: Query, name: Str, page: Page) -> Match? {
  body = on_one_line(page.body)
  body_hits = hits_in(body, wanted)
  hits = hits_in(page.title, wanted) + body_hits
  if Set.of(hits.map(hit => hit.word)).size < wanted.words.size { return none }
  title = on_one_line(page.title)
  heading = replace_control_chars(if title.is_empty() { name } else { "{name}: {title}" })
  excerpt = replace_control_chars(snippet.excerpt(body, body_hits))
  Match { text: "{heading}\n  {excerpt}\n", hit_count: hits.size }
}

pub fn on_one_line(text: Str) -> Text { text.words().list().join(" ") }

fn hits_in(text: Str, wanted: Query) -> List<Hit> {
  var hits = List<Hit>()
  words.plain_each_word(text, (found, start, end) => {
    if wanted.words.position(found) is some(word) { hits.push(Hit { word, start, end }) }
  })

  hits
}
