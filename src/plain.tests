// The plain versions, which the tests compare the fast ones with.
import printf { replace_control_chars }
import ./index { PageFile }
import ./pages { Page }
import ./query { Query }
import ./ranking { Match }
import ./samples { query_of }
import ./snippet { Hit }
import ./words

// Returns none unless the page holds every word.
pub fn confirm(wanted: Query, file: PageFile, page: Page) -> Match? {
  body = on_one_line(page.body)
  body_hits = hits_in(body, wanted)
  hits = hits_in(page.title, wanted) + body_hits
  if Set.of(hits.map(hit => hit.word)).size < wanted.words.size { return none }
  title = on_one_line(page.title)
  counts = List.filled_by(wanted.words.size, word => hits.count(hit => hit.word == word))
  Match {
    name: file.name,
    title,
    snippet: snippet.excerpt(body, body_hits),
    class: if holds_all(page.title, wanted) {
      :title
    } else if headings(page).any(heading => holds_all(heading, wanted)) {
      :heading
    } else {
      :text
    },
    title_length: replace_control_chars(title).char_list().size,
    fewest_hits: counts.sorted()[0],
    file_size: file.size,
  }
}

// Whether the page has every word of one of the values.
pub fn is_left_out(values: [Text], page: Page) -> Bool {
  values.any(value => holds_all("{page.title} {page.body}", query_of(value)))
}

fn holds_all(text: Str, wanted: Query) -> Bool {
  Set.of(hits_in(text, wanted).map(hit => hit.word)).size == wanted.words.size
}

// The text of each heading, on one line.
pub fn headings(page: Page) -> List<Text> {
  var found = List<Text>()
  for number, edge in page.edges {
    end = page.edges.get(number + 1)?.at else page.body.size
    if edge.is_start { found.push(on_one_line(page.body[edge.at..end])) }
  }

  found
}

pub fn on_one_line(text: Str) -> Text { text.words().list().join(" ") }

// A search word is wherever the text splits into the same pieces as it does.
pub fn hits_in(text: Str, wanted: Query) -> List<Hit> {
  var found = List<Text>(), places = List<(Size, Size)>()
  words.plain_each_word(text, (piece, start, end) => {
    found.push(piece)
    places.push((start, end))
  })

  pieces = wanted.pieces.keys()
  spellings = wanted.words.keys().map(positions => positions.map(at => copy pieces[at]))
  var hits = List<Hit>()
  for at in 0..found.size {
    for word, spelling in spellings {
      if found[at..].first_items(spelling.size) == spelling[..] {
        end = max(places[at + spelling.size - 1].1, hits.last()?.end else 0)
        hits.push(Hit { word, start: places[at].0, end })
      }
    }
  }

  hits
}

// Returns each of the text's words once, in the order in which they first appear.
pub fn distinct_words(text: Str) -> Set<Text> {
  var found = Set<Text>()
  words.plain_each_word(text, (word, _, _) => { found.add(word) })
  found
}

// The words that the page holds, which are those of its title and its body.
pub fn words_of(page: Page) -> Set<Text> { distinct_words("{page.title}\n{page.body}") }

pub fn html_words_of(source: [u8]) -> Set<Text> { words_of(Page.parse(:html, source)) }
