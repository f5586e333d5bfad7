// Confirms candidates against their pages, and counts the false ones.
import ./pages { Page }
import ./snippet { Hit }
import ./words

pub type Query { pub readonly words: Set<Text> }

// A page that holds all the search words.
pub data Match { name: Text, title: Text, excerpt: Text, hit_count: Size }

// What came of reading one page, which is either a candidate or has changed since the build.
pub data Reading { is_candidate: Bool, found: Match? }

pub data Outcome {
  matches: List<Match>,
  candidates: Size,
  false_candidates: Size,
  changed_pages: Size,
}

// Returns none if the text has no words.
pub fn Query.parse(text: Str) -> Query? {
  found = words.distinct_words(text)
  if found.is_empty() { none } else { Query { words: found } }
}

// Returns none unless the page holds every word.
pub fn Query.confirm(self, name: Str, page: Page) -> Match? {
  body = on_one_line(page.body)
  body_hits = @hits_in(body)
  hits = @hits_in(page.title) + body_hits
  if not covers_all(hits, @words.size) { return none }
  Match {
    name,
    title: on_one_line(page.title),
    excerpt: snippet.excerpt(body, body_hits),
    hit_count: hits.size,
  }
}

// The matches that have the most hits come first, and ties keep their order.
pub fn Outcome.of(readings: [Reading]) -> Outcome {
  claim result.candidates == readings.count(reading => reading.is_candidate)
  claim result.false_candidates
    == readings.count(reading => reading.is_candidate and reading.found is none)

  // What's shown is what was confirmed, with nothing dropped and nothing added.
  claim is_permutation(result.matches, readings.filter_map(reading => reading.found))

  var matches = List<Match>(), candidates: Size = 0, false_candidates: Size = 0
  for reading in readings {
    if reading.is_candidate { candidates += 1 }
    if reading.found is some(found) {
      matches.push(found)
    } else if reading.is_candidate {
      false_candidates += 1
    }
  }

  matches.sort_by_int(found => -found.hit_count)
  Outcome { matches, candidates, false_candidates, changed_pages: readings.size - candidates }
}

fn Query.hits_in(self, text: Str) -> List<Hit> {
  var hits = List<Hit>(), folded = List<u8>()
  words.each_word(text, edit folded, (bytes, start, end) => {
    word = bytes.utf8() else panic("a word is UTF-8")
    if @words.position(word) is some(position) { hits.push(Hit { word: position, start, end }) }
  })

  hits
}

fn covers_all(hits: [Hit], word_count: Size) -> Bool {
  claim result == every word in 0..word_count {
    any hit in hits { hit.word == word }
  }

  var is_seen = List.filled(word_count, false)
  for done, hit in hits {
    invariant every word in 0..word_count {
      is_seen[word] == any at in 0..done { hits[at].word == word }
    }

    is_seen[hit.word] = true
  }

  not is_seen.has(false)
}

fn on_one_line(text: Str) -> Text { text.words().list().join(" ") }
