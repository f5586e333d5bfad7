// A search, and what came of it.
import ./ranking { Match }
import ./words

const pieces_of_two_letters = 3  // each letter, and the pair

// The index is asked about the pieces, which are what `words.each_word` gives. A search word is the
// positions of its pieces, in order. That's just one, except in a script without spaces.
pub type Query { pub readonly pieces: Set<Text>, pub readonly words: Set<List<Size>> }

// The words of every `--without` are together in `all`, so that one pass over a page finds them.
// Each value is the positions of its own words there.
pub type Unwanted { pub readonly all: Query, pub readonly values: List<List<Size>> }
  claim every value in @values, word in value { word < @all.words.size }

// What came of reading one page, which is either a candidate or has changed since the build.
pub data Reading { is_candidate: Bool, found: Match? }

pub data Outcome {
  matches: List<Match>,
  candidates: Size,
  false_candidates: Size,
  changed_pages: Size,
}

// Returns none if the text has no words.
pub fn Query.parse(text: Str) -> Query? {
  var parsed = Query { pieces: Set(), words: Set() }
  if parsed.add(text).is_empty() { none } else { parsed }
}

// Returns none if one of the texts has no words.
pub fn Unwanted.parse(texts: [Text]) -> Unwanted? {
  claim if result is some(parsed) { parsed.values.size == texts.size }

  var all = Query { pieces: Set(), words: Set() }, values = List<List<Size>>()
  for text in texts {
    value = all.add(text)
    if value.is_empty() { return none }
    values.push(value)
  }

  Unwanted { all, values }
}

// Returns the pieces of each value that a page has just if it has those pieces. A word of one or
// two letters is itself a piece, but a page can have a longer one's pairs in different places.
pub fn Unwanted.telling_pieces(self) -> List<List<Text>> {
  (pieces, spellings) = (@all.pieces.keys(), @all.words.keys())
  @values
    .filter(value => value.all(word => spellings[word].size <= pieces_of_two_letters))
    .map(value => value.flat_map(word => spellings[word].map(piece => copy pieces[piece])))
}

// Adds the text's words, and returns their positions.
fn Query.add(edit self, text: Str) -> List<Size> {
  claim @words.size >= old @words.size and every word in result { word < @words.size }

  var found = List<List<Size>>(), word_end: Size = 0
  words.plain_each_word(text, (piece, start, end) => {
    if start >= word_end { found.push([]) }  // The pieces of one word overlap.
    @pieces.add(piece)
    found[found.size - 1].push(@pieces.position(piece) else panic("it's just been added"))
    word_end = end
  })

  @words.extend(found)
  found.map(word => @words.position(word) else panic("it's just been added"))
}

// The best matches come first.
pub fn Outcome.of(take readings: List<Reading>) -> Outcome {
  claim result.candidates == (old readings).count(reading => reading.is_candidate)
  claim result.false_candidates
    == (old readings).count(reading => reading.is_candidate and reading.found is none)
  claim result.changed_pages == (old readings).size - result.candidates

  // What's shown is what was confirmed, with nothing dropped and nothing added.
  claim is_permutation(result.matches, (old readings).filter_map(reading => reading.found))
  claim ranking.is_best_first(result.matches)

  var matches = List<Match>(), candidates: Size = 0, false_candidates: Size = 0
  page_count = readings.size
  for reading in take readings {
    if reading.is_candidate { candidates += 1 }
    if take reading.found is some(found) {
      matches.push(found)
    } else if reading.is_candidate {
      false_candidates += 1
    }
  }

  ranking.sort(edit matches)
  Outcome { matches, candidates, false_candidates, changed_pages: page_count - candidates }
}
