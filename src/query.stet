// Splits a search, and each of its `--without`s, into words.
import ./words

const pieces_of_two_letters = 3  // each letter, and the pair

// The index is asked about the pieces, which are what `words.each_word` gives. A search word is the
// positions of its pieces, in order. That's just one, except in a script without spaces.
pub type Query { pub readonly pieces: Set<Text>, pub readonly words: Set<List<Size>> }

// The words of every `--without` are together in `all`, so that one pass over a page finds them.
// Each value is the positions of its own words there.
pub type Unwanted { pub readonly all: Query, pub readonly values: List<List<Size>> }
  claim every value in @values, word in value { word < @all.words.size }

// Returns none if the text has no words.
pub fn Query.parse(text: Str) -> Query? {
  var parsed = Query { pieces: Set(), words: Set() }
  if parsed.add(text).is_empty() { none } else { parsed }
}

// Returns none if one of the texts has no words.
pub fn Unwanted.parse(texts: [Text]) -> Unwanted? {
  claim if result is some(parsed) { parsed.values.size == texts.size }

  var all = Query { pieces: Set(), words: Set() }, values = List<List<Size>>()
  for text in texts {
    value = all.add(text)
    if value.is_empty() { return none }
    values.push(value)
  }

  Unwanted { all, values }
}

// Returns the pieces of each value that a page has just if it has those pieces. A word of one or
// two letters is itself a piece, but a page can have a longer one's pairs in different places.
pub fn Unwanted.telling_pieces(self) -> List<List<Text>> {
  (pieces, spellings) = (@all.pieces.keys(), @all.words.keys())
  @values
    .filter(value => value.all(word => spellings[word].size <= pieces_of_two_letters))
    .map(value => value.flat_map(word => spellings[word].map(piece => copy pieces[piece])))
}

// Adds the text's words, and returns their positions.
fn Query.add(edit self, text: Str) -> List<Size> {
  claim @words.size >= old @words.size and every word in result { word < @words.size }

  var found = List<List<Size>>(), word_end: Size = 0
  words.plain_each_word(text, (piece, start, end) => {
    if start >= word_end { found.push([]) }  // The pieces of one word overlap.
    @pieces.add(piece)
    found[found.size - 1].push(@pieces.position(piece) else panic("it's just been added"))
    word_end = end
  })

  @words.extend(found)
  found.map(word => @words.position(word) else panic("it's just been added"))
}
