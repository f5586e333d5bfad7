// Finds the search words in a text, without splitting all of it into words. Vector code marks each
// spot where one might be, and only the words at those spots are looked at.
import masks
import ./query { Query }
import ./snippet { Hit }
import ./window
import ./words { ShortWord, is_common_punctuation, is_in_stretch }

// Beyond this many needles, it's quicker to look at every word.
const max_needles = 16
const max_reach = 32

type Reach = Size where 1 <= it <= max_reach

// A search word that's all ASCII. It's spotted by its first byte and the last one in reach, with no
// small letter on either side, unless the word is longer than that. `short` is none for a long
// word.
data Needle { word: Size, short: ShortWord?, first: u8, last: u8, reach: Reach, is_whole: Bool }

// `wanted` and the needles are the query's pieces. If each search word is one piece, the two are
// numbered alike, and `spellings` is none.
pub type Finder { wanted: Set<List<u8>>, needles: List<Needle>, spellings: List<List<Size>>? }

pub fn Finder.new(query: Query) -> Finder {
  var needles = List<Needle>()
  for position, word in query.pieces.keys() {
    if word.is_ascii() { needles.push(needle_for(word, position)) }
  }

  Finder {
    wanted: Set.of(query.pieces.map(piece => copy piece.bytes)),
    needles,
    spellings: if query.words.any(pieces => pieces.size > 1) { query.words.keys() } else { none },
  }
}

// Makes `hits` the places where a search word is in `text[..to]`, in order. The text is a window's,
// and `folded` is scratch space.
pub fn Finder.find(self, text: [u8], to: Size, edit hits: List<Hit>, edit folded: List<u8>) {
  // Nothing is left over from an earlier text.
  claim hits == @hits_in(text, to)

  hits.clear()
  folded.clear()
  @add_hits(text, to, edit hits, edit folded)
}

// What `find` gives with new lists. It's for claims.
pub fn Finder.hits_in(self, text: [u8], to: Size) -> List<Hit> {
  var hits = List<Hit>(), folded = List<u8>()
  @add_hits(text, to, edit hits, edit folded)
  hits
}

fn Finder.add_hits(self, text: [u8], to: Size, edit hits: List<Hit>, edit folded: List<u8>) {
  @add_pieces(text, to, edit hits, edit folded)
  if @spellings is some(spellings) { hits = whole_words(hits, spellings) }
}

// Returns a hit wherever all of a word's pieces are in a row. A pair only comes right between its
// own two letters, so those pieces are together in the text too.
fn whole_words(pieces: [Hit], spellings: [List<Size>]) -> List<Hit> {
  numbers = pieces.map(piece => piece.word)
  var hits = List<Hit>(), end: Size = 0
  for at, first in pieces {
    for word, spelling in spellings {
      if numbers[at..].first_items(spelling.size) != spelling[..] { continue }

      // No hit may end before an earlier one, so a word inside another ends with it.
      end = max(end, pieces[at + spelling.size - 1].end)
      hits.push(Hit { word, start: first.start, end })
    }
  }

  hits
}

simd fn Finder.add_pieces(self, text: [u8], to: Size, edit hits: List<Hit>, edit folded: List<u8>) {
  require to + window.padding <= text.size, text[0].is_space()

  if @needles.size > max_needles { return @find_in_words(text, 0, to, edit hits, edit folded) }

  is_all_ascii = @needles.size == @wanted.size
  var done: Size = 0
  for at in 1..to by 64 {
    // The block has one byte before it, and enough after it for any needle.
    block = text[at - 1..at + 64 + max_reach]
    var spots = if is_all_ascii { disguised_ascii(block) } else { letters_beyond_ascii(block) }
    for needle in @needles { spots |= needle.spots_in(block) }

    while spots != 0 {
      spot = at + masks.first_set_bit(spots)
      spots = masks.clear_first_set_bit(spots)
      if spot < done or spot >= to { continue }

      size = words.ascii_size(text, spot)
      if 0 < size <= words.max_short
          and text[spot + size] < 0x80
          and not is_in_stretch(text[spot - 1]) {
        short = ShortWord.of_ascii(text, spot, size)
        done = spot + size
        for needle in @needles {
          if needle.short == short { hits.push(Hit { word: needle.word, start: spot, end: done }) }
        }
      } else if is_in_stretch(text[spot]) {  // A needle can take a control character for a digit.
        var start = spot
        while is_in_stretch(text[start - 1]) { start -= 1 }
        done = words.stretch_end(text, spot)
        @find_in_words(text, start, done, edit hits, edit folded)
      }
    }
  }
}

fn Finder.find_in_words(
  self,
  text: [u8],
  from: Size,
  to: Size,
  edit hits: List<Hit>,
  edit folded: List<u8>,
) {
  words.each_word(text[from..to], edit folded, (found, start, end) => {
    if @wanted.position(found) is some(word) {
      hits.push(Hit { word, start: from + start, end: from + end })
    }
  })
}

fn needle_for(word: Str, position: Size) -> Needle {
  reach = min(word.size, max_reach)
  Needle {
    word: position,
    short: ShortWord.of(word),
    first: word[0],
    last: word[reach - 1],
    reach,
    is_whole: reach == word.size,
  }
}

inline fn Needle.spots_in(self, block: [u8]) -> u64 {
  require block.size == 1 + 64 + max_reach

  letters_after: u8 = if @is_whole { 26 } else { 0 }
  masks.bitmask_x64(k => {
    (block[k] -% 'a' >= 26)
      & ((block[k + 1] | 0x20) == @first)
      & ((block[k + @reach] | 0x20) == @last)
      & (block[k + @reach + 1] -% 'a' >= letters_after)
  })
}

// Marks a byte of each character that could be part of a word, other than those of ASCII.
inline fn letters_beyond_ascii(block: [u8]) -> u64 {
  require block.size == 1 + 64 + max_reach

  masks.bitmask_x64(k => {
    (block[k + 1] >= 0xc0) & (not is_common_punctuation(block[k + 1], block[k + 2], block[k + 3]))
  })
}

// Marks a byte of each character that could fold to ASCII, as ß does, or to nothing, as a soft
// hyphen does. Of those that begin with C2, C3 or E2, which are the commonest, it marks only a few.
inline fn disguised_ascii(block: [u8]) -> u64 {
  require block.size == 1 + 64 + max_reach

  masks.bitmask_x64(k => {
    byte = block[k + 1]
    ((byte >= 0xc4) & (byte != 0xe2)) | (byte -% 0x81 < 15) | (byte == 0x9f) | (byte -% 0xaa < 5)
  })
}
