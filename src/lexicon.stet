// Gives each of a site's words a number, and counts the pages that it's on. Each core has its own.
import hint
import masks
import ./window { Viewer, Window }
import ./words { ShortWord, is_common_punctuation, max_short }

pub type WordNumber = u32

// A long word's `low` is 0, and its `high` is its position in `long_words`.
data Entry { word: ShortWord, last_page: u32 = 0, page_count: u32 = 0 }

// Text is split this many bytes at a time, so that the table's entries can be fetched ahead.
const run_size = 2048

pub type Lexicon {
  // A hash table of the short words' numbers. No word has the number 0, which marks a free slot.
  slots: List<WordNumber> = List.filled(1 << 10, WordNumber(0)),
  entries: List<Entry> = [Entry { word: ShortWord { low: 0, high: 0 } }],
  long_words: Map<List<u8>, WordNumber> = Map(),
  page: u32 = 1,
  on_page: List<WordNumber> = [],
  edges: List<u32> = List.filled(run_size + 128, u32(0)),
  shorts: List<ShortWord> = List.filled(run_size, ShortWord { low: 0, high: 0 }),
  folded: List<u8> = [],
}

pub fn Lexicon.new() -> Lexicon { Lexicon {} }

pub Lexicon is Viewer {
  fn add(edit self, part: Window) {
    var at = part.from
    while at < part.to {
      end = min(at + run_size, part.to)
      cut = words.stretch_end(part.text, end)
      @add_run(part.text[at..cut + window.padding], cut - at)
      at = cut
    }
  }

  fn reset(edit self) {
    for number in @finish_page() { @entries[number].page_count -= 1 }
  }
}

// Returns each word once that's been added since the last page.
pub fn Lexicon.finish_page(edit self) -> List<WordNumber> {
  found = copy @on_page
  @on_page.clear()
  @page += 1
  found
}

// The words' numbers are from 1 up to this.
pub fn Lexicon.end(self) -> Size { @entries.size }

pub fn Lexicon.page_count(self, number: Size) -> Size { @entries[number].page_count }

// Calls `use` with the word that has this number.
pub inline fn Lexicon.with_word<T: Owned>(self, number: Size, use: fn([u8]) -> T) -> T {
  word = @entries[number].word
  if word.low == 0 { return use(@long_words.key_at(Size(word.high))) }

  var bytes = [u8(0); max_short]
  bytes.store_le64(0, word.low)
  bytes.store_le64(8, word.high)
  use(bytes[..(word.low.bit_width() + 7) / 8 + (word.high.bit_width() + 7) / 8])
}

pub fn Lexicon.number_of(self, word: [u8]) -> WordNumber? {
  short = ShortWord.of(word) else return @long_words.get(word)
  number = @slots[slot_for(@slots, @entries, short)]
  if number == 0 { none } else { number }
}

// Adds the words in `text[..size]`, which begins and ends between words.
simd fn Lexicon.add_run(edit self, text: [u8], size: Size) {
  if size > run_size + 64 { return @add_slowly(text[..size]) }

  edge_count = find_edges(text, size, edit @edges)
  var count: Size = 0
  for pair in 0..edge_count / 2 {
    (start, end) = (Size(@edges[2 * pair]), Size(@edges[2 * pair + 1]))
    short = ShortWord.of_ascii(text, start, min(end - start, max_short))
    if (end - start > max_short) | (not short.is_ascii()) {
      hint.cold_path()
      @add_slowly(text[start..end])
      continue
    }

    @slots.prefetch(home_of(short, @slots.size))
    @shorts[count] = short
    count += 1
  }

  @make_room(count)
  add_shorts(@shorts[..count], edit @slots, edit @entries, @page, edit @on_page)
}

// Writes where each run of word bytes starts and ends, and returns how many offsets that is. Common
// punctuation ends a run, and any other character beyond ASCII is left in it.
inline fn find_edges(text: [u8], size: Size, edit edges: [u32]) -> Size {
  var count: Size = 0, last_bit: u64 = 0, spilled: u64 = 0
  for at in 0..size + 1 by 64 {
    block = text[at..at + 66]
    marks = masks.bitmask_x64(k => is_common_punctuation(block[k], block[k + 1], block[k + 2]))
    var inside = masks.bitmask_x64(k => words.is_in_stretch(block[k]))
    inside &= ~(marks | (marks <<% 1) | (marks <<% 2) | spilled)
    if size - at < 64 { inside &= (u64(1) << (size - at)) - 1 }

    var changes = inside ^ ((inside <<% 1) | last_bit)
    (last_bit, spilled) = (inside >> 63, (marks >> 63) | (marks >> 62))

    // Writing a fixed number, and then keeping only some, saves a branch that's hard to predict.
    found = changes.count_ones()
    edit out = edges[count..count + 64]
    for k in 0..28 {
      out[k] = u32.wrap(at + changes.trailing_zeros())
      changes = masks.clear_first_set_bit(changes)
    }

    for k in 28..found {
      out[k] = u32.wrap(at + changes.trailing_zeros())
      changes = masks.clear_first_set_bit(changes)
    }

    count += found
  }

  count
}

// The table has room for all of them.
inline fn add_shorts(
  shorts: [ShortWord],
  edit slots: [WordNumber],
  edit entries: List<Entry>,
  page: u32,
  edit on_page: List<WordNumber>,
) {
  for short in shorts { entries.prefetch(slots[home_of(short, slots.size)]) }

  var count = on_page.size
  on_page.grow_by(shorts.size, 0)
  for short in shorts {
    number = intern(short, edit slots, edit entries)
    edit entry = entries[number]
    is_new = entry.last_page != page
    (entry.last_page, entry.page_count) = (page, entry.page_count + u32(is_new))
    on_page[count] = number
    count += Int(is_new)
  }

  on_page.truncate(count)
}

fn Lexicon.add_slowly(edit self, text: [u8]) {
  hint.no_inline()
  var folded = @folded.take()
  words.each_word(text, edit folded, (word, _, _) => @add_word(word))
  @folded = folded
}

fn Lexicon.add_word(edit self, word: [u8]) {
  @make_room(1)
  number = if ShortWord.of(word) is some(short) {
    intern(short, edit @slots, edit @entries)
  } else {
    position = @long_words.position_or_insert(word, WordNumber(@entries.size))
    if @long_words.value_at(position) == @entries.size {
      @entries.push(Entry { word: ShortWord { low: 0, high: u64(position) } })
    }

    @long_words.value_at(position)
  }

  edit entry = @entries[number]
  if entry.last_page == @page { return }
  (entry.last_page, entry.page_count) = (@page, entry.page_count + 1)
  @on_page.push(number)
}

// Keeps the table at most half full. The commonest words came first, so they go back in first and
// are found at the first try.
fn Lexicon.make_room(edit self, more: Size) {
  var size = @slots.size
  while size < 2 * (@entries.size + more) { size *= 2 }
  if size == @slots.size { return }

  @slots = List.filled(size, WordNumber(0))
  for number, entry in @entries {
    if entry.word.low == 0 { continue }
    var slot = home_of(entry.word, size)
    while @slots[slot] != 0 { slot = (slot + 1) & (size - 1) }
    @slots[slot] = WordNumber(number)
  }
}

inline fn intern(
  word: ShortWord,
  edit slots: [WordNumber],
  edit entries: List<Entry>,
) -> WordNumber {
  slot = slot_for(slots, entries, word)
  if slots[slot] == 0 {
    slots[slot] = WordNumber(entries.size)
    entries.push(Entry { word })
  }

  slots[slot]
}

// Returns the slot that has the word, or else the free one where it belongs.
inline fn slot_for(slots: [WordNumber], entries: [Entry], word: ShortWord) -> Size {
  var slot = home_of(word, slots.size)
  while entries[slots[slot]].word != word and slots[slot] != 0 {
    slot = (slot + 1) & (slots.size - 1)
  }

  slot
}

inline fn home_of(word: ShortWord, slot_count: Size) -> Size {
  (a, b) = (word.low ^ 0x9e37_79b9_7f4a_7c15, word.high ^ 0xd6e8_feb8_6659_fd93)
  Int.wrap((a *% b) ^ a.mul_high(b)) & (slot_count - 1)
}
