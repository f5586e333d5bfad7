// Gives each of a site's words a number, and counts the pages that it's on. Each core has its own.
import masks
import ./window { Viewer, Window }
import ./word_table { WordNumber, WordTable }
import ./words { ShortWord, is_common_punctuation, max_short }

// Text is split this many bytes at a time. Each step is done for all of a run's words before the
// next, with no branch on a word, so that the processor can fetch many entries at once.
const run_size = 2048
const max_run_words = run_size / 2 + 64

pub type Lexicon {
  pub readonly table: WordTable = WordTable(),
  // These two are by number.
  page_counts: List<u32> = [0],
  is_on_page: List<Bool> = [false],
  on_page: List<WordNumber> = [],
  run: Box<Run> = Box.of(Run {}),
  folded: List<u8> = [],
}
  claim @page_counts.size == @table.end()
  claim is_marked_once(@on_page, @is_on_page) and @is_on_page.size == @table.end()

// Whether `on_page` has each number that's marked, other than 0, and has it once.
spec fn is_marked_once(on_page: [WordNumber], is_on_page: [Bool]) -> Bool {
  (every number in on_page { 1 <= number < is_on_page.size })
    and (every number in 1..is_on_page.size {
      is_on_page[number] == any found in on_page { found == number }
    })
    and every a in 0..on_page.size, b in 0..a { on_page[a] != on_page[b] }
}

// Whether the earlier words have kept their numbers and their counts, and any others are on no
// page.
pub spec fn Lexicon.extends(self, earlier: Lexicon) -> Bool {
  @table.extends(earlier.table)
    and every number in 1..@table.end() { @count(number) == earlier.count(number) }
}

// How many of the finished pages have the word with this number.
pub spec fn Lexicon.count(self, number: Int) -> Int { @page_counts.get(number) else 0 }

// Scratch space for the words of one run.
data Run {
  edges: [u16; 2 * max_run_words + 64] = [0; 2 * max_run_words + 64],
  lows: [u64; max_run_words] = [0; max_run_words],
  highs: [u64; max_run_words] = [0; max_run_words],
  numbers: [u32; max_run_words] = [0; max_run_words],
  misses: [u16; max_run_words] = [0; max_run_words],
}

pub fn Lexicon.new() -> Lexicon {
  claim result.table.end() == 1

  Lexicon {}
}

pub Lexicon is Viewer {
  fn add(edit self, part: Window) {
    claim @extends(old self)

    var at = part.from
    while at < part.to {
      end = min(at + run_size, part.to)
      cut = words.stretch_end(part.text, end)
      @add_run(part.text[at..cut + window.padding], cut - at)
      at = cut
    }
  }

  fn reset(edit self) {
    claim identical(@table, old @table) and @page_counts == old @page_counts

    for done, number in @on_page {
      invariant every other in 1..@is_on_page.size {
        @is_on_page[other]
          == ((old @is_on_page)[other] and every at in 0..done { @on_page[at] != other })
      }

      @is_on_page[number] = false
    }

    @on_page.clear()
  }
}

// Returns each word once that's been added since the last page.
pub fn Lexicon.finish_page(edit self) -> List<WordNumber> {
  claim identical(@table, old @table)
  claim every number in result { 1 <= number < @table.end() }
  claim every a in 0..result.size, b in 0..a { result[a] != result[b] }
  claim every number in 1..@table.end() {
    @count(number) == (old self).count(number) + Int(any found in result { found == number })
  }

  found = copy @on_page
  for number in found { @page_counts[number] += 1 }

  @reset()
  found
}

pub fn Lexicon.page_count(self, number: Size) -> Size {
  claim result == @count(number)

  @page_counts[number]
}

// Adds the words in `text[..size]`, which begins and ends between words.
simd fn Lexicon.add_run(edit self, text: [u8], size: Size) {
  claim @extends(old self)

  if size > run_size + 64 { return @add_slowly(text[..size]) }

  count = find_edges(text, size, edit @run.edges) / 2
  edit run = @run
  for at in 0..count {
    start = run.edges[2 * at]
    word_size = u16(run.edges[2 * at + 1] - start)
    short = ShortWord.of_ascii(text, start, min(word_size, max_short))
    (run.lows[at], run.highs[at]) = (short.low, short.high | (u64(word_size > max_short) << 7))
  }

  // Most words are in their home slots. One that's long or beyond ASCII is never found there.
  shift = word_table.shift_for(@table.slots.size)
  for at in 0..count { run.numbers[at] = word_table.home_slot(run.word(at), shift) }
  for at in 0..count { @table.slots.prefetch(run.numbers[at]) }
  for at in 0..count {
    run.numbers[at] = @table.slots[run.numbers[at]]
    @table.entries.prefetch(run.numbers[at])
  }

  var miss_count: Size = 0
  for at in 0..count {
    (entry, word) = (@table.entries[run.numbers[at]], run.word(at))
    run.misses[miss_count] = u16(at)
    miss_count += Int((entry.low ^ word.low) | (entry.high ^ word.high) | word.beyond_ascii() != 0)
  }

  for miss in 0..miss_count {
    invariant @extends(old self)

    at = @run.misses[miss]
    word = @run.word(at)
    if word.beyond_ascii() == 0 {
      @run.numbers[at] = @intern(word)
    } else {
      @add_slowly(text[@run.edges[2 * at]..@run.edges[2 * at + 1]])
      @run.numbers[at] = 0
    }
  }

  note_all(@run.numbers[..count], edit @is_on_page, edit @on_page)
}

inline fn Run.word(self, at: Size) -> ShortWord { ShortWord { low: @lows[at], high: @highs[at] } }

// Adds the numbers that aren't on the page yet, other than 0.
inline fn note_all(numbers: [WordNumber], edit is_on_page: [Bool], edit on_page: List<WordNumber>) {
  proved require is_marked_once(on_page, is_on_page)
  claim is_marked_once(on_page, is_on_page)

  var count = on_page.size
  on_page.grow_by(numbers.size, 0)
  is_on_page[0] = true
  for number in numbers {
    // Each number is written just past the list, and only a new one makes the list longer.
    invariant count <= on_page.size
      and is_on_page[0]
      and is_marked_once(on_page[..count], is_on_page)

    on_page[count] = number
    count += Int(not is_on_page[number])
    is_on_page[number] = true
  }

  on_page.truncate(count)
}

// Writes where each run of word bytes starts and ends, and returns how many offsets that is. Common
// punctuation ends a run, and any other character beyond ASCII is left in it.
inline fn find_edges(text: [u8], size: Size, edit edges: [u16]) -> Size {
  require size <= run_size + 64

  var count: Size = 0, last_bit: u64 = 0, spilled: u64 = 0
  for at in 0..size + 1 by 64 {
    block = text[at..at + 66]
    marks = masks.bitmask_x64(k => is_common_punctuation(block[k], block[k + 1], block[k + 2]))
    var inside = masks.bitmask_x64(k => words.is_in_stretch(block[k]))
    inside &= ~(marks | (marks <<% 1) | (marks <<% 2) | spilled)
    if size - at < 64 { inside &= (u64(1) << (size - at)) - 1 }

    var changes = inside ^ ((inside <<% 1) | last_bit)
    (last_bit, spilled) = (inside >> 63, (marks >> 63) | (marks >> 62))

    // Writing a fixed number, and then keeping only some, saves a branch that's hard to predict.
    found = changes.count_ones()
    edit out = edges[count..count + 64]
    for k in 0..28 {
      out[k] = u16(at + changes.trailing_zeros())
      changes = masks.clear_first_set_bit(changes)
    }

    for k in 28..found {
      out[k] = u16(at + changes.trailing_zeros())
      changes = masks.clear_first_set_bit(changes)
    }

    count += found
  }

  count
}

fn Lexicon.add_slowly(edit self, text: [u8]) {
  claim @extends(old self)

  var folded = @folded.take()
  words.each_word(text, edit folded, (word, _, _) => {
    invariant @extends(old self)

    @add_word(word)
  })

  @folded = folded
}

fn Lexicon.add_word(edit self, word: [u8]) {
  claim @extends(old self)

  number = if ShortWord.of(word) is some(short) { @intern(short) } else { @intern_long(word) }
  if not replace(edit @is_on_page[number], true) { @on_page.push(number) }
}

fn Lexicon.intern(edit self, word: ShortWord) -> WordNumber {
  claim @extends(old self) and 1 <= result < @table.end()

  number = @table.intern(word)
  make_room(edit @page_counts, edit @is_on_page, number)
  number
}

fn Lexicon.intern_long(edit self, word: [u8]) -> WordNumber {
  claim @extends(old self) and 1 <= result < @table.end()

  number = @table.intern_long(word)
  make_room(edit @page_counts, edit @is_on_page, number)
  number
}

inline fn make_room(edit page_counts: List<u32>, edit is_on_page: List<Bool>, number: WordNumber) {
  if number < page_counts.size { return }
  page_counts.push(0)
  is_on_page.push(false)
}
