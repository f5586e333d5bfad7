// Splits text into words. Pages and searches both go through here, so they always agree.
import masks
import unicode

// What a character does in a word.
type Role =
  | letter    // a letter or a digit
  | unspaced  // a letter of a script that has no spaces between its words
  | mark      // an accent or an invisible hint, which belongs to the letter before it
  | separator

// A folded word as two numbers. No word has a zero byte, so zeros fill the rest.
pub data ShortWord { low: u64, high: u64 }

pub const max_short = 16

const size_masks: List<ShortWord> = List.filled_by(max_short + 1, size => {
  ShortWord.of(List.filled(size, u8(0xff))) else panic("it's short")
})

// A digit already has this bit.
const lower_case_bits: u64 = 0x2020_2020_2020_2020

const alphanumeric = ascii_set_where(c => c is 'a'..='z' | 'A'..='Z' | '0'..='9')
const lower_case = ascii_set_where(c => c is 'a'..='z' | '0'..='9')
const zero_width_space: Char = '\u{200b}'

// Each Latin, Greek and Cyrillic letter as it's compared, in one or two bytes of UTF-8. A letter
// folds the same way whatever is beside it, unless that's a mark, and a mark has `no_fold`.
const folds: List<u16> = List.filled_by(0x530, code => fold_of(code))
const ends_word: u16 = 0
const no_fold: u16 = 1

// Calls `visit` with each word in the form in which words are compared, and with the offsets at
// which it starts and ends in the text. In a script that has no spaces, each letter is a word and
// so is each pair of neighbors, so words may overlap. Neither offset ever goes backward.
// `text` is UTF-8, and `folded` is scratch space.
pub fn each_word(text: [u8], edit folded: List<u8>, visit: fn([u8], Size, Size)) {
  var at: Size = 0, start: Size = 0
  folded.clear()
  while at < text.size {
    (fold, size) = fold_at(text, at)
    if fold == no_fold {
      // An ASCII space or sign ends any word, so the table can take over again there.
      end = stretch_end(text, at)
      rest = text[start..end].utf8() else panic("the text is UTF-8")
      plain_each_word(rest, (word, from, to) => visit(word, start + from, start + to))
      folded.clear()
      (at, start) = (end, end)
      continue
    }

    if fold == ends_word {
      if start < at { visit(folded, start, at) }
      folded.clear()
      start = at + size
    } else if fold < 0x80 {
      folded.push(u8(fold))
    } else {
      folded.put_be16(fold)
    }

    at += size
  }

  if start < at { visit(folded, start, at) }
}

// A stretch is a run of letters, digits and bytes beyond ASCII. No word crosses the end of one.
pub inline fn is_in_stretch(byte: u8) -> Bool { is_alphanumeric(byte) | (byte >= 0x80) }

pub inline fn is_alphanumeric(byte: u8) -> Bool { ((byte | 0x20) -% 'a' < 26) | (byte -% '0' < 10) }

// Whether these three bytes are a dash, a curly quote or the like, from U+2010 to U+2027.
pub inline fn is_common_punctuation(first: u8, second: u8, third: u8) -> Bool {
  (first == 0xe2) & (second == 0x80) & (third -% 0x90 < 0x18)
}

pub inline fn stretch_end(text: [u8], from: Size) -> Size {
  var at = from
  while at < text.size and is_in_stretch(text[at]) { at += 1 }
  at
}

// Returns how many ASCII letters and digits there are in a row from `at`, up to 32.
pub inline fn ascii_size(text: [u8], at: Size) -> Size {
  block = text[at..at + 32]
  (~masks.bitmask_x32(k => is_alphanumeric(block[k]))).trailing_zeros()
}

// Returns none for a word of more than `max_short` bytes. `word` is already folded.
pub fn ShortWord.of(word: [u8]) -> ShortWord? {
  claim (result is none) == (word.size > max_short)
  claim if result is some(short) { short.is_form_of(word) }

  if word.size > max_short { return none }
  ShortWord { low: word.load_le64_padded(), high: word[min(word.size, 8)..].load_le64_padded() }
}

// Whether this is the word, followed by zeros.
pub spec fn ShortWord.is_form_of(self, word: [u8]) -> Bool {
  word.size <= max_short and every at in 0..max_short { @byte(at) == (word.get(at) else 0) }
}

spec fn ShortWord.byte(self, at: Int) -> u8 {
  if 0 <= at < 8 {
    u8.wrap(@low >> (8 * at))
  } else if 8 <= at < 16 {
    u8.wrap(@high >> (8 * (at - 8)))
  } else {
    0
  }
}

// The word, without the zeros after it.
pub spec fn ShortWord.bytes(self) -> [u8] {
  opaque

  claim result.size == @size() and @is_form_of(result) and result.last() != 0

  range_list(0, @size()).map(at => @byte(at))
}

pub inline fn ShortWord.size(self) -> Size {
  claim result <= max_short and (result == 0 or @byte(result - 1) != 0)
  claim every at in 0..max_short { at < result or @byte(at) == 0 }

  if @high == 0 { (@low.bit_width() + 7) / 8 } else { 8 + (@high.bit_width() + 7) / 8 }
}

pub inline fn ShortWord.padded(self) -> [u8; max_short] {
  claim every at in 0..max_short { result[at] == @byte(at) }
  claim result[..@size()] == @bytes()

  var bytes = [u8(0); max_short]
  bytes.store_le64(0, @low)
  bytes.store_le64(8, @high)
  bytes
}

pub proof fn short_form_is_unique(a: ShortWord, b: ShortWord, word: [u8]) {
  claim if a.is_form_of(word) and b.is_form_of(word) { a == b }
}

// Folds the ASCII letters and digits in `text[at..at + size]`. It reads `max_short` bytes.
pub inline fn ShortWord.of_ascii(text: [u8], at: Size, size: Size) -> ShortWord {
  block = text[at..at + max_short]
  kept = size_masks[size]
  ShortWord {
    low: (block.load_le64(0) | lower_case_bits) & kept.low,
    high: (block.load_le64(8) | lower_case_bits) & kept.high,
  }
}

// This is 0 for a word that's all ASCII.
pub inline fn ShortWord.beyond_ascii(self) -> u64 { (@low | @high) & 0x8080_8080_8080_8080 }

// Returns the entry in `folds` for the character at `at`, and the size of one that has a fold.
inline fn fold_at(text: [u8], at: Size) -> (u16, Size) {
  byte = text[at]
  if byte < 0x80 { return (folds[byte], 1) }
  if byte < 0xe0 {
    return (folds.get((Int(byte & 0x1f) << 6) | Int(text[at + 1] & 0x3f)) else no_fold, 2)
  }

  (if is_common_punctuation(byte, text[at + 1], text[at + 2]) { ends_word } else { no_fold }, 3)
}

fn fold_of(code: Int) -> u16 {
  char = Char.of(u32(code)) else panic("the table ends before the surrogates")
  match role_of(char) {
    :separator => ends_word
    :letter => match normalize("{char}").bytes {
      [only] => u16(only)
      [first, second] if first >= 0x80 => (u16(first) << 8) | u16(second)
      else => no_fold
    }
    :mark | :unspaced => no_fold
  }
}

// Like `each_word`, but asks Unicode's tables about each character beyond ASCII.
pub fn plain_each_word(text: Str, visit: fn(Str, Size, Size)) {
  var at: Size = 0
  while at < text.size {
    start = at
    byte = text[at]
    if alphanumeric.has(byte) {
      // Most words are ASCII and already in lower case, so they need no tables and no copy.
      lower_end = text.skip(at, lower_case)
      at = text.skip(lower_end, alphanumeric)
      if at < text.size and text[at] >= 0x80 {
        at = word_end(text, at)
        visit(normalize(text[start..at]), start, at)
      } else if at == lower_end {
        visit(text[start..at], start, at)
      } else {
        visit(text[start..at].lower_ascii(), start, at)
      }
    } else if byte < 0x80 {
      at += 1
    } else {
      at = visit_beyond_ascii(text, start, visit)
    }
  }
}

// Visits the words that begin with the character at `start`, and returns where to go on from.
fn visit_beyond_ascii(text: Str, start: Size, visit: fn(Str, Size, Size)) -> Size {
  (role, next) = role_at(text, start)
  match role {
    :letter => {
      end = word_end(text, next)
      visit(normalize(text[start..end]), start, end)
      end
    }
    :unspaced => {
      end = marks_end(text, next)
      visit(normalize(text[start..end]), start, end)
      if role_at(text, end) is (:unspaced, after_neighbor) {
        pair_end = marks_end(text, after_neighbor)
        visit(normalize(text[start..pair_end]), start, pair_end)
      }

      end
    }
    :mark | :separator => next
  }
}

fn word_end(text: Str, from: Size) -> Size {
  var at = from
  while role_at(text, at) is (:letter | :mark, next) { at = next }
  at
}

fn marks_end(text: Str, from: Size) -> Size {
  var at = from
  while role_at(text, at) is (:mark, next) { at = next }
  at
}

// Returns the role of the character at `at`, and where it ends. The end of the text is a separator.
fn role_at(text: Str, at: Size) -> (Role, Size) {
  if at == text.size { return (:separator, at) }
  (char, size) = text.bytes.decode_char(at) else panic("the scan stops only between characters")
  (role_of(char), at + size)
}

fn role_of(char: Char) -> Role {
  if char == zero_width_space { return :separator }
  if unicode.is_default_ignorable(char) { return :mark }
  if char is 'ﾞ' | 'ﾟ' { return :mark }  // Unicode calls the half-width voicing marks letters.
  match unicode.category(char) {
    :uppercase_letter | :lowercase_letter | :titlecase_letter => :letter
    :decimal_number => :letter
    :modifier_letter | :other_letter | :letter_number => if is_unspaced(char) {
      :unspaced
    } else {
      :letter
    }
    :nonspacing_mark | :spacing_mark | :enclosing_mark => :mark
    else => :separator
  }
}

fn is_unspaced(char: Char) -> Bool {
  // Unicode gives no script to the signs for a long vowel, a repeat and the like.
  char is 'ー' | 'ｰ' | '〆' | '〼' | '〱'..='〵'
    or unicode.script(char) is :han | :hiragana | :katakana | :thai | :lao | :khmer | :myanmar
}

// Folds case, composes accents, and drops what can't be seen, such as a soft hyphen.
fn normalize(word: Str) -> Text {
  var visible = ""
  for char in word.chars {
    if not unicode.is_default_ignorable(char) { visible.push_char(char) }
  }

  unicode.name_key(visible)
}
