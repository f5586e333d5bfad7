// Gives each word a number of its own, from 1 up.
part proofs/word_table

import ./words { ShortWord, max_short }

pub type WordNumber = u32

pub type WordTable {
  // A hash table of the short words' numbers. No word has the number 0, which marks a free slot.
  pub readonly slots: List<WordNumber>,
  // By number. A long word's `low` is 0, and `high` is its position in `long_words`.
  pub readonly entries: List<ShortWord>,
  long_words: Map<List<u8>, WordNumber>,
}
  claim is_table_of(@slots, @entries, @entries.size)
  claim are_long_words_of(@long_words, @entries)

// The word that has this number.
pub spec fn WordTable.word(self, number: Int) -> [u8] {
  opaque

  entry = @entries.get(number) else return []
  if entry.low != 0 { return entry.bytes() }
  if entry.high < @long_words.size { @long_words.key_at(Int(entry.high)) } else { [] }
}

// Whether each of the earlier table's words has kept its number.
pub spec fn WordTable.extends(self, earlier: WordTable) -> Bool {
  earlier.end() <= @end()
    and every number in 1..earlier.end() { @word(number) == earlier.word(number) }
}

pub proof fn WordTable.words_are_distinct(self) {
  claim every a in 1..@end(), b in 1..@end() {
    if @word(a) == @word(b) { a == b }
  } by {
    words.short_form_is_unique(@entries[a], @entries[b], @word(a))
  }
}

pub fn WordTable.new() -> WordTable {
  claim result.end() == 1

  WordTable {
    slots: List.filled(1 << 10, WordNumber(0)),
    entries: [ShortWord { low: 0, high: 0 }],
    long_words: Map(),
  }
}

// The words' numbers are from 1 up to this.
pub fn WordTable.end(self) -> Size { @entries.size }

// Calls `use` with the word that has this number.
pub inline fn WordTable.with_word<T: Owned>(self, number: Size, use: fn([u8]) -> T) -> T {
  word = @entries[number]
  if word.low == 0 { return use(@long_words.key_at(Size(word.high))) }

  bytes = word.padded()
  prove bytes[..word.size()] == @word(number)
  use(bytes[..word.size()])
}

pub fn WordTable.number_of(self, word: [u8]) -> WordNumber? {
  claim if result is some(number) { 1 <= number < @end() and @word(number) == word }
  claim every number in 1..@end() {
    if @word(number) == word { result is some(found) and found == number }
  }

  short = ShortWord.of(word) else return @long_words.get(word)
  if word.last() == 0 { return none }  // It would be taken for the word without that byte.
  prove every number in 1..@end() {
    if @word(number) == word { @entries[number] == short and short.low != 0 }
  } by {
    words.short_form_is_unique(@entries[number], short, word)
  }

  number = @slots[slot_for(@slots, @entries, short)]
  if number == 0 { none } else { number }
}

// Returns the word's number, which is a new one if it had none.
pub fn WordTable.intern(edit self, word: ShortWord) -> WordNumber {
  require word.low != 0
  claim 1 <= result < @end() and @word(result) == word.bytes()
  claim @extends(old self) and @end() == max((old self).end(), result + 1)
  claim result <= (old self).end()

  slot = slot_for(@slots, @entries, word)
  if @slots[slot] != 0 { return @slots[slot] }

  number = WordNumber(@entries.size)
  @entries.push(word)
  proof table_ignores_later_entries(@slots, old @entries, @entries)
  proof fills_slot(@slots, @entries, number, slot)
  @slots[slot] = number
  if 2 * @entries.size > @slots.size { @slots = table_of(@entries, 2 * @slots.size) }
  number
}

pub fn WordTable.intern_long(edit self, word: [u8]) -> WordNumber {
  require word.size > max_short
  claim 1 <= result < @end() and @word(result) == word
  claim @extends(old self) and @end() == max((old self).end(), result + 1)
  claim result <= (old self).end()

  if @long_words.get(word) is some(number) { return number }

  number = WordNumber(@entries.size)
  @entries.push(ShortWord { low: 0, high: u64(@long_words.size) })
  @long_words.put(word, number)
  number
}

// The commonest words came first, so they go back in first and get their home slots.
fn table_of(entries: [ShortWord], size: Size) -> List<WordNumber> {
  proved require is_power_of_two(size) and are_distinct(entries)
  proved require entries.size >= 1 and entries[0].low == 0
  claim is_table_of(result, entries, entries.size)

  var slots = List.filled(size, WordNumber(0))
  for number, entry in entries {
    if entry.low == 0 { continue }
    var slot: Size = home_slot(entry, shift_for(size))
    while slots[slot] != 0 {
      invariant is_full_between(slots, home(entry, size), slot)

      slot = next_slot(slot, size)
    }

    slots[slot] = WordNumber(number)
  }

  slots
}

// Returns the slot that has the word, or else the free one where it belongs.
inline fn slot_for(slots: [WordNumber], entries: [ShortWord], word: ShortWord) -> Size {
  proved require is_table_of(slots, entries, entries.size)
  claim result < slots.size and is_full_between(slots, home(word, slots.size), result)
  claim if slots[result] != 0 {
    entries.get(slots[result]) == word
  } else {
    word.low == 0 or not entries.has(word)
  }

  var slot: Size = home_slot(word, shift_for(slots.size))
  while slots[slot] != 0 and entries[slots[slot]] != word {
    invariant every passed in 0..slots.size {
      if is_between(passed, home(word, slots.size), slot) {
        slots[passed] != 0 and entries.get(slots[passed]) != word
      }
    }

    slot = next_slot(slot, slots.size)
  }

  slot
}

inline fn next_slot(slot: Size, slot_count: Size) -> Size {
  proved require is_power_of_two(slot_count) and slot < slot_count
  claim result == if slot + 1 == slot_count { 0 } else { slot + 1 }

  (slot + 1) & (slot_count - 1)
}

// A word's home slot is the top bits of its hash.
pub inline fn home_slot(word: ShortWord, shift: Shift) -> u32 {
  mixed = (word.low *% 0x9e37_79b9_7f4a_7c15) +% word.high
  u32(((mixed ^ (mixed >> 32)) *% 0xd6e8_feb8_6659_fd93) >> shift)
}

pub type Shift = Int where 32 <= it < 64

pub inline fn shift_for(slot_count: Size) -> Shift { 64 - slot_count.trailing_zeros() }
