// Why a word that has a number is always found in the table.
part of word_table

spec fn is_power_of_two(size: Int) -> Bool { 0 < size <= 1 << 56 and size & (size - 1) == 0 }

spec fn home(word: ShortWord, slot_count: Int) -> Int {
  opaque

  shift = 64 - Size(slot_count.clamp(0, 1 << 56)).trailing_zeros()
  if 32 <= shift < 64 { home_slot(word, shift) } else { 0 }
}

// Whether a search that starts at `from`, and wraps around, passes `slot` on its way to `to`.
spec fn is_between(slot: Int, from: Int, to: Int) -> Bool {
  if from <= to { from <= slot < to } else { slot >= from or slot < to }
}

spec fn is_full_between(slots: [WordNumber], from: Int, to: Int) -> Bool {
  every slot in 0..slots.size {
    if is_between(slot, from, to) { slots[slot] != 0 }
  }
}

spec fn are_distinct(entries: [ShortWord]) -> Bool {
  every a in 0..entries.size, b in 0..entries.size {
    if entries[a].low != 0 and entries[a] == entries[b] { a == b }
  }
}

// Each short word among the first `count` entries has a slot, with no free one between its home and
// there. Nothing else has a slot.
spec fn is_table_of(slots: [WordNumber], entries: [ShortWord], count: Int) -> Bool {
  is_power_of_two(slots.size)
    and 0 <= count <= entries.size
    and entries.size >= 1
    and entries[0].low == 0
    and are_distinct(entries[..count])
    and (every slot, number in slots {
      number == 0
        or number < count
          and entries[number].low != 0
          and is_full_between(slots, home(entries[number], slots.size), slot)
    })
    and every number in 1..count {
      entries[number].low == 0 or any found in slots { found == number }
    }
}

spec fn are_long_words_of(long_words: Map<List<u8>, WordNumber>, entries: [ShortWord]) -> Bool {
  (every at in 0..long_words.size {
    long_words.entry_list()[at].key.size > max_short
      and long_words.value_at(at) != 0
      and entries.get(long_words.value_at(at)) is some(entry)
      and entry.low == 0
      and entry.high == at
  })
    and every number in 1..entries.size {
      entries[number].low != 0
        or entries[number].high < long_words.size
          and long_words.value_at(Int(entries[number].high)) == number
    }
}

proof fn table_ignores_later_entries(
  slots: [WordNumber],
  entries: [ShortWord],
  longer: [ShortWord],
) {
  require is_table_of(slots, entries, entries.size), entries.is_prefix_of(longer)
  claim is_table_of(slots, longer, entries.size)
}

proof fn fills_slot(slots: [WordNumber], entries: [ShortWord], number: Int, slot: Size) {
  require 1 <= number < entries.size, entries[number].low != 0, slot < slots.size, slots[slot] == 0
  require is_table_of(slots, entries, number), not entries[..number].has(entries[number])
  require is_full_between(slots, home(entries[number], slots.size), slot)
  claim if WordNumber.of(number) is some(short) {
    is_table_of(slots.with_item_at(slot, short), entries, number + 1)
  }
}
