// Remembers what tags or character references came to, so that `Markup` can pass over one quickly
// when it comes again.

// The key is what follows the `<` or `&`, up to and including the byte that ends the name. No UTF-8
// makes the default one. `text` holds `size` bytes.
pub data Memo {
  key: u64 = u64.max_value(),
  text: u32 = 0,
  size: u8 = 0,
  ends_drawings: Bool = false,
}

// These are the bytes in a memo's u64 and its u32.
const max_key_size = 8
const max_text_size = 4

const slot_bits = 9

pub type Memos { slots: [Memo; 1 << slot_bits] = [Memo {}; 1 << slot_bits] }

pub fn Memos.new() -> Memos { Memos {} }

// Returns the memo for `source[..length]`, which runs from a `<` or `&` to the byte that ends its
// name. `source` has to have more than `max_key_size` bytes.
pub inline fn Memos.find(self, source: [u8], length: Size) -> Memo? {
  key = key_of(source, length)
  memo = @slots[slot_of(key)]
  if memo.key == key { memo } else { none }
}

// Remembers that `source[..length]` came to `text`, if both fit in a memo. A longer name's key is
// cut short, so its memo would also be found for any other name that begins the same way.
pub inline fn Memos.remember(
  edit self,
  source: [u8],
  length: Size,
  text: [u8],
  ends_drawings: Bool = false,
) {
  if length - 1 > max_key_size or text.size > max_text_size { return }

  key = key_of(source, length)
  bytes = u32(text.load_le64_padded())
  @slots[slot_of(key)] = Memo { key, text: bytes, size: u8(text.size), ends_drawings }
}

// Returns `source[1..length]`, or as much of it as fits.
inline fn key_of(source: [u8], length: Size) -> u64 {
  source.load_le64(1) & (u64.max_value() >> (64 - 8 * min(length - 1, max_key_size)))
}

inline fn slot_of(key: u64) -> Size { Size((key *% 0x9e37_79b9_7f4a_7c15) >> (64 - slot_bits)) }
