// A part of a page's body, as the vector loops see it. Its spaces are as they were written, since
// only an excerpt needs them to be single.
import masks

// `text[from..to]` is the part, and the rest is there as context. On each side that's at least
// `context` bytes other than spaces, or else all that the page has. The text is UTF-8, begins with
// a space and ends with `padding` spaces. No word crosses `from` or `to`. `edges` are the part's
// own, in order.
pub data Window { text: [u8], from: Size, to: Size, edges: [HeadingEdge] }

// The space at `at` ends any heading before it, and may start another.
pub data HeadingEdge { at: Size, is_start: Bool }

// Takes the windows of a page's body, in order.
pub trait Viewer {
  add(edit self, part: Window)
  reset(edit self)  // forgets the windows of this page
}

// This is more than an excerpt reaches from any search word in it.
pub const context = 256

// A vector loop may read this far past the last byte that matters.
pub const padding = 128

// Returns the text for a window that holds the whole of `body`.
pub fn padded(body: [u8]) -> List<u8> { concat([" ", body, [u8(' '); padding]]) }

pub fn Window.whole(text: [u8], edges: [HeadingEdge] = []) -> Window {
  require text.size > padding

  Window { text, from: 0, to: text.size - padding, edges }
}

// Returns where a space is, with `count` or more other bytes between it and `from`, or else 0.
pub simd fn reach_back(text: [u8], from: Size, count: Size) -> Size {
  var at = from, passed = 0
  while passed < count {
    if at < 64 { return 0 }
    at -= 64
    passed += 64 - spaces_at(text, at).count_ones()
  }

  while not text[at].is_space() { at -= 1 }
  at
}

// Like `reach_back`, but goes forward, and stops at the padding.
pub simd fn reach_forward(text: [u8], from: Size, count: Size) -> Size {
  end = text.size - padding
  var at = from, passed = 0
  while passed < count and at < end {
    passed += 64 - spaces_at(text, at).count_ones()
    at += 64
  }

  while at < end and spaces_at(text, at) == 0 { at += 64 }
  if at < end { at + spaces_at(text, at).trailing_zeros() } else { end }
}

// Whether `text[from..to]` has at most `limit` bytes, if each run of spaces counts as one. `from`
// is the start of a word.
pub inline fn is_within(text: [u8], from: Size, to: Size, limit: Size) -> Bool {
  var at = from, size = 0
  while to - at > limit - size {
    if size > limit { return false }

    step = min(to - at, 64)
    repeated = spaces_at(text, at) & spaces_at(text, at - 1)
    size += step - (repeated <<% (64 - step)).count_ones()
    at += step
    if at == to { break }
  }

  size <= limit
}

// Makes `line` the padded text of `text[from..to]`, with single spaces between its words. `from` is
// at a space, and `to` is at a space or in the padding.
pub fn squeeze(text: [u8], from: Size, to: Size, edit line: List<u8>) {
  // Nothing is left over from an earlier text.
  claim line == squeezed(text, from, to)

  line.clear()
  fill_line(text, from, to, edit line)
}

// What `squeeze` gives with a new list. It's for claims.
pub fn squeezed(text: [u8], from: Size, to: Size) -> List<u8> {
  var line = List<u8>()
  fill_line(text, from, to, edit line)
  line
}

simd fn fill_line(text: [u8], from: Size, to: Size, edit line: List<u8>) {
  line.grow_by(to - from + 1 + padding, ' ')
  var at = from + 1, size: Size = 1
  while at < to {
    for k in 0..64 {
      line[size + k] = if is_space(text[at + k]) { ' ' } else { text[at + k] }
    }

    repeated = spaces_at(text, at) & spaces_at(text, at - 1)
    run = min(repeated.trailing_zeros(), to - at)
    size += run
    at += run + if run < 64 { (~(repeated >> run)).trailing_zeros() } else { 0 }
  }

  if size > 1 and line[size - 1] == ' ' { size -= 1 }
  line.truncate(size)
  line.grow_by(padding, ' ')
}

inline fn spaces_at(text: [u8], at: Size) -> u64 {
  block = text[at..at + 64]
  masks.bitmask_x64(k => is_space(block[k]))
}

// Like `u8.is_space`, in a form that's vectorized.
inline fn is_space(byte: u8) -> Bool { (byte == ' ') | ((byte -% '\t' < 5) & (byte != 0x0b)) }
