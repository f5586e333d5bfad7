// Gets the visible text out of ordinary HTML quickly, a piece at a time. It gives the words that
// `Page.parse` would, or fails with `Unusual` to leave the page to that.
part markup_items

import html
import masks
import ./memos { Memos }
import ./nesting { Nesting }
import ./tag_rules
import ./tokens { name_enders }

pub data Unusual {}

// `extract` doesn't begin anything this close to the end of its source.
pub const margin = 128

// `extract` takes this much at a time, which stays in the nearest cache.
const strip_size = 4096

// What the caller is told of a tag. At a seam, `Page.parse` may or may not end an element that was
// left open, and so a word. The caller has to check that there's a space on one side of it anyway.
pub type Mark = heading_start | heading_end | seam

// It's used for page after page, to keep its memos.
pub type Markup {
  pub readonly title: Text = "",
  nesting: Nesting = Nesting(),
  tags: Memos = Memos(),
  references: Memos = Memos(),
}

pub fn Markup.new() -> Markup { Markup {} }

// Gets ready for another page.
pub fn Markup.reset(edit self) { (@title, @nesting) = ("", Nesting()) }

// Writes the text of `source` to `out`, and returns how many bytes it has read and written. It
// stops within `margin` of the end, or before something that doesn't end in `source`. It calls
// `visit` for each mark, with its position in `out`.
pub simd fn Markup.extract(
  edit self,
  source: [u8],
  edit out: [u8],
  visit: fn(Mark, Size),
) -> (Size, Size) {
  require out.size >= source.size

  limit = source.size - margin + 1
  var at: Size = 0, size: Size = 0, stops = [u16(0); strip_size + 4]
  while at < limit {
    // With the stops listed first, the processor can work on several at once.
    (start, end) = (at, min(at + strip_size, limit))
    count = find_stops(source[start..end + margin - 1], edit stops)
    for offset in stops[..count] {
      stop = start + offset
      if stop < at { continue }

      copy_run(source[at..], stop - at, edit out[size..])
      (at, size) = (stop, size + stop - at)
      ahead = source[at..at + margin]
      if ahead[0] == '<' {
        (key_length, length) = glance_at_tag(ahead)
        if @tags.find(ahead, key_length) is some(memo)
            and length <= 64
            and @nesting.can_skip_tag(memo.size == 0, memo.ends_drawings, out[..size])
            and @nesting.can_skip_check(ahead, length) {
          out[size] = ' '
          (at, size) = (at + length, size + memo.size)
          continue
        }
      } else if ahead[0] == '&' {
        length = masks.bitmask_x16(k => ahead[k] == ';').trailing_zeros() + 1
        if @references.find(ahead, length) is some(memo) {
          out.store_le32(size, memo.text)
          (at, size) = (at + length, size + memo.size)
          continue
        }
      }

      (used, written) =
        @read_item(source[at..], edit out[size..], mark => visit(mark, size)) else return (at, size)

      @nesting.check_inside(source[at..at + used])
      (at, size) = (at + used, size + written)
    }

    if at < end {
      copy_run(source[at..], end - at, edit out[size..])
      (at, size) = (end, size + end - at)
    }
  }

  (at, size)
}

// Writes where each `<`, `&` and zero byte is, before the last `margin - 1` bytes. Returns how
// many.
inline fn find_stops(strip: [u8], edit stops: [u16]) -> Size {
  require strip.size < strip_size + margin

  size = strip.size - margin + 1
  var count: Size = 0
  for at in 0..size by 64 {
    block = strip[at..at + 64]
    var found = masks.bitmask_x64(k => (block[k] == '<') | (block[k] == '&') | (block[k] == 0))
    if size - at < 64 { found &= (u64(1) << (size - at)) - 1 }

    // Writing four at a time, and keeping only some, saves branches that are hard to predict.
    var next = count
    count += found.count_ones()
    loop {
      edit out = stops[next..next + 4]
      for k in 0..4 {
        out[k] = u16(at + found.trailing_zeros())
        found = masks.clear_first_set_bit(found)
      }

      if found == 0 { break }
      next += 4
    }
  }

  count
}

// Copies the first `size` bytes, and perhaps up to 128 more.
inline fn copy_run(source: [u8], size: Size, edit out: [u8]) {
  var at: Size = 0
  loop {
    block = source[at..at + 128]
    edit copied = out[at..at + 128]
    for k in 0..64 { copied[k] = block[k] }
    for k in 0..64 { copied[64 + k] = block[64 + k] }
    at += 128
    if at >= size { break }
  }
}

// Returns how long the tag at the start of `block` is as far as the byte that ends its name, and
// how long it is in all. That's over 64 if it takes a closer look to tell.
inline fn glance_at_tag(block: [u8]) -> (Size, Size) {
  require block.size == margin

  ends = masks.bitmask_x64(k => block[k] == '>')
  blanks = masks.bitmask_x64(k => block[k] <= ' ')
  inside = ends ^ (ends -% 1)

  // A `>` is in a quoted value only if the last quote of that kind opened it, and such a quote
  // follows an equals sign or a space.
  openers = (masks.bitmask_x64(k => block[k] == '=') | blanks) <<% 1
  doubles = masks.bitmask_x64(k => block[k] == '"') & inside
  singles = masks.bitmask_x64(k => block[k] == '\'') & inside
  key_length = (ends | blanks).trailing_zeros() + 1
  if ((doubles & openers) > (doubles & ~openers)) | ((singles & openers) > (singles & ~openers)) {
    return (key_length, 65)
  }

  (key_length, ends.trailing_zeros() + 1)
}
