// Gets the visible text out of ordinary HTML quickly, a piece at a time. It gives the words that
// `Page.parse` would, or fails with `Unusual` to leave the page to that.
import html
import masks
import ./memos { Memos }
import ./nesting { Nesting }
import ./pages
import ./tokens { name_enders }

pub data Unusual {}

// `extract` doesn't begin anything this close to the end of its source.
pub const margin = 128

// `extract` takes this much at a time, which stays in the nearest cache.
const strip_size = 4096

// What the caller is told of a tag. At a seam, `Page.parse` may or may not end an element that was
// left open, and so a word. The caller has to check that there's a space on one side of it anyway.
pub type Mark = heading_start | heading_end | seam

// It's used for page after page, to keep its memos.
pub type Markup {
  pub readonly title: Text = "",
  nesting: Nesting = Nesting(),
  tags: Memos = Memos(),
  references: Memos = Memos(),
}

const spaces = ascii_set(" \t\n\r\u{c}")
const attribute_enders = ascii_set(" \t\n\r\u{c}/>=")
const value_enders = ascii_set(" \t\n\r\u{c}>")
const xml_declaration = `<?xml version="1.0" encoding="utf-8"?>`

pub fn Markup.new() -> Markup { Markup {} }

// Gets ready for another page.
pub fn Markup.reset(edit self) { (@title, @nesting) = ("", Nesting()) }

// Writes the text of `source` to `out`, and returns how many bytes it has read and written. It
// stops within `margin` of the end, or before something that doesn't end in `source`. It calls
// `visit` for each mark, with its position in `out`.
pub simd fn Markup.extract(
  edit self,
  source: [u8],
  edit out: [u8],
  visit: fn(Mark, Size),
) -> (Size, Size) {
  require out.size >= source.size

  limit = source.size - margin + 1
  var at: Size = 0, size: Size = 0, stops = [u16(0); strip_size + 4]
  while at < limit {
    // With the stops listed first, the processor can work on several at once.
    (start, end) = (at, min(at + strip_size, limit))
    count = find_stops(source[start..end + margin - 1], edit stops)
    for offset in stops[..count] {
      stop = start + offset
      if stop < at { continue }

      copy_run(source[at..], stop - at, edit out[size..])
      (at, size) = (stop, size + stop - at)
      ahead = source[at..at + margin]
      if ahead[0] == '<' {
        (key_length, length) = glance_at_tag(ahead)
        if @tags.find(ahead, key_length) is some(memo)
            and length <= 64
            and @nesting.can_skip_tag(memo.size == 0, memo.ends_drawings, out[..size])
            and @nesting.can_skip_check(ahead, length) {
          out[size] = ' '
          (at, size) = (at + length, size + memo.size)
          continue
        }
      } else if ahead[0] == '&' {
        length = masks.bitmask_x16(k => ahead[k] == ';').trailing_zeros() + 1
        if @references.find(ahead, length) is some(memo) {
          out.store_le32(size, memo.text)
          (at, size) = (at + length, size + memo.size)
          continue
        }
      }

      (used, written) = @read_markup(source[at..], edit out[size..], mark => visit(mark, size))
        else return (at, size)

      @nesting.check_inside(source[at..at + used])
      (at, size) = (at + used, size + written)
    }

    if at < end {
      copy_run(source[at..], end - at, edit out[size..])
      (at, size) = (end, size + end - at)
    }
  }

  (at, size)
}

// Writes where each `<`, `&` and zero byte is, before the last `margin - 1` bytes. Returns how
// many.
inline fn find_stops(strip: [u8], edit stops: [u16]) -> Size {
  require strip.size < strip_size + margin

  size = strip.size - margin + 1
  var count: Size = 0
  for at in 0..size by 64 {
    block = strip[at..at + 64]
    var found = masks.bitmask_x64(k => (block[k] == '<') | (block[k] == '&') | (block[k] == 0))
    if size - at < 64 { found &= (u64(1) << (size - at)) - 1 }

    // Writing four at a time, and keeping only some, saves branches that are hard to predict.
    var next = count
    count += found.count_ones()
    loop {
      edit out = stops[next..next + 4]
      for k in 0..4 {
        out[k] = u16(at + found.trailing_zeros())
        found = masks.clear_first_set_bit(found)
      }

      if found == 0 { break }
      next += 4
    }
  }

  count
}

// Copies the first `size` bytes, and perhaps up to 128 more.
inline fn copy_run(source: [u8], size: Size, edit out: [u8]) {
  var at: Size = 0
  loop {
    block = source[at..at + 128]
    edit copied = out[at..at + 128]
    for k in 0..64 { copied[k] = block[k] }
    for k in 0..64 { copied[64 + k] = block[64 + k] }
    at += 128
    if at >= size { break }
  }
}

// Returns how long the tag at the start of `block` is as far as the byte that ends its name, and
// how long it is in all. That's over 64 if it takes a closer look to tell.
inline fn glance_at_tag(block: [u8]) -> (Size, Size) {
  require block.size == margin

  ends = masks.bitmask_x64(k => block[k] == '>')
  blanks = masks.bitmask_x64(k => block[k] <= ' ')
  inside = ends ^ (ends -% 1)

  // A `>` is in a quoted value only if the last quote of that kind opened it, and such a quote
  // follows an equals sign or a space.
  openers = (masks.bitmask_x64(k => block[k] == '=') | blanks) <<% 1
  doubles = masks.bitmask_x64(k => block[k] == '"') & inside
  singles = masks.bitmask_x64(k => block[k] == '\'') & inside
  key_length = (ends | blanks).trailing_zeros() + 1
  if ((doubles & openers) > (doubles & ~openers)) | ((singles & openers) > (singles & ~openers)) {
    return (key_length, 65)
  }

  (key_length, ends.trailing_zeros() + 1)
}

// Reads what's at the start of `source`, and returns how many bytes it has read and written, or
// none if that doesn't end in `source`.
fn Markup.read_markup(edit self, source: [u8], edit out: [u8], visit: fn(Mark)) -> (Size, Size)? {
  out[0] = ' '  // A tag comes to this, or to nothing.
  match source[..3] {
    [0, ..] => fail Unusual {}
    ['&', ..] => @read_reference(source, edit out)
    ['<', first, _] if first.is_letter() => @read_tag(source, true, visit)
    ['<', '/', first] if first.is_letter() => @read_tag(source, false, visit)
    ['<', '!' | '?' | '/', _] => (try @comment_end(source), 0)
    else => {
      out[0] = '<'
      (1, 1)
    }
  }
}

fn Markup.read_reference(edit self, source: [u8], edit out: [u8]) -> (Size, Size)? {
  (text, name_size) = html.parse_reference(source[1..], false) else ("&", 0)
  length = 1 + name_size
  if length == source.size { return none }
  if text.size > length { fail Unusual {} }  // It might not fit.

  out[..text.size].copy_from(text)

  // Without a `;`, where a reference ends depends on what follows it.
  if source[length - 1] == ';' { @references.remember(source, length, text) }

  (length, text.size)
}

// A doctype counts as a comment, as it does in tokens.stet.
fn Markup.comment_end(self, source: [u8]) -> Size? {
  if source.starts_with("<!--") {
    end = 2 + (try source[2..].find_bytes("-->"))
    if source[..end].contains("--!>") { fail Unusual {} }
    return end + 3
  }

  // Any other declaration may name a charset, and a drawing may have CDATA.
  is_ordinary = if source[1] == '!' {
    not @nesting.may_be_in_drawing()
  } else {
    source.starts_with_no_case_ascii(xml_declaration)
  }

  if not is_ordinary { fail Unusual {} }
  (try source.find('>')) + 1
}

// A tag at the start of `source`, which has only been read as far as the end of its name.
data Tag { source: [u8], is_start: Bool, name_end: Size }

inline fn Tag.name(self) -> [u8] {
  @source[(if @is_start { 1 } else { 2 })..@name_end]
}

// Returns none if the tag doesn't end in its source.
inline fn Tag.size(self) -> Size? {
  tag_end(@source, @name_end, _ => {})
}

// Only an `other` tag can get a memo, since `extract` passes over a tag that has one.
type Role = label_part | heading | drawing | formula | noscript | other

inline fn role_of(name: [u8]) -> Role {
  match name {
    ['h' | 'H', '1'..='6'] => :heading
    _ if name.equals_no_case_ascii("tspan") => :label_part
    _ if name.equals_no_case_ascii("svg") => :drawing
    _ if name.equals_no_case_ascii("math") => :formula
    _ if name.equals_no_case_ascii("noscript") => :noscript
    else => :other
  }
}

// Returns how many bytes it has read, and how many spaces they come to, which is 1 if they end a
// word and 0 if not.
inline fn Markup.read_tag(
  edit self,
  source: [u8],
  is_start: Bool,
  visit: fn(Mark),
) -> (Size, Size)? {
  name_start = if is_start { 1 } else { 2 }
  name_end = name_start + source[name_start..].find_in_or_end(name_enders)
  tag = Tag { source, is_start, name_end }
  match role_of(tag.name()) {
    :label_part => read_label_part(tag)
    :heading => {
      size = try tag.size()
      visit(if is_start { :heading_start } else { :heading_end })
      @nesting.pass_heading_tag(is_start)
      (size, 1)
    }
    :drawing => {
      size = try tag.size()
      @nesting.pass_drawing_tag(is_start)
      (size, 1)
    }
    :formula => fail Unusual {}
    :noscript => {
      size = try tag.size()
      @nesting.pass_noscript_tag(is_start, visit)
      (size, 0)
    }
    :other => @read_other_tag(tag, visit)
  }
}

// A `<tspan>` tag is no seam, since it ends no other element.
fn read_label_part(tag: Tag) -> (Size, Size)? {
  var gap: Size = 0
  size = try tag_end(tag.source, tag.name_end, attribute => {
    if tag.is_start and pages.moves_label(attribute) { gap = 1 }
  })

  (size, gap)
}

inline fn Markup.read_other_tag(edit self, tag: Tag, visit: fn(Mark)) -> (Size, Size)? {
  size = try tag.size()
  if @tags.find(tag.source, tag.name_end + 1) is some(memo) {
    @nesting.pass_other_tag(memo.size == 0, memo.ends_drawings, visit)
    return (size, memo.size)
  }

  // tokens.stet changes a zero byte in a name, but no such name means anything.
  name = tag.name().lower_ascii().into_text() else fail Unusual {}
  gap = if pages.separates_words(name) { " " } else { "" }
  ends_drawings = tag.is_start and html.is_breakout_tag(html.Tag { name })
  @nesting.pass_other_tag(gap == "", ends_drawings, visit)
  if tag.is_start and has_own_rules(name) {
    return (size + (try @pass_contents(name, tag.source[size..])), gap.size)
  }

  @tags.remember(tag.source, tag.name_end + 1, gap, ends_drawings)
  (size, gap.size)
}

fn has_own_rules(name: Str) -> Bool {
  name is "template" | "plaintext" | "title" | "textarea" | "xmp"
    or pages.is_unseen_raw_text(name)
    or pages.is_reading(name)
    or html.is_integration_tag(name)
}

// Returns how much to pass over of `rest`, which follows the start tag of an element that has its
// own rules. One that holds only plain text is read the same way under any rules.
fn Markup.pass_contents(edit self, name: Str, rest: [u8]) -> Size? {
  if name is "template" | "plaintext" or pages.is_reading(name) { fail Unusual {} }
  if pages.is_unseen_raw_text(name) {
    if @nesting.may_be_in_drawing() { fail Unusual {} }
    return raw_text_end(name, rest)
  }

  contents = rest[..try rest.find('<')]
  if not (try is_end_tag(name, rest[contents.size..])) { fail Unusual {} }
  if name == "xmp" and contents.has('&') { fail Unusual {} }
  if name != "title" or @title != "" { return 0 }

  if @nesting.may_be_in_drawing() or contents.has(0) { fail Unusual {} }
  @title = html.unescape(contents.utf8() else fail Unusual {})
  contents.size
}

// Returns where the end tag of a script, a style sheet or the like ends.
fn raw_text_end(name: Str, rest: [u8]) -> Size? {
  var at: Size = 0
  loop {
    at += try rest[at..].find('<')
    if try is_end_tag(name, rest[at..]) {
      return tag_end(rest, at + 2 + name.size, _ => {})
    }

    if rest[at..].starts_with("<!--") { fail Unusual {} }  // This can hide an end tag.
    at += 1
  }
}

// Returns none if `rest` is too short to tell.
fn is_end_tag(name: Str, rest: [u8]) -> Bool? {
  after = try rest.get(2 + name.size)
  rest[1] == '/' and rest[2..].starts_with_no_case_ascii(name) and name_enders.has(after)
}

// Passes over a tag's attributes as a browser does, and returns where the tag ends. It calls
// `visit` with the name of each.
fn tag_end(source: [u8], name_end: Size, visit: fn([u8])) -> Size? {
  var at = name_end
  loop {
    while (try source.get(at)) == '/' or spaces.has(source[at]) { at += 1 }
    if source[at] == '>' { return at + 1 }

    end = at + 1 + source[at + 1..].find_in_or_end(attribute_enders)
    visit(source[at..end])
    at = source.skip(end, spaces)
    if (try source.get(at)) != '=' { continue }

    at = source.skip(at + 1, spaces)
    quote = try source.get(at)
    if quote is '"' | '\'' {
      at += 2 + (try source[at + 1..].find(quote))
    } else {
      at += source[at..].find_in_or_end(value_enders)
    }
  }
}
