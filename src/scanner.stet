// Turns a page's bytes into windows on its body, a piece at a time, so that a long page is never
// in memory whole. It only takes UTF-8, and fails with `Unusual` for a page that needs
// `Page.parse`.
import masks
import ./charset_check
import ./file_kinds { Kind }
import ./markdown { Outline }
import ./markup { Markup, Unusual }
import ./window { HeadingEdge, Window }

// It's used for page after page, to keep its buffers.
pub type Scanner {
  kind: Kind = :plain,
  is_at_start: Bool = true,
  checked: Size = 0,       // how much of the source that's left is known to be UTF-8
  plain_title: Text = "",  // that of a page which isn't HTML
  tags: Markup = Markup(),
  outline: Outline = Outline(),
  text: List<u8> = [],  // The first `size` bytes are in use, and those before `from` were visited.
  size: Size = 0,
  from: Size = 0,
  edges: List<HeadingEdge> = [],  // those in `text` that haven't been visited
  seams: List<Size> = [],         // those in `text` that haven't been checked
}

const byte_order_mark = "\u{feff}"

pub fn Scanner.new() -> Scanner { Scanner {} }

pub fn Scanner.begin(edit self, kind: Kind) {
  (@kind, @is_at_start, @checked, @plain_title, @size, @from) = (kind, true, 0, "", 1, 0)
  @tags.reset()
  @outline = Outline()
  @edges.clear()
  @seams.clear()
  @text.grow_to(1, ' ')
  @text[0] = '\n'  // The first line begins as any other does.
}

// The page's title, once all of the page has been added.
pub fn Scanner.title(self) -> Str {
  if @kind is :html { @tags.title } else { @plain_title }
}

// How much text is waiting for more context. With pieces that are at least this long, and as long
// as the source that's left, any page takes time in proportion to its size.
pub fn Scanner.backlog(self) -> Size { @size }

// Reads from the front of `source`, and returns how much it has read. The caller passes the rest
// again, with the next piece after it. With `is_last`, it reads all that there is.
pub fn Scanner.add(edit self, source: [u8], is_last: Bool, visit: fn(Window)) -> Size {
  end = if is_last { source.size } else { source.trim_partial_char().size }
  fresh = source[@checked..end]
  if not is_common_utf8(fresh) and fresh.utf8() is none { fail Unusual {} }
  @checked = end

  start = @body_start(source[..end], is_last) else return 0
  @text.grow_to(@size + source.size + 2 * markup.margin + window.padding, ' ')
  used = match @kind {
    :html => start + @add_html(source[start..])
    :markdown | :plain => {
      @add_text(source[start..end])
      end
    }
  }

  if not is_last {
    @checked -= used
    @show_what_is_ready(visit)
    return used
  }

  // Spaces change nothing at the end of a page, unless it ends in the middle of something.
  if used < end {
    padded = concat([source[used..], [u8(' '); 2 * markup.margin]])
    if used + @add_html(padded) < end { fail Unusual {} }
  }

  @show(@size, @size, visit)
  end
}

// Whether the bytes are UTF-8 with no character from U+0800 up, other than U+2000 to U+2FFF. That's
// true of most pages, and quicker to check than the rest of UTF-8's rules.
simd fn is_common_utf8(bytes: [u8]) -> Bool {
  var wrong: u64 = 0, owed: u64 = 0, last = [u8(0); 64]
  whole = bytes.size - bytes.size % 64
  for at in 0..whole by 64 { wrong |= misplaced_bytes(bytes[at..at + 64], edit owed) }
  last[..bytes.size - whole].copy_from(bytes[whole..])
  wrong | misplaced_bytes(last, edit owed) | owed == 0
}

// `owed` marks the bytes that have to continue a character from the block before.
inline fn misplaced_bytes(block: [u8], edit owed: u64) -> u64 {
  require block.size == 64

  high = masks.bitmask_x64(k => block[k] >= 0x80)
  pairs = masks.bitmask_x64(k => block[k] -% 0xc2 < 0x1e)
  triples = masks.bitmask_x64(k => block[k] == 0xe2)
  following = masks.bitmask_x64(k => i8.wrap(block[k]) < -0x40)
  leads = pairs | triples
  expected = (leads <<% 1) | (triples <<% 2) | owed
  owed = (leads >> 63) | (triples >> 62)
  (following ^ expected) | (high ^ (leads | following))
}

// Reads a byte order mark, and a first line that's a title, or front matter. Returns where to go on
// from, or none if it needs more of the page.
fn Scanner.body_start(edit self, source: [u8], is_last: Bool) -> Size? {
  if not @is_at_start { return 0 }
  if source.size < 8 and not is_last { return none }

  // A zero byte here may mean UTF-16.
  var body = source.strip_prefix(byte_order_mark) else source
  if body.starts_with(byte_order_mark) or body.first_items(4).has(0) { fail Unusual {} }
  if @kind is not :html and body.strip_prefix("# ") is some(heading) {
    (title, rest) = heading.cut('\n')
    if rest is none and not is_last { return none }
    @plain_title = title.utf8_lossy()
    body = rest else []
  } else if @kind is :markdown and markdown.opens_front_matter(body) {
    whole_lines = if is_last { body } else { body[..1 + (try body.find_last('\n'))] }
    if markdown.front_matter(whole_lines) is some(front) {
      @plain_title = front.title.utf8_lossy()
      @add_text(front.before)
      @add_text(front.after)

      // On one line, it can't be taken for headings or fences.
      for edit byte in @text[..@size] {
        if byte == '\n' { byte = ' ' }
      }

      body = body[front.size..]
    } else if not is_last {
      return none
    }
  }

  @is_at_start = false
  source.size - body.size
}

fn Scanner.add_text(edit self, text: [u8]) {
  @text.grow_to(@size + text.size, ' ')
  @text[@size..@size + text.size].copy_from(text)
  @size += text.size
}

// Returns how much of `source` it has read.
fn Scanner.add_html(edit self, source: [u8]) -> Size {
  if charset_check.may_name_other_charset(source) { fail Unusual {} }
  (used, written) = @tags.extract(
    source[..max(source.size - markup.margin, 0)],
    edit @text[@size..],
    (mark, at) => match mark {
      :seam => @seams.push(@size + at)
      else => @edges.push(HeadingEdge { at: @size + at, is_start: mark is :heading_start })
    },
  )
  @size += written
  @check_seams()
  used
}

// A seam at the very end of the text waits for what comes next.
fn Scanner.check_seams(edit self) {
  for at in @seams {
    if at < @size and not @text[at - 1].is_space() and not @text[at].is_space() { fail Unusual {} }
  }

  @seams.retain(at => at == @size)
}

// Shows all that has enough context after it, and keeps what the next window needs.
fn Scanner.show_what_is_ready(edit self, visit: fn(Window)) {
  end = @text[..@size].find_last_where(byte => byte.is_space()) else 0
  to = window.reach_back(@text, end, window.context)
  if to <= @from { return }

  unfinished = copy @text[end..@size]
  @show(to, end, visit)
  @text[end..@size].copy_from(unfinished)

  keep = window.reach_back(@text, to, window.context)
  @text.copy_items(keep, 0, @size - keep)
  (@size, @from) = (@size - keep, to - keep)
  for edit edge in @edges { edge.at -= keep }
  for edit seam in @seams { seam -= keep }
}

// Shows the text up to `to`, with context up to `end`.
fn Scanner.show(edit self, to: Size, end: Size, visit: fn(Window)) {
  @text[end..end + window.padding].fill(' ')
  text = @text[..end + window.padding]
  if @kind is :markdown { @outline.add_edges(text, @from, to, edit @edges) }
  shown = @edges.partition_point(edge => edge.at < to)
  visit(Window { text, from: @from, to, edges: @edges[..shown] })
  @edges.remove_range(0, shown)
}
