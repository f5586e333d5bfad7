// The little of Markdown that the scanner has to understand. `Page.parse` has the plain version.
import masks
import ./window { HeadingEdge }

// `before` and `after` are the text on each side of the title's line, and `size` is how much of the
// page the three take up. It ends with the last `---`, and leaves that line's ending to the page.
pub data FrontMatter { before: [u8], title: [u8], after: [u8], size: Size }

// Follows a page's lines, a part at a time. `fence` is the character that began the open fence.
pub type Outline { fence: u8? = none, is_in_heading: Bool = false }

const dashes = "---"

// Whether a page that begins this way has front matter, if a later line ends it.
pub fn opens_front_matter(page: [u8]) -> Bool {
  begins_with_dashes(page) and page.size > dashes.size
}

// `page` is a whole page, or else some whole lines from its start.
pub fn front_matter(page: [u8]) -> FrontMatter? {
  if not opens_front_matter(page) { return none }

  var at: Size = 0, title_start: Size? = none
  loop {
    at += 1 + (try page[at..].find('\n'))
    if begins_with_dashes(page[at..]) { break }
    if title_start is none and page[at..].starts_with("title:") { title_start = at }
  }

  size = at + dashes.size
  start = title_start else return FrontMatter { before: page[..size], title: [], after: [], size }
  (title, after) = page[start + "title:".size..size].cut('\n')
  FrontMatter {
    before: page[..start],
    title: unquoted(title.trim()),
    after: after else panic("the dashes are on a later line"),
    size,
  }
}

// Whether the first line is exactly `---`.
fn begins_with_dashes(text: [u8]) -> Bool {
  text.strip_prefix(dashes) is some([] | ['\n', ..] | ['\r', '\n', ..])
}

fn unquoted(value: [u8]) -> [u8] {
  is_quoted = value.size >= 2 and value[0] is '"' | '\'' and value[0] == value[value.size - 1]
  if is_quoted { value[1..value.size - 1] } else { value }
}

pub fn Outline.new() -> Outline { Outline {} }

// Adds the edges in `text[from..to]`, which are at line feeds. The text is as a window's, and has a
// line feed before the first line.
pub fn Outline.add_edges(
  edit self,
  text: [u8],
  from: Size,
  to: Size,
  edit edges: List<HeadingEdge>,
) {
  var at = from
  loop {
    at = if @is_in_heading {
      at + text[at..to].find_or_end('\n')
    } else {
      next_marked_line(text, at, to)
    }

    if at == to { return }

    line = text[at + 1..text.size - window.padding].first_items("###### ".size)
    if line.starts_with("```") or line.starts_with("~~~") {
      if @fence is none { @fence = line[0] } else if @fence == line[0] { @fence = none }
    }

    level = line.skip(0, "#")
    is_heading = @fence is none and level > 0 and line.get(level) == ' '
    if is_heading or @is_in_heading { edges.push(HeadingEdge { at, is_start: is_heading }) }
    (@is_in_heading, at) = (is_heading, at + 1)
  }
}

// Returns where the line feed is before the next line that may be a heading or a fence, or else
// `to`.
simd fn next_marked_line(text: [u8], from: Size, to: Size) -> Size {
  for at in from..to by 64 {
    block = text[at..at + 65]
    found = masks.bitmask_x64(k => {
      (block[k] == '\n') & ((block[k + 1] == '#') | (block[k + 1] == '`') | (block[k + 1] == '~'))
    })

    if found != 0 { return min(at + masks.first_set_bit(found), to) }
  }

  to
}
