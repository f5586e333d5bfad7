// The little of Markdown that the scanner has to understand. `Page.parse` has the plain version.

// `before` and `after` are the text on each side of the title's line, and `size` is how much of the
// page the three take up. It ends with the last `---`, and leaves that line's ending to the page.
pub data FrontMatter { before: [u8], title: [u8], after: [u8], size: Size }

const dashes = "---"

// Whether a page that begins this way has front matter, if a later line ends it.
pub fn opens_front_matter(page: [u8]) -> Bool {
  begins_with_dashes(page) and page.size > dashes.size
}

// `page` is a whole page, or else some whole lines from its start.
pub fn front_matter(page: [u8]) -> FrontMatter? {
  if not opens_front_matter(page) { return none }

  var at: Size = 0, title_start: Size? = none
  loop {
    at += 1 + (try page[at..].find('\n'))
    if begins_with_dashes(page[at..]) { break }
    if title_start is none and page[at..].starts_with("title:") { title_start = at }
  }

  size = at + dashes.size
  start = title_start else return FrontMatter { before: page[..size], title: [], after: [], size }
  (title, after) = page[start + "title:".size..size].cut('\n')
  FrontMatter {
    before: page[..start],
    title: unquoted(title.trim()),
    after: after else panic("the dashes are on a later line"),
    size,
  }
}

// Whether the first line is exactly `---`.
fn begins_with_dashes(text: [u8]) -> Bool {
  text.strip_prefix(dashes) is some([] | ['\n', ..] | ['\r', '\n', ..])
}

fn unquoted(value: [u8]) -> [u8] {
  is_quoted = value.size >= 2 and value[0] is '"' | '\'' and value[0] == value[value.size - 1]
  if is_quoted { value[1..value.size - 1] } else { value }
}
