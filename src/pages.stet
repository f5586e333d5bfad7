// Says which files are pages, and gets the text that a reader would see out of one.
import extra/mime
import ./tag_rules { is_ruby_reading, is_unseen_raw_text, word_end_at }
import ./tokens
import ./window { HeadingEdge }

pub type Kind = html | markdown | plain

// The title is empty if the page has none. It isn't repeated in the body. The edges' positions are
// in `window.padded(body)`, which has one more space at its start.
pub data Page { title: Text, body: Text, edges: List<HeadingEdge> = [] }

// Returns none for a file that isn't a page.
pub fn kind_of(name: Str) -> Kind? {
  (_, extension) = name.cut_last('.')
  found = try extension
  if ["html", "htm"].any(known => found.equals_no_case_ascii(known)) { return :html }
  if ["md", "markdown"].any(known => found.equals_no_case_ascii(known)) { return :markdown }
  if found.equals_no_case_ascii("txt") { return :plain }
  none
}

pub fn Page.parse(kind: Kind, contents: [u8]) -> Page {
  match kind {
    :html => parse_html(mime.decode_web_page_lossy(with_metas_first(contents), "text/html"))
    :markdown => parse_markdown(mime.decode_web_page_lossy(contents, "text/plain"))
    :plain => parse_plain(mime.decode_web_page_lossy(contents, "text/plain"))
  }
}

// A browser looks this far for a charset, even past `<body>`.
const prescan_size = 1024

// The library stops looking for a charset at `<body>`, so this repeats a page's early `<meta>` tags
// at its start, where they add no text. A byte order mark or an XML declaration has to stay first.
fn with_metas_first(contents: [u8]) -> List<u8> {
  if contents is [0xef, 0xbb, 0xbf, ..] | [0xff, 0xfe, ..] | [0xfe, 0xff, ..] {
    return copy contents
  }

  var metas = ""
  tokens.each_token(contents.first_items(prescan_size).utf8_lossy(), token => {
    if token is :start(tag) and tag.name == "meta" { metas.add(tag.written) }
  })

  start = if contents.starts_with("<?xml") and contents.find('>') is some(at) { at + 1 } else { 0 }
  concat([contents[..start], metas, contents[start..]])
}

// A Markdown heading on the first line is the title.
fn parse_plain(text: Str) -> Page {
  (first_line, rest) = text.cut('\n')
  title = first_line.strip_prefix("# ") else return Page { title: "", body: text }
  Page { title: title.trim(), body: rest else "" }
}

// Front matter stays in the body, apart from its title's line.
fn parse_markdown(text: Str) -> Page {
  size = front_matter_size(text) else {
    page = parse_plain(text)
    return Page { ..page, edges: markdown_edges(page.body, 0) }
  }

  var lines = text[..size].split('\n').list(), title = ""
  if lines.find_where(line => line.starts_with("title:")) is some(at) {
    title = without_quotes(lines.remove(at).trim_prefix("title:").trim())
  }

  front = lines.join("\n")
  body = front + text[size..]
  Page { title, edges: markdown_edges(body, front.size), body }
}

// This counts both lines of dashes, with their endings.
fn front_matter_size(text: Str) -> Size? {
  var at: Size = 0
  for line in text.split('\n') {
    end = min(at + line.size + 1, text.size)
    is_dashes = text[at..end] is "---" | "---\n" | "---\r\n"
    if at == 0 and not is_dashes { break }
    if at > 0 and is_dashes { return end }
    at = end
  }

  none
}

fn markdown_edges(body: Str, from: Size) -> List<HeadingEdge> {
  var edges = List<HeadingEdge>(), fence: Str? = none, at = from
  for line in body[from..].split('\n') {
    end = min(at + line.size + 1, body.size)
    if fence is some(marks) {
      if line.starts_with(marks) { fence = none }
    } else if line.starts_with("```") or line.starts_with("~~~") {
      fence = line[..3]
    } else if line.cut(' ') is ("#" | "##" | "###" | "####" | "#####" | "######", some(_)) {
      edges.push(HeadingEdge { at, is_start: true })
      if end < body.size { edges.push(HeadingEdge { at: end, is_start: false }) }
    }

    at = end
  }

  edges
}

fn without_quotes(value: Str) -> Str {
  for quote in ["\"", "'"] {
    if value.strip_prefix(quote)?.strip_suffix(quote) is some(inside) { return inside }
  }

  value
}

// Where the text that comes next belongs. A reading is what ruby writes above a word.
type Place = body | title | reading

// An element whose contents don't count. `depth` of them are open, all with this name.
data Unseen { name: Text = "", depth: Size = 0 }

// The readings go after the rest of the body, so that they don't break up the words below them.
fn parse_html(source: Str) -> Page {
  var title = "", body = "", readings = "", place = Place.body
  var edges = List<HeadingEdge>(), unseen = Unseen {}
  tokens.each_token(source, token => match token {
    _ if unseen.depth > 0 => unseen.pass(token)
    :start(tag) if is_unseen(tag.name) => {
      if word_end_at(tag, is_start: true) is not none { body.push(' ') }
      unseen = Unseen { name: tag.name, depth: 1 }
    }
    :start(tag) if tag.name == "title" and tag.language is :html and title == "" => place = :title
    :start(tag) if is_ruby_reading(tag.name) => {
      readings.push(' ')
      place = :reading
    }
    :start(tag) | :end(tag) => {
      is_start = token is :start(_)
      word_end = word_end_at(tag, is_start)
      if word_end is some(:set_apart) or ends_reading(tag.name) { place = :body }
      if word_end is not none {
        if place is :reading { readings.push(' ') } else { body.push(' ') }
      }

      if is_heading(tag.name) { edges.push(HeadingEdge { at: body.size, is_start }) }
    }
    :text(text) => match place {
      :body => body.add(text)
      :title => title.add(text)
      :reading => readings.add(text)
    }
  })

  body.add(readings)
  Page { title: title.trim(), body, edges }
}

// A reading's end tag is optional, so what follows one or holds it ends it too.
fn ends_reading(tag_name: Str) -> Bool { is_ruby_reading(tag_name) or tag_name is "ruby" | "rb" }

fn is_heading(tag_name: Str) -> Bool { tag_name is "h1" | "h2" | "h3" | "h4" | "h5" | "h6" }

fn is_unseen(tag_name: Str) -> Bool { is_unseen_raw_text(tag_name) or tag_name == "template" }

fn Unseen.pass(edit self, token: tokens.Token) {
  match token {
    :start(tag) if tag.name == @name => @depth += 1
    :end(tag) if tag.name == @name => @depth -= 1
    else => {}
  }
}
