// Gets the text that a reader would see out of a whole page. This is the plain version of
// `Scanner`, and also reads the unusual pages that `Scanner` leaves to it.
import ./charset
import ./file_kinds { Kind }
import ./tag_rules { is_ruby_reading, is_unseen_raw_text, word_end_at }
import ./tokens
import ./window { HeadingEdge }

// The title is empty if the page has none. It isn't repeated in the body. The edges' positions are
// in `window.padded(body)`, which has one more space at its start.
pub data Page { title: Text, body: Text, edges: List<HeadingEdge> = [] }

pub fn Page.parse(kind: Kind, contents: [u8]) -> Page {
  match kind {
    :html => parse_html(charset.decode_html(contents))
    :markdown => parse_markdown(charset.decode_text(contents))
    :plain => parse_plain(charset.decode_text(contents))
  }
}

// A Markdown heading on the first line is the title.
fn parse_plain(text: Str) -> Page {
  (first_line, rest) = text.cut('\n')
  title = first_line.strip_prefix("# ") else return Page { title: "", body: text }
  Page { title: title.trim(), body: rest else "" }
}

// Front matter stays in the body, apart from its title's line.
fn parse_markdown(text: Str) -> Page {
  size = front_matter_size(text) else {
    page = parse_plain(text)
    return Page { ..page, edges: markdown_edges(page.body, 0) }
  }

  var lines = text[..size].split('\n').list(), title = ""
  if lines.find_where(line => line.starts_with("title:")) is some(at) {
    title = without_quotes(lines.remove(at).trim_prefix("title:").trim())
  }

  front = lines.join("\n")
  body = front + text[size..]
  Page { title, edges: markdown_edges(body, front.size), body }
}

// This counts both lines of dashes, with their endings.
fn front_matter_size(text: Str) -> Size? {
  var at: Size = 0
  for line in text.split('\n') {
    end = min(at + line.size + 1, text.size)
    is_dashes = text[at..end] is "---" | "---\n" | "---\r\n"
    if at == 0 and not is_dashes { break }
    if at > 0 and is_dashes { return end }
    at = end
  }

  none
}

fn markdown_edges(body: Str, from: Size) -> List<HeadingEdge> {
  var edges = List<HeadingEdge>(), fence: Str? = none, at = from
  for line in body[from..].split('\n') {
    end = min(at + line.size + 1, body.size)
    if fence is some(marks) {
      if line.starts_with(marks) { fence = none }
    } else if line.starts_with("```") or line.starts_with("~~~") {
      fence = line[..3]
    } else if line.cut(' ') is ("#" | "##" | "###" | "####" | "#####" | "######", some(_)) {
      edges.push(HeadingEdge { at, is_start: true })
      if end < body.size { edges.push(HeadingEdge { at: end, is_start: false }) }
    }

    at = end
  }

  edges
}

fn without_quotes(value: Str) -> Str {
  for quote in ["\"", "'"] {
    if value.strip_prefix(quote)?.strip_suffix(quote) is some(inside) { return inside }
  }

  value
}

// Where the text that comes next belongs. A reading is what ruby writes above a word.
type Place = body | title | reading

// An element whose contents don't count. `depth` of them are open, all with this name.
data Unseen { name: Text = "", depth: Size = 0 }

// The readings go after the rest of the body, so that they don't break up the words below them.
fn parse_html(source: Str) -> Page {
  var title = "", body = "", readings = "", place = Place.body
  var edges = List<HeadingEdge>(), unseen = Unseen {}
  tokens.each_token(source, token => match token {
    _ if unseen.depth > 0 => unseen.pass(token)
    :start(tag) if is_unseen(tag.name) => {
      if word_end_at(tag, is_start: true) is not none { body.push(' ') }
      unseen = Unseen { name: tag.name, depth: 1 }
    }
    :start(tag) if tag.name == "title" and tag.language is :html and title == "" => place = :title
    :start(tag) if is_ruby_reading(tag.name) => {
      readings.push(' ')
      place = :reading
    }
    :start(tag) | :end(tag) => {
      is_start = token is :start(_)
      word_end = word_end_at(tag, is_start)
      if word_end is some(:set_apart) or ends_reading(tag.name) { place = :body }
      if word_end is not none {
        if place is :reading { readings.push(' ') } else { body.push(' ') }
      }

      if is_heading(tag.name) { edges.push(HeadingEdge { at: body.size, is_start }) }
    }
    :text(text) => match place {
      :body => body.add(text)
      :title => title.add(text)
      :reading => readings.add(text)
    }
  })

  body.add(readings)
  Page { title: title.trim(), body, edges }
}

// A reading's end tag is optional, so what follows one or holds it ends it too.
fn ends_reading(tag_name: Str) -> Bool { is_ruby_reading(tag_name) or tag_name is "ruby" | "rb" }

fn is_heading(tag_name: Str) -> Bool { tag_name is "h1" | "h2" | "h3" | "h4" | "h5" | "h6" }

fn is_unseen(tag_name: Str) -> Bool { is_unseen_raw_text(tag_name) or tag_name == "template" }

fn Unseen.pass(edit self, token: tokens.Token) {
  match token {
    :start(tag) if tag.name == @name => @depth += 1
    :end(tag) if tag.name == @name => @depth -= 1
    else => {}
  }
}
