// The plain reader of Markdown and text. markdown.stet has the quick version, which `Scanner` uses.
import ./pages { Page }
import ./window { HeadingEdge }

// A Markdown heading on the first line is the title.
pub fn parse_text(text: Str) -> Page {
  (first_line, rest) = text.cut('\n')
  title = first_line.strip_prefix("# ") else return Page { title: "", body: text }
  Page { title: title.trim(), body: rest else "" }
}

// Front matter stays in the body, apart from its title's line.
pub fn parse_markdown(text: Str) -> Page {
  size = front_matter_size(text) else {
    page = parse_text(text)
    return Page { ..page, edges: markdown_edges(page.body, 0) }
  }

  var lines = text[..size].split('\n').list(), title = ""
  if lines.find_where(line => line.starts_with("title:")) is some(at) {
    title = without_quotes(lines.remove(at).trim_prefix("title:").trim())
  }

  front = lines.join("\n")
  body = front + text[size..]
  Page { title, edges: markdown_edges(body, front.size), body }
}

// This counts both lines of dashes, with their endings.
fn front_matter_size(text: Str) -> Size? {
  var at: Size = 0
  for line in text.split('\n') {
    end = min(at + line.size + 1, text.size)
    is_dashes = text[at..end] is "---" | "---\n" | "---\r\n"
    if at == 0 and not is_dashes { break }
    if at > 0 and is_dashes { return end }
    at = end
  }

  none
}

fn markdown_edges(body: Str, from: Size) -> List<HeadingEdge> {
  var edges = List<HeadingEdge>(), fence: Str? = none, at = from
  for line in body[from..].split('\n') {
    end = min(at + line.size + 1, body.size)
    if fence is some(marks) {
      if line.starts_with(marks) { fence = none }
    } else if line.starts_with("```") or line.starts_with("~~~") {
      fence = line[..3]
    } else if line.cut(' ') is ("#" | "##" | "###" | "####" | "#####" | "######", some(_)) {
      edges.push(HeadingEdge { at, is_start: true })
      if end < body.size { edges.push(HeadingEdge { at: end, is_start: false }) }
    }

    at = end
  }

  edges
}

fn without_quotes(value: Str) -> Str {
  for quote in ["\"", "'"] {
    if value.strip_prefix(quote)?.strip_suffix(quote) is some(inside) { return inside }
  }

  value
}
