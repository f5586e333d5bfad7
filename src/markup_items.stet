// Reads one tag, comment or character reference, where the vector loop in markup.stet has no memo
// that lets it pass.
part of markup

const spaces = ascii_set(" \t\n\r\u{c}")
const attribute_enders = ascii_set(" \t\n\r\u{c}/>=")
const value_enders = ascii_set(" \t\n\r\u{c}>")
const xml_declaration = `<?xml version="1.0" encoding="utf-8"?>`

// Reads what's at the start of `source`, and returns how many bytes it has read and written, or
// none if that doesn't end in `source`.
fn Markup.read_item(edit self, source: [u8], edit out: [u8], visit: fn(Mark)) -> (Size, Size)? {
  out[0] = ' '  // A tag comes to this, or to nothing.
  match source[..3] {
    [0, ..] => fail Unusual {}
    ['&', ..] => @read_reference(source, edit out)
    ['<', first, _] if first.is_letter() => @read_tag(source, true, visit)
    ['<', '/', first] if first.is_letter() => @read_tag(source, false, visit)
    ['<', '!' | '?' | '/', _] => (try @comment_end(source), 0)
    else => {
      out[0] = '<'
      (1, 1)
    }
  }
}

fn Markup.read_reference(edit self, source: [u8], edit out: [u8]) -> (Size, Size)? {
  (text, name_size) = html.parse_reference(source[1..], false) else ("&", 0)
  length = 1 + name_size
  if length == source.size { return none }
  if text.size > length { fail Unusual {} }  // It might not fit.

  out[..text.size].copy_from(text)

  // Without a `;`, where a reference ends depends on what follows it.
  if source[length - 1] == ';' { @references.remember(source, length, text) }

  (length, text.size)
}

// A doctype counts as a comment, as it does in tokens.stet.
fn Markup.comment_end(self, source: [u8]) -> Size? {
  if source.starts_with("<!--") {
    end = 2 + (try source[2..].find_bytes("-->"))
    if source[..end].contains("--!>") { fail Unusual {} }
    return end + 3
  }

  // Any other declaration may name a charset, and a drawing may have CDATA.
  is_ordinary = if source[1] == '!' {
    not @nesting.may_be_in_drawing()
  } else {
    source.starts_with_no_case_ascii(xml_declaration)
  }

  if not is_ordinary { fail Unusual {} }
  (try source.find('>')) + 1
}

// A tag at the start of `source`, which has only been read as far as the end of its name.
data Tag { source: [u8], is_start: Bool, name_end: Size }

inline fn Tag.name(self) -> [u8] {
  @source[(if @is_start { 1 } else { 2 })..@name_end]
}

// Returns none if the tag doesn't end in its source.
inline fn Tag.size(self) -> Size? {
  tag_end(@source, @name_end, _ => {})
}

// Only an `other` tag can get a memo, since `extract` passes over a tag that has one.
type Role = label_part | heading | drawing | formula | noscript | other

inline fn role_of(name: [u8]) -> Role {
  match name {
    ['h' | 'H', '1'..='6'] => :heading
    _ if name.equals_no_case_ascii("tspan") => :label_part
    _ if name.equals_no_case_ascii("svg") => :drawing
    _ if name.equals_no_case_ascii("math") => :formula
    _ if name.equals_no_case_ascii("noscript") => :noscript
    else => :other
  }
}

// Returns how many bytes it has read, and how many spaces they come to, which is 1 if they end a
// word and 0 if not.
inline fn Markup.read_tag(
  edit self,
  source: [u8],
  is_start: Bool,
  visit: fn(Mark),
) -> (Size, Size)? {
  name_start = if is_start { 1 } else { 2 }
  name_end = name_start + source[name_start..].find_in_or_end(name_enders)
  tag = Tag { source, is_start, name_end }
  match role_of(tag.name()) {
    :label_part => read_label_part(tag)
    :heading => {
      size = try tag.size()
      visit(if is_start { :heading_start } else { :heading_end })
      @nesting.pass_heading_tag(is_start)
      (size, 1)
    }
    :drawing => {
      size = try tag.size()
      @nesting.pass_drawing_tag(is_start)
      (size, 1)
    }
    :formula => fail Unusual {}
    :noscript => {
      size = try tag.size()
      @nesting.pass_noscript_tag(is_start, visit)
      (size, 0)
    }
    :other => @read_other_tag(tag, visit)
  }
}

// A `<tspan>` tag is no seam, since it ends no other element.
fn read_label_part(tag: Tag) -> (Size, Size)? {
  var gap: Size = 0
  size = try tag_end(tag.source, tag.name_end, attribute => {
    if tag.is_start and tag_rules.moves_label(attribute) { gap = 1 }
  })

  (size, gap)
}

inline fn Markup.read_other_tag(edit self, tag: Tag, visit: fn(Mark)) -> (Size, Size)? {
  size = try tag.size()
  if @tags.find(tag.source, tag.name_end + 1) is some(memo) {
    @nesting.pass_other_tag(memo.size == 0, memo.ends_drawings, visit)
    return (size, memo.size)
  }

  // tokens.stet changes a zero byte in a name, but no such name means anything.
  name = tag.name().lower_ascii().into_text() else fail Unusual {}
  gap = if tag_rules.is_set_apart(name) { " " } else { "" }
  ends_drawings = tag.is_start and html.is_breakout_tag(html.Tag { name })
  @nesting.pass_other_tag(gap == "", ends_drawings, visit)
  if tag.is_start and has_own_rules(name) {
    return (size + (try @pass_contents(name, tag.source[size..])), gap.size)
  }

  @tags.remember(tag.source, tag.name_end + 1, gap, ends_drawings)
  (size, gap.size)
}

fn has_own_rules(name: Str) -> Bool {
  name is "template" | "plaintext" | "title" | "textarea" | "xmp"
    or tag_rules.is_unseen_raw_text(name)
    or tag_rules.is_ruby_reading(name)
    or html.is_integration_tag(name)
}

// Returns how much to pass over of `rest`, which follows the start tag of an element that has its
// own rules. One that holds only plain text is read the same way under any rules.
fn Markup.pass_contents(edit self, name: Str, rest: [u8]) -> Size? {
  if name is "template" | "plaintext" or tag_rules.is_ruby_reading(name) { fail Unusual {} }
  if tag_rules.is_unseen_raw_text(name) {
    if @nesting.may_be_in_drawing() { fail Unusual {} }
    return raw_text_end(name, rest)
  }

  contents = rest[..try rest.find('<')]
  if not (try is_end_tag(name, rest[contents.size..])) { fail Unusual {} }
  if name == "xmp" and contents.has('&') { fail Unusual {} }
  if name != "title" or @title != "" { return 0 }

  if @nesting.may_be_in_drawing() or contents.has(0) { fail Unusual {} }
  @title = html.unescape(contents.utf8() else fail Unusual {})
  contents.size
}

// Returns where the end tag of a script, a style sheet or the like ends.
fn raw_text_end(name: Str, rest: [u8]) -> Size? {
  var at: Size = 0
  loop {
    at += try rest[at..].find('<')
    if try is_end_tag(name, rest[at..]) {
      return tag_end(rest, at + 2 + name.size, _ => {})
    }

    if rest[at..].starts_with("<!--") { fail Unusual {} }  // This can hide an end tag.
    at += 1
  }
}

// Returns none if `rest` is too short to tell.
fn is_end_tag(name: Str, rest: [u8]) -> Bool? {
  after = try rest.get(2 + name.size)
  rest[1] == '/' and rest[2..].starts_with_no_case_ascii(name) and name_enders.has(after)
}

// Passes over a tag's attributes as a browser does, and returns where the tag ends. It calls
// `visit` with the name of each.
fn tag_end(source: [u8], name_end: Size, visit: fn([u8])) -> Size? {
  var at = name_end
  loop {
    while (try source.get(at)) == '/' or spaces.has(source[at]) { at += 1 }
    if source[at] == '>' { return at + 1 }

    end = at + 1 + source[at + 1..].find_in_or_end(attribute_enders)
    visit(source[at..end])
    at = source.skip(end, spaces)
    if (try source.get(at)) != '=' { continue }

    at = source.skip(at + 1, spaces)
    quote = try source.get(at)
    if quote is '"' | '\'' {
      at += 2 + (try source[at + 1..].find(quote))
    } else {
      at += source[at..].find_in_or_end(value_enders)
    }
  }
}
