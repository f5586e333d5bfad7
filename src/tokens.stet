// Splits HTML into tags and text as `html.Tokenizer` does, but keeps track of every open element.
// So it can supply the end tags of what's left open in a `<noscript>`, a drawing or a formula.
import html
import html/scan

pub type Language = html | svg | mathml

// The name is in lowercase, and `written` is the whole tag as the page has it, or is empty for an
// end tag that's supplied.
pub data Tag { name: Text, language: Language, written: Str }

// Comments are left out.
pub type Token = start(read Tag) | end(read Tag) | text(Str)

// An element is foreign if it's part of a drawing or a formula.
data Element {
  name_number: Size,  // its place in `Reader.namesakes`
  language: Language,
  holds_html: Bool,
  is_in_formula: Bool,      // whether the nearest foreign element, counting itself, is MathML
  start: Size,              // where its contents begin in the page
  foreign_depth: Size,      // how many foreign elements it's in, counting itself
  has_ended: Bool = false,  // It's only listed until those after it have ended too.
}

// The elements of one name. `places` says where `Reader.open` has those that haven't ended.
data Namesakes { name: Text, places: List<Size> = [] }

type Reader {
  source: Str,  // the page, but in a noscript only as far as its end tag
  at: Size = 0,
  noscript_start: Size? = none,
  open: List<Element> = [],
  namesakes: List<Namesakes> = [],
  name_numbers: Map<Text, Size> = Map(),
  endless: Set<(Text, Size)> = Set(),     // what has been found to have no end in this much source
  attributes: List<scan.Attribute> = [],  // only room for `scan.tag`
}

pub const name_enders = ascii_set(" \t\n\r\u{c}/>")

pub fn each_token(source: Str, visit: fn(Token)) {
  page = source.strip_prefix("\u{feff}") else source
  var reader = Reader { source: page }
  while reader.at < page.size {
    if reader.at == reader.source.size {
      reader.leave_noscript(visit)
      reader.source = page
    }

    reader.read_next(visit)
  }
}

fn Reader.read_next(edit self, visit: fn(Token)) {
  match scan.markup_at(@source, @at) {
    :start_tag => if @read_tag(1) is some(tag) { @start(tag, visit) }
    :end_tag => if @read_tag(2) is some(tag) { @end(tag, visit) }
    :empty_end_tag => @at += "</>".size
    :comment if @foreign_depth() > 0 and @source[@at..].starts_with("<![CDATA[") => {
      @at += "<![CDATA[".size
      end = @end_of("]]>", (source, at) => source[at..].find_bytes("]]>").map(size => at + size))
      visit(:text(scan.normalize_text(@read_to(end))))
      if @source[@at..].starts_with("]]>") { @at += "]]>".size }
    }
    :comment if @source[@at..].starts_with("<!--") => @at = @end_of("-->", comment_end)
    :comment => @at = scan.comment(@source, @at).end
    :text => {
      text = @read_to(scan.text_end(@source, @at))
      if scan.verbatim_text_end(text, 0) == text.size {
        visit(:text(text))
      } else {
        visit(:text(html.unescape(scan.normalize_text(text, ""))))
      }
    }
  }
}

fn comment_end(source: [u8], start: Size) -> Size? {
  comment = scan.comment(source, start)
  if source[comment.text_end..comment.end].ends_with(">") { comment.end } else { none }
}

// Returns where the comment or the text that comes next ends. If `find` finds no end, it isn't
// asked again for this kind, since each such search takes the rest of the page.
fn Reader.end_of(edit self, kind: Str, find: fn([u8], Size) -> Size?) -> Size {
  if @endless.is_empty() or not @endless.has((kind, @source.size)) {
    if find(@source, @at) is some(end) { return end }
    @endless.add((kind, @source.size))
  }

  @end_if_unclosed(@at)
}

// Returns where to stop something that has no end of its own. In a drawing or a formula, that's at
// the first end tag that closes any part of one.
fn Reader.end_if_unclosed(self, from: Size) -> Size {
  var at = from
  while @foreign_depth() > 0 and @source.bytes[at..].find_bytes("</") is some(distance) {
    at += distance + "</".size
    name = @source[at..at + @source[at..].find_in_or_end(name_enders)]
    if @ended_by(scan.normalize_name(name)) is some(place) and @ends_foreign(place) {
      return at - "</".size
    }
  }

  @source.size
}

fn Reader.read_to(edit self, end: Size) -> Str {
  start = replace(edit @at, end)
  @source[start..end]
}

// Returns none if the tag never ends.
fn Reader.read_tag(edit self, name_offset: Size) -> Tag? {
  name_start = @at + name_offset
  found = scan.tag(@source, name_start, edit @attributes) else {
    @at = @end_if_unclosed(name_start)
    return none
  }

  name = scan.normalize_name(@source[name_start..found.name_end])
  Tag { language: @language_of(name), name, written: @read_to(found.end) }
}

fn Reader.foreign_depth(self) -> Size { @open.last()?.foreign_depth else 0 }

// The language that a tag is in, if it comes next.
fn Reader.language_of(self, name: Str) -> Language {
  if name == "svg" { return :svg }
  if name == "math" { return :mathml }
  parent = @open.last() else return :html
  if not parent.holds_html { return parent.language }
  if parent.is_in_formula and is_mathml_name(name) { :mathml } else { :html }
}

// These are MathML even where HTML may be, as they are after an `<mi>` that was left open.
fn is_mathml_name(name: Str) -> Bool {
  name is "mi" | "mn" | "mo" | "ms" | "mtext" | "mspace" | "mglyph" | "malignmark" | "maligngroup"
    or name is "mrow" | "mfrac" | "msqrt" | "mroot" | "mstyle" | "merror" | "mpadded" | "mphantom"
    or name is "msub" | "msup" | "msubsup" | "munder" | "mover" | "munderover" | "mfenced"
    or name is "mmultiscripts" | "mprescripts" | "mtable" | "mlabeledtr" | "mtr" | "mtd"
    or name is "menclose" | "maction" | "semantics" | "annotation" | "annotation-xml"
}

fn Reader.start(edit self, take tag: Tag, visit: fn(Token)) {
  if tag.language is not :html and tag.breaks_out() {
    @break_out(visit)
    @start(Tag { ..tag, language: :html }, visit)
    return
  }

  visit(:start(tag))
  if tag.language is :html {
    if html.is_void(tag.name) { return }
    @push(tag)
    @read_raw_text(tag.name, visit)
  } else if scan.is_self_closing(tag.written[1..]) {
    visit(:end(tag))  // Only in SVG and MathML does `/>` close an element.
  } else {
    @push(tag)
  }

  if tag.name == "noscript" and @noscript_start is none { @enter_noscript() }
}

// As in a browser that runs scripts, the first `</noscript>` ends it, whatever that seems to be in.
fn Reader.enter_noscript(edit self) {
  @noscript_start = @at
  @source = @source[..scan.raw_text_end(@source, @at, "noscript")]
}

fn Reader.leave_noscript(edit self, visit: fn(Token)) {
  start = @noscript_start.take() else panic("only a noscript ends before the page does")
  while @open.last() is some(last) and last.start > start { @supply_end(visit) }
}

// Reads what the element holds, if that isn't markup.
fn Reader.read_raw_text(edit self, name: Str, visit: fn(Token)) {
  if not has_raw_text(name) { return }
  end = @end_of(name, (source, at) => {
    found = scan.raw_text_end(source, at, name)
    if found == source.size or name == "plaintext" { none } else { found }
  })

  text = scan.normalize_text(@read_to(end))
  visit(:text(if name is "title" | "textarea" { html.unescape(text) } else { text }))
}

fn has_raw_text(name: Str) -> Bool {
  name is "script" | "style" | "iframe" | "noembed" | "noframes"
    or name is "title" | "textarea" | "xmp" | "plaintext"
}

fn Reader.end(edit self, take tag: Tag, visit: fn(Token)) {
  if tag.name is "p" | "br" { @break_out(visit) }
  if @ended_by(tag.name) is some(place) {
    while @open.size > place + 1 and @ends_foreign(place) { @supply_end(visit) }
    visit(:end(Tag { ..tag, language: @open[place].language }))

    // A tag in a template doesn't count outside it.
    if place == @open.size - 1 or (@innermost("template") else 0) <= place { @remove(place) }
  } else {
    visit(:end(Tag { ..tag, language: @language_of(tag.name) }))
  }
}

// Returns the place of the element that an end tag closes. `</tspan>` never ends a word, so it
// can't close anything else on its way.
fn Reader.ended_by(self, name: Str) -> Size? {
  if @open.last() is some(last) and @namesakes[last.name_number].name == name {
    return @open.size - 1
  }

  if name == "tspan" { none } else { @innermost(name) }
}

fn Reader.innermost(self, name: Str) -> Size? {
  @namesakes[try @name_numbers.get(name)].places.last()
}

// Whether the element is foreign, or has a foreign one open in it. If not, what's open in it stays
// open, as the `<div>` does after `<b><div></b>`.
fn Reader.ends_foreign(self, place: Size) -> Bool {
  @open[place].language is not :html or @open[place].foreign_depth < @foreign_depth()
}

// Some of HTML's tags end the drawing or the formula that they're in.
fn Reader.break_out(edit self, visit: fn(Token)) {
  while @open.last() is some(last) and not last.holds_html { @supply_end(visit) }
}

// Ends the last element that's open.
fn Reader.supply_end(edit self, visit: fn(Token)) {
  last = @open[@open.size - 1]
  visit(:end(Tag { name: @namesakes[last.name_number].name, language: last.language, written: "" }))
  @remove(@open.size - 1)
}

fn Reader.push(edit self, tag: Tag) {
  is_in_formula = match tag.language {
    :html => @open.last()?.is_in_formula else false
    :svg => false
    :mathml => true
  }

  name_number = @name_numbers.get_or_insert(tag.name, @namesakes.size)
  if name_number == @namesakes.size { @namesakes.push(Namesakes { name: tag.name }) }
  @namesakes[name_number].places.push(@open.size)
  @open.push(Element {
    name_number,
    language: tag.language,
    holds_html: tag.holds_html(),
    is_in_formula,
    start: @at,
    foreign_depth: @foreign_depth() + if tag.language is :html { 0 } else { 1 },
  })
}

// No later element may have the same name.
fn Reader.remove(edit self, place: Size) {
  _ = @namesakes[@open[place].name_number].places.pop()
  @open[place].has_ended = true
  while @open.last() is some(last) and last.has_ended { _ = @open.pop() }
}

fn Tag.breaks_out(self) -> Bool {
  html.is_breakout_tag(if @name == "font" { @with_attributes() } else { html.Tag { name: @name } })
}

fn Tag.holds_html(self) -> Bool {
  match @language {
    :html => true
    :svg => @name is "foreignobject" | "desc" | "title"
    :mathml if @name == "annotation-xml" => {
      encoding = (@with_attributes().get("encoding") else "").lower_ascii()
      encoding is "text/html" | "application/xhtml+xml"
    }
    :mathml => @name is "mi" | "mn" | "mo" | "ms" | "mtext"
  }
}

// It has to be a start tag. Few tags' attributes matter, so they're only decoded here.
pub fn Tag.with_attributes(self) -> html.Tag {
  var tokens = html.tokenizer(@written)
  some(:start(tag)) = tokens.next() else panic("it's a whole start tag")
  tag
}
