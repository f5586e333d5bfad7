// Says what HTML's tags mean for a page's words. The plain reader and `Markup` both follow these.
import html/appearance
import ./tokens { Tag }

pub type WordEnd =
  | set_apart  // at an element that's set apart, which also ends a title or a ruby reading
  | in_place   // between the parts of a formula or a label, which stay in what they're in

// Returns none if a word runs on across the tag. This is the whole rule for the plain reader.
// `Markup` applies it by `is_set_apart` and `moves_label`, since it reads no page with a formula.
pub fn word_end_at(tag: Tag, is_start: Bool) -> WordEnd? {
  if is_set_apart(tag.name) { return :set_apart }
  if tag.language is :mathml { return :in_place }

  begins_line = is_start
    and tag.name == "tspan"
    and tag.with_attributes().attributes.any(((name, _)) => moves_label(name))
  if begins_line { :in_place } else { none }
}

// Beside blocks, that's anything that has a box of its own, such as a picture or a form's field,
// and a quotation, a footnote's number or a drawing's label.
pub fn is_set_apart(tag_name: Str) -> Bool {
  appearance.separates_words(tag_name)
    or tag_name is "img" | "svg" | "canvas" | "video" | "audio" | "iframe" | "embed" | "object"
    or tag_name is "input" | "meter" | "progress" | "marquee"
    or tag_name is "q" | "sup" | "title" | "text" | "textpath" | "foreignobject"
}

// Whether a `<tspan>` with this attribute may begin a new line of a drawing's label.
pub fn moves_label(attribute_name: [u8]) -> Bool {
  attribute_name is ['x' | 'X' | 'y' | 'Y'] | ['d' | 'D', 'y' | 'Y']
}

// Whether the element holds what ruby writes above a word.
pub fn is_ruby_reading(tag_name: Str) -> Bool { tag_name is "rt" | "rp" }

// Whether a browser neither shows the element's contents nor reads them as markup.
pub fn is_unseen_raw_text(tag_name: Str) -> Bool {
  tag_name is "script" | "style" | "iframe" | "noembed" | "noframes"
}
