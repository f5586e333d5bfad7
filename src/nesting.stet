// Follows a page's drawings and noscripts for `Markup`. It keeps no list of the open elements, as
// tokens.stet does, so it only tells where something that was left open could make a difference.
import masks
import ./markup { Mark, Unusual }

// A heading that began in a noscript ends with it.
type Noscript = outside | inside | in_heading

pub type Nesting {
  open_drawings: Size = 0,  // never fewer than the `<svg>` elements that are open
  noscript: Noscript = :outside,
}

pub fn Nesting.new() -> Nesting { Nesting {} }

pub inline fn Nesting.may_be_in_drawing(self) -> Bool { @open_drawings > 0 }

pub fn Nesting.pass_drawing_tag(edit self, is_start: Bool) {
  @open_drawings = if is_start { @open_drawings + 1 } else { max(@open_drawings - 1, 0) }
}

pub fn Nesting.pass_heading_tag(edit self, is_start: Bool) {
  if @noscript is not :outside {
    @noscript = if is_start { :in_heading } else { :inside }
  }
}

pub fn Nesting.pass_noscript_tag(edit self, is_start: Bool, visit: fn(Mark)) {
  @pass_other_tag(is_inline: true, ends_drawings: false, visit: visit)
  match @noscript {
    :outside => if is_start { @noscript = :inside }
    _ if is_start => {}
    :inside => {
      visit(:seam)
      @noscript = :outside
    }
    :in_heading => fail Unusual {}
  }
}

// An inline tag ends no word by itself, but in a drawing it may close something that does.
pub inline fn Nesting.pass_other_tag(
  edit self,
  is_inline: Bool,
  ends_drawings: Bool,
  visit: fn(Mark),
) {
  if @open_drawings > 0 and is_inline { visit(:seam) }
  if ends_drawings { @open_drawings = 0 }
}

// Whether there's no need for `pass_other_tag`, with a tag that comes after this text.
pub inline fn Nesting.can_skip_tag(self, is_inline: Bool, ends_drawings: Bool, text: [u8]) -> Bool {
  @open_drawings == 0
    or (not ends_drawings and (not is_inline or (text.last() is some(byte) and byte.is_space())))
}

// Fails if a `</noscript>` inside this tag, comment or script would end a noscript.
pub inline fn Nesting.check_inside(self, item: [u8]) {
  if @noscript is not :outside and has_noscript_end(item[1..]) { fail Unusual {} }
}

// Whether there's no need for `check_inside`, with the tag in `block[..length]`. That's so if it
// has no second `<`.
pub inline fn Nesting.can_skip_check(self, block: [u8], length: Size) -> Bool {
  @noscript is :outside
    or masks.bitmask_x64(k => block[k + 1] == '<').trailing_zeros() + 1 >= length
}

fn has_noscript_end(text: [u8]) -> Bool {
  text.split('<').any(rest => rest.starts_with_no_case_ascii("/noscript"))
}
