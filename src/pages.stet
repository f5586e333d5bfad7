// Gets the text that a reader would see out of a whole page. This is the plain version of
// `Scanner`, and also reads the unusual pages that `Scanner` leaves to it.
import ./charset
import ./file_kinds { Kind }
import ./plain_html { parse_html }
import ./plain_markdown { parse_markdown, parse_text }
import ./window { HeadingEdge }

// The title is empty if the page has none. It isn't repeated in the body. The edges' positions are
// in `window.padded(body)`, which has one more space at its start.
pub data Page { title: Text, body: Text, edges: List<HeadingEdge> = [] }

pub fn Page.parse(kind: Kind, contents: [u8]) -> Page {
  match kind {
    :html => parse_html(charset.decode_html(contents))
    :markdown => parse_markdown(charset.decode_text(contents))
    :plain => parse_text(charset.decode_text(contents))
  }
}
