// Decodes a whole page as a browser would, whatever its charset.
import extra/mime
import ./tokens

// A browser looks this far for a charset, even past `<body>`.
const prescan_size = 1024

pub fn decode_html(contents: [u8]) -> Text {
  mime.decode_web_page_lossy(with_metas_first(contents), "text/html")
}

pub fn decode_text(contents: [u8]) -> Text { mime.decode_web_page_lossy(contents, "text/plain") }

// The library stops looking for a charset at `<body>`, so this repeats a page's early `<meta>` tags
// at its start, where they add no text. A byte order mark or an XML declaration has to stay first.
fn with_metas_first(contents: [u8]) -> List<u8> {
  if contents is [0xef, 0xbb, 0xbf, ..] | [0xff, 0xfe, ..] | [0xfe, 0xff, ..] {
    return copy contents
  }

  var metas = ""
  tokens.each_token(contents.first_items(prescan_size).utf8_lossy(), token => {
    if token is :start(tag) and tag.name == "meta" { metas.add(tag.written) }
  })

  start = if contents.starts_with("<?xml") and contents.find('>') is some(at) { at + 1 } else { 0 }
  concat([contents[..start], metas, contents[start..]])
}
