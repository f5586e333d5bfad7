// Tells quickly whether an HTML page can be taken as UTF-8, so that `Scanner` may read it.
import masks
import ./markup { margin }

// Whether a `<meta>` tag might name a charset other than UTF-8, before the last `margin` bytes. It
// doesn't look for the tag, since a browser's search for one doesn't follow the usual rules.
pub simd fn may_name_other_charset(source: [u8]) -> Bool {
  for at in 0..source.size - margin + 1 by 64 {
    block = source[at..at + margin]
    var spots = masks.bitmask_x64(k => {
      ((block[k] | 0x20) == 'c') & ((block[k + 3] | 0x20) == 'r') & ((block[k + 6] | 0x20) == 't')
    })

    while spots != 0 {
      rest = source[at + masks.first_set_bit(spots)..]
      if rest.size >= margin and is_other_charset(rest) { return true }
      spots = masks.clear_first_set_bit(spots)
    }
  }

  false
}

fn is_other_charset(rest: [u8]) -> Bool {
  if not rest.starts_with_no_case_ascii("charset") { return false }
  after = rest["charset".size..].trim_start()
  label = after.strip_prefix("=") else return after.is_empty()
  not label.trim_start().trim_start_chars(ascii_set("\"'")).starts_with_no_case_ascii("utf-8")
}
