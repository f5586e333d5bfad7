// Words what the commands print.
import io
import printf { replace_control_chars }
import unicode
import ./index { Index }
import ./outcomes { Outcome }
import ./query { Query }
import ./ranking { Match }
import ./vocabulary { max_bits }

const printable = ascii_set_where(c => c is ' '..='~')
const matches_per_write = 256

pub fn write_text(shown: [Match], write: fn([u8]) fails io.Error) {
  write_each(shown, (edit out, _, found) => add_match(edit out, found), write)
}

// `match_count` is that of the whole search.
pub fn write_json(match_count: Size, shown: [Match], write: fn([u8]) fails io.Error) {
  write("\{\"matches\":{match_count},\"results\":[")
  write_each(shown, (edit out, number, found) => {
    if number > 0 { out.push(',') }
    add_json_match(edit out, found)
  }, write)

  write("]}\n")
}

fn write_each(shown: [Match], add: fn(edit Text, Size, Match), write: fn([u8]) fails io.Error) {
  var out = ""
  for number, found in shown {
    add(edit out, number, found)
    if (number + 1) % matches_per_write == 0 {
      write(out)
      out.clear()
    }
  }

  write(out)
}

// Control characters are replaced, so that a page can't drive the terminal.
fn add_match(edit out: Text, found: Match) {
  add_safely(edit out, found.name)
  if not found.title.is_empty() { out.add(": ") }
  add_safely(edit out, found.title)
  out.add("\n  ")
  is_all_safe = is_safe(found.snippet.text)  // That's quicker to tell once than for each part.
  found.snippet.each_part((number, part) => {
    if number > 0 {
      out.push(if number % 2 == 1 { '[' } else { ']' })
    }

    if is_all_safe { out.add(part) } else { add_safely(edit out, part) }
  })

  out.add("\n")
}

fn add_json_match(edit out: Text, found: Match) {
  out.add(`{"page":`)
  add_json_string(edit out, found.name)
  out.add(`,"title":`)
  add_json_string(edit out, found.title)
  out.add(",\"in\":\"{found.class.name}\",\"snippet\":[")
  found.snippet.each_part((number, part) => {
    if number > 0 { out.push(',') }
    add_json_string(edit out, part)
  })

  out.add("]}")
}

// Every other character that JSON would have to escape is an unsafe one.
fn add_json_string(edit out: Text, text: Str) {
  out.push('"')
  add_safely(edit out, text.replace(`\`, `\\`).replace(`"`, `\"`))
  out.push('"')
}

fn add_safely(edit out: Text, text: Str) {
  if is_safe(text) { out.add(text) } else { out.add(replace_control_chars(text)) }
}

// Most text has nothing to replace, and only what's beyond ASCII has to be decoded to tell.
fn is_safe(text: Str) -> Bool {
  var at = text.skip(0, printable)
  while at < text.size {
    (char, size) = text.bytes.decode_char(at) else panic("the scan stops only between characters")
    if char.is_unsafe_to_print() { return false }
    at = text.skip(at + size, printable)
  }

  true
}

pub fn summary(outcome: Outcome) -> Text {
  matches = outcome.matches.size.with_noun("match", "matches")
  candidates = outcome.candidates.with_noun("candidate", "candidates")
  counts = "{matches}; {candidates}, {outcome.false_candidates.with_commas()} false"
  if outcome.changed_pages == 0 { return counts }
  changed = outcome.changed_pages.with_noun("new or changed page", "new or changed pages")
  "{counts}; also read {changed}, so build the index again"
}

pub fn overview(saved: Index) -> Text {
  var rows: List<List<Text>> = [["signature bits", "pages"]]
  for group in saved.groups {
    rows.push([group.signatures.size().with_commas(), group.files.size.with_commas()])
  }

  """
    pages: {saved.page_count().with_commas()}
    words with their own row: {saved.vocabulary.common.size.with_commas()} (on more than {saved.share.text().without_trailing_zeros()}% of pages)
    words with fewer than {max_bits} bits: {saved.vocabulary.middling.size.with_commas()}

    {unicode.format_table(rows, [:right, :right])}
    """
}

// Says how each piece is stored, and how many pages it alone would make candidates.
pub fn storage(saved: Index, wanted: Query) -> Text {
  var out = ""
  for word in wanted.pieces {
    count = saved.candidates([word]).size
    out.add(match saved.vocabulary.term(word) {
      :own_row(_) => "{word}: its own row, {count.with_noun("page", "pages")}\n"
      :hashed(_, bits) =>
        "{word}: {bits.with_noun("bit", "bits")}, {count.with_noun("candidate", "candidates")}\n"
    })
  }

  out
}
