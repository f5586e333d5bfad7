// Words what the commands print.
import printf { replace_control_chars }
import unicode
import ./index { Index }
import ./query { Match, Outcome, Query }
import ./vocabulary { max_bits }

// Control characters are replaced, so that a page can't drive the terminal.
pub fn match_text(found: Match) -> Text {
  title = if found.title.is_empty() { "" } else { ": {found.title}" }
  "{replace_control_chars(found.name + title)}\n  {replace_control_chars(found.excerpt)}\n"
}

pub fn summary(outcome: Outcome) -> Text {
  matches = outcome.matches.size.with_noun("match", "matches")
  candidates = outcome.candidates.with_noun("candidate", "candidates")
  counts = "{matches}; {candidates}, {outcome.false_candidates.with_commas()} false"
  if outcome.changed_pages == 0 { return counts }
  changed = outcome.changed_pages.with_noun("new or changed page", "new or changed pages")
  "{counts}; also read {changed}, so build the index again"
}

pub fn overview(saved: Index) -> Text {
  var rows: List<List<Text>> = [["signature bits", "pages"]]
  for group in saved.groups {
    rows.push([group.signatures.size().with_commas(), group.files.size.with_commas()])
  }

  """
    pages: {saved.page_count().with_commas()}
    words with their own row: {saved.vocabulary.common.size.with_commas()} (on more than {saved.share.text().without_trailing_zeros()}% of pages)
    words with fewer than {max_bits} bits: {saved.vocabulary.middling.size.with_commas()}

    {unicode.format_table(rows, [:right, :right])}
    """
}

// Says how each word is stored, and how many pages it alone would make candidates.
pub fn storage(saved: Index, wanted: Query) -> Text {
  var out = ""
  for word in wanted.words {
    count = saved.candidates([word]).size
    out.add(match saved.vocabulary.term(word) {
      :own_row(_) => "{word}: its own row, {count.with_noun("page", "pages")}\n"
      :hashed(_, bits) =>
        "{word}: {bits.with_noun("bit", "bits")}, {count.with_noun("candidate", "candidates")}\n"
    })
  }

  out
}
