// Words what the commands print.
import printf { replace_control_chars }
import ./query { Match, Outcome }

// Control characters are replaced, so that a page can't drive the terminal.
pub fn match_text(found: Match) -> Text {
  title = if found.title.is_empty() { "" } else { ": {found.title}" }
  "{replace_control_chars(found.name + title)}\n  {replace_control_chars(found.excerpt)}\n"
}

pub fn summary(outcome: Outcome) -> Text {
  matches = outcome.matches.size.with_noun("match", "matches")
  candidates = outcome.candidates.with_noun("candidate", "candidates")
  counts = "{matches}; {candidates}, {outcome.false_candidates.with_commas()} false"
  if outcome.changed_pages == 0 { return counts }
  changed = outcome.changed_pages.with_noun("new or changed page", "new or changed pages")
  "{counts}; also read {changed}, so build the index again"
}
