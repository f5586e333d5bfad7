// Picks the screenful of matches that a search prints.
import ./ranking { Match }

// A whole number of matches, as it's typed. No list is longer than the largest Size, so a larger
// number means the same as that one.
pub data Count { value: Size }

pub Count is Shown {
  fn text(self) -> Text { "{@value}" }
}

pub Count is FromText {
  misfit = "must be a whole number"

  fn read(text: Str) -> Count? { Count { value: try text.parse_size_clamped() } }
}

// With no limit, it's all of the matches after the skipped ones.
pub fn screenful(matches: [Match], skip: Size, limit: Size?) -> [Match] {
  claim result.size == min(max(matches.size - skip, 0), limit else matches.size)
  claim every at, shown in result { shown == matches[skip + at] }

  rest = matches[min(skip, matches.size)..]
  rest.first_items(limit else rest.size)
}

// Each screenful is just what the next one skips, so none loses or repeats a match.
pub proof fn screenfuls_join_up(matches: [Match], skip: Size, limit: Size, next_skip: Size) {
  require next_skip == skip + limit
  claim screenful(matches, 0, none) == matches
  claim screenful(matches, skip, limit) + screenful(matches, next_skip, none)
    == screenful(matches, skip, none)
}
