// Picks the screenful of matches that a search prints.
import ./ranking { Match }

// A whole number of matches, as it's typed. No list is longer than the largest Size, so a larger
// number means the same as that one.
pub data Count { value: Size }

pub Count is Shown {
  fn text(self) -> Text { "{@value}" }
}

pub Count is FromText {
  misfit = "must be a whole number"

  fn read(text: Str) -> Count? { Count { value: try text.parse_size_clamped() } }
}

// With no limit, it's all of the matches after the skipped ones.
pub fn screenful(matches: [Match], skip: Size, limit: Size?) -> [Match] {
  rest = matches[min(skip, matches.size)..]
  rest.first_items(limit else rest.size)
}
