// Puts matches in order, best first.
import ./snippet { Snippet }

// What holds all the search words, best first.
pub type Class = title | heading | text

// A page that holds all the search words. The title and the snippet have single spaces.
// `title_length` is in characters, and `fewest_hits` counts the search word that the page has least
// often.
pub data Match {
  name: Text,
  title: Text,
  snippet: Snippet,
  class: Class,
  title_length: Size,
  fewest_hits: Size,
  file_size: Size,
}

// A score counts a file as this many bytes longer, so that a tiny page can't win on size alone.
const added_size = 5000

// Whether `a` has to come before `b`, in the words of NOTES.md.
spec fn is_better(a: Match, b: Match) -> Bool {
  is_level = a.class == b.class and (a.class is not :title or a.title_length == b.title_length)
  (a.class is :title and b.class is not :title)
    or (a.class is :heading and b.class is :text)
    or (a.class is :title and b.class is :title and a.title_length < b.title_length)
    or (is_level and scores_higher(a, b))
    or (is_level and not scores_higher(b, a) and a.name < b.name)
}

spec fn scores_higher(a: Match, b: Match) -> Bool {
  a.fewest_hits * (b.file_size + 5000) > b.fewest_hits * (a.file_size + 5000)
}

pub spec fn is_best_first(matches: [Match]) -> Bool { matches.sorted((a, b) => is_better(a, b)) }

pub fn sort(edit matches: [Match]) {
  claim is_permutation(matches, old matches) and is_best_first(matches)

  // The sort needs an order with no cycles, which comparing scores two at a time gives.
  prove every a in matches, b in matches, c in matches {
    if is_better(a, c) { is_better(a, b) or is_better(b, c) }
  }

  matches.sort_with((a, b) => comes_before(a, b))
}

fn comes_before(a: Match, b: Match) -> Bool {
  claim result == is_better(a, b)

  if a.class != b.class { return Int(a.class) < Int(b.class) }
  if a.class is :title and a.title_length != b.title_length {
    return a.title_length < b.title_length
  }

  // Each score is multiplied by both divisors, so nothing is rounded.
  a_score = i128(a.fewest_hits) * (b.file_size + added_size)
  b_score = i128(b.fewest_hits) * (a.file_size + added_size)
  if a_score != b_score { a_score > b_score } else { a.name < b.name }
}

// Leaving pages out can't reorder the rest: sorting what remains gives the whole list, less those.
pub proof fn leaving_out_keeps_the_order(whole: [Match], rest: [Match], left_out: Set<Text>) {
  require is_best_first(whole), is_best_first(rest)
  require is_permutation(whole.filter(found => not left_out.has(found.name)), rest)
  require every at in 1..rest.size { rest[at - 1].name != rest[at].name }
  claim whole.filter(found => not left_out.has(found.name)) == rest

  order_is_unique(whole.filter(found => not left_out.has(found.name)), rest)
}

// The same matches have only one order, so the order that they were found in can't show.
pub proof fn order_is_unique(one: [Match], other: [Match]) {
  require is_permutation(one, other), is_best_first(one), is_best_first(other)
  require every at in 1..other.size { other[at - 1].name != other[at].name }
  claim one == other
}
