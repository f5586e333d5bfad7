// Puts matches in order, best first.
import ./snippet { Snippet }

// What holds all the search words, best first.
pub type Class = title | heading | text

// A page that holds all the search words. The title and the snippet have single spaces.
// `title_length` is in characters, and `fewest_hits` counts the search word that the page has least
// often.
pub data Match {
  name: Text,
  title: Text,
  snippet: Snippet,
  class: Class,
  title_length: Size,
  fewest_hits: Size,
  file_size: Size,
}

// A score counts a file as this many bytes longer, so that a tiny page can't win on size alone.
const added_size = 5000

pub fn sort(edit matches: [Match]) { matches.sort_with((a, b) => comes_before(a, b)) }

fn comes_before(a: Match, b: Match) -> Bool {
  if a.class != b.class { return Int(a.class) < Int(b.class) }
  if a.class is :title and a.title_length != b.title_length {
    return a.title_length < b.title_length
  }

  // Each score is multiplied by both divisors, so nothing is rounded.
  a_score = i128(a.fewest_hits) * (b.file_size + added_size)
  b_score = i128(b.fewest_hits) * (a.file_size + added_size)
  if a_score != b_score { a_score > b_score } else { a.name < b.name }
}
