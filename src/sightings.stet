// Keeps track of which of a query's words a page has, a window at a time. `Tally` has one for the
// search words, and `Sieve` has another for the unwanted ones.
import ./finder { Finder }
import ./query { Query }
import ./snippet { Hit }
import ./window { Window }

// It's used for page after page, to keep its scratch space.
pub type Sightings {
  pub readonly finder: Finder,
  pub readonly is_seen: List<Bool>,   // for each word
  pub readonly hits: List<Hit> = [],  // those in the last text that it looked at
  folded: List<u8> = [],
}

// Whether it has seen nothing of a page.
pub spec fn Sightings.is_fresh(self) -> Bool { not @is_seen.has(true) }

// Whether it looks for the same words as the earlier one.
pub spec fn Sightings.is_for_search_of(self, earlier: Sightings) -> Bool {
  identical(@finder, earlier.finder) and @is_seen.size == earlier.is_seen.size
}

// Whether it's the earlier one, but has now seen the words in this window, and no others.
pub spec fn Sightings.has_added(self, earlier: Sightings, part: Window) -> Bool {
  @is_for_search_of(earlier) and every word in 0..@is_seen.size {
    @is_seen[word] == (earlier.is_seen[word] or has_word(@finder.hits_in(part.text, part.to), word))
  }
}

pub spec fn has_word(hits: [Hit], word: Int) -> Bool {
  any hit in hits { hit.word == word }
}

// The hits in a title, which is added last, as a window of its own. It's for claims.
pub fn title_hits(finder: Finder, title: Str) -> List<Hit> {
  padded = window.padded(title)
  finder.hits_in(padded, padded.size - window.padding)
}

pub fn Sightings.new(query: Query) -> Sightings {
  claim result.is_fresh() and result.is_seen.size == query.words.size

  Sightings { finder: Finder(query), is_seen: List.filled(query.words.size, false) }
}

pub fn Sightings.reset(edit self) {
  claim @is_fresh() and @is_for_search_of(old self)

  @is_seen.fill(false)
}

pub fn Sightings.add(edit self, part: Window) {
  claim @has_added(old self, part)
  claim @hits == @finder.hits_in(part.text, part.to)

  @finder.find(part.text, part.to, edit @hits, edit @folded)
  mark_seen(edit @is_seen, @hits)
}

// Finds the hits in a line that `window.squeeze` made, without counting them as seen. Their
// positions leave out the line's first space.
pub fn Sightings.find_in_line(edit self, line: [u8]) {
  claim @is_for_search_of(old self) and @is_seen == old @is_seen
  claim @hits.map(hit => hit.word)
    == @finder.hits_in(line, line.size - window.padding).map(hit => hit.word)

  @finder.find(line, line.size - window.padding, edit @hits, edit @folded)
  for edit hit in @hits { (hit.start, hit.end) = (hit.start - 1, hit.end - 1) }
}

// Whether the last text has every word by itself.
pub fn Sightings.hits_have_every_word(self) -> Bool {
  claim result == every word in 0..@is_seen.size { has_word(@hits, word) }

  var is_hit = List.filled(@is_seen.size, false)
  mark_seen(edit is_hit, @hits)
  not is_hit.has(false)
}

fn mark_seen(edit is_seen: [Bool], hits: [Hit]) {
  claim every word in 0..is_seen.size {
    is_seen[word] == ((old is_seen)[word] or has_word(hits, word))
  }

  for hit in hits { is_seen[hit.word] = true }
}
