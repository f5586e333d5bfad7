// Says whether one single heading of a page holds all the search words.
import ./snippet { Hit }
import ./window { HeadingEdge }

// A heading may go on from one window to the next, so this is kept for the whole page.
pub type HeadingSearch {
  pub readonly is_found: Bool = false,
  is_in_heading: Bool = false,
  words: Set<Size> = Set(),  // the search words that this heading has had so far
  word_count: Size,
}

pub fn HeadingSearch.new(word_count: Size) -> HeadingSearch { HeadingSearch { word_count } }

// Whether it has seen nothing of a page.
pub spec fn HeadingSearch.is_fresh(self) -> Bool {
  not @is_found and not @is_in_heading and @words.is_empty()
}

pub fn HeadingSearch.reset(edit self) {
  (@is_found, @is_in_heading) = (false, false)
  @words.clear()
}

// Takes the edges and the hits of the page's next window.
pub fn HeadingSearch.add(edit self, edges: [HeadingEdge], hits: [Hit]) {
  var rest = hits
  for edge in edges {
    if @is_found { return }

    passed = rest.find_where(hit => hit.start > edge.at) else rest.size
    @add_hits(rest[..passed])
    rest = rest[passed..]
    @is_in_heading = edge.is_start
    @words.clear()
  }

  @add_hits(rest)
}

fn HeadingSearch.add_hits(edit self, hits: [Hit]) {
  if not @is_in_heading { return }
  for hit in hits {
    @words.add(hit.word)
    if @words.size == @word_count {
      @is_found = true
      return
    }
  }
}
