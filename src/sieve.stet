// Says whether a page has all the words of some `--without`, a window at a time.
import ./finder { Finder }
import ./query { Unwanted }
import ./snippet { Hit }
import ./tally { has_word, mark_seen }
import ./window { Viewer, Window }

// What's been seen of one page. It's used for page after page, to keep its scratch space.
pub type Sieve {
  pub readonly unwanted: Unwanted,
  pub readonly finder: Finder,
  pub readonly is_seen: List<Bool>,  // for each unwanted word
  hits: List<Hit> = [],
  folded: List<u8> = [],
}
  claim every value in @unwanted.values, word in value { word < @is_seen.size }

// Whether it has seen nothing of a page.
pub spec fn Sieve.is_fresh(self) -> Bool { not @is_seen.has(true) }

// Whether it looks for the same words as the earlier one.
pub spec fn Sieve.is_for_search_of(self, earlier: Sieve) -> Bool {
  identical(@unwanted, earlier.unwanted)
    and identical(@finder, earlier.finder)
    and @is_seen.size == earlier.is_seen.size
}

pub fn Sieve.new(unwanted: Unwanted) -> Sieve {
  claim result.is_fresh() and identical(result.unwanted, unwanted)

  Sieve {
    unwanted,
    finder: Finder(unwanted.all),
    is_seen: List.filled(unwanted.all.words.size, false),
  }
}

pub Sieve is Viewer {
  fn reset(edit self) {
    claim @is_fresh() and @is_for_search_of(old self)

    @is_seen.fill(false)
  }

  fn add(edit self, part: Window) {
    claim @is_for_search_of(old self)

    // The words that are found in this window are now seen, and no others are added.
    claim every word in 0..@is_seen.size {
      @is_seen[word]
        == ((old @is_seen)[word] or has_word(@finder.hits_in(part.text, part.to), word))
    }

    if @is_seen.is_empty() { return }  // Most searches have no `--without`.

    @finder.find(part.text, part.to, edit @hits, edit @folded)
    mark_seen(edit @is_seen, @hits)
  }
}

// Returns whether the page is left out, and resets the sieve.
pub fn Sieve.finish(edit self, title: Str) -> Bool {
  // It's left out just if every word of some value was found, in its windows or in its title.
  claim result == any value in @unwanted.values {
    every word in value {
      (old @is_seen)[word] or has_word(title_hits(@finder, title), word)
    }
  }

  // What it saw of this page can't count for the next.
  claim @is_fresh() and @is_for_search_of(old self)

  @add(Window.whole(window.padded(title)))
  is_left_out = @unwanted.values.any(value => value.all(word => @is_seen[word]))
  @reset()
  is_left_out
}

// The unwanted words in a title. It's for claims.
fn title_hits(finder: Finder, title: Str) -> List<Hit> {
  padded = window.padded(title)
  finder.hits_in(padded, padded.size - window.padding)
}
