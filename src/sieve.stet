// Says whether a page has all the words of some `--without`, a window at a time.
import ./query { Unwanted }
import ./sightings { Sightings, has_word, title_hits }
import ./window { Viewer, Window }

// What's been seen of one page. It's used for page after page.
pub type Sieve { pub readonly unwanted: Unwanted, pub readonly words: Sightings }
  claim every value in @unwanted.values, word in value { word < @words.is_seen.size }

// Whether it has seen nothing of a page.
pub spec fn Sieve.is_fresh(self) -> Bool { @words.is_fresh() }

pub fn Sieve.new(unwanted: Unwanted) -> Sieve {
  claim result.is_fresh() and identical(result.unwanted, unwanted)

  Sieve { unwanted, words: Sightings(unwanted.all) }
}

pub Sieve is Viewer {
  fn reset(edit self) {
    claim @is_fresh() and @words.is_for_search_of(old @words)
    claim identical(@unwanted, old @unwanted)

    @words.reset()
  }

  fn add(edit self, part: Window) {
    claim @words.has_added(old @words, part)
    claim identical(@unwanted, old @unwanted)

    if @words.is_seen.is_empty() { return }  // Most searches have no `--without`.

    @words.add(part)
  }
}

// Returns whether the page is left out, and resets the sieve.
pub fn Sieve.finish(edit self, title: Str) -> Bool {
  // It's left out just if every word of some value was found, in its windows or in its title.
  claim result == any value in @unwanted.values {
    every word in value {
      (old @words).is_seen[word] or has_word(title_hits(@words.finder, title), word)
    }
  }

  // What it saw of this page can't count for the next.
  claim @is_fresh() and @words.is_for_search_of(old @words)
  claim identical(@unwanted, old @unwanted)

  @add(Window.whole(window.padded(title)))
  is_left_out = @unwanted.values.any(value => value.all(word => @words.is_seen[word]))
  @reset()
  is_left_out
}
