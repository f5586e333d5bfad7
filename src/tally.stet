// Confirms a candidate against its page, a window at a time.
import ./headings { HeadingSearch }
import ./index { PageFile }
import ./query { Query }
import ./ranking { Match }
import ./sightings { Sightings, has_word, title_hits }
import ./snippet { Hit, Snippet }
import ./window { Viewer, Window }

// What's been seen of one page. It's used for page after page, to keep its scratch space.
pub type Tally {
  pub readonly words: Sightings,
  hit_counts: List<Size>,  // for each search word
  headings: HeadingSearch,
  most: Size = 0,  // how many different search words the excerpt's stretch has
  excerpt: Snippet? = none,
  line: List<u8> = [],
  counts: List<Size>,
}

// Whether it has seen nothing of a page.
pub spec fn Tally.is_fresh(self) -> Bool {
  @words.is_fresh()
    and (every count in @hit_counts { count == 0 })
    and @headings.is_fresh()
    and @most == 0
    and @excerpt is none
}

spec fn count_of(hits: [Hit], word: Int) -> Int {
  hits.map(hit => hit.word).count(found => found == word)
}

pub fn Tally.new(wanted: Query) -> Tally {
  claim result.is_fresh() and result.words.is_seen.size == wanted.words.size

  Tally {
    words: Sightings(wanted),
    hit_counts: List.filled(wanted.words.size, Size(0)),
    headings: HeadingSearch(wanted.words.size),
    counts: List.filled(wanted.words.size, Size(0)),
  }
}

pub Tally is Viewer {
  fn reset(edit self) {
    claim @is_fresh() and @words.is_for_search_of(old @words)

    @words.reset()
    @hit_counts.fill(0)
    @headings.reset()
    (@most, @excerpt) = (0, none)
  }

  fn add(edit self, part: Window) {
    claim @words.has_added(old @words, part)

    @words.add(part)
    first_new = @words.hits.partition_point(hit => hit.start < part.from)
    count_hits(edit @hit_counts, @words.hits[first_new..])
    @headings.add(part.edges, @words.hits[first_new..])

    if @better_stretch(part.text, first_new) is some((first, last)) {
      @cut_excerpt(part.text, first, last)
    } else if @excerpt is none {
      @cut_excerpt(part.text, 0, 0)
    }
  }
}

// Returns none unless the title and the windows hold every word, and resets the tally.
pub fn Tally.finish(edit self, file: PageFile, title: Str) -> Match? {
  claim (result is not none) == every word in 0..old @words.is_seen.size {
    (old @words).is_seen[word] or has_word(title_hits(@words.finder, title), word)
  }

  // A match is ranked by its own file, and by what was found in its own title and windows.
  claim if result is some(found) {
    in_title = title_hits(@words.finder, title)
    counts = range_list(0, old @hit_counts.size)
      .map(word => (old @hit_counts)[word] + count_of(in_title, word))
    found.name == file.name
      and found.file_size == file.size
      and found.title_length == found.title.char_count()
      and (found.class is :title)
        == (every word in 0..old @words.is_seen.size { has_word(in_title, word) })
      and (found.class is :title or (found.class is :heading) == old @headings.is_found)
      and counts.has(found.fewest_hits)
      and every count in counts { found.fewest_hits <= count }
  }

  // What it saw of this page can't count for the next.
  claim @is_fresh() and @words.is_for_search_of(old @words)

  padded = window.padded(title)
  @words.add(Window.whole(padded))
  count_hits(edit @hit_counts, @words.hits)
  found = if @words.is_seen.has(false) {
    none
  } else {
    window.squeeze(padded, 0, padded.size - window.padding, edit @line)
    shown_title = line_text(@line)
    Match {
      name: file.name,
      title: shown_title,
      snippet: @excerpt.take() else Snippet {},
      class: if @words.hits_have_every_word() {
        :title
      } else if @headings.is_found {
        :heading
      } else {
        :text
      },
      title_length: shown_title.char_count(),
      fewest_hits: @hit_counts.min() else panic("a search has a word"),
      file_size: file.size,
    }
  }

  @reset()
  found
}

// Returns the start and end of the first short stretch that has the most different search words,
// if that's more than the excerpt has. Hits before `first_new` have been tried as its end already.
simd fn Tally.better_stretch(edit self, text: [u8], first_new: Size) -> (Size, Size)? {
  var best: (Size, Size)? = none, oldest: Size = 0, different: Size = 0
  @counts.fill(0)
  for newest, hit in @words.hits {
    if @most == @counts.size { break }

    different += Int(@counts[hit.word] == 0)
    @counts[hit.word] += 1
    if newest < first_new { continue }

    // Measuring is the slow part, so hits that are too far back stay until they'd matter.
    while different > @most
        and oldest < newest
        and not window.is_within(text, @words.hits[oldest].start, hit.end, snippet.stretch_size) {
      dropped = @words.hits[oldest].word
      @counts[dropped] -= 1
      different -= Int(@counts[dropped] == 0)
      oldest += 1
    }

    if different > @most {
      (best, @most) = ((@words.hits[oldest].start, hit.end), different)
    }
  }

  best
}

// The text around the best stretch gives the same excerpt as the whole page would, as long as it
// reaches further than an excerpt can.
fn Tally.cut_excerpt(edit self, text: [u8], first: Size, last: Size) {
  from = window.reach_back(text, first, snippet.lead_in + 1)
  window.squeeze(text, from, window.reach_forward(text, last, snippet.target_size + 1), edit @line)
  @words.find_in_line(@line)
  @excerpt = snippet.excerpt(line_text(@line), @words.hits)
}

fn line_text(line: [u8]) -> Str {
  line[1..line.size - window.padding].utf8() else panic("a window is UTF-8")
}

fn count_hits(edit counts: [Size], hits: [Hit]) {
  claim every word in 0..counts.size { counts[word] == (old counts)[word] + count_of(hits, word) }

  for hit in hits { counts[hit.word] += 1 }
}
