// Cuts a short excerpt out of a page, with the search words set apart.

// `spans` are where the hits start and end in the text. They're in order, and don't overlap.
pub data Snippet { text: Text = "", spans: List<(Size, Size)> = [] }

// One place where a search word appears. `word` is its position in the query.
pub data Hit { word: Size, start: Size, end: Size }

// These are in bytes.
pub const lead_in = 40
pub const target_size = 140
pub const stretch_size = target_size - lead_in

// `text` has single spaces between its words, and `hits` are in order. With no hits, the excerpt
// is the start of the text.
pub fn excerpt(text: Str, hits: [Hit]) -> Snippet {
  require hits.all(hit => text.slice(hit.start, hit.end) is not none)

  (first, last) = best_stretch(hits)
  from = start_before(text, first)
  to = end_after(text, last, from + target_size)

  (before, after) = (if from > 0 { "…" } else { "" }, if to < text.size { "…" } else { "" })
  var spans = merged(hits.filter(hit => from <= hit.start and hit.end <= to))
  for edit span in spans {
    span = (span.0 - from + before.size, span.1 - from + before.size)
  }

  Snippet { text: "{before}{text[from..to]}{after}", spans }
}

// Calls `visit` with plain text and hits in turn, and with their numbers. The first and the last
// are plain text, which may be empty.
pub fn Snippet.each_part(self, visit: fn(Size, Str)) {
  var at: Size = 0
  for number, (start, end) in @spans {
    visit(2 * number, @text[at..start])
    visit(2 * number + 1, @text[start..end])
    at = end
  }

  visit(2 * @spans.size, @text[at..])
}

// Returns the start and end of the first short stretch that has the most different search words.
fn best_stretch(hits: [Hit]) -> (Size, Size) {
  var best = (Size(0), Size(0)), most = 0, oldest = 0
  var counts = Map<Size, Int>()
  for newest, hit in hits {
    counts.increment(hit.word)
    while oldest < newest and hit.end - hits[oldest].start > stretch_size {
      dropped = hits[oldest].word
      counts[dropped] -= 1
      if counts[dropped] == 0 { counts.swap_remove(dropped) }
      oldest += 1
    }

    if counts.size > most { (best, most) = ((hits[oldest].start, hit.end), counts.size) }
  }

  best
}

// Goes back a little from `first`, to the start of a word if there's one in reach.
fn start_before(text: Str, first: Size) -> Size {
  if first <= lead_in { return 0 }
  context = text[..first].last_bytes(lead_in)
  (_, whole_words) = context.cut(' ')
  first - (whole_words else context).size
}

// Goes on from `last` up to `limit`, to the end of a word if there's one in reach.
fn end_after(text: Str, last: Size, limit: Size) -> Size {
  if text.size <= limit { return text.size }
  context = text[last..].first_bytes(max(limit - last, 0))
  last + (context.find_last(' ') else context.size)
}

// Joins the hits that overlap, as those in a script without spaces do.
fn merged(hits: [Hit]) -> List<(Size, Size)> {
  var spans = List<(Size, Size)>()
  for hit in hits {
    if edit spans.last() is some(span) and hit.start < span.1 {
      span.1 = hit.end
    } else {
      spans.push((hit.start, hit.end))
    }
  }

  spans
}
