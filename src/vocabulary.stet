// Decides how each word is stored, from how many pages it's on. Only the words that are on many
// pages are listed. The rest, which are most of a site's words, never appear in the index.
import xxh

// A signature is at most about half full, so each bit halves a word's false candidates.
pub const max_bits = 8

// Listing a word takes about five bytes, which fewer bits can't win back on fewer pages than this.
const min_pages_to_list = 8

pub type Bits = Int where 1 <= it <= max_bits

pub type Hundredths = Decimal(2)
pub type Percent = Hundredths where 0 <= it <= 100, "must be from 0 to 100"

// How to find a word in the rows.
pub type Term =
  | own_row(Size)      // one exact row, which no other word uses
  | hashed(u64, Bits)  // this many of the signature's rows, chosen by this hash

pub fn Term.bits(self) -> Bits {
  if self is :hashed(_, bits) { bits } else { 1 }
}

// What the term adds to its page's length.
pub spec fn Term.length(self) -> Int {
  if self is :hashed(_, bits) { bits } else { 0 }
}

// Whether an index with this many own rows can have the term.
pub spec fn Term.fits(self, own_rows: Int) -> Bool {
  if self is :own_row(row) { row < own_rows } else { true }
}

pub data Vocabulary {
  common: Set<Text>,          // A word's position here is its row.
  middling: Map<Text, Bits>,  // the hashed words that get fewer than max_bits
}

// `page_counts` has the number of pages that each of the site's words is on.
pub fn Vocabulary.plan(
  page_counts: Map<Text, Size>,
  site_pages: Size,
  share: Percent,
) -> Vocabulary {
  // A word gets its own row exactly when it's on more than the share of pages.
  claim every word, count in page_counts {
    (result.term(word) is :own_row(_)) == (Int(count) * 100 * 100 > share.units * site_pages)
  }

  claim every word, count in page_counts {
    if result.term(word) is :hashed(_, bits) { bits == bits_for(count, site_pages) }
  }

  claim result.common.keys().is_sorted()
  claim every word: Text {
    result.stores(word, page_counts.get(word) else 0, site_pages, share)
  }

  var common = List<Text>(), middling = Map<Text, Bits>()
  for word, count in page_counts {
    invariant every other, pages in page_counts {
      common.has(other) == (not _rest.has(other) and is_common(pages, site_pages, share))
    }

    invariant every other, pages in page_counts {
      (middling.get(other) else max_bits)
        == if _rest.has(other) or common.has(other) {
          max_bits
        } else {
          bits_for(pages, site_pages)
        }
    }

    invariant every other in common { page_counts.has(other) and not middling.has(other) }
    invariant every other, bits in middling {
      page_counts.has(other) and not _rest.has(other) and bits < max_bits
    }

    bits = bits_for(count, site_pages)
    if is_common(count, site_pages, share) {
      common.push(word)
    } else if bits < max_bits {
      middling[word] = bits
    }
  }

  // Words in order share their first letters, which makes the saved list smaller.
  Vocabulary { common: sorted_set(common), middling }
}

fn sorted_set(words: [Text]) -> Set<Text> {
  claim every word: Text { result.has(word) == words.has(word) }
  claim result.keys().is_sorted()

  in_order = words.sorted()
  var found = Set<Text>()
  for done, word in in_order {
    invariant every other: Text { found.has(other) == in_order[..done].has(other) }

    found.add(word)
  }

  found
}

pub fn Vocabulary.term(self, word: Str) -> Term {
  claim if result is :own_row(row) { row < @common.size }

  if @common.position(word) is some(row) { return :own_row(row) }
  :hashed(xxh.xxh64(word), @middling.get(word) else max_bits)
}

// Like `term`, for bytes that may not be UTF-8.
pub spec fn Vocabulary.term_of(self, word: [u8]) -> Term {
  opaque

  if word.size > 1 << 48 { return :hashed(0, max_bits) }
  if word.utf8() is some(text) { @term(text) } else { :hashed(xxh.xxh64(word), max_bits) }
}

// Whether the word is stored as one that's on `count` of the site's pages should be.
pub spec fn Vocabulary.stores(
  self,
  word: Str,
  count: Int,
  site_pages: Int,
  share: Percent,
) -> Bool {
  0 <= count <= 1 << 56
    and 0 <= site_pages <= 1 << 56
    and if count * 100 * 100 > share.units * site_pages {
      @common.has(word) and not @middling.has(word)
    } else {
      bits = bits_for(count, site_pages)
      not @common.has(word)
        and @middling.get(word) == if bits < max_bits { some(bits) } else { none }
    }
}

pub proof fn own_rows_are_not_shared(vocabulary: Vocabulary, a: Text, b: Text) {
  require vocabulary.term(a) is :own_row(_), vocabulary.term(a) == vocabulary.term(b)
  claim a == b
}

// A word on fewer pages than this gets all the bits, so `plan` needn't be told of it.
pub fn fewest_pages_listed(site_pages: Size, share: Percent) -> Size {
  claim result >= 1
  claim every count in 0..result {
    not is_common(count, site_pages, share) and bits_for(count, site_pages) == max_bits
  }

  var fewest: Size = 0
  while not is_common(fewest, site_pages, share) and bits_for(fewest, site_pages) == max_bits {
    fewest += 1
  }

  fewest
}

fn is_common(count: Size, site_pages: Size, share: Percent) -> Bool {
  i128(count) * 10_000 > i128(share.units) * site_pages
}

// Gives a word enough bits to expect no more than one false candidate for every two true ones.
fn bits_for(count: Size, site_pages: Size) -> Bits {
  if count < min_pages_to_list { return max_bits }
  for bits in 1..max_bits {
    if count << (bits - 1) >= site_pages { return bits }
  }

  max_bits
}

pub proof fn rarer_words_never_get_fewer_bits(rarer: Size, commoner: Size, site_pages: Size) {
  require rarer <= commoner
  claim bits_for(rarer, site_pages) >= bits_for(commoner, site_pages)
}
