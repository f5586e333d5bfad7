// Builds an index from a site's words, on all cores.
part proofs/corpus

import parallel
import xxh
import ./index { Group, Index, PageFile }
import ./lexicon { Lexicon }
import ./matrix { Matrix }
import ./signatures { Signatures, Terms }
import ./vocabulary { Percent, Term, Vocabulary, max_bits }
import ./window { Viewer, Window }
import ./word_table { WordNumber }

// The words of the pages that one core has read.
pub type Corpus { known: Lexicon, pages: List<CorpusPage> }
  claim every page in @pages, number in page.words.numbers() { 1 <= number < @known.table.end() }
  // Each word's count is the number of pages that have it.
  claim every number in 1..@known.table.end() {
    @known.count(number) == @pages.count(page => page.words.has(number))
  }

// `number` is the page's position in the site.
data CorpusPage { number: Size, words: WordList }

// These lists are the largest thing in a build. A common word is met early and gets a low number,
// so most numbers take two bytes.
data WordList { low: List<u16>, high: List<WordNumber> }

// A page, with the position of the `Terms` that its words' numbers are for.
data Member { number: Size, words: WordList, terms: Size, signature_size: Size }

spec fn Corpus.has_word(self, page: CorpusPage, word: [u8]) -> Bool {
  any number in page.words.numbers() { @known.table.word(number) == word }
}

spec fn Corpus.pages_with(self, word: [u8]) -> Int { @pages.count(page => @has_word(page, word)) }

spec fn total_pages_with(parts: [Corpus], word: [u8]) -> Int {
  parts.sum(part => part.pages_with(word))
}

pub fn Corpus.new() -> Corpus { Corpus { known: Lexicon(), pages: [] } }

pub Corpus is Viewer {
  fn add(edit self, part: Window) { @known.add(part) }
  fn reset(edit self) { @known.reset() }
}

// Makes a page of the words that have been added since the last one.
pub fn Corpus.finish_page(edit self, number: Size) {
  @pages.push(CorpusPage { number, words: WordList.of(@known.finish_page()) })
}

// Each of the files is a page in one of the parts.
pub fn build(files: [PageFile], take parts: List<Corpus>, share: Percent) -> Index {
  counts = frequent_words(parts, vocabulary.fewest_pages_listed(files.size, share))
  planned = Vocabulary.plan(counts, files.size, share)
  listed = counts.map((word, _) => (word[..], planned.term(word)))
  terms = parallel.map(parts, part => terms_of(part.known, listed))

  var members = List<Member>()
  for position, part in take parts {
    for page in take part.pages {
      members.push(Member {
        number: page.number,
        words: take page.words,
        terms: position,
        signature_size: 0,
      })
    }
  }

  members.parallel_each((_, edit member) => {
    member.signature_size = signatures.size_for(terms[member.terms].length(member.words.all()))
  })

  members.sort_by_int(member => member.number)
  members.sort_by_int(member => member.signature_size)

  groups = parallel.map(members.chunks_by(member => member.signature_size), group => {
    Group {
      files: group.map(member => copy files[member.number]),
      signatures: sign(group, terms, planned.common.size),
    }
  })

  Index { share, vocabulary: planned, groups }
}

spec fn WordList.numbers(self) -> [WordNumber] { @low.map(number => WordNumber(number)) + @high }

spec fn WordList.has(self, number: Int) -> Bool {
  any found in @numbers() { found == number }
}

fn WordList.of(take numbers: List<WordNumber>) -> WordList {
  claim is_permutation(result.numbers(), old numbers)

  var low = List.filled(numbers.size, u16(0)), low_count: Size = 0, high_count: Size = 0
  for at in 0..numbers.size {
    invariant low_count + high_count == at and numbers[at..] == (old numbers)[at..]
    invariant low[..low_count].map(number => WordNumber(number))
      == (old numbers)[..at].filter(number => number <= 0xffff)
    invariant numbers[..high_count] == (old numbers)[..at].filter(number => number > 0xffff)

    number = numbers[at]
    (low[low_count], numbers[high_count]) = (u16.wrap(number), number)
    low_count += Int(number <= 0xffff)
    high_count += Int(number > 0xffff)
  }

  WordList { low: copy low[..low_count], high: copy numbers[..high_count] }
}

fn WordList.all(self) -> List<WordNumber> {
  claim result == @numbers()

  var numbers = List<WordNumber>()
  numbers.reserve(@low.size + @high.size)
  for number in @low { numbers.push(number) }
  numbers.extend(@high)
  numbers
}

// Returns how many pages each word is on, for those on at least `fewest`. Such a word has at least
// an even share of that many in some part, and the first such part adds it up.
fn frequent_words(parts: [Corpus], fewest: Size) -> Map<Text, Size> {
  proved require fewest >= 1
  claim every word, total in result { total == total_pages_with(parts, word) }
  claim every word: Text {
    result.has(word) == (total_pages_with(parts, word) >= fewest)
  }

  found = parallel.filled_by(parts.size, position => totals_from(parts, position, fewest))
  prove every word: Text {
    if total_pages_with(parts, word) >= fewest {
      any totals in found {
        any entry in totals { entry.0 == word }
      }
    }
  } by {
    some_part_adds_up(parts, word, fewest)
    prove every position in 0..parts.size {
      if adds_up(parts, position, word, fewest) {
        any entry in found[position] { entry.0 == word }
      }
    }
  }

  var counts = Map<Text, Size>()
  for done, totals in found {
    invariant every word, total in counts {
      total == total_pages_with(parts, word) and total >= fewest
    }

    invariant every at in 0..done, entry in found[at] { counts.has(entry.0) }

    for seen, (word, total) in totals {
      invariant every other, count in counts {
        count == total_pages_with(parts, other) and count >= fewest
      }

      invariant every at in 0..done, entry in found[at] { counts.has(entry.0) }
      invariant every at in 0..seen { counts.has(totals[at].0) }

      counts.put(word, total)
    }
  }

  counts
}

// Returns the frequent words that are this part's to add up.
fn totals_from(parts: [Corpus], position: Size, fewest: Size) -> List<(Text, Size)> {
  require position < parts.size
  claim every entry in result {
    entry.1 == total_pages_with(parts, entry.0) and entry.1 >= fewest
  }

  claim every word: Text {
    if fewest >= 1 and adds_up(parts, position, word, fewest) {
      any entry in result { entry.0 == word }
    }
  }

  known = parts[position].known
  var totals = List<(Text, Size)>()
  for number in 1..known.table.end() {
    invariant every entry in totals {
      entry.1 == total_pages_with(parts, entry.0) and entry.1 >= fewest
    }

    invariant every done in 1..number {
      if adds_up(parts, position, known.table.word(done), fewest) {
        any entry in totals { entry.0.bytes == known.table.word(done) }
      }
    }

    proof parts[position].count_is_exact(number)
    if known.page_count(number) * parts.size < fewest { continue }
    known.table.with_word(number, word => {
      if total_at(parts, position, word, fewest) is some(total) {
        totals.push((word.utf8() else panic("a word is UTF-8"), total))
      }
    })
  }

  totals
}

// Returns none if the word isn't frequent, or an earlier part adds it up.
inline fn total_at(parts: [Corpus], position: Size, word: [u8], fewest: Size) -> Size? {
  claim if result is some(total) { total == total_pages_with(parts, word) and total >= fewest }
  claim if adds_up(parts, position, word, fewest) { result is not none }

  var total: Size = 0
  for other, part in parts {
    invariant total == total_pages_with(parts[..other], word)

    count = part.count_of(word)
    if other < position and count * parts.size >= fewest { return none }
    total += count
  }

  if total >= fewest { total } else { none }
}

fn Corpus.count_of(self, word: [u8]) -> Size {
  claim result == @pages_with(word)

  number = @known.table.number_of(word) else return 0
  proof @count_is_exact(number)
  @known.page_count(number)
}

// A word that isn't in `listed` gets all the bits.
fn terms_of(known: Lexicon, listed: [(Str, Term)]) -> Terms {
  var terms = Terms(known.table.end())
  for number in 1..known.table.end() {
    terms.put(number, :hashed(known.table.with_word(number, word => xxh.xxh64(word)), max_bits))
  }

  for (word, term) in listed {
    if known.table.number_of(word) is some(number) { terms.put(number, term) }
  }

  terms
}

fn sign(group: [Member], terms: [Terms], own_rows: Size) -> Signatures {
  var built = Signatures(own_rows, Matrix(own_rows + group[0].signature_size, group.size))
  for column, member in group {
    built.add_words(column, member.words.all(), terms[member.terms])
  }

  built
}
