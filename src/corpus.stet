// Builds an index from a site's words, on all cores.
import parallel
import xxh
import ./index { Group, Index, PageFile }
import ./lexicon { Lexicon }
import ./matrix { Matrix }
import ./signatures { Signatures, Terms }
import ./vocabulary { Percent, Term, Vocabulary, max_bits }
import ./window { Viewer, Window }
import ./word_table { WordNumber }

// The words of the pages that one core has read.
pub type Corpus { known: Lexicon, pages: List<CorpusPage> }
  claim every page in @pages, number in page.words.numbers() { 1 <= number < @known.table.end() }
  // Each word's count is the number of pages that have it.
  claim every number in 1..@known.table.end() {
    @known.count(number) == @pages.count(page => page.words.has(number))
  }

// `number` is the page's position in the site.
data CorpusPage { number: Size, words: WordList }

// These lists are the largest thing in a build. A common word is met early and gets a low number,
// so most numbers take two bytes.
data WordList { low: List<u16>, high: List<WordNumber> }

// A page, with the position of the `Terms` that its words' numbers are for.
data Member { number: Size, words: WordList, terms: Size, signature_size: Size }

pub fn Corpus.new() -> Corpus { Corpus { known: Lexicon(), pages: [] } }

pub Corpus is Viewer {
  fn add(edit self, part: Window) { @known.add(part) }
  fn reset(edit self) { @known.reset() }
}

// Makes a page of the words that have been added since the last one.
pub fn Corpus.finish_page(edit self, number: Size) {
  @pages.push(CorpusPage { number, words: WordList.of(@known.finish_page()) })
}

// Each of the files is a page in one of the parts.
pub fn build(files: [PageFile], take parts: List<Corpus>, share: Percent) -> Index {
  counts = frequent_words(parts, vocabulary.fewest_pages_listed(files.size, share))
  planned = Vocabulary.plan(counts, files.size, share)
  listed = counts.map((word, _) => (word[..], planned.term(word)))
  terms = parallel.map(parts, part => terms_of(part.known, listed))

  var members = List<Member>()
  for position, part in take parts {
    for page in take part.pages {
      members.push(Member {
        number: page.number,
        words: take page.words,
        terms: position,
        signature_size: 0,
      })
    }
  }

  members.parallel_each((_, edit member) => {
    member.signature_size = signatures.size_for(terms[member.terms].length(member.words.all()))
  })

  members.sort_by_int(member => member.number)
  members.sort_by_int(member => member.signature_size)

  groups = parallel.map(members.chunks_by(member => member.signature_size), group => {
    Group {
      files: group.map(member => copy files[member.number]),
      signatures: sign(group, terms, planned.common.size),
    }
  })

  Index { share, vocabulary: planned, groups }
}

spec fn WordList.numbers(self) -> [WordNumber] { @low.map(number => WordNumber(number)) + @high }

spec fn WordList.has(self, number: Int) -> Bool {
  any found in @numbers() { found == number }
}

fn WordList.of(take numbers: List<WordNumber>) -> WordList {
  claim is_permutation(result.numbers(), old numbers)

  var low = List.filled(numbers.size, u16(0)), low_count: Size = 0, high_count: Size = 0
  for at in 0..numbers.size {
    invariant low_count + high_count == at and numbers[at..] == (old numbers)[at..]
    invariant low[..low_count].map(number => WordNumber(number))
      == (old numbers)[..at].filter(number => number <= 0xffff)
    invariant numbers[..high_count] == (old numbers)[..at].filter(number => number > 0xffff)

    number = numbers[at]
    (low[low_count], numbers[high_count]) = (u16.wrap(number), number)
    low_count += Int(number <= 0xffff)
    high_count += Int(number > 0xffff)
  }

  WordList { low: copy low[..low_count], high: copy numbers[..high_count] }
}

fn WordList.all(self) -> List<WordNumber> {
  claim result == @numbers()

  var numbers = List<WordNumber>()
  numbers.reserve(@low.size + @high.size)
  for number in @low { numbers.push(number) }
  numbers.extend(@high)
  numbers
}

// Returns how many pages each word is on, for those on at least `fewest`. Such a word has at least
// an even share of that many in some part, and the first such part adds it up.
fn frequent_words(parts: [Corpus], fewest: Size) -> Map<Text, Size> {
  found = parallel.filled_by(parts.size, position => {
    known = parts[position].known
    var totals = List<(Text, Size)>()
    for number in 1..known.table.end() {
      if known.page_count(number) * parts.size < fewest { continue }
      known.table.with_word(number, word => {
        var total: Size = 0
        for other, part in parts {
          count =
            part.known.table.number_of(word).map(theirs => part.known.page_count(theirs)) else 0
          if other < position and count * parts.size >= fewest { return }
          total += count
        }

        if total >= fewest { totals.push((word.utf8_lossy(), total)) }
      })
    }

    totals
  })

  var counts = Map<Text, Size>()
  for totals in take found {
    for (word, total) in take totals { counts.put(word, total) }
  }

  counts
}

// A word that isn't in `listed` gets all the bits.
fn terms_of(known: Lexicon, listed: [(Str, Term)]) -> Terms {
  var terms = Terms(known.table.end())
  for number in 1..known.table.end() {
    terms.put(number, :hashed(known.table.with_word(number, word => xxh.xxh64(word)), max_bits))
  }

  for (word, term) in listed {
    if known.table.number_of(word) is some(number) { terms.put(number, term) }
  }

  terms
}

fn sign(group: [Member], terms: [Terms], own_rows: Size) -> Signatures {
  var built = Signatures(own_rows, Matrix(own_rows + group[0].signature_size, group.size))
  for column, member in group {
    built.add_words(column, member.words.all(), terms[member.terms])
  }

  built
}
