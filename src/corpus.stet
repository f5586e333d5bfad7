// Builds an index from a site's words, on all cores.
part proofs/corpus

import parallel
import xxh
import ./index { Group, Index, PageFile }
import ./lexicon { Lexicon }
import ./matrix { Matrix }
import ./model { PageWords }
import ./signatures { Signatures, Terms }
import ./vocabulary { Percent, Term, Vocabulary, max_bits }
import ./window { Viewer, Window }
import ./word_table { WordNumber, WordTable }

// The words of the pages that one core has read.
pub type Corpus { known: Lexicon, pages: List<CorpusPage> }
  claim every page in @pages, number in page.words.numbers() { 1 <= number < @known.table.end() }
  // Each word's count is the number of pages that have it.
  claim every number in 1..@known.table.end() {
    @known.count(number) == @pages.count(page => page.words.has(number))
  }

// `number` is the page's position in the site.
data CorpusPage { number: Size, words: WordList }

// These lists are the largest thing in a build. A common word is met early and gets a low number,
// so most numbers take two bytes.
data WordList { low: List<u16>, high: List<WordNumber> }

// A page, with the position of the part that its words' numbers are from.
data Member { page: CorpusPage, part: Size }

spec fn Corpus.has_word(self, page: CorpusPage, word: [u8]) -> Bool {
  any number in page.words.numbers() { @known.table.word(number) == word }
}

spec fn Corpus.pages_with(self, word: [u8]) -> Int { @pages.count(page => @has_word(page, word)) }

spec fn total_pages_with(parts: [Corpus], word: [u8]) -> Int {
  parts.sum(part => part.pages_with(word))
}

// The words of each of the site's pages, whichever part has it.
pub spec fn site_of(parts: [Corpus], page_count: Int) -> [PageWords] {
  members = members_of(parts)
  range_list(0, page_count).map(number => {
    if members.first_where(member => member.page.number == number) is some(member) {
      words_of(parts, member)
    } else {
      []
    }
  })
}

spec fn members_of(parts: [Corpus]) -> [Member] {
  last = parts.last() else return []
  members_of(parts[..parts.size - 1])
    + last.pages.map(page => Member { page, part: min(parts.size - 1, 1 << 56) })
}

spec fn words_of(parts: [Corpus], member: Member) -> PageWords {
  part = parts.get(member.part) else return []
  member.page.words.numbers().map(number => part.known.table.word(number))
}

pub fn Corpus.new() -> Corpus { Corpus { known: Lexicon(), pages: [] } }

pub Corpus is Viewer {
  fn add(edit self, part: Window) { @known.add(part) }
  fn reset(edit self) { @known.reset() }
}

// Makes a page of the words that have been added since the last one.
pub fn Corpus.finish_page(edit self, number: Size) {
  @pages.push(CorpusPage { number, words: WordList.of(@known.finish_page()) })
}

// Each of the files has to be a page in just one of the parts.
pub fn build(files: [PageFile], take parts: List<Corpus>, share: Percent) -> Index {
  claim model.is_index_of(result, files, site_of(old parts, files.size), share)

  spec dealt = parts
  spec site = site_of(parts, files.size)
  (planned, terms) = plan(parts, files.size, share)
  members = in_order(take parts, files.size)
  proof members_are_the_site(dealt, members)
  prove model.is_vocabulary_of(planned, site, share)
  prove are_pages_of(members, terms, site, planned)
  sizes = parallel.map(members, member => member.signature_size(terms))
  group_sizes = distinct(sizes)
  groups = parallel.map(
    group_sizes,
    size => group_of(size, sizes, files, members, terms, planned.common.size),
  )
  proof sizes_are_the_models(sizes, members, terms, site, planned)
  prove every at, group in groups { group.signatures.size() == group_sizes[at] }
  prove every group in groups { model.is_group_of(group, files, site, planned) } by {
    group_is_the_models(group, sizes, files, members, terms, site, planned)
  }

  prove every number in 0..site.size {
    any group in groups { group.signatures.size() == sizes[number] }
  } by {
    prove group_sizes.has(sizes[number])
    if group_sizes.find(sizes[number]) is some(at) {
      prove groups[at].signatures.size() == sizes[number]
    }
  }

  Index { share, vocabulary: planned, groups }
}

// Decides how each word is stored, and returns that for each part's numbers too.
fn plan(parts: [Corpus], page_count: Size, share: Percent) -> (Vocabulary, List<Terms>) {
  claim result.0.common.keys().is_sorted()
  claim every word: Text {
    result.0.stores(word, total_pages_with(parts, word), page_count, share)
  }

  claim result.1.size == parts.size
  claim every at, part in parts, number in 1..part.known.table.end() {
    result.1[at].term(number) == result.0.term_of(part.known.table.word(number))
  }

  counts = frequent_words(parts, vocabulary.fewest_pages_listed(page_count, share))
  planned = Vocabulary.plan(counts, page_count, share)
  terms = parallel.map(parts, part => terms_of(part.known.table, planned))
  (planned, terms)
}

// Returns the parts' pages in the site's order.
fn in_order(take parts: List<Corpus>, page_count: Size) -> List<Member> {
  claim is_permutation(result, members_of(old parts)) and result.size == page_count
  claim every number, member in result { member.page.number == number }

  var members = List<Member>()
  for position, part in take parts {
    invariant members == members_of((old parts)[..position])

    spec earlier = members
    for done, page in take part.pages {
      invariant members
        == earlier
          + (old parts)[position].pages[..done].map(other => Member { page: other, part: position })

      members.push(Member { page, part: position })
    }
  }

  members.sort_by_int(member => member.page.number)
  if members.map(member => member.page.number)
      != List.filled_by(page_count, number => Size(number)) {
    panic("each page was read by one core")
  }

  members
}

fn Member.signature_size(self, terms: [Terms]) -> Size {
  claim @part < terms.size and result == size_by_terms(@page.words.numbers(), terms[@part])

  signatures.size_for(terms[@part].length(@page.words.all()))
}

// Returns each size once, smallest first.
fn distinct(sizes: [Size]) -> List<Size> {
  claim every size: Size { result.has(size) == sizes.has(size) }
  claim every b in 0..result.size, a in 0..b { result[a] < result[b] }

  Set.of(sizes).keys().sorted()
}

// Makes the group of the members whose signatures have this size.
fn group_of(
  size: Size,
  sizes: [Size],
  files: [PageFile],
  members: [Member],
  terms: [Terms],
  own_rows: Size,
) -> Group {
  claim result.signatures.own_rows == own_rows and result.signatures.size() == size
  claim has_members(result, positions_of(sizes, size), files, members, terms)

  var numbers = List<Int>()
  for number, other in sizes {
    invariant numbers == range_list(0, number).filter(at => sizes.get(at) == size)

    if other == size { numbers.push(number) }
  }

  Group {
    files: numbers.map(number => copy files[number]),
    signatures: sign(numbers, members, terms, own_rows, size),
  }
}

spec fn WordList.numbers(self) -> [WordNumber] { @low.map(number => WordNumber(number)) + @high }

spec fn WordList.has(self, number: Int) -> Bool {
  any found in @numbers() { found == number }
}

fn WordList.of(take numbers: List<WordNumber>) -> WordList {
  claim is_permutation(result.numbers(), old numbers)

  var low = List.filled(numbers.size, u16(0)), low_count: Size = 0, high_count: Size = 0
  for at in 0..numbers.size {
    invariant low_count + high_count == at and numbers[at..] == (old numbers)[at..]
    invariant low[..low_count].map(number => WordNumber(number))
      == (old numbers)[..at].filter(number => number <= 0xffff)
    invariant numbers[..high_count] == (old numbers)[..at].filter(number => number > 0xffff)

    number = numbers[at]
    (low[low_count], numbers[high_count]) = (u16.wrap(number), number)
    low_count += Int(number <= 0xffff)
    high_count += Int(number > 0xffff)
  }

  WordList { low: copy low[..low_count], high: copy numbers[..high_count] }
}

fn WordList.all(self) -> List<WordNumber> {
  claim result == @numbers()

  var numbers = List<WordNumber>()
  numbers.reserve(@low.size + @high.size)
  for number in @low { numbers.push(number) }
  numbers.extend(@high)
  numbers
}

// Returns how many pages each word is on, for those on at least `fewest`. Such a word has at least
// an even share of that many in some part, and the first such part adds it up.
fn frequent_words(parts: [Corpus], fewest: Size) -> Map<Text, Size> {
  proved require fewest >= 1
  claim every word, total in result { total == total_pages_with(parts, word) }
  claim every word: Text {
    result.has(word) == (total_pages_with(parts, word) >= fewest)
  }

  found = parallel.filled_by(parts.size, position => totals_from(parts, position, fewest))
  prove every word: Text {
    if total_pages_with(parts, word) >= fewest {
      any totals in found {
        any entry in totals { entry.0 == word }
      }
    }
  } by {
    some_part_adds_up(parts, word, fewest)
  }

  var counts = Map<Text, Size>()
  for done, totals in found {
    for seen, (word, total) in totals {
      invariant every other, count in counts {
        count == total_pages_with(parts, other) and count >= fewest
      }

      invariant every at in 0..done, entry in found[at] { counts.has(entry.0) }
      invariant every at in 0..seen { counts.has(totals[at].0) }

      counts.put(word, total)
    }
  }

  counts
}

// Returns the frequent words that are this part's to add up.
fn totals_from(parts: [Corpus], position: Size, fewest: Size) -> List<(Text, Size)> {
  require position < parts.size
  claim every entry in result {
    entry.1 == total_pages_with(parts, entry.0) and entry.1 >= fewest
  }

  claim every word: Text {
    if fewest >= 1 and adds_up(parts, position, word, fewest) {
      any entry in result { entry.0 == word }
    }
  }

  known = parts[position].known
  var totals = List<(Text, Size)>()
  for number in 1..known.table.end() {
    invariant every entry in totals {
      entry.1 == total_pages_with(parts, entry.0) and entry.1 >= fewest
    }

    invariant every done in 1..number {
      if adds_up(parts, position, known.table.word(done), fewest) {
        any entry in totals { entry.0.bytes == known.table.word(done) }
      }
    }

    proof parts[position].count_is_exact(number)
    if known.page_count(number) * parts.size < fewest { continue }
    known.table.with_word(number, word => {
      if total_at(parts, position, word, fewest) is some(total) {
        totals.push((word.utf8() else panic("a word is UTF-8"), total))
      }
    })
  }

  totals
}

// Returns none if the word isn't frequent, or an earlier part adds it up.
inline fn total_at(parts: [Corpus], position: Size, word: [u8], fewest: Size) -> Size? {
  claim if result is some(total) { total == total_pages_with(parts, word) and total >= fewest }
  claim if adds_up(parts, position, word, fewest) { result is not none }

  var total: Size = 0
  for other, part in parts {
    count = part.count_of(word)
    if other < position and count * parts.size >= fewest { return none }
    total += count
  }

  if total >= fewest { total } else { none }
}

fn Corpus.count_of(self, word: [u8]) -> Size {
  claim result == @pages_with(word)

  number = @known.table.number_of(word) else return 0
  @known.page_count(number)
}

// A word that the vocabulary doesn't list gets all the bits.
fn terms_of(table: WordTable, planned: Vocabulary) -> Terms {
  claim every number in 1..table.end() {
    result.term(number) == planned.term_of(table.word(number))
  }

  var terms = Terms(table.end())
  for number in 1..table.end() {
    invariant every done in 1..number { terms.term(done) == unlisted(table.word(done)) }

    terms.put(number, :hashed(table.with_word(number, word => xxh.xxh64(word)), max_bits))
  }

  listed = planned.common.keys() + planned.middling.keys()
  for done, word in listed {
    invariant terms.size() == table.end()
    invariant every number in 1..table.end() {
      terms.term(number)
        == if any at in 0..done { listed[at].bytes == table.word(number) } {
          planned.term_of(table.word(number))
        } else {
          unlisted(table.word(number))
        }
    }

    if table.number_of(word) is some(number) { terms.put(number, planned.term(word)) }
  }

  terms
}

// Makes a column for each of the members that has one of these numbers.
fn sign(
  numbers: [Int],
  members: [Member],
  terms: [Terms],
  own_rows: Size,
  size: Size,
) -> Signatures {
  claim result.own_rows == own_rows
    and result.size() == size
    and result.matrix.column_count == numbers.size
  claim every column, number in numbers { is_signed(result, column, members, number, terms) }

  var built = Signatures(own_rows, Matrix(own_rows + size, numbers.size))
  for column, number in numbers {
    invariant built.own_rows == own_rows
      and built.size() == size
      and built.matrix.column_count == numbers.size
    invariant every done in 0..column { is_signed(built, done, members, numbers[done], terms) }
    invariant every row in 0..built.matrix.row_count, later in column..numbers.size {
      not built.matrix.has(row, later)
    }

    member = members[number]
    built.add_words(column, member.page.words.all(), terms[member.part])
  }

  built
}
