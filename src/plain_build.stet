// The plain way to build an index, which is proved to miss no page. The program doesn't call it.
// The tests check that `corpus.build` gives the same index.
import ./index { Group, Index, PageFile }
import ./matrix { Matrix }
import ./signatures { Signatures }
import ./vocabulary { Percent, Term, Vocabulary }

// The words of a whole site, collected for a build.
pub type Corpus { page_counts: Map<Text, Size> = Map(), pages: List<CorpusPage> = [] }

// Each of the words is a position in `page_counts`.
data CorpusPage { file: PageFile, words: List<Size> }

pub fn Corpus.new() -> Corpus { Corpus {} }

pub fn Corpus.add(edit self, take file: PageFile, words: Set<Text>) {
  claim @pages.size == old @pages.size + 1 and @pages[old @pages.size].file == old file
  claim every word in words { @is_on_page(word, old @pages.size) }
  claim every word: Text, number: Int {
    if (old self).is_on_page(word, number) { @is_on_page(word, number) }
  }

  var positions = List<Size>()
  for word in words {
    invariant every known: Text {
      if (old @page_counts).has(known) {
        @page_counts.position(known) == (old @page_counts).position(known)
      }
    }

    invariant every added in words {
      _rest.has(added) or @page_counts.position(added) is some(at) and positions.has(at)
    }

    position = @page_counts.position_or_insert(word, 0)
    @page_counts.value_at(position) += 1
    positions.push(position)
  }

  @pages.push(CorpusPage { file, words: positions })
}

pub fn build(corpus: Corpus, share: Percent) -> Index {
  // Every page is in some group, with all the bits of each of its words.
  claim every page in corpus.pages {
    any group in result.groups { has_page(group, page, corpus.terms(result.vocabulary)) }
  }

  planned = Vocabulary.plan(corpus.page_counts, corpus.pages.size, share)
  terms = corpus.terms(planned)
  sizes = corpus.pages.map(page => signatures.size_for(length(page, terms)))
  distinct_sizes = Set.of(sizes).keys().sorted()

  var groups = List<Group>()
  for done, size in distinct_sizes {
    invariant every at, page in corpus.pages {
      if distinct_sizes[..done].has(sizes[at]) {
        any group in groups { has_page(group, page, terms) }
      }
    }

    var members = List<CorpusPage>()
    for seen, page in corpus.pages {
      invariant every at in 0..seen {
        if sizes[at] == size { members.has(corpus.pages[at]) }
      }

      if sizes[seen] == size { members.push(page) }
    }

    groups.push(build_group(members, terms, planned.common.size, size))
  }

  Index { share, vocabulary: planned, groups }
}

pub proof fn every_holder_is_a_candidate(
  corpus: Corpus,
  share: Percent,
  number: Size,
  words: [Text],
) {
  require number < corpus.pages.size
  require every word in words { corpus.is_on_page(word, number) }
  claim if build(corpus, share) returns built {
    if built.candidates(words) returns names { names.has(corpus.pages[number].file.name) }
  }
}

pub spec fn Corpus.is_on_page(self, word: Text, number: Int) -> Bool {
  0 <= number < @pages.size
    and @page_counts.position(word) is some(position)
    and @pages[number].words.has(position)
}

// Returns the term for each of the site's words, at the word's position.
fn Corpus.terms(self, planned: Vocabulary) -> List<Term> {
  claim result.size == @page_counts.size
  claim every at, term in result { term == planned.term(@page_counts.key_at(at)) }

  @page_counts.map((word, _) => planned.term(word))
}

spec fn has_page(group: Group, page: CorpusPage, terms: [Term]) -> Bool {
  any column in 0..group.files.size {
    group.files[column] == page.file and holds_words(group.signatures, column, page.words, terms)
  }
}

spec fn holds_words(built: Signatures, column: Int, words: [Size], terms: [Term]) -> Bool {
  every word in words { word < terms.size and built.holds(column, terms[word]) }
}

// A page's length is the number of bits that its words set in its signature.
fn length(page: CorpusPage, terms: [Term]) -> Size {
  page.words.sum(word => if terms[word] is :hashed(_, bits) { bits } else { 0 })
}

fn build_group(pages: [CorpusPage], terms: [Term], own_rows: Size, size: Size) -> Group {
  claim every page in pages { has_page(result, page, terms) }

  var built = Signatures(own_rows, Matrix(own_rows + size, pages.size))
  for column, page in pages {
    for done, word in page.words {
      invariant every earlier in 0..column {
        holds_words(built, earlier, pages[earlier].words, terms)
      }

      invariant holds_words(built, column, page.words[..done], terms)

      built.add(column, terms[word])
    }
  }

  Group { files: pages.map(page => copy page.file), signatures: built }
}
