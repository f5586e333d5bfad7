// What a site's index has to be. `corpus.build` is proved to make such an index.
// Here a site is a list of pages, and a page is a list of its distinct words.
import ./index { Group, Index, PageFile }
import ./signatures { uses_row }
import ./vocabulary { Percent, Vocabulary }

pub type PageWords = List<List<u8>>

pub spec fn is_index_of(
  built: Index,
  files: [PageFile],
  site: [PageWords],
  share: Percent,
) -> Bool {
  files.size == site.size
    and built.share == share
    and is_vocabulary_of(built.vocabulary, site, share)
    and (every b in 0..built.groups.size, a in 0..b {
      built.groups[a].signatures.size() < built.groups[b].signatures.size()
    })
    and (every page in site {
      any group in built.groups { group.signatures.size() == size_of(page, built.vocabulary) }
    })
    and every group in built.groups { is_group_of(group, files, site, built.vocabulary) }
}

pub spec fn is_vocabulary_of(planned: Vocabulary, site: [PageWords], share: Percent) -> Bool {
  planned.common.keys().is_sorted() and every word: Text {
    planned.stores(word, pages_with(site, word), site.size, share)
  }
}

pub spec fn pages_with(site: [PageWords], word: [u8]) -> Int { site.count(page => page.has(word)) }

// A group has all the pages whose signatures are of its size, in order.
pub spec fn is_group_of(
  group: Group,
  files: [PageFile],
  site: [PageWords],
  planned: Vocabulary,
) -> Bool {
  numbers = numbers_of_size(site, planned, group.signatures.size())
  group.signatures.own_rows == planned.common.size
    and files.size == site.size
    and 0 < group.files.size == numbers.size
    and every column, number in numbers {
      group.files[column] == files[number]
        and is_column_of(group.signatures, column, site[number], planned)
    }
}

pub spec fn numbers_of_size(site: [PageWords], planned: Vocabulary, size: Int) -> [Int] {
  claim every number in result {
    0 <= number < site.size and size_of(site[number], planned) == size
  }

  claim every number in 0..site.size {
    if size_of(site[number], planned) == size { result.has(number) }
  } by {
    prove range_list(0, site.size)[number] == number
  }

  range_list(0, site.size).filter(number => size_of(site.get(number) else [], planned) == size)
}

// A column has the bits of its page's words, and no others.
pub spec fn is_column_of(
  built: signatures.Signatures,
  column: Int,
  page: PageWords,
  planned: Vocabulary,
) -> Bool {
  every row in 0..built.matrix.row_count {
    built.matrix.has(row, column) == any word in page {
      uses_row(planned.term_of(word), row, built.own_rows, built.size())
    }
  }
}

// The size of the page's signature.
pub spec fn size_of(page: PageWords, planned: Vocabulary) -> Int {
  opaque

  signatures.size_to_hold(page.sum(word => planned.term_of(word).length()))
}
