// An index, which says which pages may hold some words.
import system { FileTime }
import ./signatures { Signatures }
import ./vocabulary { Percent, Vocabulary }

// A page's path below the site's folder, with what's needed to tell later that it has changed.
pub data PageFile { name: Text, size: Int, modified: FileTime }

// Pages of similar length. Each file has the column at its own position.
pub data Group { files: List<PageFile>, signatures: Signatures }
  where files.size == signatures.matrix.column_count

pub data Index { share: Percent, vocabulary: Vocabulary, groups: List<Group> }

// Whether each group has a row for each of the common words.
pub spec fn Index.has_its_own_rows(self) -> Bool {
  every group in @groups { group.signatures.own_rows == @vocabulary.common.size }
}

// Returns the names of the pages that may hold all of the words, which include all that do. Only
// `inspect` runs this. A search picks its candidates with `Triage`.
pub fn Index.candidates(self, words: [Text]) -> Set<Text> {
  claim every group in @groups {
    every column in 0..group.files.size {
      if every word in words { group.signatures.holds(column, @vocabulary.term(word)) } {
        result.has(group.files[column].name)
      }
    }
  }

  claim every name in result {
    any group in @groups, column in 0..group.files.size {
      group.files[column].name == name
        and every word in words { group.signatures.holds(column, @vocabulary.term(word)) }
    }
  }

  terms = words.map(word => @vocabulary.term(word))
  var names = Set<Text>()
  for group in @groups {
    for column in group.signatures.candidates(terms) { names.add(group.files[column].name) }
  }

  names
}

pub fn Index.page_count(self) -> Int { @groups.sum(group => group.files.size) }
