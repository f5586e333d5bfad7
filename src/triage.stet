// Decides which of the site's pages a search has to read. The index only speaks for a page as it
// was at the build, so a page that's new or changed is read whatever the rows say.
import system { FileTime }
import ./index { Group, Index, PageFile }
import ./signatures { Signatures }
import ./vocabulary { Term, Vocabulary }

pub type Standing = candidate | ruled_out | changed

// What the index says of a page.
pub data Indexed { size: Int, modified: FileTime, is_candidate: Bool }

// The index's pages, by name, for one search.
pub data Triage { indexed: Map<Text, Indexed> }

// A candidate holds all of the wanted terms, and not all of any one list of unwanted ones.
pub data Criteria { wanted: List<Term>, unwanted: List<List<Term>> }

// Whether a search has to read the page in this column. A page can have a hashed word's bits
// without having the word, so it's only left out for unwanted words that all have their own rows.
pub spec fn is_candidate(
  known: Vocabulary,
  built: Signatures,
  column: Int,
  words: [Text],
  unwanted: [List<Text>],
) -> Bool {
  (every word in words { built.holds(column, known.term(word)) })
    and not any value in unwanted { shows_all(known, built, column, value) }
}

pub spec fn shows_all(known: Vocabulary, built: Signatures, column: Int, words: [Text]) -> Bool {
  every word in words {
    known.term(word) is :own_row(_) and built.holds(column, known.term(word))
  }
}

pub fn Criteria.new(known: Vocabulary, words: [Text], unwanted: [List<Text>]) -> Criteria {
  claim never panics
  claim result.are_for(known, words, unwanted) and result.fit(known.common.size)

  var exact = List<List<Term>>()
  for done, value in unwanted {
    invariant every terms in exact, term in terms { term.fits(known.common.size) }
    invariant every built: Signatures, column: Int {
      (any terms in exact { built.holds_all(column, terms) })
        == any earlier in unwanted[..done] { shows_all(known, built, column, earlier) }
    }

    terms = value.map(word => known.term(word))
    if terms.all(term => term is :own_row(_)) { exact.push(terms) }
  }

  Criteria { wanted: words.map(word => known.term(word)), unwanted: exact }
}

// Whether they admit just the candidates of this search.
pub spec fn Criteria.are_for(
  self,
  known: Vocabulary,
  words: [Text],
  unwanted: [List<Text>],
) -> Bool {
  every built: Signatures, column: Int {
    @admit(built, column) == is_candidate(known, built, column, words, unwanted)
  }
}

pub proof fn Criteria.suit_the_same_terms(
  self,
  a: Vocabulary,
  b: Vocabulary,
  words: [Text],
  unwanted: [List<Text>],
) {
  require a.common.keys() == b.common.keys(), every word in words { a.term(word) == b.term(word) }
  require @are_for(a, words, unwanted)
  claim @are_for(b, words, unwanted)

  prove every word: Text {
    if a.term(word) is :own_row(_) or b.term(word) is :own_row(_) { a.term(word) == b.term(word) }
  }

  prove every built: Signatures, column: Int {
    every value in unwanted {
      shows_all(a, built, column, value) == shows_all(b, built, column, value)
    }
  }
}

// Whether an index with this many own rows can have all the terms.
pub spec fn Criteria.fit(self, own_rows: Int) -> Bool {
  (every term in @wanted { term.fits(own_rows) })
    and every terms in @unwanted, term in terms { term.fits(own_rows) }
}

pub spec fn Criteria.admit(self, built: Signatures, column: Int) -> Bool {
  built.holds_all(column, @wanted) and not any terms in @unwanted { built.holds_all(column, terms) }
}

// What the group says of the page in this column, in a search with these criteria.
pub spec fn is_entry_of(
  name: Str,
  entry: Indexed,
  group: Group,
  column: Int,
  criteria: Criteria,
) -> Bool {
  group.files.get(column) is some(file)
    and name == file.name
    and entry.size == file.size
    and entry.modified == file.modified
    and entry.is_candidate == criteria.admit(group.signatures, column)
}

// Whether it has the groups' pages and no others, each with what its group says of it.
pub spec fn Triage.covers(self, groups: [Group], criteria: Criteria) -> Bool {
  (every group in groups, file in group.files { @indexed.has(file.name) })
    and every name, entry in @indexed {
      any group in groups, column in 0..group.files.size {
        is_entry_of(name, entry, group, column, criteria)
      }
    }
}

// Whether it's what the index says, in a search for these words and without those.
pub spec fn Triage.is_of(self, saved: Index, words: [Text], unwanted: [List<Text>]) -> Bool {
  any criteria: Criteria {
    criteria.are_for(saved.vocabulary, words, unwanted) and @covers(saved.groups, criteria)
  }
}

pub fn Triage.new(saved: Index, words: [Text], unwanted: [List<Text>]) -> Triage {
  proved require saved.has_its_own_rows()
  claim never panics
  claim result.is_of(saved, words, unwanted)

  criteria = Criteria(saved.vocabulary, words, unwanted)
  var found = Triage { indexed: Map() }
  for done, group in saved.groups {
    invariant found.covers(saved.groups[..done], criteria)

    found.add(group, criteria)
  }

  found
}

// Whether it's the earlier one, with the group's pages put in.
pub spec fn Triage.has_gained(self, earlier: Triage, group: Group, criteria: Criteria) -> Bool {
  (every file in group.files { @indexed.has(file.name) })
    and (every name, _ in earlier.indexed { @indexed.has(name) })
    and every name, entry in @indexed {
      earlier.indexed.get(name) == entry
        or any column in 0..group.files.size { is_entry_of(name, entry, group, column, criteria) }
    }
}

fn Triage.add(edit self, group: Group, criteria: Criteria) {
  proved require criteria.fit(group.signatures.own_rows)
  claim never panics
  claim @has_gained(old self, group, criteria)

  candidates = Set.of(group.signatures.candidates(criteria.wanted))
  left_out = Set.of(criteria.unwanted.flat_map(terms => group.signatures.candidates(terms)))
  for column, file in group.files {
    invariant every done in 0..column { @indexed.has(group.files[done].name) }
    invariant every name, _ in old @indexed { @indexed.has(name) }
    invariant every name, entry in @indexed {
      (old @indexed).get(name) == entry
        or any done in 0..column { is_entry_of(name, entry, group, done, criteria) }
    }

    prove (candidates.has(column) and not left_out.has(column))
      == criteria.admit(group.signatures, column)
    @indexed[file.name] = Indexed {
      size: file.size,
      modified: file.modified,
      is_candidate: candidates.has(column) and not left_out.has(column),
    }
  }
}

// With `is_size_only`, a page counts as unchanged whatever its time is.
pub fn Triage.standing(self, file: PageFile, is_size_only: Bool) -> Standing {
  claim (result is not :changed)
    == (@indexed.get(file.name) is some(entry)
      and entry.size == file.size
      and (is_size_only or entry.modified == file.modified))
  claim if result is not :changed { (result is :candidate) == @indexed[file.name].is_candidate }

  built = @indexed.get(file.name) else return :changed
  if built.size != file.size { return :changed }
  if built.modified != file.modified and not is_size_only { return :changed }
  if built.is_candidate { :candidate } else { :ruled_out }
}
