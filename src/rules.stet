// The spec's rules, for any index that `corpus.build` makes.
part proofs/rules

import ./index { Group, Index, PageFile }
import ./index_file { is_saveable, is_saveable_page }
import ./model { PageWords, is_index_of, pages_with }
import ./signatures { Signatures }
import ./triage { Triage }
import ./vocabulary { Percent, Vocabulary }

// A page that holds all the words is among `Index.candidates`, which `inspect` counts. A search
// doesn't call that, so for rule 1 see `only_a_page_that_cannot_match_is_ruled_out`.
pub proof fn inspect_counts_every_holder(
  built: Index,
  files: [PageFile],
  site: [PageWords],
  share: Percent,
  number: Size,
  words: [Text],
) {
  require is_index_of(built, files, site, share), number < site.size
  require every word in words { site[number].has(word) }
  claim if built.candidates(words) returns names { names.has(files[number].name) }

  if built.groups.first_where(
    group => group.signatures.size() == model.size_of(site[number], built.vocabulary)
  ) is some(group) {
    spec numbers = model.numbers_of_size(site, built.vocabulary, group.signatures.size())
    prove numbers.has(number)
    if numbers.find(number) is some(column) {
      prove every word in words { group.signatures.holds(column, built.vocabulary.term(word)) } by {
        column_holds_its_words(group.signatures, column, site[number], built.vocabulary, word)
      }
    }
  }
}

// This is the index's part of rule 1, that no page is missed. A search only leaves a file unread if
// the build saw a page of that name, size and time, which lacked one of the words, or had all of
// one list of unwanted ones.
pub proof fn only_a_page_that_cannot_match_is_ruled_out(
  built: Index,
  files: [PageFile],
  site: [PageWords],
  share: Percent,
  triaged: Triage,
  words: [Text],
  unwanted: [List<Text>],
  file: PageFile,
  is_size_only: Bool,
) {
  require is_index_of(built, files, site, share), triaged.is_of(built, words, unwanted)
  require triaged.standing(file, is_size_only) is :ruled_out
  claim any number, seen in files {
    looks_unchanged(file, seen, is_size_only) and cannot_match(site[number], words, unwanted)
  }

  prove every group in built.groups, column in 0..group.files.size {
    if not triage.is_candidate(built.vocabulary, group.signatures, column, words, unwanted) {
      any number, seen in files {
        seen == group.files[column] and cannot_match(site[number], words, unwanted)
      }
    }
  } by {
    spec number = model.numbers_of_size(site, built.vocabulary, group.signatures.size())[column]
    non_candidate_cannot_match(
      group.signatures,
      column,
      site[number],
      built.vocabulary,
      words,
      unwanted,
    )
  }
}

// A page is never a candidate if the build saw it with all of a list of unwanted words that have
// their own rows.
pub proof fn a_page_shown_to_be_unwanted_is_no_candidate(
  built: Index,
  files: [PageFile],
  site: [PageWords],
  share: Percent,
  triaged: Triage,
  words: [Text],
  unwanted: [List<Text>],
  value: List<Text>,
  file: PageFile,
  is_size_only: Bool,
) {
  require is_index_of(built, files, site, share), triaged.is_of(built, words, unwanted)
  require unwanted.has(value), every word in value { built.vocabulary.term(word) is :own_row(_) }
  require every number, seen in files {
    if seen.name == file.name {
      every word in value { site[number].has(word) }
    }
  }

  claim triaged.standing(file, is_size_only) is not :candidate

  prove every group in built.groups, column in 0..group.files.size {
    if group.files[column].name == file.name {
      triage.shows_all(built.vocabulary, group.signatures, column, value)
    }
  } by {
    spec number = model.numbers_of_size(site, built.vocabulary, group.signatures.size())[column]
    prove every word in value { group.signatures.holds(column, built.vocabulary.term(word)) } by {
      column_holds_its_words(group.signatures, column, site[number], built.vocabulary, word)
    }
  }
}

pub spec fn cannot_match(page: PageWords, words: [Text], unwanted: [List<Text>]) -> Bool {
  (any word in words { not page.has(word) }) or any value in unwanted {
    every word in value { page.has(word) }
  }
}

pub spec fn looks_unchanged(file: PageFile, seen: PageFile, is_size_only: Bool) -> Bool {
  file.name == seen.name
    and file.size == seen.size
    and (is_size_only or file.modified == seen.modified)
}

// What a build makes can be saved, so that `index_file.reads_back` applies to it.
pub proof fn a_build_is_saveable(
  built: Index,
  files: [PageFile],
  site: [PageWords],
  share: Percent,
) {
  require is_index_of(built, files, site, share), files.all(is_saveable_page)
  claim is_saveable(built)
}

// A word gets its own row exactly when it's on more than the share, which is in hundredths of a
// percent.
pub proof fn own_rows_follow_the_share(
  built: Index,
  files: [PageFile],
  site: [PageWords],
  share: Percent,
  word: Text,
) {
  require is_index_of(built, files, site, share)
  claim (built.vocabulary.term(word) is :own_row(_))
    == (pages_with(site, word) * 100 * 100 > share.units * site.size)
}

// A word that has its own row has no false candidates.
pub proof fn own_rows_are_exact(
  built: Index,
  files: [PageFile],
  site: [PageWords],
  share: Percent,
  word: Text,
  name: Text,
) {
  require is_index_of(built, files, site, share), built.vocabulary.term(word) is :own_row(_)
  claim if built.candidates([word]) returns names {
    names.has(name) == any number, file in files { file.name == name and site[number].has(word) }
  }

  prove every number, file in files {
    if site[number].has(word) and built.candidates([word]) returns names { names.has(file.name) }
  } by {
    inspect_counts_every_holder(built, files, site, share, number, [word])
  }

  prove every group in built.groups, column in 0..group.files.size {
    if group.signatures.holds(column, built.vocabulary.term(word)) {
      any number, file in files { file == group.files[column] and site[number].has(word) }
    }
  } by {
    spec number = model.numbers_of_size(site, built.vocabulary, group.signatures.size())[column]
    own_row_is_its_words(group.signatures, column, site[number], built.vocabulary, word)
  }
}

pub proof fn rarer_words_never_get_fewer_bits(
  built: Index,
  files: [PageFile],
  site: [PageWords],
  share: Percent,
  rarer: Text,
  commoner: Text,
) {
  require is_index_of(built, files, site, share),
    pages_with(site, rarer) <= pages_with(site, commoner)
  claim if built.vocabulary.term(commoner) is :hashed(_, fewer) {
    built.vocabulary.term(rarer) is :hashed(_, bits) and bits >= fewer
  }

  vocabulary.rarer_words_never_get_fewer_bits(
    pages_with(site, rarer),
    pages_with(site, commoner),
    site.size,
  )
}

// Two builds from the same pages give the same index, whichever core read each page, and in
// whatever order it numbered the words.
pub proof fn dealing_is_ignored(
  a: Index,
  b: Index,
  files: [PageFile],
  site_a: [PageWords],
  site_b: [PageWords],
  share: Percent,
) {
  require is_index_of(a, files, site_a, share), is_index_of(b, files, site_b, share)
  require every number in 0..files.size { is_permutation(site_a[number], site_b[number]) }
  claim a.share == b.share
    and a.vocabulary.common.keys() == b.vocabulary.common.keys()
    and a.vocabulary.middling == b.vocabulary.middling
  claim a.groups.size == b.groups.size
    and every at in 0..a.groups.size { are_alike(a.groups[at], b.groups[at]) }

  vocabulary_is_unique(a.vocabulary, b.vocabulary, site_a, site_b, share)
  prove every number in 0..files.size {
    model.size_of(site_a[number], a.vocabulary) == model.size_of(site_b[number], b.vocabulary)
  } by {
    size_is_unique(a.vocabulary, b.vocabulary, site_a[number], site_b[number])
  }

  sizes_are_the_pages(a, files, site_a, share)
  sizes_are_the_pages(b, files, site_b, share)
  same_members_sorted(sizes_of(a), sizes_of(b), (x, y) => x < y)
  prove every at in 0..a.groups.size { are_alike(a.groups[at], b.groups[at]) } by {
    group_is_unique(a.groups[at], b.groups[at], files, site_a, site_b, a.vocabulary, b.vocabulary)
  }
}

// Whether the groups have the same pages in the same order, and the same bits.
pub spec fn are_alike(a: Group, b: Group) -> Bool {
  a.files == b.files
    and a.signatures.own_rows == b.signatures.own_rows
    and a.signatures.size() == b.signatures.size()
    and every row in 0..a.signatures.matrix.row_count, column in 0..a.files.size {
      a.signatures.matrix.has(row, column) == b.signatures.matrix.has(row, column)
    }
}
