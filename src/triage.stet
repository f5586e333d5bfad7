// Decides which of the site's pages a search has to read. The index only speaks for a page as it
// was at the build, so a page that's new or changed is read whatever the rows say.
import system { FileTime }
import ./index { Group, Index, PageFile }
import ./vocabulary { Term }

pub type Standing = candidate | ruled_out | changed

// What the index says of a page.
pub data Indexed { size: Int, modified: FileTime, is_candidate: Bool }

// The index's pages, by name, for one search.
pub data Triage { indexed: Map<Text, Indexed> }

// What the group says of the page in this column, in a search for these terms.
pub spec fn is_entry_of(
  name: Str,
  entry: Indexed,
  group: Group,
  column: Int,
  terms: [Term],
) -> Bool {
  group.files.get(column) is some(file)
    and name == file.name
    and entry.size == file.size
    and entry.modified == file.modified
    and entry.is_candidate == every term in terms { group.signatures.holds(column, term) }
}

// Whether it has the groups' pages and no others, each with what its group says of it.
pub spec fn Triage.covers(self, groups: [Group], terms: [Term]) -> Bool {
  (every group in groups, file in group.files { @indexed.has(file.name) })
    and every name, entry in @indexed {
      any group in groups, column in 0..group.files.size {
        is_entry_of(name, entry, group, column, terms)
      }
    }
}

// Whether it's what the index says, in a search for these words.
pub spec fn Triage.is_of(self, saved: Index, words: [Text]) -> Bool {
  @covers(saved.groups, words.map(word => saved.vocabulary.term(word)))
}

pub fn Triage.new(saved: Index, words: [Text]) -> Triage {
  proved require saved.has_its_own_rows()
  claim never panics
  claim result.is_of(saved, words)

  terms = words.map(word => saved.vocabulary.term(word))
  var found = Triage { indexed: Map() }
  for done, group in saved.groups {
    invariant found.covers(saved.groups[..done], terms)

    found.add(group, terms)
  }

  found
}

// Whether it's the earlier one, with the group's pages put in.
pub spec fn Triage.has_gained(self, earlier: Triage, group: Group, terms: [Term]) -> Bool {
  (every file in group.files { @indexed.has(file.name) })
    and (every name, _ in earlier.indexed { @indexed.has(name) })
    and every name, entry in @indexed {
      earlier.indexed.get(name) == entry
        or any column in 0..group.files.size { is_entry_of(name, entry, group, column, terms) }
    }
}

fn Triage.add(edit self, group: Group, terms: [Term]) {
  proved require every term in terms { term.fits(group.signatures.own_rows) }
  claim never panics
  claim @has_gained(old self, group, terms)

  candidates = Set.of(group.signatures.candidates(terms))
  for column, file in group.files {
    invariant every done in 0..column { @indexed.has(group.files[done].name) }
    invariant every name, _ in old @indexed { @indexed.has(name) }
    invariant every name, entry in @indexed {
      (old @indexed).get(name) == entry
        or any done in 0..column { is_entry_of(name, entry, group, done, terms) }
    }

    @indexed[file.name] = Indexed {
      size: file.size,
      modified: file.modified,
      is_candidate: candidates.has(column),
    }
  }
}

// With `is_size_only`, a page counts as unchanged whatever its time is.
pub fn Triage.standing(self, file: PageFile, is_size_only: Bool) -> Standing {
  claim (result is not :changed)
    == (@indexed.get(file.name) is some(entry)
      and entry.size == file.size
      and (is_size_only or entry.modified == file.modified))
  claim if result is not :changed { (result is :candidate) == @indexed[file.name].is_candidate }

  built = @indexed.get(file.name) else return :changed
  if built.size != file.size { return :changed }
  if built.modified != file.modified and not is_size_only { return :changed }
  if built.is_candidate { :candidate } else { :ruled_out }
}
