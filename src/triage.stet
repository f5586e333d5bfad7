// Decides which of the site's pages a search has to read. The index only speaks for a page as it
// was at the build, so a page that's new or changed is read whatever the rows say.
import system { FileTime }
import ./index { Index, PageFile }

pub type Standing = candidate | ruled_out | changed

// What the index says of a page.
pub data Indexed { size: Int, modified: FileTime, is_candidate: Bool }

// The index's pages, by name, for one search.
pub data Triage { indexed: Map<Text, Indexed> }

pub fn Triage.new(saved: Index, words: [Text]) -> Triage {
  candidates = saved.candidates(words)
  var indexed = Map<Text, Indexed>()
  for group in saved.groups {
    for file in group.files {
      indexed[file.name] = Indexed {
        size: file.size,
        modified: file.modified,
        is_candidate: candidates.has(file.name),
      }
    }
  }

  Triage { indexed }
}

// With `is_size_only`, a page counts as unchanged whatever its time is.
pub fn Triage.standing(self, file: PageFile, is_size_only: Bool) -> Standing {
  built = @indexed.get(file.name) else return :changed
  if built.size != file.size { return :changed }
  if built.modified != file.modified and not is_size_only { return :changed }
  if built.is_candidate { :candidate } else { :ruled_out }
}
