// Decides which of the site's pages a search has to read. The index only speaks for a page as it
// was at the build, so a page that's new or changed is read whatever the rows say.
import ./index { Index, PageFile }

pub type Standing = candidate | ruled_out | changed

pub type Triage { indexed: Map<Str, read PageFile>, candidates: Set<Text>, is_size_only: Bool }

// With `is_size_only`, a page counts as unchanged whatever its time is.
pub fn Triage.new(saved: Index, words: [Text], is_size_only: Bool) -> Triage {
  var indexed = Map<Str, read PageFile>()
  for group in saved.groups {
    for file in group.files { indexed.put(file.name, file) }
  }

  Triage { indexed, candidates: saved.candidates(words), is_size_only }
}

pub fn Triage.standing(self, file: PageFile) -> Standing {
  built = @indexed.get(file.name) else return :changed
  if built.size != file.size { return :changed }
  if built.modified != file.modified and not @is_size_only { return :changed }
  if @candidates.has(file.name) { :candidate } else { :ruled_out }
}
