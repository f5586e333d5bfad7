// Finds the pages in a site's folder, a level of folders at a time, on all cores.
import cores
import io
import ./file_kinds
import ./index { PageFile }
import ./site { Listed, Site }

// Folders are named by their path below the site's, with a slash at the end. The top one is "".
data Listing { pages: List<Listed> = [], links: List<Text> = [], folders: List<Text> = [] }

// `pages` has a list for each folder that's been listed, and `folders` are still to be.
pub type Walk {
  top: Path,
  pages: List<List<Listed>> = [],
  links: List<Text> = [],
  folders: List<Text> = [""],
}

type Done<T> = listed(Listing) | other(T)

pub fn Walk.new(top: Path) -> Walk { Walk { top } }

// Lists the first levels, until one has enough folders to keep the cores busy for a while.
pub fn Walk.widen(edit self) {
  while 0 < @folders.size < 4 * cores.count() { @list_level() }
}

// Lists the next level while one core does `job`, and returns the job's result.
pub fn Walk.list_beside<T: Copy + Owned, E: Copy>(
  edit self,
  job: concurrent fn() -> T fails E,
) -> T {
  folders = @folders.take()
  if folders.is_empty() { return job() }

  top = copy @top
  var result: T? = none
  for done in take cores.map(List.filled_by(1 + folders.size, number => number), number => {
    if number == 0 { Done<T>.other(job()) } else { Done<T>.listed(list(top, folders[number - 1])) }
  }) {
    match take done {
      :listed(listing) => @add(listing)
      :other(value) => result = value
    }
  }

  result else panic("the job was among the items")
}

// Lists the folders that are left. Hidden files and folders are left out.
pub fn Walk.list_rest(edit self) {
  claim if succeeds { @is_done() }

  while not @folders.is_empty() { @list_level() }
}

pub spec fn Walk.is_done(self) -> Bool { @folders.is_empty() }

// The pages that have been listed.
pub spec fn Walk.found(self) -> [Listed] { joined(@pages) }

spec fn joined(lists: [List<Listed>]) -> [Listed] { lists.flat_map(in_folder => in_folder) }

// Returns the pages that pass `keep`, in order of name.
pub fn Walk.finish(take self, keep: pure fn(Listed) -> Bool) -> Site {
  proved require @is_done()
  claim is_permutation(result.pages, (old self).found().filter(keep))

  @pages.parallel_each((_, edit in_folder) => in_folder.retain(keep))

  var kept = List<Listed>()
  kept.reserve(@pages.sum(in_folder => in_folder.size))
  for done, in_folder in take @pages {
    invariant kept == joined((old @pages)[..done]).filter(keep)

    kept.append(in_folder)
  }

  kept.sort_by(listed => listed.file.name[..])
  @links.sort()
  Site { folder: @top, pages: kept, links: take @links }
}

fn Walk.list_level(edit self) {
  (top, folders) = (copy @top, @folders.take())
  for listing in cores.map(folders, folder => list(top, folder)) { @add(listing) }
}

fn Walk.add(edit self, take more: Listing) {
  @pages.push(take more.pages)
  @links.append(take more.links)
  @folders.append(take more.folders)
}

fn list(top: Path, folder: Str) -> Listing {
  entries = if folder.is_empty() {
    io.list(top)
  } else {
    // A folder that has been removed since its name was read has no pages.
    io.list(site.path_below(top, folder.trim_suffix("/"))) catch io.Error { reason: :missing, .. } {
      []
    }
  }

  var found = Listing {}
  found.pages.reserve(entries.size)
  for entry in entries {
    if entry.name.starts_with(".") { continue }
    match entry.stat.kind {
      :folder => found.folders.push("{folder}{entry.name}/")
      :link => found.links.push("{folder}{entry.name}")
      :file => if file_kinds.kind_of(entry.name) is some(kind) {
        // The time is noted before the page is read, so an edit in between shows as a change later.
        file = PageFile {
          name: "{folder}{entry.name}",
          size: entry.stat.size,
          modified: entry.stat.modified,
        }

        found.pages.push(Listed { file, kind })
      }
      else => {}
    }
  }

  found
}
