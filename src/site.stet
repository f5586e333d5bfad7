// Finds and reads the pages in a site's folder.
import cores
import io
import ./index { Corpus, PageFile }
import ./pages { Kind, Page }

pub data Listed { file: PageFile, kind: Kind, path: Path }

// `links` names the symbolic links, which aren't followed.
pub data Site { pages: List<Listed>, links: List<Text> }

// Lists the pages in order of name, leaving out hidden files and folders.
pub fn Site.list(folder: Path) -> Site {
  var found = List<Listed>(), links = List<Text>()
  for entry in io.walk(folder, enter: name => not is_hidden(name)) {
    if is_hidden(entry.name) { continue }
    if entry.stat.kind is :link { links.push(entry.name) }
    if entry.stat.kind is :file and pages.kind_of(entry.name) is some(kind) {
      // The time is noted before the page is read, so an edit in between shows as a change later.
      file = PageFile { name: entry.name, size: entry.stat.size, modified: entry.stat.modified }
      found.push(Listed { file, kind, path: entry.path })
    }
  }

  Site { pages: found, links }
}

// Reads the pages on all cores.
pub fn Site.read_words(self) -> Corpus {
  cores.fold(
    @pages,
    :in_order,
    Corpus(),
    listed => (copy listed.file, listed.read().words()),
    (edit corpus, take page) => corpus.add(page.0, page.1),
  )
}

pub fn Listed.read(self) -> Page { Page.parse(@kind, io.read(@path)) }

fn is_hidden(name: Str) -> Bool { name.starts_with(".") or name.contains("/.") }
