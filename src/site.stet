// Finds and reads the pages in a site's folder.
import cores
import io
import ./index { Corpus, PageFile }
import ./pages { Kind, Page }
import ./scanner { Scanner }
import ./window { Viewer, Window }

pub data Listed { file: PageFile, kind: Kind, path: Path }

// `links` names the symbolic links, which aren't followed.
pub data Site { pages: List<Listed>, links: List<Text> }

// A page of up to this size is read whole, which takes the fewest calls. A longer one is read in
// pieces that stay in the processor's cache.
const max_whole_size = 1 << 17
const piece_size = 1 << 16

// Lists the pages in order of name, leaving out hidden files and folders.
pub fn Site.list(folder: Path) -> Site {
  var found = List<Listed>(), links = List<Text>()
  for entry in io.walk(folder, enter: name => not is_hidden(name)) {
    if is_hidden(entry.name) { continue }
    if entry.stat.kind is :link { links.push(entry.name) }
    if entry.stat.kind is :file and pages.kind_of(entry.name) is some(kind) {
      // The time is noted before the page is read, so an edit in between shows as a change later.
      file = PageFile { name: entry.name, size: entry.stat.size, modified: entry.stat.modified }
      found.push(Listed { file, kind, path: entry.path })
    }
  }

  Site { pages: found, links }
}

// Reads the pages on all cores.
pub fn Site.read_words(self) -> Corpus {
  cores.fold(
    @pages,
    :in_order,
    Corpus(),
    listed => (copy listed.file, listed.read().words()),
    (edit corpus, take page) => corpus.add(page.0, page.1),
  )
}

pub fn Listed.read(self) -> Page { Page.parse(@kind, io.read(@path)) }

// Shows the page's body to `viewer`, and returns its title.
pub fn Listed.show<V: Viewer>(self, edit reader: Scanner, edit viewer: V) -> Text {
  if @scan(edit reader, edit viewer) { return reader.title() }

  viewer.reset()
  page = @read()
  viewer.add(Window.whole(window.padded(page.body)))
  page.title
}

// Returns false if the page is unusual, or changed while it was read.
fn Listed.scan<V: Viewer>(self, edit reader: Scanner, edit viewer: V) -> Bool {
  reader.begin(@kind)
  {
    if @file.size <= max_whole_size {
      var source = io.read(@path)
      reader.add(edit source, true, part => viewer.add(part))
    } else {
      opened = io.open(@path)
      opened.fail_if_changed(() => scan_in_pieces(opened, edit reader, edit viewer))
    }
  } catch e {
    if e is io.Error(failure) and failure.reason is not :changed { fail failure }
    return false
  }

  true
}

fn scan_in_pieces<V: Viewer>(opened: io.File, edit reader: Scanner, edit viewer: V) {
  var source = List<u8>(), at = 0
  loop {
    (left, wanted) = (source.size, max(piece_size, max(source.size, reader.backlog())))
    source.grow_by(wanted, 0)
    count = opened.read_at(at, edit source[left..])
    source.truncate(left + count)
    at += count
    reader.add(edit source, count < wanted, part => viewer.add(part))
    if count < wanted { return }
  }
}

fn is_hidden(name: Str) -> Bool { name.starts_with(".") or name.contains("/.") }
