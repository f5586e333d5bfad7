// Reads the pages in a site's folder.
import cores
import io
import ./corpus { Corpus }
import ./file_kinds { Kind }
import ./index { PageFile }
import ./pages { Page }
import ./scanner { Scanner }
import ./window { Viewer, Window }

pub data Listed { file: PageFile, kind: Kind }

// `links` names the symbolic links, which aren't followed.
pub data Site { folder: Path, pages: List<Listed>, links: List<Text> }

// A page of up to this size is read whole, which takes the fewest calls. A longer one is read in
// pieces that stay in the processor's cache.
const max_whole_size = 1 << 17
const piece_size = 1 << 16

// Cores take pages in batches of about this many bytes. Opening a page counts as `page_overhead`.
const batch_size = 1 << 17
const page_overhead = 1 << 13

type Dealer { dealt: Size = 0 }

fn Dealer.next(edit self) -> Size {
  @dealt += 1
  @dealt - 1
}

locked port Batches = Dealer { next }

pub fn path_below(folder: Path, name: Str) -> Path {
  folder.inside(name) else panic("the name came from a listing")
}

// Gives each core a state of its own from `start`, and has one of them call `visit` with the number
// of each page. Returns their states.
pub fn Site.share_out<S: Copy + Owned>(
  self,
  start: concurrent fn() -> S,
  visit: concurrent fn(edit S, edit Scanner, Size) fails io.Error,
) -> List<S> {
  batches = @batches()
  with Batches = Dealer {} {
    cores.map(List.filled(min(cores.count(), batches.size), 0), _ => {
      var state = start(), reader = Scanner()
      while batches.get(Batches.next()) is some(batch) {
        for number in batch { visit(edit state, edit reader, number) }
      }

      state
    })
  }
}

// The longest pages come first, so that the cores finish together.
fn Site.batches(self) -> List<List<Size>> {
  var numbers = List.filled_by(@pages.size, number => Size(number))
  numbers.sort_by_int(number => -(@pages[number].file.size / batch_size))

  var batches = List<List<Size>>(), filled = batch_size
  for number in numbers {
    if filled >= batch_size {
      batches.push([])
      filled = 0
    }

    batches[batches.size - 1].push(number)
    filled += min(@pages[number].file.size, batch_size) + page_overhead
  }

  batches
}

// Reads the pages on all cores.
pub fn Site.read_words(self) -> List<Corpus> {
  @share_out(
    () => Corpus(),
    (edit part, edit reader, number) => @add_page(number, edit reader, edit part),
  )
}

fn Site.add_page(self, number: Size, edit reader: Scanner, edit part: Corpus) fails io.Error {
  // The words that are kept under a number are those of that page's body and its title.
  claim before Site.show<Corpus>(_, listed, _, _) { @pages.get(number) == listed }
  claim before Corpus.finish_page(_, finished) {
    finished == number
      and last Site.show<Corpus>(_, _, _, _) returned title
      and last window.padded(added) returned text
      and added == title.bytes
      and last Corpus.add(_, shown) returned _
      and shown == Window.whole(text)
  }

  claim if succeeds { Corpus.finish_page returned _ }

  title = @show(@pages[number], edit reader, edit part)
  part.add(Window.whole(window.padded(title)))
  part.finish_page(number)
}

fn Site.read(self, listed: Listed) -> Page {
  Page.parse(listed.kind, io.read(path_below(@folder, listed.file.name)))
}

// Shows the page's body to `viewer`, and returns its title.
pub fn Site.show<V: Viewer>(self, listed: Listed, edit reader: Scanner, edit viewer: V) -> Text {
  if @scan(listed, edit reader, edit viewer) { return reader.title() }

  viewer.reset()
  page = @read(listed)
  viewer.add(Window.whole(window.padded(page.body), page.edges))
  page.title
}

// Returns false if the page is unusual, or changed while it was read.
fn Site.scan<V: Viewer>(self, listed: Listed, edit reader: Scanner, edit viewer: V) -> Bool {
  path = path_below(@folder, listed.file.name)
  reader.begin(listed.kind)
  {
    if listed.file.size <= max_whole_size {
      _ = reader.add(io.read(path), true, part => viewer.add(part))
    } else {
      opened = io.open(path)
      opened.fail_if_changed(() => scan_in_pieces(opened, edit reader, edit viewer))
    }
  } catch e {
    if e is io.Error(failure) and failure.reason is not :changed { fail failure }
    return false
  }

  true
}

fn scan_in_pieces<V: Viewer>(opened: io.File, edit reader: Scanner, edit viewer: V) {
  var buffer = List<u8>(), left: Size = 0, at = 0
  loop {
    wanted = max(piece_size, max(left, reader.backlog()))
    buffer.grow_to(left + wanted, 0)
    count = opened.read_at(at, edit buffer[left..left + wanted])
    used = reader.add(buffer[..left + count], count < wanted, part => viewer.add(part))
    if count < wanted { return }

    (left, at) = (left + count - used, at + count)
    buffer.copy_items(used, 0, left)
  }
}
