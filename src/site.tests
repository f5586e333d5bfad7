import sim
import system { FakeDisk, FileTime }

with Fs, Disk, FileInfo, FileControl = FakeDisk.new()

fn listed_with(size: Int) -> Listed {
  Listed {
    file: PageFile { name: "a.txt", size, modified: FileTime.from_seconds(0) },
    kind: :plain,
  }
}

test "however the cores take turns, each page goes to exactly one" (sizes: List<u8>) {
  site = Site { folder: "site", pages: sizes.map(size => listed_with(Int(size) << 11)), links: [] }
  simulate(() => {
    shares =
      site.share_out(() => List<Size>(), (edit taken, edit _reader, number) => taken.push(number))
    expect shares.flatten().sorted() == List.filled_by(sizes.size, number => Size(number))
  })
}

// Rewrites the page as soon as it has seen some of it.
type Meddler { seen: List<u8> = [], has_meddled: Bool = false }

Meddler is Viewer {
  fn add(edit self, part: Window) {
    @seen.extend(part.text[part.from..part.to])
    if not replace(edit @has_meddled, true) { Fs.files["site/a.txt"] = "new".bytes }
  }

  fn reset(edit self) { @seen.clear() }
}

test "a long page that changes while it's read is read again" {
  io.make_folders("site")
  io.save("site/a.txt", "old ".repeat(max_whole_size))
  site = Site { folder: "site", pages: [listed_with(4 * max_whole_size)], links: [] }
  var reader = Scanner(), viewer = Meddler {}
  _ = site.show(site.pages[0], edit reader, edit viewer)
  expect viewer.seen.trim() == "new".bytes
}
