import sim
import system { FakeDisk }

// A dot and a dash sort before a slash, and a digit sorts after it.
const names: List<Text> = ["a", "a.b", "a-b", "a0", "b", "c", "é", ".hidden"]

with Fs, Disk, FileInfo, FileControl = FakeDisk.new()

test "a walk finds the pages that io.walk does, in the same order" (count: u8) {
  io.make_folders("site")
  for _ in 0..count % 64 {
    folder = List.filled_by(Sim.below(4), _ => "{sim.one_of(names)}/").join("")
    if not folder.is_empty() {
      io.make_folders(site.path_below("site", folder.trim_suffix("/")))
    }

    io.save(
      site.path_below("site", "{folder}{sim.one_of(names)}.{sim.one_of(["md", "HTM", "css"])}"),
      "x",
    )
  }

  expected = io.walk("site", enter: _ => true).filter_map(entry => {
    if "/{entry.name}".contains("/.") or entry.stat.kind is not :file { return none }
    file = PageFile { name: entry.name, size: entry.stat.size, modified: entry.stat.modified }
    Listed { file, kind: try file_kinds.kind_of(entry.name) }
  })

  var walking = Walk("site")
  if Sim.below(2) == 0 { walking.widen() }
  expect walking.list_beside(() => 7) == 7
  walking.list_rest()
  expect walking.finish(_ => true).pages == expected
}
