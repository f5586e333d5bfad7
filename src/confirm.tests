import system { FakeDisk }
import ./samples { query_of, unwanted_of }
import ./walk { Walk }

with Fs, Disk, FileInfo, FileControl = FakeDisk.new()

test "a page that's listed and then can't be read is a failure, and not a false candidate" {
  io.make_folders("site")
  for name in ["a", "b", "c"] { io.save("site/{name}.txt", "tea") }
  var walking = Walk("site")
  walking.list_rest()
  listing = walking.finish(_ => true)
  wanted = query_of("tea")
  unwanted = unwanted_of([])
  standings = [Standing.candidate; 3]
  expect confirm(listing, standings, wanted, unwanted).matches.size == 3

  Fs.denied = ["site/{each("a", "b", "c")}.txt"]
  expect confirm(listing, standings, wanted, unwanted) fails io.Error { reason: :denied, .. }
  expect listing.read_words() fails io.Error { reason: :denied, .. }
}
