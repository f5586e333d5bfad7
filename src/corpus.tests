import random
import ./index_file
import ./samples { dealt_index, index_of, random_site }

type CoreCount = Size where 1 <= it <= 9

test "a word list keeps its numbers, whatever their size" (numbers: List<WordNumber>) {
  with_edges = numbers + [0xffff, 0x1_0000, 1]
  expect WordList.of(with_edges).all().sorted() == with_edges.sorted()
}

test "the file is the same however the pages are dealt" (
  seed: u64,
  page_count: u8,
  share: Percent,
  cores: CoreCount,
) {
  site = random_site(seed, page_count)
  var rng = random.new(seed)
  var turns = List.filled_by(site.size, number => (number, rng.below(1 + rng.below(cores))))
  rng.shuffle(edit turns)
  expect index_file.encode(dealt_index(site, share, cores, turns))
    == index_file.encode(index_of(site, share))
}

test "a word just over the share has its own row, however its pages are split among three cores" {
  // Six of the ten pages have "over", and five have "level".
  site = List.filled_by(10, number => if number < 5 {
    ["over", "level"].map(word => "{word}")
  } else if number == 5 {
    ["over"]
  } else {
    []
  })

  for first in 0..=6 {
    for second in first..=6 {
      turns = List.filled_by(10, number => (number, Int(number >= first) + Int(number >= second)))
      expect dealt_index(site, 50, 3, turns).vocabulary.common.keys() == ["over"]
    }
  }
}

test "a site with more words than two bytes can number" {
  set_time_limit(120s)
  site = List.filled_by(3, page => List.filled_by(40_000, at => "w{page * 15_000 + at}"))
  built = dealt_index(site, 50, 1, [(0, 0), (1, 0), (2, 0)])
  expect built.candidates(["w69999"]).has(samples.page_name(2))
}
