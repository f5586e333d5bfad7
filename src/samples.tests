// Made-up sites for the tests.
import random
import system { FileTime }
import ./index { Corpus, Index, PageFile }
import ./vocabulary { Percent }

// Returns each page's words. As in real text, a few words are everywhere and most are rare, and
// some pages are far longer than others.
pub fn random_site(seed: u64, page_count: Size) -> List<List<Text>> {
  var rng = random.new(seed), site = List<List<Text>>()
  for _ in 0..page_count {
    length = rng.below(2 << rng.below(6))
    site.push(List.filled_by(length, _ => "w{rng.below(2 << rng.below(9))}"))
  }

  site
}

pub fn page_name(number: Int) -> Text { "site/{number.zero_pad(3)}.txt" }

pub fn index_of(site: [List<Text>], share: Percent) -> Index {
  var corpus = Corpus()
  for number, words in site {
    modified = FileTime.from_seconds(1_800_000_000 - number, number * 1000)
    corpus.add(PageFile { name: page_name(number), size: words.size, modified }, Set.of(words))
  }

  Index.build(corpus, share)
}
