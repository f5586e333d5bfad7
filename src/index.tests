import ./samples { index_of, page_name, random_site }

type WholePercent = Int where 0 <= it <= 100

fn pages_with(site: [List<Text>], words: [Text]) -> Set<Text> {
  var names = Set<Text>()
  for number, page in site {
    if words.all(word => page.has(word)) { names.add(page_name(number)) }
  }

  names
}

test "no page is missed, and words above the share have exact rows" (
  seed: u64,
  page_count: u8,
  percent: WholePercent,
) {
  site = random_site(seed, page_count)
  built = index_of(site, Percent.units(percent * 100))
  expect built.page_count() == site.size

  for number in [0, 1, 2, 3, 5, 9, 17, 40, 100, 300, 999] {
    word = "w{number}"
    holders = pages_with(site, [word])
    is_common = holders.size * 100 > percent * site.size
    expect (built.vocabulary.term(word) is :own_row(_)) == is_common
    expect built.candidates([word]).has_all(holders)
    if is_common { expect built.candidates([word]) == holders }
  }

  for number, page in site.first_items(10) { expect built.candidates(page).has(page_name(number)) }
}

test "pages of similar length share a signature size" {
  site = [100, 3, 1000, 102, 0].map(length => List.filled_by(length, at => "{length}x{at}"))
  groups = index_of(site, 50).groups
  expect groups.map(group => group.files.map(file => file.size)) == [[3, 0], [100, 102], [1000]]
  expect groups.map(group => group.signatures.size()) == [64, 1438, 13_378]
}

test "few of the pages that lack a word are candidates" {
  site = random_site(1, 1000)
  built = index_of(site, 10)
  var false_candidates = 0
  for number in 0..100 {
    false_candidates += built.candidates(["absent{number}"]).size
  }

  expect false_candidates < 100 * 1000 / 256
}

test "an empty site has no candidates" { expect index_of([], 10).candidates(["a"]).is_empty() }
