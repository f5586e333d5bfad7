// Whole commands on generated sites, compared with a plain look at every page.
import sim
import server/scenarios { CommandResult, read_file_bytes, run_command }
import /src/index_file
import /src/main { index_site, pages_shown, with_site }
import /src/samples { page_name, random_site }
import /src/vocabulary { Percent }

// A site with a text file for each list of words.
fn site_of(contents: [List<Text>]) -> List<(Text, Text)> {
  List.filled_by(contents.size, number => (page_name(number), contents[number].join(" ")))
}

// Compares a search with a look at every page, and returns the number of false candidates.
fn check_search(contents: [List<Text>], words: [Text]) -> Int {
  var holders = List<Text>()
  for number, page in contents {
    if words.all(word => page.has(word)) { holders.push(page_name(number)) }
  }

  saved = index_file.decode(read_file_bytes("idx") else panic("the index was saved"))
  candidates = saved.candidates(words).keys()
  false_count = candidates.count(name => not holders.has(name))

  result = run_command("search site idx {words.join(" ")}")
  expect pages_shown(result).sorted() == holders
  expect result.exit_code == if holders.is_empty() { 1 } else { 0 }
  expect result.stderr.contains("; {candidates.size} candidate")
  expect result.stderr.ends_with(", {false_count} false\n")
  false_count
}

// Checks that `--without` only takes the pages with those words from what a search prints, and that
// the counts are exact. Returns how many pages remain although they have all of a value's bits.
fn check_without(contents: [List<Text>], share: Percent, word: Str, values: [List<Text>]) -> Int {
  saved = index_file.decode(read_file_bytes("idx") else panic("the index was saved"))
  is_exact = values.map(value => {
    value.all(unwanted => {
      contents.count(page => page.has(unwanted)) * 100 * 100 > share.units * contents.size
    })
  })

  var left_out = Set<Text>(), unread = Set<Text>(), suspects = Set<Text>()
  for at, value in values {
    suspects.add_all(saved.candidates(value))
    for number, page in contents {
      if not value.all(unwanted => page.has(unwanted)) { continue }

      left_out.add(page_name(number))
      if is_exact[at] { unread.add(page_name(number)) }
    }
  }

  var expected = "", remaining = Set<Text>()
  for lines in run_command("search site idx {word}").stdout.lines().chunks(2) {
    if left_out.has(lines[0]) { continue }

    expected.add("{lines[0]}\n{lines[1]}\n")
    remaining.add(lines[0])
  }

  candidates = saved.candidates([word]).difference(unread).size
  options = values.map(value => "--without {value.join("-")}").join(" ")
  expect run_command("search site idx {word} {options}") == CommandResult {
    exit_code: if remaining.is_empty() { 1 } else { 0 },
    stdout: expected,
    stderr: "{remaining.size.with_noun("match", "matches")}; "
      + "{candidates.with_noun("candidate", "candidates")}, {candidates - remaining.size} false\n",
  }

  remaining.intersection(suspects).size
}

type PageCount = Size where it <= 80

test "a search agrees with reading every page" (
  seed: u64,
  page_count: PageCount,
  share: Percent,
  first: u8,
  second: u8,
) with scenarios {
  contents = random_site(seed, page_count)
  with_site(site_of(contents), () => {
    index_site("--share {share}")
    _ = check_search(contents, ["w{first}"])
    _ = check_search(contents, ["w{first % 8}", "w{second % 32}"])
  })
}

test "--without agrees with reading every page" (
  seed: u64,
  page_count: PageCount,
  share: Percent,
  first: u8,
  second: u8,
) with scenarios {
  contents = random_site(seed, page_count)
  with_site(site_of(contents), () => {
    index_site("--share {share}")
    _ = check_without(contents, share, "w0", [
      ["w{first % 8}", "w{second % 4}"],
      ["w{second % 32}"],
    ])
  })
}

test "false candidates are counted and never shown" with scenarios {
  contents = random_site(7, 200)
  with_site(site_of(contents), () => {
    index_site("--share 100")
    var total = 0
    for number in 0..8 { total += check_search(contents, ["w{number}"]) }
    expect total > 0
  })
}

test "a page that only has an unwanted word's bits is still shown" with scenarios {
  contents = random_site(7, 200)
  with_site(site_of(contents), () => {
    index_site("--share 50")
    var total = 0
    for number in 1..8 { total += check_without(contents, 50, "w0", [["w{number}"]]) }
    expect total > 0
  })
}

fn any_letters(most: Size, letters: [Text]) -> Text {
  List.filled_by(1 + Sim.below(most), _ => sim.one_of(letters)).join("")
}

test "without spaces, a search agrees with looking for each word's text" (share: Percent)
    with scenarios {
  letters: List<Text> = ["東", "京", "ก"]
  contents = List.filled_by(8, _ => List.filled_by(3, _ => any_letters(8, letters)))
  searches = List.filled_by(4, _ => List.filled_by(1 + Sim.below(2), _ => any_letters(4, letters)))
  with_site(site_of(contents), () => {
    index_site("--share {share}")
    for search in searches {
      var holders = List<Text>()
      for number, page in contents {
        if search.all(word => page.join(" ").contains(word)) { holders.push(page_name(number)) }
      }

      expect pages_shown(run_command("search site idx {search.join(" ")}")).sorted() == holders
    }
  })
}

test "without spaces, --without agrees with looking for each word's text" (is_exact: Bool)
    with scenarios {
  letters: List<Text> = ["東", "京", "ก"]
  contents = List.filled_by(8, _ => List.filled_by(2, _ => "tea {any_letters(8, letters)}"))
  values = List.filled_by(4, _ => List.filled_by(1 + Sim.below(2), _ => any_letters(4, letters)))
  with_site(site_of(contents), () => {
    index_site("--share {if is_exact { 0 } else { 50 }}")
    for value in values {
      var remaining = List<Text>()
      for number, page in contents {
        if not value.all(word => page.join(" ").contains(word)) {
          remaining.push(page_name(number))
        }
      }

      expect pages_shown(run_command("search site idx tea --without {value.join(",")}")).sorted()
        == remaining
    }
  })
}

test "inspect shows the groups, and which side of the share a word is on" with scenarios {
  // Of 20 pages, "tea" is on exactly half, and "cup" on one more.
  contents = List.filled_by(20, number => {
    var words: List<Text> = ["only{number}"]
    if number < 10 { words.push("tea") }
    if number < 11 { words.push("cup") }
    if number == 0 { words.extend(["a", "b", "c", "d", "e"]) }
    words
  })

  with_site(site_of(contents), () => {
    index_site("--share 50")
    expect run_command("inspect idx").stdout == """
      pages: 20
      words with their own row: 1 (on more than 50% of pages)
      words with fewer than 8 bits: 1

      signature bits  pages
                  64     19
                  80      1

      """
    expect run_command("inspect idx Cup tea only3").stdout
      == "cup: its own row, 11 pages\ntea: 2 bits, 10 candidates\nonly3: 8 bits, 1 candidate\n"
  })
}
