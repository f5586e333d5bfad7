// These tests run the real main on a simulated machine.
import file_details
import sim
import system
import server/scenarios {
  CommandResult, check_all_or_nothing, check_concurrent, main_host, read_file, read_file_bytes,
  remove_file, run_command, wait, write_file,
}
import ./plain
import ./samples { page_name, random_site }

// Runs the scene on a machine that has these files in site/.
fn with_site(files: [(Text, Text)], scene: fn()) {
  var on_disk: List<(Text, Text)> = [("site/.keep", "")]
  for (name, contents) in files { on_disk.push(("site/{name}", contents)) }
  scenarios.run(
    main,
    autostart: false,
    files: on_disk.map(file => (file.0[..], file.1.bytes)),
    scene,
  )
}

const water_site: List<(Text, Text)> = [
  ("tea.html", "<title>Tea</title><p>Green tea needs <em>cooler</em> water."),
  ("posts/bread.md", "# Bread\nFlour, water and salt. More water!"),
  ("posts/salt.txt", "Salt of the earth"),
  ("style.css", "water"),
  (".draft.md", "water"),
  (".git/notes.txt", "water"),
]

fn index_site(options: Str = "") {
  expect run_command("index site -o idx {options}").exit_code == 0
}

fn trouble(message: Str) -> CommandResult {
  CommandResult { exit_code: 2, stderr: "sitesearch: {message}\n" }
}

// The first line of each match, which has its name and any title.
fn pages_shown(result: CommandResult) -> List<Text> {
  result.stdout.lines().filter(line => not line.starts_with(" ")).map(line => "{line}")
}

test "index takes the pages, and leaves out hidden and other files" with scenarios {
  with_site(water_site, () => {
    result = run_command("index site -o idx")
    saved = read_file_bytes("idx") else panic("the index was saved")
    expect result == CommandResult { stdout: "indexed 3 pages in {saved.size} bytes\n" }
    expect index_file.decode(saved).candidates(["water"])
      == Set<Text>.of(["tea.html", "posts/bread.md"])
  })
}

test "index refuses a bad share, a missing site, and to overwrite another file" with scenarios {
  with_site(water_site, () => {
    for share in ["-1", "100.01", "0.001", "ten"] {
      result = run_command("index site -o idx --share {share}")
      expect result.exit_code == 2 and result.stderr.contains("--share")
    }

    expect run_command("index nowhere -o idx") == trouble(`"nowhere": no such file or folder`)
    expect run_command("index site -o site/posts/salt.txt").exit_code == 2
    expect run_command("index site -o site/style.css")
      == trouble("--out would replace a file that isn't an index")
    expect read_file("site/posts/salt.txt") == "Salt of the earth" and read_file("idx") is none
  })
}

test "a script that runs sitesearch isn't taken for an index" with scenarios {
  with_site(water_site, () => {
    script = "sitesearch index site -o idx\n"
    write_file("reindex.sh", script)
    expect run_command("index site -o reindex.sh")
      == trouble("--out would replace a file that isn't an index")
    expect read_file("reindex.sh") == script
    expect run_command("search site reindex.sh tea") == trouble(`"reindex.sh": this isn't an index`)
  })
}

test "a build replaces no other file, however much of it is like an index" (
  shared: u8,
  ending: Text,
) with scenarios {
  with_site(water_site, () => {
    index_site()
    saved = read_file_bytes("idx") else panic("the index was saved")
    start = saved[..Int(shared) % "sitesearch index 2 unicode ".size]
    other = concat([start, "-", ending])
    write_file("other", other)
    expect run_command("index site -o other").exit_code == 2
    expect read_file_bytes("other") == other
  })
}

test "a build replaces an empty file, a damaged index and one of another version" with scenarios {
  with_site(water_site, () => {
    index_site()
    saved = read_file_bytes("idx") else panic("the index was saved")
    for before in [[], copy saved[..40], copy "sitesearch index 10 unicode 99.0.0\n".bytes] {
      write_file("idx", before)
      index_site()
      expect read_file_bytes("idx") == saved
    }
  })
}

test "through a link, a build only replaces an index" with scenarios {
  with_site(water_site, () => {
    index_site("--share 50")
    write_file("site/empty.md", "")
    target = each("idx", "site/empty.md", "site/tea.html", "site/missing.md")
    main_host().edit_disk(disk => {
      with Fs, Disk, FileInfo, FileControl = edit disk {
        file_details.make_symlink(system.any_path(target), "link")
      }
    })

    before = read_file_bytes(target)
    expect run_command("index site -o link").exit_code == if target == "idx" { 0 } else { 2 }
    expect (read_file_bytes(target) == before) == (target != "idx")
  })
}

test "whatever fails, the index is the old one or the new one" with scenarios {
  with_site(water_site, () => {
    index_site()
    write_file("site/new.txt", "new")
    check_all_or_nothing("index site -o idx")
  })
}

test "a search that overlaps a build uses the old index or the new one" with scenarios {
  with_site(water_site, () => {
    index_site()
    write_file("site/new.txt", "water")
    check_concurrent("search site idx water", "index site -o idx --share 100")
    check_concurrent("index site -o idx", "search site idx water")
  })
}

test "a page or folder that can't be read fails the command, with no partial answer"
    with scenarios {
  with_site(water_site, () => {
    index_site()
    saved = read_file_bytes("idx")

    // The fake disk also denies a look at the entry, so it's listing the site that fails.
    denied = each("site/tea.html", "site/posts")
    main_host().edit_disk(disk => disk.denied = [denied])
    for command in ["search site idx water", "index site -o idx --share 100"] {
      expect run_command(command) == trouble(`"site": access is denied`)
    }

    expect read_file_bytes("idx") == saved
  })
}

test "search shows the pages that hold every word, best first" with scenarios {
  with_site(water_site, () => {
    index_site()
    expect run_command("search site idx water") == CommandResult {
      stdout: "posts/bread.md: Bread\n  Flour, [water] and salt. More [water]!\n"
        + "tea.html: Tea\n  Green tea needs cooler [water].\n",
      stderr: "2 matches; 2 candidates, 0 false\n",
    }

    expect run_command("search site idx SALT 'the earth'").stdout
      == "posts/salt.txt\n  [Salt] of [the] [earth]\n"
    expect run_command("search site idx salt tea")
      == CommandResult { exit_code: 1, stderr: "0 matches; 0 candidates, 0 false\n" }
  })
}

test "a short title comes first, and a long page doesn't win by its length" with scenarios {
  with_site(water_site, () => {
    write_file("site/a.txt", "{"oolong leaf ".repeat(3)}{" ".repeat(11_000)}")
    write_file("site/b.txt", "{"oolong ".repeat(9)}leaf")
    write_file("site/c.txt", "oolong leaf oolong leaf")
    write_file("site/d.html", "<title>Oolong leaves</title>leaf")
    write_file("site/e.html", "<title>An oolong leaf</title>oolong leaf")
    write_file("site/f.html", "<title>Oolong \n\n &mdash; leaf</title>")
    index_site()
    expect pages_shown(run_command("search site idx oolong leaf")) == [
      "f.html: Oolong — leaf",
      "e.html: An oolong leaf",
      "c.txt",
      "d.html: Oolong leaves",
      "b.txt",
      "a.txt",
    ]
  })
}

test "a heading with every word comes after titles and before text" with scenarios {
  with_site(water_site, () => {
    write_file("site/a.html", "<h2>Oolong</h2><h2>Leaf</h2>oolong leaf")
    write_file("site/b.html", "<h2>Oolong leaf</h2>")
    write_file("site/c.html", "<h2>Oolong leaf</h2><template></template>")  // This one is unusual.
    write_file("site/c.md", "Dried\n## Oolong leaf, and much else besides that is rolled up\n")
    write_file("site/d.txt", "Dried\n## Oolong leaf\n")
    write_file("site/d.html", "<title>A long title about an oolong leaf</title>")
    index_site()
    expect pages_shown(run_command("search site idx oolong leaf")) == [
      "d.html: A long title about an oolong leaf",
      "b.html",
      "c.html",
      "c.md",
      "a.html",
      "d.txt",
    ]
  })
}

test "screenfuls make up the full list, and each has the whole search's counts" with scenarios {
  with_site(water_site, () => {
    for number in 0..5 { write_file("site/{number}.txt", "water") }
    index_site()
    whole = run_command("search site idx water")
    limit = each(1, 3, 7, 8)
    var joined = ""
    for skip in 0..7 + limit by limit {
      result = run_command("search site idx water --skip {skip} --limit {limit}")
      expect result.exit_code == 0 and result.stderr == whole.stderr
      expect pages_shown(result).size == (7 - skip).clamp(0, limit)
      joined.add(result.stdout)
    }

    expect joined == whole.stdout
  })
}

test "--skip and --limit take whole numbers of any size, and nothing else" with scenarios {
  with_site(water_site, () => {
    index_site()
    whole = run_command("search site idx water")
    huge = "9".repeat(30)
    expect run_command("search site idx water --skip 0 --limit {huge}") == whole
    expect run_command("search site idx water --skip {huge}")
      == CommandResult { ..whole, stdout: "" }
    expect run_command("search site idx coffee --skip 1").exit_code == 1
    for option in [
      "--limit 0", "--limit -1", "--limit ten", "--limit", "--skip -1", "--skip 1.5", "--skip=",
    ] {
      result = run_command("search site idx water {option}")
      expect result.exit_code == 2 and result.stdout == ""
      expect result.stderr.contains(option.first_bytes("--skip".size))
    }
  })
}

const tea_site: List<(Text, Text)> = [
  ("tea.html", "<title>Green tea</title><p>Use cooler water."),
  (
    "post.md",
    "---\ntitle: \"Brewing green tea\"\ntags: [japan]\n---\nGreen tea, or \"green\" tea.\n",
  ),
  ("drinks.html", "<title>Drinks</title><h2>Tea, <em>green</em> or black</h2><p>Both are good."),
  ("shop.md", "# Shop\n## Green tea\nSold out.\n"),
  ("split.html", "<title>Tea</title><h2>Green</h2><h2>Tea</h2><p>tea tea tea"),
  ("script.md", "```\n# green tea\n```\nGreen tea.\n"),
  ("log.txt", "## green tea\ngreen tea{" ".repeat(6000)}"),
  ("bread.txt", "Flour, water and salt.\n"),
]

test "the best pages come first, a screenful at a time" with scenarios {
  with_site(tea_site, () => {
    index_site()
    expect run_command("search site idx green tea").stdout == """
      tea.html: Green tea
        Use cooler water.
      post.md: Brewing green tea
        --- tags: [japan] --- [Green] [tea], or "[green]" [tea].
      shop.md: Shop
        ## [Green] [tea] Sold out.
      drinks.html: Drinks
        [Tea], [green] or black Both are good.
      script.md
        ``` # [green] [tea] ``` [Green] [tea].
      split.html: Tea
        [Green] [Tea] [tea] [tea] [tea]
      log.txt
        ## [green] [tea] [green] [tea]

      """
    expect run_command("search site idx tea green tea --skip 2 --limit 2") == CommandResult {
      stdout: "shop.md: Shop\n  ## [Green] [tea] Sold out.\n"
        + "drinks.html: Drinks\n  [Tea], [green] or black Both are good.\n",
      stderr: "7 matches; 7 candidates, 0 false\n",
    }

    write_file("site/zen.md", "---\r\ntitle: 'Tea: green'\r\n---\r\nSit.\r\n")
    result = run_command("search site idx green tea --limit 3")
    expect result.exit_code == 0 and result.stderr.starts_with("8 matches")
    expect result.stdout == """
      tea.html: Green tea
        Use cooler water.
      zen.md: Tea: green
        --- --- Sit.
      post.md: Brewing green tea
        --- tags: [japan] --- [Green] [tea], or "[green]" [tea].

      """
  })
}

test "--json prints one line, or nothing after an error" with scenarios {
  with_site(tea_site, () => {
    index_site()
    counts = "7 matches; 7 candidates, 0 false\n"
    expect run_command("search site idx green tea --json --skip 1 --limit 4") == CommandResult {
      stdout: `{"matches":7,"results":[`
        + `{"page":"post.md","title":"Brewing green tea","in":"title","snippet":`
        + `["--- tags: [japan] --- ","Green"," ","tea",", or \"","green","\" ","tea","."]},`
        + `{"page":"shop.md","title":"Shop","in":"heading","snippet":`
        + `["## ","Green"," ","tea"," Sold out."]},`
        + `{"page":"drinks.html","title":"Drinks","in":"heading","snippet":`
        + `["","Tea",", ","green"," or black Both are good."]},`
        + `{"page":"script.md","title":"","in":"text","snippet":`
        + "[\"``` # \",\"green\",\" \",\"tea\",\" ``` \",\"Green\",\" \",\"tea\",\".\"]}]}\n",
      stderr: counts,
    }

    expect run_command("search site idx green tea --json --skip 7")
      == CommandResult { stdout: `{"matches":7,"results":[]}` + "\n", stderr: counts }
    nothing = run_command("search site idx title --json")
    expect nothing.exit_code == 1 and nothing.stdout == `{"matches":0,"results":[]}` + "\n"
    expect run_command("search site idx green tea --json --limit 0")
      == trouble("--limit: must be at least 1 (see --help)")
    expect run_command("search site nowhere tea --json")
      == trouble(`"nowhere": no such file or folder`)
  })
}

const milk_site: List<(Text, Text)> = [
  ("green.html", "<title>Green tea</title><p>Use cooler water."),
  ("chai.md", "# Chai\nBlack tea with milk and sugar.\n"),
  ("milk.html", "<title>Milk tea</title><p>Shake it cold."),
  ("lemon.txt", "Tea with lemon and sugar.\n"),
  ("shake.html", `<h2>Tea</h2><p class="milk">Not a milkshake.<!-- milk -->`),
  ("bread.md", "Flour, milk and salt.\n"),
]

const green_shown = "green.html: Green tea\n  Use cooler water.\n"
const shake_shown = "shake.html\n  [Tea] Not a milkshake.\n"
const lemon_shown = "lemon.txt\n  [Tea] with lemon and sugar.\n"

test "--without leaves out the pages that have all the words of any one value" with scenarios {
  with_site(milk_site, () => {
    index_site("--share {each(0, 100)}")
    expect run_command("search site idx tea --without MILK").stdout
      == green_shown + shake_shown + lemon_shown
    expect run_command("search site idx --without milk tea --without lemon").stdout
      == green_shown + shake_shown
    expect run_command("search site idx tea --without 'sugar, milk'").stdout
      == "milk.html: Milk tea\n  Shake it cold.\n" + green_shown + shake_shown + lemon_shown
    expect run_command("search site idx tea --without milk --json --skip 1 --limit 1").stdout
      == `{"matches":3,"results":[{"page":"shake.html","title":"","in":"heading","snippet":`
        + `["","Tea"," Not a milkshake."]}]}`
        + "\n"
    nothing = run_command("search site idx tea --without tea")
    expect nothing.exit_code == 1 and nothing.stdout == ""
    expect nothing.stderr.starts_with("0 matches")
  })
}

test "a candidate that's read and then left out is a false one" with scenarios {
  with_site(milk_site, () => {
    index_site("--share 100")
    expect run_command("search site idx tea --without milk").stderr
      == "3 matches; 5 candidates, 2 false\n"
  })
}

test "a page that the index shows to have the words isn't a candidate" with scenarios {
  with_site(milk_site, () => {
    index_site("--share 0")
    for (values, counts) in [
      ("MILK", "3 matches; 3 candidates, 0 false\n"),
      ("milk --without lemon", "2 matches; 2 candidates, 0 false\n"),
      ("'sugar, milk'", "4 matches; 4 candidates, 0 false\n"),
      ("tea", "0 matches; 0 candidates, 0 false\n"),
    ] {
      expect run_command("search site idx tea --without {values}").stderr == counts
    }
  })
}

test "new and changed pages are left out for the words that they have now" with scenarios {
  with_site(milk_site, () => {
    index_site("--share 0")
    write_file("site/latte.txt", "Tea and milk.\n")
    write_file("site/mint.txt", "Mint tea.\n")
    expect run_command("search site idx tea --without milk") == CommandResult {
      stdout: green_shown + shake_shown + "mint.txt\n  Mint [tea].\n" + lemon_shown,
      stderr: "4 matches; 3 candidates, 0 false; also read 2 new or changed pages, so build the index again\n",
    }

    write_file("site/chai.md", "Black tea")
    write_file("site/lemon.txt", "Tea with milk")
    expect pages_shown(run_command("search site idx tea --without milk"))
      == ["green.html: Green tea", "shake.html", "chai.md", "mint.txt"]
  })
}

test "a page isn't left out for having an unwanted word's pairs in different places"
    with scenarios {
  with_site(water_site, () => {
    write_file("site/a.txt", "茶、東京と京都")
    write_file("site/b.txt", "茶、東京都")
    write_file("site/c.txt", "茶、京、東")
    index_site("--share 0")
    expect run_command("search site idx 茶 --without 東京都") == CommandResult {
      stdout: "c.txt\n  [茶]、京、東\na.txt\n  [茶]、東京と京都\n",
      stderr: "2 matches; 3 candidates, 1 false\n",
    }

    expect run_command("search site idx 茶 --without 東京") == CommandResult {
      stdout: "c.txt\n  [茶]、京、東\n",
      stderr: "1 match; 1 candidate, 0 false\n",
    }
  })
}

test "each --without needs a word, and so does the search itself" with scenarios {
  with_site(milk_site, () => {
    index_site("--share 0")
    for options in ["--without '?!' --json", "--without=", "--without milk --without ."] {
      expect run_command("search site idx tea {options}")
        == trouble("--without needs a letter or a digit")
    }

    for arguments in ["--without milk", "... --without milk", "tea --without"] {
      result = run_command("search site idx {arguments}")
      expect result.exit_code == 2 and result.stdout == ""
    }
  })
}

test "a page is left out even if the index missed the edit that gave it the word" with scenarios {
  with_site(milk_site, () => {
    index_site("--share 0")
    write_file("site/lemon.txt", "Tea with milk, and sugar.\n")  // The size is as it was.
    expect run_command("search site idx tea --without milk --size-only") == CommandResult {
      stdout: green_shown + shake_shown,
      stderr: "2 matches; 3 candidates, 1 false\n",
    }
  })
}

test "an unwanted word counts anywhere in a long page, and only as the page is finally read"
    with scenarios {
  with_site(water_site, () => {
    filler = "<p>{"so on ".repeat(100)}</p>".repeat(250)
    write_file("site/long.html", "oolong milk{filler}sugar")

    // This page turns out not to be UTF-8, so its first word isn't "café" after all.
    write_file("site/old.html", concat(["café oolong{filler}", [0xe9]]))
    index_site("--share 100")
    expect pages_shown(run_command("search site idx oolong --without 'sugar milk' --without café"))
      == ["old.html"]
  })
}

test "search refuses an empty search, and a missing or bad index" with scenarios {
  with_site(water_site, () => {
    expect run_command("search site idx tea") == trouble(`"idx": no such file or folder`)
    expect run_command("search site site/tea.html tea")
      == trouble(`"site/tea.html": this isn't an index`)
    index_site()
    expect run_command("search site idx").exit_code == 2
    expect run_command("search site idx ...").stderr.contains("a search needs a letter or a digit")
    saved = read_file_bytes("idx") else panic("the index was saved")
    write_file("idx", saved[..saved.size - 1])
    expect run_command("search site idx tea")
      == trouble(`"idx": the index is damaged, so build it again`)
  })
}

test "a word in a script without spaces has to be on the page in one piece" with scenarios {
  with_site(water_site, () => {
    write_file("site/a.txt", "東京と京都")
    write_file("site/b.txt", "東、東、東京都")
    write_file("site/c.txt", "東京都と東京都")
    index_site()
    expect run_command("search site idx 東京都") == CommandResult {
      stdout: "c.txt\n  [東京都]と[東京都]\nb.txt\n  東、東、[東京都]\n",
      stderr: "2 matches; 3 candidates, 1 false\n",
    }
  })
}

test "a word is found when its reading is written above it" with scenarios {
  with_site(water_site, () => {
    write_file("site/a.html", "<ruby>東<rt>とう</rt>京<rt>きょう</rt></ruby>")
    write_file("site/b.html", "<ruby>Kyoto<rt>kyouto</rt></ruby>")
    index_site()
    expect run_command("search site idx 東京").stdout == "a.html\n  [東京] とう きょう\n"
    expect run_command("search site idx kyoto").stdout == "b.html\n  [Kyoto] kyouto\n"
  })
}

test "front matter gives a page its title, and the word before that isn't searched" with scenarios {
  with_site(water_site, () => {
    write_file("site/a.md", "---\ntitle: \"Oolong\"\ntags: [china]\n---\nRolled leaves")
    index_site("--share 0")
    expect run_command("search site idx oolong china").stdout
      == "a.md: Oolong\n  --- tags: [[china]] --- Rolled leaves\n"
    expect run_command("search site idx title").stderr == "0 matches; 0 candidates, 0 false\n"
  })
}

test "a page can't send control characters to the terminal" with scenarios {
  with_site(water_site, () => {
    write_file("site/odd\n.html", "<title>\u{1b}c</title>odd\n\u{1b}c")
    index_site()
    expect run_command("search site idx odd").stdout
      == "odd\u{fffd}.html: \u{fffd}c\n  [odd] \u{fffd}c\n"
  })
}

test "a control character after a word doesn't count the word twice" with scenarios {
  with_site(water_site, () => {
    write_file("site/a.txt", "4")
    write_file("site/b.txt", "4\u{14}")
    write_file("site/c.txt", "1 A’B\u{11}")
    index_site()
    expect run_command("search site idx 4").stdout == "a.txt\n  [4]\nb.txt\n  [4]\u{fffd}\n"
    expect run_command("search site idx a b 1").stdout == "c.txt\n  [1] [A]’[B]\u{fffd}\n"
  })
}

test "pages that were added, edited or removed since the build are searched as they are now"
    with scenarios {
  with_site(water_site, () => {
    index_site()
    wait(1s)
    write_file("site/new.txt", "water")
    write_file("site/posts/salt.txt", "Salt of the water")  // The size is as it was.
    write_file("site/tea.html", "Dry leaves")
    remove_file("site/posts/bread.md")
    expect run_command("search site idx water") == CommandResult {
      stdout: "new.txt\n  [water]\nposts/salt.txt\n  Salt of the [water]\n",
      stderr: "2 matches; 0 candidates, 0 false; also read 3 new or changed pages, so build the index again\n",
    }
  })
}

test "--size-only trusts the index for a page whose time alone has changed" with scenarios {
  with_site(water_site, () => {
    index_site()
    wait(1s)
    write_file("site/posts/salt.txt", "Salt of the earth")
    expect run_command("search site idx earth --size-only").stderr
      == "1 match; 1 candidate, 0 false\n"
    write_file("site/posts/salt.txt", "Pepper")
    expect run_command("search site idx pepper --size-only").stdout
      == "posts/salt.txt\n  [Pepper]\n"
  })
}

test "a long page is read in pieces, and an unusual one is read again" with scenarios {
  with_site(water_site, () => {
    filler = "<p>{"so on ".repeat(100)}</p>".repeat(250)
    write_file("site/long.html", "<title>Long</title>oolong{filler}<b>oo</b>long café")
    write_file("site/old.html", concat(["oolong{filler}oolong oolong caf", [0xe9]]))
    index_site()
    context = "…on{" so on".repeat(6)}"
    expect run_command("search site idx oolong café").stdout
      == "old.html\n  {context} [oolong] [oolong] [café]\nlong.html: Long\n  {context} [oolong] [café]\n"
  })
}

test "an index that can't be skimmed is read whole" with scenarios {
  with_site(water_site, () => {
    // This word is listed in the index, and is longer than the buffer that a search skims with.
    write_file("site/long.txt", "{"x".repeat(70_000)} salt")
    index_site("--share 0")
    expect run_command("search site idx salt water") == CommandResult {
      stdout: "posts/bread.md: Bread\n  Flour, [water] and [salt]. More [water]!\n",
      stderr: "1 match; 1 candidate, 0 false\n",
    }

    expect run_command("search site idx water --without salt") == CommandResult {
      stdout: "tea.html: Tea\n  Green tea needs cooler [water].\n",
      stderr: "1 match; 1 candidate, 0 false\n",
    }
  })
}

// Compares a search with a look at every page, and returns the number of false candidates.
fn check_search(contents: [List<Text>], words: [Text]) -> Int {
  var holders = List<Text>()
  for number, page in contents {
    if words.all(word => page.has(word)) { holders.push(page_name(number)) }
  }

  saved = index_file.decode(read_file_bytes("idx") else panic("the index was saved"))
  candidates = saved.candidates(words).keys()
  false_count = candidates.count(name => not holders.has(name))

  result = run_command("search site idx {words.join(" ")}")
  expect pages_shown(result).sorted() == holders
  expect result.exit_code == if holders.is_empty() { 1 } else { 0 }
  expect result.stderr.contains("; {candidates.size} candidate")
  expect result.stderr.ends_with(", {false_count} false\n")
  false_count
}

// Checks that `--without` only takes the pages with those words from what a search prints, and that
// the counts are exact. Returns how many pages remain although they have all of a value's bits.
fn check_without(contents: [List<Text>], share: Percent, word: Str, values: [List<Text>]) -> Int {
  saved = index_file.decode(read_file_bytes("idx") else panic("the index was saved"))
  is_exact = values.map(value => {
    value.all(unwanted => {
      contents.count(page => page.has(unwanted)) * 100 * 100 > share.units * contents.size
    })
  })

  var left_out = Set<Text>(), unread = Set<Text>(), suspects = Set<Text>()
  for at, value in values {
    suspects.add_all(saved.candidates(value))
    for number, page in contents {
      if not value.all(unwanted => page.has(unwanted)) { continue }

      left_out.add(page_name(number))
      if is_exact[at] { unread.add(page_name(number)) }
    }
  }

  var expected = "", remaining = Set<Text>()
  for lines in run_command("search site idx {word}").stdout.lines().chunks(2) {
    if left_out.has(lines[0]) { continue }

    expected.add("{lines[0]}\n{lines[1]}\n")
    remaining.add(lines[0])
  }

  candidates = saved.candidates([word]).difference(unread).size
  options = values.map(value => "--without {value.join("-")}").join(" ")
  expect run_command("search site idx {word} {options}") == CommandResult {
    exit_code: if remaining.is_empty() { 1 } else { 0 },
    stdout: expected,
    stderr: "{remaining.size.with_noun("match", "matches")}; "
      + "{candidates.with_noun("candidate", "candidates")}, {candidates - remaining.size} false\n",
  }

  remaining.intersection(suspects).size
}

// A site with a text file for each list of words.
fn site_of(contents: [List<Text>]) -> List<(Text, Text)> {
  List.filled_by(contents.size, number => (page_name(number), contents[number].join(" ")))
}

type PageCount = Size where it <= 80

test "a search agrees with reading every page" (
  seed: u64,
  page_count: PageCount,
  share: Percent,
  first: u8,
  second: u8,
) with scenarios {
  contents = random_site(seed, page_count)
  with_site(site_of(contents), () => {
    index_site("--share {share}")
    _ = check_search(contents, ["w{first}"])
    _ = check_search(contents, ["w{first % 8}", "w{second % 32}"])
  })
}

test "--without agrees with reading every page" (
  seed: u64,
  page_count: PageCount,
  share: Percent,
  first: u8,
  second: u8,
) with scenarios {
  contents = random_site(seed, page_count)
  with_site(site_of(contents), () => {
    index_site("--share {share}")
    _ = check_without(contents, share, "w0", [
      ["w{first % 8}", "w{second % 4}"],
      ["w{second % 32}"],
    ])
  })
}

test "a page that only has an unwanted word's bits is still shown" with scenarios {
  contents = random_site(7, 200)
  with_site(site_of(contents), () => {
    index_site("--share 50")
    var total = 0
    for number in 1..8 { total += check_without(contents, 50, "w0", [["w{number}"]]) }
    expect total > 0
  })
}

fn any_letters(most: Size, letters: [Text]) -> Text {
  List.filled_by(1 + Sim.below(most), _ => sim.one_of(letters)).join("")
}

test "without spaces, a search agrees with looking for each word's text" (share: Percent)
    with scenarios {
  letters: List<Text> = ["東", "京", "ก"]
  contents = List.filled_by(8, _ => List.filled_by(3, _ => any_letters(8, letters)))
  searches = List.filled_by(4, _ => List.filled_by(1 + Sim.below(2), _ => any_letters(4, letters)))
  with_site(site_of(contents), () => {
    index_site("--share {share}")
    for search in searches {
      var holders = List<Text>()
      for number, page in contents {
        if search.all(word => page.join(" ").contains(word)) { holders.push(page_name(number)) }
      }

      expect pages_shown(run_command("search site idx {search.join(" ")}")).sorted() == holders
    }
  })
}

test "without spaces, --without agrees with looking for each word's text" (is_exact: Bool)
    with scenarios {
  letters: List<Text> = ["東", "京", "ก"]
  contents = List.filled_by(8, _ => List.filled_by(2, _ => "tea {any_letters(8, letters)}"))
  values = List.filled_by(4, _ => List.filled_by(1 + Sim.below(2), _ => any_letters(4, letters)))
  with_site(site_of(contents), () => {
    index_site("--share {if is_exact { 0 } else { 50 }}")
    for value in values {
      var remaining = List<Text>()
      for number, page in contents {
        if not value.all(word => page.join(" ").contains(word)) {
          remaining.push(page_name(number))
        }
      }

      expect pages_shown(run_command("search site idx tea --without {value.join(",")}")).sorted()
        == remaining
    }
  })
}

test "false candidates are counted and never shown" with scenarios {
  contents = random_site(7, 200)
  with_site(site_of(contents), () => {
    index_site("--share 100")
    var total = 0
    for number in 0..8 { total += check_search(contents, ["w{number}"]) }
    expect total > 0
  })
}

test "inspect shows the groups, and which side of the share a word is on" with scenarios {
  // Of 20 pages, "tea" is on exactly half, and "cup" on one more.
  contents = List.filled_by(20, number => {
    var words: List<Text> = ["only{number}"]
    if number < 10 { words.push("tea") }
    if number < 11 { words.push("cup") }
    if number == 0 { words.extend(["a", "b", "c", "d", "e"]) }
    words
  })

  with_site(site_of(contents), () => {
    index_site("--share 50")
    expect run_command("inspect idx").stdout == """
      pages: 20
      words with their own row: 1 (on more than 50% of pages)
      words with fewer than 8 bits: 1

      signature bits  pages
                  64     19
                  80      1

      """
    expect run_command("inspect idx Cup tea only3").stdout
      == "cup: its own row, 11 pages\ntea: 2 bits, 10 candidates\nonly3: 8 bits, 1 candidate\n"
  })
}

// Checks that the search finds the page with this title and snippet, that `--without` the same
// words leaves out just that page, and that no word in `lacks` is found. The site has the page
// twice, in case reading one changes how the next is read.
fn check_found(page: [u8], search: Str, snippet: Str, title: Str = "", lacks: [Str] = []) {
  shown = if title == "" { "\n  {snippet}\n" } else { ": {title}\n  {snippet}\n" }
  without = "--without {search.replace(" ", ",")}"
  var answers: List<(Text, Text)> = [
    (search, "a.html{shown}b.html{shown}"),
    ("{search} {without}", ""),
    ("tea {without}", "milk.html: Tea\n  Add milk.\n"),
  ]

  for word in lacks { answers.push((word, "")) }
  with_site([("milk.html", "<title>Tea</title><p>Add milk.")], () => {
    for name in ["a", "b"] { write_file("site/{name}.html", page) }
    index_site()
    for (arguments, stdout) in answers {
      result = run_command("search site idx {arguments}")
      expect result.stdout == stdout and result.exit_code == if stdout == "" { 1 } else { 0 }
    }
  })
}

test "what's left open in a noscript ends with it" with scenarios {
  left_open = each(`<iframe src="ns.html" height="0" width="0"/>`, "<style>", "<!-- no scripts")
  start = "<title>Tea</title><body><noscript>"
  page = "{start}Enable scripts.{left_open}</noscript><p>Use cooler water."
  check_found(page, "scripts water", "Enable [scripts]. Use cooler [water].", title: "Tea")

  with_no_text = "{start}{left_open}</noscript><p>Filter the water."
  check_found(with_no_text, "water", "Filter the [water].", title: "Tea")
}

test "a charset counts when it's declared just after <body>" with scenarios {
  meta = each(
    `<meta charset="windows-1251">`,
    `<meta http-equiv="Content-Type" content="text/html; charset=windows-1251">`,
  )
  page = concat(["<html><body>{meta}<p>tea ", [0xef, 0xf0, 0xe8, 0xe2, 0xe5, 0xf2]])
  check_found(page, "привет", "tea [привет]")

  // This page is also valid as UTF-8.
  japanese = "<html><body><meta charset=\"iso-2022-jp\"><p>Visit \u{1b}$BEl5~\u{1b}(B"
  check_found(japanese, "東京", "Visit [東京]")
}

test "an icon that lacks its </svg> ends with the element that it's in" with scenarios {
  (start, end) =
    each(("<div>", "</div>"), ("<a>", "</a>"), (`<a href="/">`, "</a>"), ("<button>", "</button>"))
  icon = `<svg><use href="#home"/>`
  script = "<script>{each(`for(i=0;i<n;i++){}`, `if(a<b){}`)}</script>"
  page = "<title>Tea</title>{start}{icon}{end}{script}{each("<p>", "")}Use cooler water."
  check_found(page, "water", "Use cooler [water].", title: "Tea")
}

test "the parts of a formula are words of their own" with scenarios {
  annotation = `<annotation encoding="application/x-tex">42</annotation>`
  cost = "<p>It costs <math><semantics><mn>42</mn>{annotation}</semantics></math> euros."
  check_found(cost, "42", "It costs [42] [42] euros.", lacks: ["4242"])
  expect not plain.html_words_of(cost).has("4242")

  fraction = "<mfrac><mtext>distance</mtext><mtext>time</mtext></mfrac>"
  speed = "<p>Speed is<math display=\"block\">{fraction}</math>here."
  check_found(speed, "distance time", "Speed is [distance] [time] here.")
}

test "the lines of a drawing's label are words of their own" with scenarios {
  bold_part = `bal<tspan font-weight="bold">anc</tspan>`
  lines = each<Text>(
    `<text><tspan x="0" y="20">Load</tspan><tspan x="0" y="40">balancer</tspan></text>`,
    "<text>Load<tspan dy=\"20\">{bold_part}</tspan>er</text>",
    "<text><tspan x=\"0\" y=\"20\">Load</tspan><tspan dy=\"20\">{bold_part}</tspan>er</text>",
    `<text><textPath href="#a">Load</textPath><textPath href="#b">balancer</textPath></text>`,
    "<foreignObject>Load</foreignObject><foreignObject>balancer</foreignObject>",
  )

  check_found("<svg>{lines}</svg>", "load balancer", "[Load] [balancer]")

  paths = `<text><textPath href="#a">Load</textPath><textPath href="#b">on</textPath></text>`
  boxes = "<foreignObject>the</foreignObject><foreignObject>balancer</foreignObject>"
  check_found("<svg>{paths}{boxes}</svg>", "load balancer", "[Load] on the [balancer]")
}
