// Searching, with an index that may be bad or out of date.
import server/scenarios {
  CommandResult, read_file_bytes, remove_file, run_command, wait, write_file,
}
import /src/main { index_site, trouble, water_site, with_site }

test "search shows the pages that hold every word, best first" with scenarios {
  with_site(water_site, () => {
    index_site()
    expect run_command("search site idx water") == CommandResult {
      stdout: "posts/bread.md: Bread\n  Flour, [water] and salt. More [water]!\n"
        + "tea.html: Tea\n  Green tea needs cooler [water].\n",
      stderr: "2 matches; 2 candidates, 0 false\n",
    }

    expect run_command("search site idx SALT 'the earth'").stdout
      == "posts/salt.txt\n  [Salt] of [the] [earth]\n"
    expect run_command("search site idx salt tea")
      == CommandResult { exit_code: 1, stderr: "0 matches; 0 candidates, 0 false\n" }
  })
}

test "search refuses an empty search, and a missing or bad index" with scenarios {
  with_site(water_site, () => {
    expect run_command("search site idx tea") == trouble(`"idx": no such file or folder`)
    expect run_command("search site site/tea.html tea")
      == trouble(`"site/tea.html": this isn't an index`)
    index_site()
    expect run_command("search site idx").exit_code == 2
    expect run_command("search site idx ...").stderr.contains("a search needs a letter or a digit")
    saved = read_file_bytes("idx") else panic("the index was saved")
    for damaged in [copy saved[..saved.size - 1], concat([saved.cut('\n').0, "\nrubbish"])] {
      write_file("idx", damaged)
      expect run_command("search site idx tea")
        == trouble(`"idx": the index is damaged, so build it again`)
    }
  })
}

test "an index that can't be skimmed is read whole" with scenarios {
  with_site(water_site, () => {
    // This word is listed in the index, and is longer than the buffer that a search skims with.
    write_file("site/long.txt", "{"x".repeat(70_000)} salt")
    index_site("--share 0")
    expect run_command("search site idx salt water") == CommandResult {
      stdout: "posts/bread.md: Bread\n  Flour, [water] and [salt]. More [water]!\n",
      stderr: "1 match; 1 candidate, 0 false\n",
    }

    expect run_command("search site idx water --without salt") == CommandResult {
      stdout: "tea.html: Tea\n  Green tea needs cooler [water].\n",
      stderr: "1 match; 1 candidate, 0 false\n",
    }
  })
}

test "pages that were added, edited or removed since the build are searched as they are now"
    with scenarios {
  with_site(water_site, () => {
    index_site()
    wait(1s)
    write_file("site/new.txt", "water")
    write_file("site/posts/salt.txt", "Salt of the water")  // The size is as it was.
    write_file("site/tea.html", "Dry leaves")
    remove_file("site/posts/bread.md")
    expect run_command("search site idx water") == CommandResult {
      stdout: "new.txt\n  [water]\nposts/salt.txt\n  Salt of the [water]\n",
      stderr: "2 matches; 0 candidates, 0 false; also read 3 new or changed pages, so build the index again\n",
    }
  })
}

test "--size-only trusts the index for a page whose time alone has changed" with scenarios {
  with_site(water_site, () => {
    index_site()
    wait(1s)
    write_file("site/posts/salt.txt", "Salt of the earth")
    expect run_command("search site idx earth --size-only").stderr
      == "1 match; 1 candidate, 0 false\n"
    write_file("site/posts/salt.txt", "Pepper")
    expect run_command("search site idx pepper --size-only").stdout
      == "posts/salt.txt\n  [Pepper]\n"
  })
}

test "a page can't send control characters to the terminal" with scenarios {
  with_site(water_site, () => {
    write_file("site/odd\n.html", "<title>\u{1b}c</title>odd\n\u{1b}c")
    index_site()
    expect run_command("search site idx odd").stdout
      == "odd\u{fffd}.html: \u{fffd}c\n  [odd] \u{fffd}c\n"
  })
}

test "a control character after a word doesn't count the word twice" with scenarios {
  with_site(water_site, () => {
    write_file("site/a.txt", "4")
    write_file("site/b.txt", "4\u{14}")
    write_file("site/c.txt", "1 A’B\u{11}")
    index_site()
    expect run_command("search site idx 4").stdout == "a.txt\n  [4]\nb.txt\n  [4]\u{fffd}\n"
    expect run_command("search site idx a b 1").stdout == "c.txt\n  [1] [A]’[B]\u{fffd}\n"
  })
}

const mixed_site: List<(Text, Text)> = [
  ("tea.html", "<title>Tea</title><p>Green tea needs cooler water."),
  ("posts/cafe.md", "# Café\nTea in the Straße. Try -h for help.\n"),
  ("tokyo.html", "<ruby>東<rt>とう</rt>京<rt>きょう</rt></ruby>の tea"),
  ("long.txt", "{"so on ".repeat(20)}oolong{" and so on".repeat(20)} water\n"),
  (".draft.md", "tea water"),
  ("style.css", "tea water"),
]

fn printed_by(command: Str) -> Text {
  result = run_command(command)
  expect result.exit_code == 0
  result.stdout
}

test "after --, a search word may look like an option" with scenarios {
  with_site(mixed_site, () => {
    index_site("--share 50")
    expect printed_by("search site idx --json -- -h STRASSE")
      == `{"matches":1,"results":[{"page":"posts/cafe.md","title":"Café","in":"text","snippet":`
        + `["Tea in the ","Straße",". Try -","h"," for help."]}]}`
        + "\n"
  })
}

test "a snippet is cut on both sides, and has a page's readings last" with scenarios {
  with_site(mixed_site, () => {
    index_site("--share 50")
    expect printed_by("search site idx oolong")
      == "long.txt\n  …on{" so on".repeat(6)} [oolong]{" and so on".repeat(9)} and…\n"
    expect printed_by("search site idx 東京") == "tokyo.html\n  [東京]の tea とう きょう\n"
  })
}

test "hidden and other files don't count toward a word's share" with scenarios {
  with_site(mixed_site, () => {
    index_site("--share 50")
    expect printed_by("inspect idx Tea water")
      == "tea: its own row, 3 pages\nwater: 8 bits, 2 candidates\n"
  })
}

test "--size-only shows a candidate as it is now" with scenarios {
  with_site(mixed_site, () => {
    index_site("--share 50")
    wait(1s)
    write_file("site/tea.html", "<title>Tea</title><p>Green tea needs colder water.")
    expect run_command("search site idx green --size-only") == CommandResult {
      stdout: "tea.html: Tea\n  [Green] tea needs colder water.\n",
      stderr: "1 match; 1 candidate, 0 false\n",
    }
  })
}
