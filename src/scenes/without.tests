// Leaving pages out with `--without`.
import server/scenarios { CommandResult, run_command, write_file }
import /src/main { index_site, pages_shown, trouble, water_site, with_site }

const milk_site: List<(Text, Text)> = [
  ("green.html", "<title>Green tea</title><p>Use cooler water."),
  ("chai.md", "# Chai\nBlack tea with milk and sugar.\n"),
  ("milk.html", "<title>Milk tea</title><p>Shake it cold."),
  ("lemon.txt", "Tea with lemon and sugar.\n"),
  ("shake.html", `<h2>Tea</h2><p class="milk">Not a milkshake.<!-- milk -->`),
  ("bread.md", "Flour, milk and salt.\n"),
]

const green_shown = "green.html: Green tea\n  Use cooler water.\n"
const shake_shown = "shake.html\n  [Tea] Not a milkshake.\n"
const lemon_shown = "lemon.txt\n  [Tea] with lemon and sugar.\n"

test "--without leaves out the pages that have all the words of any one value" with scenarios {
  with_site(milk_site, () => {
    index_site("--share {each(0, 100)}")
    expect run_command("search site idx tea --without MILK").stdout
      == green_shown + shake_shown + lemon_shown
    expect run_command("search site idx --without milk tea --without lemon").stdout
      == green_shown + shake_shown
    expect run_command("search site idx tea --without 'sugar, milk'").stdout
      == "milk.html: Milk tea\n  Shake it cold.\n" + green_shown + shake_shown + lemon_shown
    expect run_command("search site idx tea --without milk --json --skip 1 --limit 1").stdout
      == `{"matches":3,"results":[{"page":"shake.html","title":"","in":"heading","snippet":`
        + `["","Tea"," Not a milkshake."]}]}`
        + "\n"
    nothing = run_command("search site idx tea --without tea")
    expect nothing.exit_code == 1 and nothing.stdout == ""
    expect nothing.stderr.starts_with("0 matches")
  })
}

test "a candidate that's read and then left out is a false one" with scenarios {
  with_site(milk_site, () => {
    index_site("--share 100")
    expect run_command("search site idx tea --without milk").stderr
      == "3 matches; 5 candidates, 2 false\n"
  })
}

test "a page that the index shows to have the words isn't a candidate" with scenarios {
  with_site(milk_site, () => {
    index_site("--share 0")
    for (values, counts) in [
      ("MILK", "3 matches; 3 candidates, 0 false\n"),
      ("milk --without lemon", "2 matches; 2 candidates, 0 false\n"),
      ("'sugar, milk'", "4 matches; 4 candidates, 0 false\n"),
      ("tea", "0 matches; 0 candidates, 0 false\n"),
    ] {
      expect run_command("search site idx tea --without {values}").stderr == counts
    }
  })
}

test "new and changed pages are left out for the words that they have now" with scenarios {
  with_site(milk_site, () => {
    index_site("--share 0")
    write_file("site/latte.txt", "Tea and milk.\n")
    write_file("site/mint.txt", "Mint tea.\n")
    expect run_command("search site idx tea --without milk") == CommandResult {
      stdout: green_shown + shake_shown + "mint.txt\n  Mint [tea].\n" + lemon_shown,
      stderr: "4 matches; 3 candidates, 0 false; also read 2 new or changed pages, so build the index again\n",
    }

    write_file("site/chai.md", "Black tea")
    write_file("site/lemon.txt", "Tea with milk")
    expect pages_shown(run_command("search site idx tea --without milk"))
      == ["green.html: Green tea", "shake.html", "chai.md", "mint.txt"]
  })
}

test "a page isn't left out for having an unwanted word's pairs in different places"
    with scenarios {
  with_site(water_site, () => {
    write_file("site/a.txt", "茶、東京と京都")
    write_file("site/b.txt", "茶、東京都")
    write_file("site/c.txt", "茶、京、東")
    index_site("--share 0")
    expect run_command("search site idx 茶 --without 東京都") == CommandResult {
      stdout: "c.txt\n  [茶]、京、東\na.txt\n  [茶]、東京と京都\n",
      stderr: "2 matches; 3 candidates, 1 false\n",
    }

    expect run_command("search site idx 茶 --without 東京") == CommandResult {
      stdout: "c.txt\n  [茶]、京、東\n",
      stderr: "1 match; 1 candidate, 0 false\n",
    }
  })
}

test "each --without needs a word, and so does the search itself" with scenarios {
  with_site(milk_site, () => {
    index_site("--share 0")
    for options in ["--without '?!' --json", "--without=", "--without milk --without ."] {
      expect run_command("search site idx tea {options}")
        == trouble("--without needs a letter or a digit")
    }

    for arguments in ["--without milk", "... --without milk", "tea --without"] {
      result = run_command("search site idx {arguments}")
      expect result.exit_code == 2 and result.stdout == ""
    }
  })
}

test "a page is left out even if the index missed the edit that gave it the word" with scenarios {
  with_site(milk_site, () => {
    index_site("--share 0")
    write_file("site/lemon.txt", "Tea with milk, and sugar.\n")  // The size is as it was.
    expect run_command("search site idx tea --without milk --size-only") == CommandResult {
      stdout: green_shown + shake_shown,
      stderr: "2 matches; 3 candidates, 1 false\n",
    }
  })
}

test "an unwanted word counts anywhere in a long page, and only as the page is finally read"
    with scenarios {
  with_site(water_site, () => {
    filler = "<p>{"so on ".repeat(100)}</p>".repeat(250)
    write_file("site/long.html", "oolong milk{filler}sugar")

    // This page turns out not to be UTF-8, so its first word isn't "café" after all.
    write_file("site/old.html", concat(["café oolong{filler}", [0xe9]]))
    index_site("--share 100")
    expect pages_shown(run_command("search site idx oolong --without 'sugar milk' --without café"))
      == ["old.html"]
  })
}
