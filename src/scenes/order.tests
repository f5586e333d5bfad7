// The order of the matches, screenfuls and `--json`.
import server/scenarios { CommandResult, run_command, write_file }
import /src/main { index_site, pages_shown, trouble, water_site, with_site }

const tea_site: List<(Text, Text)> = [
  ("tea.html", "<title>Green tea</title><p>Use cooler water."),
  (
    "post.md",
    "---\ntitle: \"Brewing green tea\"\ntags: [japan]\n---\nGreen tea, or \"green\" tea.\n",
  ),
  ("drinks.html", "<title>Drinks</title><h2>Tea, <em>green</em> or black</h2><p>Both are good."),
  ("shop.md", "# Shop\n## Green tea\nSold out.\n"),
  ("split.html", "<title>Tea</title><h2>Green</h2><h2>Tea</h2><p>tea tea tea"),
  ("script.md", "```\n# green tea\n```\nGreen tea.\n"),
  ("log.txt", "## green tea\ngreen tea{" ".repeat(6000)}"),
  ("bread.txt", "Flour, water and salt.\n"),
]

test "a short title comes first, and a long page doesn't win by its length" with scenarios {
  with_site(water_site, () => {
    write_file("site/a.txt", "{"oolong leaf ".repeat(3)}{" ".repeat(11_000)}")
    write_file("site/b.txt", "{"oolong ".repeat(9)}leaf")
    write_file("site/c.txt", "oolong leaf oolong leaf")
    write_file("site/d.html", "<title>Oolong leaves</title>leaf")
    write_file("site/e.html", "<title>An oolong leaf</title>oolong leaf")
    write_file("site/f.html", "<title>Oolong \n\n &mdash; leaf</title>")
    index_site()
    expect pages_shown(run_command("search site idx oolong leaf")) == [
      "f.html: Oolong — leaf",
      "e.html: An oolong leaf",
      "c.txt",
      "d.html: Oolong leaves",
      "b.txt",
      "a.txt",
    ]
  })
}

test "a heading with every word comes after titles and before text" with scenarios {
  with_site(water_site, () => {
    write_file("site/a.html", "<h2>Oolong</h2><h2>Leaf</h2>oolong leaf")
    write_file("site/b.html", "<h2>Oolong leaf</h2>")
    write_file("site/c.html", "<h2>Oolong leaf</h2><template></template>")  // This one is unusual.
    write_file("site/c.md", "Dried\n## Oolong leaf, and much else besides that is rolled up\n")
    write_file("site/d.txt", "Dried\n## Oolong leaf\n")
    write_file("site/d.html", "<title>A long title about an oolong leaf</title>")
    index_site()
    expect pages_shown(run_command("search site idx oolong leaf")) == [
      "d.html: A long title about an oolong leaf",
      "b.html",
      "c.html",
      "c.md",
      "a.html",
      "d.txt",
    ]
  })
}

test "the best pages come first, a screenful at a time" with scenarios {
  with_site(tea_site, () => {
    index_site()
    expect run_command("search site idx green tea").stdout == """
      tea.html: Green tea
        Use cooler water.
      post.md: Brewing green tea
        --- tags: [japan] --- [Green] [tea], or "[green]" [tea].
      shop.md: Shop
        ## [Green] [tea] Sold out.
      drinks.html: Drinks
        [Tea], [green] or black Both are good.
      script.md
        ``` # [green] [tea] ``` [Green] [tea].
      split.html: Tea
        [Green] [Tea] [tea] [tea] [tea]
      log.txt
        ## [green] [tea] [green] [tea]

      """
    expect run_command("search site idx tea green tea --skip 2 --limit 2") == CommandResult {
      stdout: "shop.md: Shop\n  ## [Green] [tea] Sold out.\n"
        + "drinks.html: Drinks\n  [Tea], [green] or black Both are good.\n",
      stderr: "7 matches; 7 candidates, 0 false\n",
    }

    write_file("site/zen.md", "---\r\ntitle: 'Tea: green'\r\n---\r\nSit.\r\n")
    result = run_command("search site idx green tea --limit 3")
    expect result.exit_code == 0 and result.stderr.starts_with("8 matches")
    expect result.stdout == """
      tea.html: Green tea
        Use cooler water.
      zen.md: Tea: green
        --- --- Sit.
      post.md: Brewing green tea
        --- tags: [japan] --- [Green] [tea], or "[green]" [tea].

      """
  })
}

test "screenfuls make up the full list, and each has the whole search's counts" with scenarios {
  with_site(water_site, () => {
    for number in 0..5 { write_file("site/{number}.txt", "water") }
    index_site()
    whole = run_command("search site idx water")
    limit = each(1, 3, 7, 8)
    var joined = ""
    for skip in 0..7 + limit by limit {
      result = run_command("search site idx water --skip {skip} --limit {limit}")
      expect result.exit_code == 0 and result.stderr == whole.stderr
      expect pages_shown(result).size == (7 - skip).clamp(0, limit)
      joined.add(result.stdout)
    }

    expect joined == whole.stdout
  })
}

test "--skip and --limit take whole numbers of any size, and nothing else" with scenarios {
  with_site(water_site, () => {
    index_site()
    whole = run_command("search site idx water")
    huge = "9".repeat(30)
    expect run_command("search site idx water --skip 0 --limit {huge}") == whole
    expect run_command("search site idx water --skip {huge}")
      == CommandResult { ..whole, stdout: "" }
    expect run_command("search site idx coffee --skip 1").exit_code == 1
    for option in [
      "--limit 0", "--limit -1", "--limit ten", "--limit", "--skip -1", "--skip 1.5", "--skip=",
    ] {
      result = run_command("search site idx water {option}")
      expect result.exit_code == 2 and result.stdout == ""
      expect result.stderr.contains(option.first_bytes("--skip".size))
    }
  })
}

test "--json prints one line, or nothing after an error" with scenarios {
  with_site(tea_site, () => {
    index_site()
    counts = "7 matches; 7 candidates, 0 false\n"
    expect run_command("search site idx green tea --json --skip 1 --limit 4") == CommandResult {
      stdout: `{"matches":7,"results":[`
        + `{"page":"post.md","title":"Brewing green tea","in":"title","snippet":`
        + `["--- tags: [japan] --- ","Green"," ","tea",", or \"","green","\" ","tea","."]},`
        + `{"page":"shop.md","title":"Shop","in":"heading","snippet":`
        + `["## ","Green"," ","tea"," Sold out."]},`
        + `{"page":"drinks.html","title":"Drinks","in":"heading","snippet":`
        + `["","Tea",", ","green"," or black Both are good."]},`
        + `{"page":"script.md","title":"","in":"text","snippet":`
        + "[\"``` # \",\"green\",\" \",\"tea\",\" ``` \",\"Green\",\" \",\"tea\",\".\"]}]}\n",
      stderr: counts,
    }

    expect run_command("search site idx green tea --json --skip 7")
      == CommandResult { stdout: `{"matches":7,"results":[]}` + "\n", stderr: counts }
    nothing = run_command("search site idx title --json")
    expect nothing.exit_code == 1 and nothing.stdout == `{"matches":0,"results":[]}` + "\n"
    expect run_command("search site idx green tea --json --limit 0")
      == trouble("--limit: must be at least 1 (see --help)")
    expect run_command("search site nowhere tea --json")
      == trouble(`"nowhere": no such file or folder`)
  })
}
