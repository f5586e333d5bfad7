// Which words are found in a page, whatever its script, markup or size.
import server/scenarios { CommandResult, run_command, write_file }
import /src/main { index_site, water_site, with_site }
import /src/plain

test "a word in a script without spaces has to be on the page in one piece" with scenarios {
  with_site(water_site, () => {
    write_file("site/a.txt", "東京と京都")
    write_file("site/b.txt", "東、東、東京都")
    write_file("site/c.txt", "東京都と東京都")
    index_site()
    expect run_command("search site idx 東京都") == CommandResult {
      stdout: "c.txt\n  [東京都]と[東京都]\nb.txt\n  東、東、[東京都]\n",
      stderr: "2 matches; 3 candidates, 1 false\n",
    }
  })
}

test "a word is found when its reading is written above it" with scenarios {
  with_site(water_site, () => {
    write_file("site/a.html", "<ruby>東<rt>とう</rt>京<rt>きょう</rt></ruby>")
    write_file("site/b.html", "<ruby>Kyoto<rt>kyouto</rt></ruby>")
    index_site()
    expect run_command("search site idx 東京").stdout == "a.html\n  [東京] とう きょう\n"
    expect run_command("search site idx kyoto").stdout == "b.html\n  [Kyoto] kyouto\n"
  })
}

test "front matter gives a page its title, and the word before that isn't searched" with scenarios {
  with_site(water_site, () => {
    write_file("site/a.md", "---\ntitle: \"Oolong\"\ntags: [china]\n---\nRolled leaves")
    index_site("--share 0")
    expect run_command("search site idx oolong china").stdout
      == "a.md: Oolong\n  --- tags: [[china]] --- Rolled leaves\n"
    expect run_command("search site idx title").stderr == "0 matches; 0 candidates, 0 false\n"
  })
}

test "a long page is read in pieces, and an unusual one is read again" with scenarios {
  with_site(water_site, () => {
    filler = "<p>{"so on ".repeat(100)}</p>".repeat(250)
    write_file("site/long.html", "<title>Long</title>oolong{filler}<b>oo</b>long café")
    write_file("site/old.html", concat(["oolong{filler}oolong oolong caf", [0xe9]]))
    index_site()
    context = "…on{" so on".repeat(6)}"
    expect run_command("search site idx oolong café").stdout
      == "old.html\n  {context} [oolong] [oolong] [café]\nlong.html: Long\n  {context} [oolong] [café]\n"
  })
}

// Checks that the search finds the page with this title and snippet, that `--without` the same
// words leaves out just that page, and that no word in `lacks` is found. The site has the page
// twice, in case reading one changes how the next is read.
fn check_found(page: [u8], search: Str, snippet: Str, title: Str = "", lacks: [Str] = []) {
  shown = if title == "" { "\n  {snippet}\n" } else { ": {title}\n  {snippet}\n" }
  without = "--without {search.replace(" ", ",")}"
  var answers: List<(Text, Text)> = [
    (search, "a.html{shown}b.html{shown}"),
    ("{search} {without}", ""),
    ("tea {without}", "milk.html: Tea\n  Add milk.\n"),
  ]

  for word in lacks { answers.push((word, "")) }
  with_site([("milk.html", "<title>Tea</title><p>Add milk.")], () => {
    for name in ["a", "b"] { write_file("site/{name}.html", page) }
    index_site()
    for (arguments, stdout) in answers {
      result = run_command("search site idx {arguments}")
      expect result.stdout == stdout and result.exit_code == if stdout == "" { 1 } else { 0 }
    }
  })
}

test "what's left open in a noscript ends with it" with scenarios {
  left_open = each(`<iframe src="ns.html" height="0" width="0"/>`, "<style>", "<!-- no scripts")
  start = "<title>Tea</title><body><noscript>"
  page = "{start}Enable scripts.{left_open}</noscript><p>Use cooler water."
  check_found(page, "scripts water", "Enable [scripts]. Use cooler [water].", title: "Tea")

  with_no_text = "{start}{left_open}</noscript><p>Filter the water."
  check_found(with_no_text, "water", "Filter the [water].", title: "Tea")
}

test "a charset counts when it's declared just after <body>" with scenarios {
  meta = each(
    `<meta charset="windows-1251">`,
    `<meta http-equiv="Content-Type" content="text/html; charset=windows-1251">`,
  )
  page = concat(["<html><body>{meta}<p>tea ", [0xef, 0xf0, 0xe8, 0xe2, 0xe5, 0xf2]])
  check_found(page, "привет", "tea [привет]")

  // This page is also valid as UTF-8.
  japanese = "<html><body><meta charset=\"iso-2022-jp\"><p>Visit \u{1b}$BEl5~\u{1b}(B"
  check_found(japanese, "東京", "Visit [東京]")
}

test "an icon that lacks its </svg> ends with the element that it's in" with scenarios {
  (start, end) =
    each(("<div>", "</div>"), ("<a>", "</a>"), (`<a href="/">`, "</a>"), ("<button>", "</button>"))
  icon = `<svg><use href="#home"/>`
  script = "<script>{each(`for(i=0;i<n;i++){}`, `if(a<b){}`)}</script>"
  page = "<title>Tea</title>{start}{icon}{end}{script}{each("<p>", "")}Use cooler water."
  check_found(page, "water", "Use cooler [water].", title: "Tea")
}

test "the parts of a formula are words of their own" with scenarios {
  annotation = `<annotation encoding="application/x-tex">42</annotation>`
  cost = "<p>It costs <math><semantics><mn>42</mn>{annotation}</semantics></math> euros."
  check_found(cost, "42", "It costs [42] [42] euros.", lacks: ["4242"])
  expect not plain.html_words_of(cost).has("4242")

  fraction = "<mfrac><mtext>distance</mtext><mtext>time</mtext></mfrac>"
  speed = "<p>Speed is<math display=\"block\">{fraction}</math>here."
  check_found(speed, "distance time", "Speed is [distance] [time] here.")
}

test "the lines of a drawing's label are words of their own" with scenarios {
  bold_part = `bal<tspan font-weight="bold">anc</tspan>`
  lines = each<Text>(
    `<text><tspan x="0" y="20">Load</tspan><tspan x="0" y="40">balancer</tspan></text>`,
    "<text>Load<tspan dy=\"20\">{bold_part}</tspan>er</text>",
    "<text><tspan x=\"0\" y=\"20\">Load</tspan><tspan dy=\"20\">{bold_part}</tspan>er</text>",
    `<text><textPath href="#a">Load</textPath><textPath href="#b">balancer</textPath></text>`,
    "<foreignObject>Load</foreignObject><foreignObject>balancer</foreignObject>",
  )

  check_found("<svg>{lines}</svg>", "load balancer", "[Load] [balancer]")

  paths = `<text><textPath href="#a">Load</textPath><textPath href="#b">on</textPath></text>`
  boxes = "<foreignObject>the</foreignObject><foreignObject>balancer</foreignObject>"
  check_found("<svg>{paths}{boxes}</svg>", "load balancer", "[Load] on the [balancer]")
}
