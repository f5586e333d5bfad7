// Made-up sites for the tests.
import random
import sim
import system { FileTime }
import ./corpus { Corpus }
import ./index { Index, PageFile }
import ./plain_build
import ./query { Query, Unwanted }
import ./ranking { Match }
import ./snippet { Snippet }
import ./vocabulary { Percent }
import ./window { Window }

// Returns each page's words. As in real text, a few words are everywhere and most are rare, and
// some pages are far longer than others.
pub fn random_site(seed: u64, page_count: Size) -> List<List<Text>> {
  var rng = random.new(seed), site = List<List<Text>>()
  for _ in 0..page_count {
    length = rng.below(2 << rng.below(6))
    site.push(List.filled_by(length, _ => "w{rng.below(2 << rng.below(9))}"))
  }

  site
}

pub fn page_name(number: Int) -> Text { "site/{number.zero_pad(3)}.txt" }

// Builds the index as three cores would, and checks that the plain version builds the same one.
pub fn index_of(site: [List<Text>], share: Percent) -> Index {
  dealt_index(
    site,
    share,
    3,
    List.filled_by(site.size, number => (number, (number + site[number].size) % 3)),
  )
}

// Like `index_of`, where each of the turns is a page's number and the core that reads it.
pub fn dealt_index(site: [List<Text>], share: Percent, cores: Size, turns: [(Int, Int)]) -> Index {
  var files = List<PageFile>(), parts = List.filled(cores, Corpus()), whole = plain_build.Corpus()
  for number, words in site {
    modified = FileTime.from_seconds(1_800_000_000 - number, number * 1000)
    files.push(PageFile { name: page_name(number), size: words.size, modified })
    whole.add(files[number], Set.of(words))
  }

  for (number, core) in turns {
    parts[core].add(Window.whole(window.padded(site[number].join(" "))))
    parts[core].finish_page(number)
  }

  built = corpus.build(files, parts, share)
  expect built == plain_build.build(whole, share)
  built
}

// The snippet has `text` three times, and the second is a hit.
pub fn match_with(name: Str, title: Str = "", text: Str = "") -> Match {
  Match {
    name,
    title,
    snippet: Snippet { text: text.repeat(3), spans: [(text.size, 2 * text.size)] },
    class: :text,
    title_length: title.char_count(),
    fewest_hits: 1,
    file_size: 0,
  }
}

pub fn query_of(search: Str) -> Query { Query.parse(search) else panic("the search has words") }

pub fn unwanted_of(values: [Text]) -> Unwanted {
  Unwanted.parse(values) else panic("each value has words")
}

pub fn file_with(name: Str, size: Size = 0) -> PageFile {
  PageFile { name, size, modified: FileTime.from_seconds(0) }
}

// These differ in case, in size, and in how they fold.
const search_words: List<Text> = [
  "a",
  "tea",
  "TEA",
  "green",
  "42",
  "café",
  "CAFE\u{301}",
  "strasse",
  "Straße",
  "ﬁsh",
  "fish",
  "hy\u{ad}phen",
  "hyphen",
  "\u{212a}ey",
  "key",
  "чай",
  "ЧАЙ",
  "東京",
  "京",
  "東京都",
  "京都",
  "sixteenbyteslong",
  "seventeenbytesxyz",
  "averyveryverylongwordofmorethan32bytes",
]

const gaps: List<Text> = [
  " ",
  " ",
  " ",
  " ",
  "  ",
  "\n",
  "\r\n\t",
  ", ",
  "",
  "’",
  "—",
  "\u{a0}",
  "\u{200b}",
  "\u{200d}",
  "\u{b}",
  "\u{14}",
  "`",
  "~",
  "🙂",
]

// `Scanner` is meant to read any run of these by itself.
const ordinary_markup: List<Text> = [
  "<p>",
  "</p>",
  "<P\nclass='a>b'>",
  "<h1>",
  "</h1>",
  "<H6 id='a>b'>",
  "</h3 >",
  "<h2/>",
  "<h7>",
  "<h11>",
  "<em>",
  "</EM>",
  "<br/>",
  "<img alt=\"\" src=a/b>",
  "</strong>",
  "<blockquote>",
  "</blockquote >",
  "<a href=\"/?a=1&amp;b=\" title=\"it's > \">",
  "</a>",
  "<span data-long=\"{"x ".repeat(50)}\">",
  "<a b=c=\"d e=\">f\">",
  "<a =\"b>",
  "<p\u{1}>",
  "<!DOCTYPE html>",
  "<!-- a <b> -- c -->",
  "<!-->",
  "<meta charset=\"UTF-8\">",
  "charset is",
  "<script>if (a<b) x = '</p>'</script>",
  "<STYLE>a>b\{}</style\n>",
  "<iframe src=a></iframe>",
  "<iframe><a href=tea>green &amp; tea</a></iframe>",
  "<noframes><p>tea</noframes>",
  "<noscript><iframe src=\"ns.html\"></iframe></noscript>",
  "<noscript><img src=a><!-- b --><style>p\{}</style></noscript>",
  "<noscript><h2>tea</h2>green<br>key</noscript>\n",
  "<input value=tea>",
  "<title>Green &amp; tea</title>",
  "<textarea>a &lt; b</textarea>",
  "1 < 2",
  "a & b",
  "<svg><path d='M1 2'/><desc>key</desc></svg>",
  "<a><svg><use href=#a /></a><p>",
  "<svg><a><text>tea</text></a><g><path/></g></svg>",
  "&amp;",
  "&eacute;",
  "&#233;",
  "&#xE9 ",
  "&nbsp;",
  "&shy;",
  "&notit;",
  "&amp ",
  "&Epsilon;",
  "&#0000000000116;",
  "&#10;",
  "&bogus;",
  "&#x1F642;",
]

// These make broken markup, and markup that it has to leave to `Page.parse`.
const scraps: List<Text> = [
  "<",
  ">",
  "</",
  "/",
  "=",
  "\"",
  "'",
  " ",
  "&",
  "&#",
  ";",
  "\u{0}",
  "\r",
  "<a ",
  "<p ",
  "<h1",
  "<h2>",
  "</h2>",
  "b=",
  "<!--",
  "-->",
  "--!>",
  "<!",
  "<?",
  "<![CDATA[",
  "]]>",
  "<svg>",
  "<svg/>",
  "</svg>",
  "<math>",
  "</math>",
  "<mi>",
  "<desc>",
  "</desc>",
  "<foreignObject>",
  "<title>",
  "<title/>",
  "</title>",
  "<script>",
  "</script>",
  "</script",
  "<style>",
  "<style/>",
  "</style>",
  "<template>",
  "</template>",
  "<xmp>",
  "</xmp>",
  "<textarea>",
  "</textarea>",
  "<plaintext>",
  "<noscript>",
  "</noscript>",
  "</noscript ",
  "<iframe>",
  "</iframe>",
  "<ruby>",
  "<rb>",
  "<rt>",
  "</rt>",
  "<rp>",
  "<noembed>",
  "<noframes>",
  "<text>",
  "<body>",
  "&nGt;",
  "<Epsilon;",
  "\u{feff}",
  "# ",
  "<meta ",
  "charset",
  "=koi8-r",
  "<meta charset=koi8-r>",
  "<meta http-equiv=content-type content='text/html; CHARSET = gbk'>",
  `<?xml version="1.0" encoding="koi8-r"?>`,
  `<?xml version="1.0" encoding="UTF-8"?>`,
]

// Returns HTML with about `size` parts, of which `scrap_percent` are scraps.
pub fn any_html(size: Size, scrap_percent: Int) -> Text {
  var text = ""
  for _ in 0..size {
    if Sim.below(100) < scrap_percent {
      text.add(sim.one_of(scraps))
    } else {
      text.add(
        if Sim.below(2) == 0 { any_prose(1 + Sim.below(3)) } else { sim.one_of(ordinary_markup) }
      )
    }
  }

  text
}

// Returns a drawing with a label of about `size` parts, and the text that it stands for.
pub fn any_label(size: Size) -> (Text, Text) {
  var source = "<svg><text>", text = ""
  for _ in 0..size {
    (markup, meaning) = sim.one_of<(Text, Text)>([
      ("a", "a"),
      ("<tspan x=0>b", " b"),
      ("<TSPAN class=x Y='1'>c</TSPAN>", " c"),
      ("<tspan dy>d</tspan>", " d"),
      ("<tspan id=\"{"long".repeat(20)}\" dy=\"1em\"/>", " "),
      ("<tspan>e</tspan>", "e"),
      ("<tspan dx=1 xml:space=a data-y=2 class='a x=1'>f", "f"),
      ("</tspan>", ""),
      ("</tspan x=0>", ""),
      ("<textPath href=#a>g</textPath>", " g "),
      ("<foreignObject x=0>h</foreignObject>", " h "),
    ])

    source.add(markup)
    text.add(meaning)
  }

  ("{source}</text></svg>", text)
}

const line_starts: List<Text> = [
  "",
  "",
  "---",
  "----",
  "title:",
  "title: ",
  "title: '",
  "title: \"",
  " title: ",
  "# ",
  "## ",
  "###### ",
  "####### ",
  "#",
  " # ",
  "```",
  "~~~",
  "``",
  "~~`",
]

// Returns Markdown with about `size` lines, which often has front matter.
pub fn any_markdown(size: Size) -> Text {
  var text = sim.one_of<Text>(["", "---\n", "---\r\n", "\u{feff}---\r\n"])
  for _ in 0..size {
    text.add(sim.one_of(line_starts))
    if Sim.below(2) == 0 {
      text.add(any_prose(Sim.below(4)) + sim.one_of(["", "'", "\""]))
    }

    text.add(sim.one_of(["\n", "\n", "\r\n", "\r", ""]))
    if Sim.below(8) == 0 { text.add(sim.one_of(["---", "---\n", "---\r\n"])) }
  }

  text
}

pub fn any_search() -> Text {
  List.filled_by(1 + Sim.below(3), _ => sim.one_of(search_words)).join(" ")
}

// Returns about `size` words, some of which `any_search` may choose.
pub fn any_prose(size: Size) -> Text {
  var text = ""
  for _ in 0..size {
    text.add(match Sim.below(20) {
      0 => " ".repeat(Sim.below(150))
      1 => "so on ".repeat(Sim.below(30))
      2..=5 => "filler"
      else => sim.one_of(search_words)
    })

    text.add(sim.one_of(gaps))
  }

  text
}
