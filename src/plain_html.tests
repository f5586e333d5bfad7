import sim
import ./plain { html_words_of }
import ./samples { any_html, any_label }

fn html_words(source: Str) -> Text { html_words_of(source).keys().join(" ") }

test html_words {
  `<title>Tea</title><p class="x">and <a href="url">cake</a>` => "tea and cake"
  "<p>one</p><p>two<br>three<td>four<li>five"        => "one two three four five"
  "<b>B</b>old un<!-- no -->broken<sup>1</sup>"      => "bold unbroken 1"
  "caf&eacute; a&nbsp;b &lt;c&gt;"                   => "café a b c"
  "<script>if (a<b) x</script><style>p \{}</style>seen" => "seen"
  "<template><template>a</template>b</template>seen" => "seen"
  "<svg><style/><title>a</title><text>b</text><text>c</text></svg>d" => "a b c d"
  "<title>a</title>b<title>c</title>d"               => "a b c d"
  "<button>a</button><button>b</button><option>c<option>d<img>e" => "a b c d e"
  "<a>Home<svg></svg></a><a>About</a>"               => "home about"
  "<label>Name<input></label><label>Email<input></label>" => "name email"
  `<iframe src=a><p class="secret">No frames</p></iframe>seen` => "seen"
  `<noframes><body bgcolor=red><a href="a.html">b</a></noframes>seen` => "seen"
  `<svg><script href="a.js"></svg><p>seen`           => "seen"
  "<template><svg><template/></svg></template>seen"  => "seen"
  "1 < 2 <p"                                         => "1 2"
}

// HTML's elements, by what a reader sees of them.
const within_words = """
  a abbr b bdi bdo big cite code data del dfn em font i ins kbd label link map mark meta nobr
  noscript output ruby s samp script slot small span strike strong style sub template time tt u var
  wbr
  """

const between_words = """
  address article aside audio blockquote br button canvas caption center dd details dialog dir div
  dl dt embed fieldset figcaption figure footer form h1 h2 h3 h4 h5 h6 header hgroup hr iframe img
  input legend li listing main marquee menu meter nav object ol optgroup option p pre progress q
  search section select summary sup svg table td textarea th title tr ul video xmp
  """

test "an element ends a word just if a reader sees something between the letters" {
  for name in within_words.words() { expect html_words("a<{name}></{name}>b") == "ab" }
  for name in between_words.words() { expect html_words("a<{name}></{name}>b") == "a b" }
}

test "a label's words end just where a new line or a new box may begin" (size: u8) {
  (source, expected) = any_label(size % 16)
  expect plain.on_one_line(parse_html(source).body) == plain.on_one_line(expected)
}

const mathml_elements = """
  annotation annotation-xml apply ci cn maction malignmark menclose merror mfenced mfrac mglyph mi
  mmultiscripts mn mo mover mpadded mphantom mprescripts mroot mrow ms mspace msqrt mstyle msub
  msubsup msup mtable mtd mtext mtr munder munderover semantics
  """

test "every tag of a formula ends a word, however it nests" (size: u8) {
  names = mathml_elements.words().map(name => copy name)
  var source = "w<math>", expected = "w", open = List<Text>()
  for number in 0..size % 16 {
    source.add("w{number}")
    expected.add(" w{number}")
    name = sim.one_of(names)

    // These only describe a formula's meaning, and can't be in its text.
    is_in_text = open.last() is some("mi" | "mn" | "mo" | "ms" | "mtext")
    if Sim.below(3) == 0 and open.pop() is some(closed) {
      source.add("</{closed}>")
    } else if is_in_text and name is "apply" | "ci" | "cn" or Sim.below(4) == 0 {
      source.add("<mspace/>")
    } else {
      source.add("<{name}>")
      open.push(name)
    }
  }

  (before, after) = sim.one_of([("", "</math>"), ("<a>", "</a>"), ("<noscript>", "</noscript>")])
  expect html_words("{before}{source}last{after}next") == "{expected} last next"
}

test "outside a formula, and for the HTML in one, words stay whole" {
  for name in mathml_elements.words() {
    for before in ["", "<math></math>", "<a><math></a>", "<svg>"] {
      expect html_words("{before}a<{name}>b</{name}>c") == "abc"
    }
  }

  expect html_words("<math><mtext><b>B</b>old</mtext></math>") == "bold"
  expect html_words_of("<ruby>a<rt><math><mi>x</mi></math></rt>b</ruby>").has("ab")
}

test "markup is only searched where a browser shows it as it's written" {
  for name in "{within_words} {between_words} noembed noframes".words() {
    found = html_words_of("<{name}><a href=secret>a</a><!-- secret --></{name}>")
    expect found.has("secret") == (name is "textarea" | "title" | "xmp")
  }
}

test "no element in a drawing or a formula hides the text after that" {
  for name in "{within_words} {between_words} noembed noframes".words() {
    for outer in ["svg", "math"] {
      for inside in ["<{name}>", "<{name}/>", "<{name}><{name}></{name}>"] {
        expect html_words_of("<{outer}>{inside}</{outer}><p>seen").has("seen")
      }

      hidden = "<template><{outer}><{name}/></{outer}></template>"
      expect html_words("{hidden}seen") == "seen"
    }
  }
}

// These are left open, and may hold each other.
const drawing_parts = """
  <g> <text> <tspan> <style> <script> <template> <title> <desc> <foreignObject> <svg> <math> <mi>
  <annotation-xml> <rt> <math><mi><h2> <noscript> <textarea> <xmp> <plaintext> <iframe/> <use/> word
  """

// Returns the start of a drawing or a formula, with nothing in it closed.
fn any_open_drawing(name: Str, size: Size) -> Text {
  parts =
    drawing_parts.words().filter(part => not part.starts_with("<{name}>")).map(part => copy part)
  inside = List.filled_by(size, _ => sim.one_of(parts)).join("")
  "<{name}>{inside}{sim.one_of(["", "", "<!-- a", "<![CDATA[a", "<path d='M1 2/>"])}"
}

test "what's left open in a drawing or a formula changes nothing after its end" (size: u8) {
  for _ in 0..20 {
    name = sim.one_of(["svg", "math"])
    outer = sim.one_of(["div", "a", "button", "span", "li", "td", "p", "my-icon"])
    before = sim.one_of<Text>(["", "<{outer}></{outer}>", "<b><i></b>", "<p>"])
    drawing = any_open_drawing(name, size % 5)
    end = sim.one_of<Text>(["</{name}>", "</{outer}>"])
    page = parse_html("{before}<{outer}>{drawing}{end}next <noembed>i<n</noembed><h1>last</h1>")
    expect " {plain.on_one_line(page.body)}".contains(" next last")
    expect not plain.headings(page).any(heading => heading.contains("next"))
  }
}

test "a drawing isn't ended by an end tag of its own, or by one that closes nothing" {
  inside = each(
    "<a>b</a>",
    "<foreignObject><div><a>b</a></div></foreignObject>",
    "<desc><span><svg></span></desc>",
    "<path/></path></em></img>",
    "<!-- </a></svg> -->",
    "<![CDATA[</a></svg>]]>",
  )

  // Outside a drawing, the script would hide the rest.
  page = "<em></em><img><div><span><a><svg>{inside}<script/></svg><p>seen"
  expect html_words_of(page).has("seen")
}

test "a noscript has the words that it would alone, and changes nothing after it" (size: u8) {
  for _ in 0..20 {
    inside = " " + any_html(size % 8, sim.one_of([30, 90])).replace("</noscript", "")
    after = " " + any_html(size % 8, sim.one_of([0, 30]))
    end = sim.one_of(["</noscript>", "</NOSCRIPT\n>"])
    expect plain.words_of(parse_html("<noscript>{inside}{end}{after}"))
      == plain.words_of(parse_html(inside)).union(plain.words_of(parse_html(after)))

    // The next word is neither in a title, a heading or a reading, nor part of another.
    page = parse_html("<noscript>{inside}{end} next<h1>last</h1>")
    expect plain.on_one_line(page.body).contains("next last")
    expect not plain.headings(page).any(heading => heading.contains("next"))
  }
}

test "an element that's left open in a noscript ends a word just as its end tag would" {
  for name in "{within_words} {between_words} math".words() {
    if name is "noscript" | "br" | "hr" | "img" | "input" | "embed" { continue }
    expect html_words("<noscript><{name}>a</noscript>b") == html_words("<{name}>a</{name}>b")
  }
}

test "readings add their own words to a page, and change none of the others" (size: u8) {
  var source = "", line = "", readings = ""
  for _ in 0..size % 16 {
    base = sim.one_of(["東", "京都", "く", "tea", " "])
    reading = sim.one_of(["とう", "cha"])
    line.add(base)
    if Sim.below(3) == 0 {
      source.add(base)
      continue
    }

    // Most of the end tags are optional.
    (before, after) = sim.one_of([
      ("<rt>", "</rt>"),
      ("<rt>", ""),
      ("<rt><b>", "</b><rb>"),
      ("<rp>(</rp><rt>", "</rt><rp>)</rp>"),
      ("<rp>(<rt>", "<rp>)"),
    ])

    source.add("<ruby>{base}{before}{reading}{after}</ruby>")
    readings.add(" {reading}")
  }

  expect html_words_of(source) == plain.distinct_words(line + readings)
}

fn html_headings(source: Str) -> List<Text> { plain.headings(Page.parse(:html, source)) }

test html_headings {
  "a<h1>b <em>c</em></h1>d<H6 id=e>f</H6>"     => ["b c", "f"]
  "<h2>a</h3>b</h2>c"                          => ["a"]
  "<h2>a<h3>b</h3>c</h2>"                      => ["a", "b"]
  "<div><h4/>a</div><p>b"                      => ["a b"]
  "<h0>a<h7>b<h11>c<hr>d<header>e"             => []
  "<h5>a<!-- </h5> --><script></h5></script><template></h5></template> b" => ["a b"]
  "<template><h1></template><textarea><h1></textarea>&lt;h1>" => []
  "<h1><ruby>東<rt>とう</rt></ruby></h1>"      => ["東"]
  "<noscript><h2>a<template></h2></noscript>b" => ["a"]
  "# a\n"                                      => []
}
