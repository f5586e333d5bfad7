import sim
import ./pages { Page }
import ./plain
import ./samples {
  any_html, any_label, any_markdown, any_prose, any_search, file_with, query_of, unwanted_of,
}
import ./sieve { Sieve }
import ./tally { Tally }

// Scans a page in pieces of at most `most` bytes.
fn Scanner.scan(edit self, kind: Kind, contents: [u8], most: Size, visit: fn(Window)) {
  var start: Size = 0, end: Size = 0
  @begin(kind)
  loop {
    end = min(end + most - Sim.below(most), contents.size)
    start += @add(contents[start..end], end == contents.size, visit)
    if end == contents.size { return }
  }
}

// Returns false if the page is unusual. Otherwise its text and headings have to be the plain
// version's.
fn Scanner.check(edit self, kind: Kind, contents: [u8]) -> Bool {
  var body = List<u8>(), edges = List<HeadingEdge>()
  @scan(kind, contents, sim.one_of([1 << 20, 300, 9]), part => {
    for edge in part.edges {
      expect part.from <= edge.at < part.to and part.text[edge.at].is_space()
      edges.push(HeadingEdge { ..edge, at: body.size + edge.at - part.from })
    }

    body.extend(part.text[part.from..part.to])
  }) catch _ {
    return false
  }

  expected = Page.parse(kind, contents)
  expect plain.on_one_line(@title()) == plain.on_one_line(expected.title)
  expect body.utf8().map(text => plain.on_one_line(text)) == plain.on_one_line(expected.body)
  expect plain.headings(Page { title: "", body: body.utf8_lossy(), edges })
    == plain.headings(expected)
  true
}

test "ordinary HTML is scanned, and has the plain version's text" (size: u8) {
  var reader = Scanner()
  for _ in 0..3 { expect reader.check(:html, any_html(size % 64, 0)) }
}

test "broken HTML has the plain version's text, or is left to it" (size: u8) {
  var reader = Scanner()
  for _ in 0..20 {
    page = any_html(size % 16, sim.one_of([15, 50, 90]))
    trace(page)
    _ = reader.check(:html, page)
    _ = reader.check(:plain, page)
  }
}

const nesting_parts = """
  <p> </p> <b> </b> <a> </a> <h2> </h2> <svg> </svg> <text> </text> <tspan> </tspan> <font\tsize=1>
  <tspan\tx=1> <div> </div> <desc> </desc> <!-- --> <style> </style> <b\t <b\tc=' '>
  """

// Returns some of those parts, in any order, and with a word after some of them.
fn any_nesting(size: Size) -> Text {
  parts = nesting_parts.replace("\n", " ").split(' ').map(part => copy part)
  List.filled_by(size, _ => sim.one_of(parts) + sim.one_of(["", "", "a", " b"])).join("")
}

test "a drawing has the plain version's text, or is left to it" (size: u8) {
  var reader = Scanner()
  for _ in 0..40 {
    _ = reader.check(:html, "{any_nesting(2)}<svg>{any_nesting(size % 8)}")
  }
}

test "a page with icons is scanned, whether or not they're closed" (size: u8) {
  var reader = Scanner(), page = "<title>Tea</title>"
  for _ in 0..size % 8 {
    shapes = sim.one_of([
      `<use href="#home"/>`,
      `<desc>A house</desc><title>Home</title><g><path d="M1 2"></path><path d="M3 4"></g>`,
      `<defs><linearGradient id="a"><stop/></linearGradient></defs><a><circle r="1"/></a>`,
      `<metadata><dc:format>image/svg+xml</dc:format></metadata><svg><text>A</text></svg>`,
    ])

    page.add("<li><a><svg>{shapes}{sim.one_of(["</svg>", ""])}Home</a></li>")
  }

  expect reader.check(:html, "{page}<p><b>T</b>ea<script>a<b</script>")
}

test "a label is scanned, and has the plain version's text" (size: u8) {
  var reader = Scanner()
  for _ in 0..3 { expect reader.check(:html, any_label(size % 16).0) }
}

test "a noscript has the plain version's text, or is left to it" (size: u8) {
  var reader = Scanner()
  for _ in 0..40 {
    inside = any_nesting(Sim.below(5))
    after = any_nesting(size % 4)
    _ = reader.check(
      :html,
      "<noscript>{inside}{sim.one_of(["</noscript>", "</NOSCRIPT>c"])}{after}",
    )
  }
}

test "Markdown is scanned, and has the plain version's text and headings" (size: u8) {
  var reader = Scanner()
  for _ in 0..10 {
    page = any_markdown(size % 24)
    expect reader.check(:markdown, page) and reader.check(:plain, page)
  }
}

test "any bytes have the plain version's text, or are left to it" (contents: List<u8>, kind: Kind) {
  var reader = Scanner()
  _ = reader.check(kind, contents)
}

test "a title and a byte order mark are taken off a text" {
  var reader = Scanner()
  for page in ["", "#", "# ", "# Tea", "\u{feff}# Tea\r\nGreen\n# Cake", "#Tea\n", " # Tea\n"] {
    expect reader.check(:plain, page) and reader.check(:markdown, page)
  }
}

test "a page in another charset is left to the plain version" {
  var reader = Scanner()
  expect not reader.check(:plain, ['c', 'a', 'f', 0xe9])
  expect not reader.check(:plain, "<\u{0}?\u{0}x\u{0}")
  for at in 0..200 {
    expect not reader.check(:html, "{" ".repeat(at)}<meta charset=koi8-r>é{" ".repeat(200)}")
  }
}

test "windows give the match that the whole page does" (size: u8) {
  wanted = query_of(any_search())
  page = "{any_search()} ".repeat(Sim.below(2)) + any_prose(Int(size) * 2)
  var reader = Scanner(), tally = Tally(wanted)
  reader.scan(:plain, page, sim.one_of([20, 500]), part => tally.add(part))
  file = file_with("a")
  expect tally.finish(file, "") == plain.confirm(wanted, file, Page { title: "", body: page })
}

test "windows leave out a page just when the whole of it does, page after page" (size: u8) {
  values = List.filled_by(Sim.below(4), _ => any_search())
  var reader = Scanner(), sieve = Sieve(unwanted_of(values))
  for _ in 0..4 {
    page = Page { title: any_prose(2), body: any_prose(Sim.below(Int(size) + 1)) }
    reader.scan(:plain, page.body, sim.one_of([20, 500]), part => sieve.add(part))
    expect sieve.finish(page.title) == plain.is_left_out(values, page)
  }
}

test "a heading is searched as one, however many windows it takes" (size: u8, kind: Kind) {
  search = any_search()
  wanted = query_of(search)
  var reader = Scanner(), tally = Tally(wanted)
  for _ in 0..3 {
    var page = ""
    for _ in 0..size % 24 {
      page.add(sim.one_of<Text>([
        "<h1>",
        "</h2>",
        "\n## ",
        "\n~~~",
        "so on ".repeat(90),
        "so on ".repeat(9),
      ]))
      page.add(" {sim.one_of(search.words().list())} ")
    }

    reader.scan(kind, page, sim.one_of([20, 500]), part => tally.add(part))
    file = file_with("a")
    expect tally.finish(file, "") == plain.confirm(wanted, file, Page.parse(kind, page))
  }
}

test "the quick check passes only UTF-8, at any place in a block" {
  bytes: [u8; 8] = ['a', 0x80, 0xbf, 0xc1, 0xc2, 0xdf, 0xe0, 0xe2]
  for number in 0..8 * 8 * 8 * 8 {
    four = List.filled_by(4, at => bytes[(number >> (3 * at)) % 8])
    expected = four.utf8() is not none and not four.has(0xe0)
    for at in [0, 60, 61, 62, 63] {
      expect is_common_utf8(concat([" ".repeat(at), four])) == expected
    }
  }
}
