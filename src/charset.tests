import sim
import ./pages { Page }
import ./plain { html_words_of }

test "a page that isn't in UTF-8 is read as a browser would" {
  expect Page.parse(:plain, ['c', 'a', 'f', 0xe9]).body == "café"
  expect Page.parse(:plain, [0xff, 0xfe, 'h', 0, 'i', 0]).body == "hi"
  expect html_words_of(concat(["<meta charset=koi8-r>", [0xc4, 0xc1]])).has("да")
}

// None of these declares a charset.
const before_a_declaration: List<Text> = [
  "<!DOCTYPE html>",
  "<html>",
  "<head>",
  "</head>",
  "<body>",
  "<BODY class=a>",
  "<p>tea",
  "<title>The <body> tag</title>",
  "<meta name=viewport content=a>",
  "<meta charset=bogus>",
  "<meta content='text/html; charset=gbk'>",
  "<!-- <meta charset=gbk> -->",
  "<script>'<meta charset=gbk>'</script>",
  "<a title='<meta charset=gbk>'></a>",
  "<noscript><iframe/></noscript>",
  "<noscript><!--</noscript>",
]

test "the first declaration in 1,024 bytes counts, whatever comes before it" (size: u8) {
  for _ in 0..10 {
    (label, bytes, word) = sim.one_of<(Text, List<u8>, Text)>([
      ("koi8-r", [0xc4, 0xc1], "да"),
      ("Windows-1251", [0xe4, 0xe0], "да"),
      ("shift_jis", [0x93, 0x8c], "東"),
      ("iso-2022-jp", [0x1b, '$', 'B', 'E', 'l', 0x1b, '(', 'B'], "東"),
      ("utf-16", [0xd0, 0xb4, 0xd0, 0xb0, ' ', 0xff], "да"),  // In a tag, this means UTF-8.
    ])

    meta = sim.one_of<Text>([
      "<meta charset={label}>",
      "<META CHARSET = '{label}'/>",
      "<meta content='text/html; charset=\"{label}\"' http-equiv=content-type>",
    ])

    var start = sim.one_of<Text>(["", `<?xml version="1.0" encoding="gbk"?>`])
    for _ in 0..size % 8 { start.add(sim.one_of(before_a_declaration)) }
    gap = " ".repeat(sim.one_of([0, 1024 - start.size - meta.size]))
    page = concat([start, gap, meta, "<meta charset=gbk><p>", bytes])
    expect html_words_of(page).has(word)
  }
}

fn is_read_as_koi8(start: Str) -> Bool {
  html_words_of(concat([start, "<p>", [0xc4, 0xc1]])).has("да")
}

test is_read_as_koi8 {
  "<head>{" ".repeat(2000)}<meta charset=koi8-r><body>"               => true
  "<body>{" ".repeat(2000)}<meta charset=koi8-r>"                     => false
  "<body><textarea><meta charset=koi8-r></textarea>"                  => false
  "\u{feff}<body><meta charset=koi8-r>"                               => false
  `<?xml version="1.0" encoding="koi8-r"?><body><meta name=viewport>` => true
}
