import ./plain

fn markdown_headings(source: Str) -> List<Text> { plain.headings(Page.parse(:markdown, source)) }

test markdown_headings {
  "## a\r\nb\n###### c d\n# e"                      => ["## a", "###### c d", "# e"]
  "# The title\n# a\n"                              => ["# a"]
  "\n####### a\n#b\n#\tc\n # d\ne # f\r# g\n#"      => []
  "```sh\n# a\n~~~\n# b\n``\n ```\n# c\n````x\n# d" => ["# d"]
  "~~~\n```\n~~~\n# a\n~~~\n# b"                    => ["# a"]
  "---\n# a\ntitle: b\n```\n---\n# c"               => ["# c"]
  "---\n# a\n"                                      => ["# a"]
  "<h1>a</h1>\nb\n==="                              => []
}

expect Page.parse(:plain, "\n# a\n<h1>b").edges.is_empty()

fn title_and_body(markdown: Str) -> (Text, Text) {
  page = Page.parse(:markdown, markdown)
  (page.title, page.body)
}

test title_and_body {
  "# Tea\n---\ntitle: a\n---"                 => ("Tea", "---\ntitle: a\n---")
  "---\na: b\ntitle:  Tea \nc: d\n---\nGreen" => ("Tea", "---\na: b\nc: d\n---\nGreen")
  "\u{feff}---\r\ntitle:'Tea'\r\n---\r\n"     => ("Tea", "---\r\n---\r\n")
  "---\ntitle:\ntitle: b\n---"                => ("", "---\ntitle: b\n---")
  "---\n title: a\nTitle: b\n---\n"           => ("", "---\n title: a\nTitle: b\n---\n")
  "---\n---\ntitle: a\n---\n"                 => ("", "---\n---\ntitle: a\n---\n")
  "---\n---\n# Tea"                           => ("", "---\n---\n# Tea")
  "---\ntitle: a\n--- \n----\n"               => ("", "---\ntitle: a\n--- \n----\n")
  "--- \ntitle: a\n---\n"                     => ("", "--- \ntitle: a\n---\n")
  "\n---\ntitle: a\n---\n"                    => ("", "\n---\ntitle: a\n---\n")
}

test without_quotes {
  `"a"`   => "a"
  `''a''` => "'a'"
  `"'a'"` => "'a'"
  `"a'`   => `"a'`
  `"a" b` => `"a" b`
  `""`    => ""
  `"`     => `"`
}
