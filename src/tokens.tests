import sim
import ./samples { any_html }

// A page's text, with the names of its tags among it.
fn outline(source: Str) -> Text {
  var shown = ""
  each_token(source, token => match token {
    :start(tag) => shown.add("<{tag.name}>")
    :end(tag) => shown.add("</{tag.name}>")
    :text(text) => shown.add(text)
  })

  shown
}

test outline {
  "\u{feff}a<B c='>'>&amp;\u{0}<!-- d --></B ></>"     => "a<b>&</b>"
  "<title>&lt;<a></title><xmp>&lt;<a></xmp>"           => "<title><<a></title><xmp>&lt;<a></xmp>"
  "<svg><style/><![CDATA[&lt;]]></svg><![CDATA[a]]>"   => "<svg><style></style>&lt;</svg>"
  "<svg><xmp>&lt;</xmp><desc><xmp>&lt;</xmp>"          => "<svg><xmp><</xmp><desc><xmp>&lt;</xmp>"
  "<math><annotation-xml><xmp>&lt;"                    => "<math><annotation-xml><xmp><"
  "<math><annotation-xml encoding=Text/HTML><xmp>&lt;" => "<math><annotation-xml><xmp>&lt;"
}

test "outside a noscript, a drawing or a formula, the tokens are the library's" (size: u8) {
  for _ in 0..10 {
    var source = any_html(size % 16, sim.one_of([15, 50, 90])), expected = ""
    for name in ["noscript", "svg", "math"] { source = source.replace(name, "span") }
    for token in html.tokens(source) {
      match token {
        :start(tag) => expected.add("<{tag.name}>")
        :end(name) => expected.add("</{name}>")
        :text(text) => expected.add(text)
        :comment(_) => {}
      }
    }

    expect outline(source) == expected
  }
}
