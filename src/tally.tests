import sim
import ./pages { Page }
import ./plain
import ./samples { any_prose, any_search, file_with, query_of }

const file = file_with("a", 7)

fn Tally.confirm(edit self, page: Page) -> Match? {
  @add(Window.whole(window.padded(page.body), page.edges))
  @finish(file, page.title)
}

fn fewest_hits(search: Str) -> Size? {
  var tally = Tally(query_of(search))
  tally.confirm(Page {
    title: "Green Tea",
    body: "Steep the tea, then the teapot's done.",
  })?.fewest_hits
}

test fewest_hits {
  "tea"         => 2
  "TEA tea"     => 2
  "green steep" => 1
  "teapot's"    => 1
  "tea the"     => 2
  "tea green"   => 1
  "tea coffee"  => none
  "pot"         => none
  "teasteep"    => none
}

fn class_of(source: Str) -> ranking.Class? {
  var tally = Tally(query_of("a 東京"))
  tally.confirm(Page.parse(:html, source))?.class
}

test class_of {
  "<title>東京 A</title><h1>a 東京</h1>"        => :title
  "<title>a</title><h1>東京</h1><h1>a東京</h1>" => :heading
  "<h1>東京 a</h1>"                             => :heading
  "<title>a</title><h1>東京</h1>"               => :text
  "<h1>a a</h1><h1>東京東京</h1>"               => :text
  "a<h1>東京</h1>a"                             => :text
  "<h1>a 東</h1>京 東京"                        => :text
  "<h1>a 東</h1>京"                             => none
}

test "a title's length is its characters as they're printed" {
  var tally = Tally(query_of("thé"))
  found = tally.confirm(Page { title: " Thé \r\n 東京\u{1b} ", body: "" }) else panic("it matches")
  expect found.class == :title and found.title_length == 7
}

test "a tally agrees with the plain version, page after page" (size: u8) {
  search = any_search()
  wanted = query_of(search)
  var tally = Tally(wanted)
  for _ in 0..4 {
    page = Page {
      title: sim.one_of([any_prose(2), " {search}\n"]),
      body: any_prose(Sim.below(Int(size) + 1)),
    }

    expect tally.confirm(page) == plain.confirm(wanted, file, page)
  }
}

test "words are near each other if they would be with single spaces" {
  wanted = query_of("green tea")
  var tally = Tally(wanted)
  for gap in 85..100 {
    page = Page {
      title: "",
      body: "tea {"so on ".repeat(40)} green \n\n {"x".repeat(gap)}     tea",
    }

    expect tally.confirm(page) == plain.confirm(wanted, file, page)
  }
}
