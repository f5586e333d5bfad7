import sim
import ./pages { Page }
import ./plain
import ./samples { any_prose, any_search }

fn query_of(search: Str) -> Query { Query.parse(search) else panic("the search has words") }

fn Tally.confirm(edit self, page: Page) -> Match? {
  @add(Window.whole(window.padded(page.body)))
  @finish("a", page.title)
}

fn hit_count(search: Str) -> Size? {
  var tally = Tally(query_of(search))
  tally.confirm(Page {
    title: "Green Tea",
    body: "Steep the tea, then the teapot's done.",
  })?.hit_count
}

test hit_count {
  "tea"         => 2
  "TEA tea"     => 2
  "green steep" => 2
  "teapot's"    => 2
  "tea coffee"  => none
  "pot"         => none
  "teasteep"    => none
}

test "a tally agrees with the plain version, page after page" (size: u8) {
  search = any_search()
  wanted = query_of(search)
  var tally = Tally(wanted)
  for _ in 0..4 {
    page = Page {
      title: sim.one_of([any_prose(2), " {search}\n"]),
      body: any_prose(Sim.below(Int(size) + 1)),
    }

    expect tally.confirm(page) == plain.confirm(wanted, "a", page)
  }
}

test "words are near each other if they would be with single spaces" {
  wanted = query_of("green tea")
  var tally = Tally(wanted)
  for gap in 85..100 {
    page = Page {
      title: "",
      body: "tea {"so on ".repeat(40)} green \n\n {"x".repeat(gap)}     tea",
    }

    expect tally.confirm(page) == plain.confirm(wanted, "a", page)
  }
}
