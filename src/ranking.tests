import ./samples { match_with }

fn scored(name: Str, fewest_hits: Size, file_size: Size) -> Match {
  Match { ..match_with(name), fewest_hits, file_size }
}

fn titled(title_length: Size, take found: Match) -> Match {
  Match { ..found, class: :title, title_length }
}

// They have to come out in this order from either end.
fn check_order(expected: [Match]) {
  for given in [copy expected, expected.reversed()] {
    var matches = copy given
    sort(edit matches)
    expect matches == expected
  }
}

test "the class comes first, then a title's length, then the score, then the name" {
  check_order([
    titled(3, scored("g", 1, 9000)),
    titled(4, scored("f", 2, 0)),
    titled(4, scored("d", 1, 0)),
    titled(4, scored("e", 1, 0)),
    Match { ..scored("c", 99, 0), title_length: 9 },
    scored("B", 98, 0),
    scored("a", 98, 0),
  ])
}

test "a score divides by the size plus 5,000" {
  check_order([scored("d", 2, 4999), scored("b", 1, 0), scored("c", 2, 5000), scored("a", 2, 5001)])
  check_order([scored("b", 2, 5000), scored("c", 1, 0)])
}

test "scores that no float could tell apart are compared exactly" {
  huge = (1 << 55) - added_size
  check_order([scored("b", huge, huge), scored("a", huge - 1, huge - 1)])
}
