import ./samples { match_with }

const largest: Size = 1 << 56

fn value_of(text: Str) -> Size? { Count.read(text)?.value }

test value_of {
  "0"                          => 0
  "007"                        => 7
  "99999999999999999999999999" => largest
  ""                           => none
  "-1"                         => none
  "1.0"                        => none
  "1e3"                        => none
  " 1"                         => none
}

fn names_on_screen(skip: Size, limit: Size?) -> Text {
  matches = [match_with("a"), match_with("b"), match_with("c")]
  screenful(matches, skip, limit).map(found => copy found.name).join("")
}

test names_on_screen {
  0, none          => "abc"
  1, none          => "bc"
  0, 2             => "ab"
  1, 1             => "b"
  2, 2             => "c"
  3, 1             => ""
  largest, largest => ""
}
