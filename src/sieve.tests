import ./samples { unwanted_of }

fn is_left_out(values: List<Text>) -> Bool {
  var sieve = Sieve(unwanted_of(values))
  sieve.add(Window.whole(window.padded("Steep the teapot. 東京と京都")))
  sieve.finish("Green Tea 大")
}

test is_left_out {
  []                              => false
  ["GREEN"]                       => true
  ["steep"]                       => true
  ["steep, green"]                => true
  ["green coffee"]                => false
  ["coffee", "green"]             => true
  ["green coffee", "steep sugar"] => false
  ["pot"]                         => false
  ["東京 京都"]                   => true
  ["東京都"]                      => false
  ["大東"]                        => false
}
