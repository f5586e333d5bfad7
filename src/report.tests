import ./samples { match_with }

test "text is made safe as the library would" (text: Text) {
  var out = ""
  add_safely(edit out, text)
  expect out == replace_control_chars(text)
}

test "each character is made safe as the library would" {
  for (from, to) in [(0, 0x700), (0x2000, 0x2100), (0xfe00, 0xff00), (0x10_ff00, 0x11_0000)] {
    for code in from..to {
      text = "a{Char.of(u32(code)) else panic("it isn't a surrogate")}é"
      safe = replace_control_chars(text)
      var out = ""
      add_match(edit out, match_with(text, text, [text, text, text]))
      expect out == "{safe}: {safe}\n  {safe}[{safe}]{safe}\n"
    }
  }
}
