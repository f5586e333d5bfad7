import sim
import ./plain

fn spaced_text(size: Size) -> Text {
  var text = ""
  for _ in 0..size {
    text.add(
      sim.one_of(["a", "bc", " ", "\n", "\t\r", "\u{b}", "\u{c}"])
        .repeat(1 + Sim.below(sim.one_of([1, 3, 90])))
    )
  }

  text
}

fn others_in(text: [u8]) -> Int { text.count(byte => not byte.is_space()) }

test "squeezing leaves single spaces between the words" (size: u8) {
  text = padded(spaced_text(size % 40))
  var line = List<u8>()
  squeeze(text, 0, text.size - padding, edit line)
  expect line == padded(plain.on_one_line(text.utf8_lossy()))
}

test "a distance counts each run of spaces once" (size: u8) {
  text = padded("a{spaced_text(size % 20)}z")
  squeezed = plain.on_one_line(text.utf8_lossy()).size
  expect is_within(text, 1, text.size - padding, squeezed)
  expect not is_within(text, 1, text.size - padding, squeezed - 1)
}

test "a reach ends at a space, past enough other bytes" (size: u8, count: u8) {
  text = padded(spaced_text(size % 40))
  end = text.size - padding
  from = Sim.below(end + 1)
  (back, forward) = (reach_back(text, from, count), reach_forward(text, from, count))
  expect text[back].is_space() and (back == 0 or others_in(text[back..from]) >= count)
  expect text[forward].is_space() and (forward == end or others_in(text[from..forward]) >= count)
}
