import ./frost { grow }
import ./grammar { Grammar }
import ./muffle
import ./reading

test "breaths with five-digit numbers are marked far enough apart to be read" {
  speech = muffle.hear("mum oh ".repeat(20_000)).speech
  svg = fronts(grow(speech, Grammar.rewritten("m =\nuh =\noh ="), 1)).into_text()
  var last_end = 0.0
  for name in reading.lettering_in(svg).filter(line => line.text.starts_with("BREATH ")) {
    expect name.at.x - F64(name.text.size) * 11.0 * pen.letter_width > last_end
    last_end = name.at.x
  }

  expect last_end > 1000.0
}
