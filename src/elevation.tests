import ./frost { grow }
import ./grammar { Grammar }
import ./muffle

test "breaths with five-digit numbers are marked far enough apart to be read" {
  speech = muffle.hear("mum oh ".repeat(20_000)).speech
  svg = fronts(grow(speech, Grammar.rewritten("m =\nuh =\noh ="), 1)).into_text()
  var last_end = 0.0
  for text in svg.lines().filter(text => text.contains(">BREATH ")) {
    end = text.split('"').get(3)?.to_float() else panic("a label has its x after its class")
    letters = text.trim_suffix("</text>").cut('>').1?.size else 0
    expect end - F64(letters) * 11.0 * pen.letter_width > last_end
    last_end = end
  }

  expect last_end > 1000.0
}
