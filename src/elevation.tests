import server/scenarios { run_command }
import ./frost { grow }
import ./grammar { Grammar }
import ./main { with_tool }
import ./muffle
import ./reading

test "breaths with five-digit numbers are marked far enough apart to be read" {
  speech = muffle.hear("mum oh ".repeat(20_000)).speech
  svg = fronts(grow(speech, Grammar.rewritten("m =\nuh =\noh ="), 1)).into_text()
  var last_end = 0.0
  for name in reading.lettering_in(svg).filter(line => line.text.starts_with("BREATH ")) {
    expect name.at.x - F64(name.text.size) * 11.0 * pen.letter_width > last_end
    last_end = name.at.x
  }

  expect last_end > 1000.0
}

test "a sheet with breaths' arcs says once what they mean" with scenarios {
  (command, count) = each(("draw", 1), ("compare mm", 1), ("rescue", 0))
  with_tool(() => {
    printed = run_command("{command} 'I did it for science'").stdout
    expect printed.count(">R290<") == count
    expect printed.count(">An arc is how far a breath carried. Frost may lie beyond it.<") == count
  })
}
