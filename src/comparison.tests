import ./reading

// A long "ee ee ee" grows about this many, and the two bars of a pair stand 31 apart.
test "a six-digit count keeps clear of the one on the next bar" {
  svg = bar(:solid, spot(0.0, 0.0), 127_483, 127_483).into_text()
  [figure] = reading.lettering_in(svg) else panic("a bar has one figure")
  expect figure.text == "127483" and 6.0 * figure.size * pen.letter_width < 31.0
}
