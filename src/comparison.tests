// A long "ee ee ee" grows about this many, and the two bars of a pair stand 31 apart.
test "a six-digit count keeps clear of the one on the next bar" {
  svg = bar(:solid, spot(0.0, 0.0), 127_483, 127_483).into_text()
  size = (svg.cut_text("font-size=\"").1 else "").cut('"').0.to_float() else panic("no figure")
  expect svg.contains(">127483<") and 6.0 * size * pen.letter_width < 31.0
}
