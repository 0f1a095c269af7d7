import server/scenarios { run_command }
import ./main { with_tool }
import ./reading { frost_in }

// A long "ee ee ee" grows about this many, and the two bars of a pair stand 31 apart.
test "a six-digit count keeps clear of the one on the next bar" {
  svg = bar(:solid, spot(0.0, 0.0), 127_483, 127_483).into_text()
  [figure] = reading.lettering_in(svg) else panic("a bar has one figure")
  expect figure.text == "127483" and 6.0 * figure.size * pen.letter_width < 31.0
}

test "compare shows the same frost for each remark as draw does" with scenarios {
  with_tool(() => {
    compared = run_command("compare 'oh no' help --seed 5").stdout
    expect frost_in(compared)
      == frost_in(run_command("draw 'oh no' --seed 5").stdout)
        + frost_in(run_command("draw help --seed 5").stdout)
    expect compared.contains(">DIFFERENT<") and compared.contains("Only on the left: oh.")
    expect compared.contains("Only on the right: eh, h, m.")
  })
}

test "the annex letters each gate with its scale, and its details stay ×3" with scenarios {
  with_tool(() => {
    compared = run_command("compare 'I did it for science' mm").stdout
    expect compared.count("×0.73<") == 2 and compared.count("×3<") == 4
  })
}

test "compare finds remarks that muffle alike identical" with scenarios {
  with_tool(() => {
    compared = run_command("compare 'tin lid' 'Did it!'").stdout
    expect compared.contains(">IDENTICAL<") and frost_in(compared)[0] == frost_in(compared)[1]
  })
}
