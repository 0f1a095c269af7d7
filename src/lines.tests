// For the tests of both kinds of file to draw.
pub table LineEnd | text: Str {
  lf              | "\n"
  cr_lf           | "\r\n"
  cr              | "\r"
}

type Verdict = wrong

fn problem_in(file: [u8], reporting: Reporting) -> BadLine? {
  read_each(file, reporting, line => if line == "wrong" { fail Verdict.wrong }) catch bad {
    return bad
  }

  none
}

test "a line that isn't UTF-8 is reported either in its turn or first" {
  file = concat(["fine\nwrong\n# caf", [0xe9]])
  (reporting, expected) = each(
    (Reporting.in_order, BadLine { number: 2, message: "wrong" }),
    (Reporting.encoding_first, BadLine { number: 3, message: "it isn't UTF-8 text" }),
  )
  expect problem_in(file, reporting) == expected
}
