fn digits_of(numeral: Str) -> List<Digit> { numeral.bytes.map(byte => Digit(Int(byte - '0'))) }

fn said(numeral: Str) -> Text { cardinal(digits_of(numeral)).join(" ") }

test "numbers are read in British words" {
  (numeral, words) = each(
    ("1200", "one thousand two hundred"),
    ("1205", "one thousand two hundred and five"),
    ("2005", "two thousand and five"),
    ("101000", "one hundred and one thousand"),
    ("1000000", "one million"),
    ("1000099", "one million and ninety nine"),
    ("1000100", "one million one hundred"),
    ("1005000", "one million five thousand"),
  )
  expect said(numeral) == words
}

test "a number that starts with 0, or is over 999,999,999, is read digit by digit" {
  expect said("0") == "zero" and said("007") == "zero zero seven"
  expect said("1000000000") == "one" + " zero".repeat(9)
  expect said("9".repeat(30)) == "nine" + " nine".repeat(29)

  nines = "nine hundred and ninety nine"
  expect said("999999999") == "{nines} million {nines} thousand {nines}"
}

// The names of 1 to 99, in order, as a child would count them.
fn counted() -> List<Text> {
  units = "one two three four five six seven eight nine"
  teens = "ten eleven twelve thirteen fourteen fifteen sixteen seventeen eighteen nineteen"
  var names = "{units} {teens}".words().map(name => copy name)
  for tens in "twenty thirty forty fifty sixty seventy eighty ninety".words() {
    names.push(tens)
    for unit in units.words() { names.push("{tens} {unit}") }
  }

  names
}

type Group = Int where 0 <= it <= 999

// Compares with a plain reading of the millions, the thousands and the rest, one after another.
fn expect_read_by_groups(groups: [Group; 3]) {
  number = 1_000_000 * groups[0] + 1000 * groups[1] + groups[2]
  var words = List<Text>()
  for at, group in groups {
    if group >= 100 { words.push("{counted()[group / 100 - 1]} hundred") }
    if group % 100 > 0 {
      if group > 100 or (at == 2 and number > 1000) { words.push("and") }
      words.push(counted()[group % 100 - 1])
    }

    if group > 0 and at < 2 { words.push(["million", "thousand"][at]) }
  }

  expect said("{number}") == if number == 0 { "zero" } else { words.join(" ") }
}

test "any number is read group by group" (groups: [Group; 3]) { expect_read_by_groups(groups) }

test "every group is read in each place, beside empty, small and round ones" {
  (place, one, other) = (each(0..3), each(0, 5, 100), each(0, 5, 100))
  for group in 0..=999 {
    var groups: [Group; 3] = [group, one, other]
    groups.swap(0, place)
    expect_read_by_groups(groups)
  }
}

fn ranked(numerals: Str) -> Text {
  numerals.words().map(numeral => ordinal(digits_of(numeral)).join(" ")).join(" ")
}

test "an ordinal changes a number's last word, whichever that is" {
  expect ranked("0 1 2 3 4 5 6 7 8 9 10 11 12")
    == "zeroth first second third fourth fifth sixth seventh eighth ninth tenth eleventh twelfth"
  expect ranked("13 14 15 16 17 18 19")
    == "thirteenth fourteenth fifteenth sixteenth seventeenth eighteenth nineteenth"
  expect ranked("20 30 40 50 60 70 80 90")
    == "twentieth thirtieth fortieth fiftieth sixtieth seventieth eightieth ninetieth"
  expect ranked("100 1000 1000000") == "one hundredth one thousandth one millionth"
  expect ranked("121") == "one hundred and twenty first" and ranked("011") == "zero one first"
}
