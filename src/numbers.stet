// Reads numbers aloud, in British words.

pub type Digit = Int where 0 <= it <= 9

// The largest number that's read in words is 999,999,999.
const max_digits = 9

const small_names = [
  "zero", "one", "two", "three", "four", "five", "six", "seven", "eight", "nine", "ten", "eleven",
  "twelve", "thirteen", "fourteen", "fifteen", "sixteen", "seventeen", "eighteen", "nineteen",
]

const tens_names = ["twenty", "thirty", "forty", "fifty", "sixty", "seventy", "eighty", "ninety"]
const scales: List<(Int, Text)> = [(1_000_000, "million"), (1000, "thousand"), (100, "hundred")]

pub fn cardinal(digits: [Digit]) -> List<Text> {
  require digits.size > 0

  if digits[0] == 0 or digits.size > max_digits {
    return digits.map(digit => copy small_names[digit])
  }

  var number = 0
  for digit in digits { number = 10 * number + digit }
  in_words(number)
}

fn in_words(number: Int) -> List<Text> {
  for (scale, name) in scales {
    if number < scale { continue }
    var words = in_words(number / scale) + [name]
    rest = number % scale
    if 0 < rest < 100 { words.push("and") }
    if rest > 0 { words.append(in_words(rest)) }
    return words
  }

  if number < 20 { return [small_names[number]] }
  tens = tens_names[number / 10 - 2]
  if number % 10 == 0 { [tens] } else { [tens, small_names[number % 10]] }
}

pub fn ordinal(digits: [Digit]) -> List<Text> {
  require digits.size > 0

  var words = cardinal(digits)
  last = words.pop() else panic("a number has a word")
  words + [ordinal_of(last)]
}

fn ordinal_of(word: Str) -> Text {
  match word {
    "one" => "first"
    "two" => "second"
    "three" => "third"
    "five" => "fifth"
    "eight" => "eighth"
    "nine" => "ninth"
    "twelve" => "twelfth"
    else => if word.strip_suffix("y") is some(stem) { "{stem}ieth" } else { "{word}th" }
  }
}
