import ./typing { Apostrophe, Ending, Gap }

fn found_in(sentence: Str) -> Text { words_of(sentence).map(word => word.typed).join("|") }

fn read_out(sentence: Str) -> Text { words_of(sentence).flat_map(word => word.parts).join(" ") }

test "commas belong to a number only if they all mark thousands" {
  expect found_in("1,200 12,345,678 1,000,000,000 0,200") == "1,200|12,345,678|1,000,000,000|0,200"
  expect found_in("1,200,5 5,1,200 1234,567 1,2000") == "1|200|5|5|1|200|1234|567|1|2000"
  expect found_in(",1,200, 300,,400") == "1,200|300|400"
}

test "other punctuation parts numbers" {
  expect read_out("7:45") == "seven forty five" and read_out("3.5") == "three five"
  expect found_in("1{each(".", "'", "-", "_", " ", "，")}200") == "1|200"
}

test "just the letters st, nd, rd and th make an ordinal, whichever is right for the number" {
  expect read_out("21{each("st", "ND", "Rd", "th", "th's")}") == "twenty first"
  expect read_out("1,200,5th 1st2nd") == "one two hundred fifth first second"
  expect found_in("R2 4thly 80s 4 th 4,th") == "R|2|4|thly|80|s|4|th|4|th"
}

test "an apostrophe joins nothing to a number but a silent ending" {
  mark = each(Apostrophe.all).text
  expect found_in("4'th 4t'h 4th'x 80'sx '80' '4th's'".replace("'", mark))
    == "4|th|4|t'h|4|th'x|80|sx|80|4th's".replace("'", mark)
}

table Script | zero: Int {
  latin      | 0x30
  arabic     | 0x660
  tamil      | 0xbe6
  wide       | 0xff10
  bold       | 0x1d7ce
}

type Suffix = st | nd | rd | th
type Digits = List<numbers.Digit> where it.size > 0

data Number { digits: Digits, suffix: Suffix?, endings: List<Ending> }
data Style { script: Script, has_commas: Bool, is_capital: Bool }

fn Number.text(self, style: Style) -> Text {
  var text = ""
  for at, digit in @digits {
    if style.has_commas and at > 0 and (@digits.size - at) % 3 == 0 { text.add(",") }
    text.push_char(Char.of(u32(style.script.zero + digit)) else panic("a script has ten digits"))
  }

  suffix = @suffix?.name else ""
  text.add(if style.is_capital { suffix.upper_ascii() } else { copy suffix })
  text + @endings.map(ending => ending.text()).join("")
}

test "each number is one word, quoted as it was typed" (placed: List<(Number, Style, Gap)>) {
  words = words_of(placed.map(((number, style, gap)) => number.text(style) + gap.text).join(""))
  expect words.map(word => word.typed) == placed.map(((number, style, _)) => number.text(style))
  for at, (number, _, _) in placed {
    expect words[at].parts
      == if number.suffix is none {
        numbers.cardinal(number.digits)
      } else {
        numbers.ordinal(number.digits)
      }
  }
}

test "a number's commas, script and case don't change its key" (
  number: Number,
  one: Style,
  other: Style,
) {
  expect key(number.text(one)) == key(number.text(other))
}

expect ["007", "7", "7th", "7st", "7's"].map(key) == ["007", "7", "7th", "7st", "7's"]
