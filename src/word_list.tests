import ./lines { BadLine, LineEnd, not_utf8 }
import ./typing { Apostrophe, Ending, Keystroke }

fn problem_in(file: [u8]) -> BadLine? {
  _ = WordList.parse(file) catch bad { return bad }
  none
}

fn said(typed: Str, file: Str) -> Text? {
  [word] = wording.words_of(typed) else panic("{typed} isn't one word")
  WordList.parse(file).respelling(word)?.join(" ")
}

test "an entry matches just its own word, whole" {
  file = "laugh = x\nyour = x\nyou = x\ndont = x\nनमस = x\n4 = x\n21st = x\n7 = x\nhe'd = x"
  typed =
    each("laughs", "you're", "don't", "नमस्ते", "4th", "44", "21th", "007", "he", "he'll", "four")
  expect said(typed, file) is none
}

test "an entry matches in any case, accents and shape of apostrophe" (
  letters: [Keystroke; 2],
  shapes: [Apostrophe; 2],
  endings: List<Ending>,
) {
  listed = letters.map(keystroke => keystroke.letter.fancy).join(shapes[0].text)
  typed = letters.map(keystroke => keystroke.text()).join(shapes[1].text)
  expect said(typed + endings.map(ending => ending.text()).join(""), "('{listed}.') = x") == "x"
}

expect said(each("1200", "1,200's", "௧,௨௦௦"), "١,٢٠٠ = 12 Hundred!") == "twelve hundred"

test "silent endings come off one at a time" {
  file = "he = a\nhe'd = b\n4th = c\n80's = d\n80 = e"
  expect ["he'd've", "he'll", "he've'd", "4TH's", "80's", "80'd"].map(
    typed => said(typed, file) else ""
  ) == ["b", "a", "a", "c", "d", "e"]
}

test "a number with no entry of its own uses those of its words" {
  file = "one = wan\nand = n\nfirst = 1\n21 = pontoon\neighty's = x"
  expect said("101", file) == "wan hundred n wan" and said("21st's", file) == "twenty one"
  expect said("21", file) == "pontoon" and said(each("22", "80's"), file) is none
}

expect said("tea", "tea = coffee\ncoffee = tea") == "coffee"

test "no file makes the parser panic" (file: List<u8>, left: Text, right: Text) {
  _ = problem_in(file)
  _ = problem_in("{left}={right}")
}

table Mistake | text: Str           | problem: Problem {
  no_sign     | "laugh larf"        | :not_one_equals_sign
  two_signs   | "laugh == larf"     | :not_one_equals_sign
  commented   | "C# = see sharp"    | :not_one_equals_sign
  no_word     | "… = dots"          | :not_one_word
  hyphenated  | "well-fed = welfed" | :not_one_word
  lettered    | "R2 = artoo"        | :not_one_word
  numbers     | "1,200,5 = lots"    | :not_one_word
  no_right    | "laugh ="           | :no_respelling
  no_sound    | "laugh = !"         | :no_respelling
}

// The two texts of a row are the same word.
table Listed | one: Str | other: Str {
  name       | "Zoë"    | "ZOE"
  owner      | "Zoe's"  | "zoë’s"
  title      | "Dr"     | "dr"
  number     | "1200"   | "١,٢٠٠"
  ordinal    | "1200th" | "1,200TH"
}

fn Listed.on_line(self, index: Int) -> Str {
  if index % 2 == 0 { @one } else { @other }
}

// An entry is respelled with an x for each line so far, which shows where it came from.
type Content = blank | entry(Listed) | mistake(Mistake) | latin_1
data Line { content: Content, has_comment: Bool, end: LineEnd }

fn file_of(written: [Line]) -> List<u8> {
  var file = List<u8>()
  for index, line in written {
    file.extend(match line.content {
      :blank | :latin_1 => " "
      :entry(word) => "{word.on_line(index)}={"x".repeat(index + 1)}"
      :mistake(mistake) => mistake.text
    })

    if line.has_comment { file.extend("# a = b") }
    if line.content is :latin_1 { file.push(0xe9) }
    file.extend(line.end.text)
  }

  file
}

test "every entry is obeyed, or the first wrong line is named" (
  written: List<Line>,
  has_mark: Bool,
) {
  file = concat([if has_mark { "\u{feff}" } else { "" }, file_of(written)])
  var numbers = Map<Listed, Int>()
  for index, line in written {
    message: Text = match line.content {
      :blank => continue
      :entry(word) if not numbers.has(word) => {
        numbers[word] = index + 1
        continue
      }
      :entry(word) => Problem.second_entry(word.on_line(index)).text()
      :mistake(mistake) => mistake.problem.text()
      :latin_1 => not_utf8
    }

    expect problem_in(file) == BadLine { number: index + 1, message }
    return
  }

  for word, number in numbers {
    expect said(word.one, file.utf8_lossy()) == "x".repeat(number)
  }
}

test "each mistake is reported, ahead of a later line that isn't UTF-8" {
  mistake = each(Mistake.all)
  expect problem_in(concat(["a = b\r{mistake.text}\n", [0xe9]]))
    == BadLine { number: 2, message: mistake.problem.text() }
}
