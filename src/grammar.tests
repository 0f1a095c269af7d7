import ./lines { BadLine, LineEnd, not_utf8 }

test "a rewritten rule replaces that sound's and no other" {
  grammar = Grammar.rewritten("# mine\n\nee = F[+90 50% next]self  # square\r\n")
  expect grammar.rule(:ee).steps
    == [:forward, :open(6), :left(90), :scale(50), :hand_over, :close, :repeat]
  for sound in Sound.all {
    expect (grammar.rule(sound) == Grammar.standard().rule(sound)) == (sound != :ee)
  }
}

// The test's rule has four steps for each of these, and three more.
type FewSteps = List<Step> where it.size <= 24

test "a rule's text reads back as the same rule" (steps: FewSteps) {
  // Each step gets a bracket of its own, after an F, so that any list makes a valid rule.
  inner = steps.filter(step => step is not (:open(_) | :close)).map(step => step.text())
  rule = Rule.parse("F {inner.join(" ")} [{inner.map(text => "[{text}]").join("")}]")
  expect Rule.parse(rule.text()) == rule
}

test "each standard rule's text is as it's written in the file" {
  sound = each(Sound.all)
  expect standard_text()
    .contains("\n{sound.spelling.pad_end(2)} = {Grammar.standard().rule(sound).text()}\n")
}

fn problem_in(file: [u8]) -> BadLine? {
  _ = Grammar.rewritten(file) catch bad { return bad }
  none
}

test "each mistake is reported with its line" {
  expect problem_in("\nee F") == BadLine { number: 2, message: Problem.no_equals_sign.text() }
  expect problem_in("t = F")?.message == Problem.unknown_sound("t").text()
  expect problem_in("i = F\nI = F")
    == BadLine { number: 2, message: Problem.second_rule(:eye).text() }
  expect problem_in("h = F G")?.message == Problem.unknown_step("G").text()
  expect problem_in(each("h = [F", "h = F]", "h = ]F["))?.message
    == Problem.unmatched_bracket.text()
}

test "numbers are checked against their ranges" {
  word = each("+361", "-", "~1.5", "0%", "401%", "+99999999999999999999999", "--1")
  expect problem_in("h = F {word}")?.message == Problem.out_of_range(word).text()
  expect problem_in("h = +0 -360 ~360 1% 400%") is none
}

test "a rule that would call itself without growing is refused" {
  expect problem_in(each("h = self", "h = [F] next", "h = [+9 self] F"))?.message
    == Problem.call_before_growth.text()
}

test "no text makes the parser panic" (text: Text) { _ = problem_in("h = {text}") }

test "a comment may hold any UTF-8, and is refused for anything else" (comment: List<u8>) {
  file = concat(["oh = F\r# ", comment.filter(byte => byte is not ('\r' | '\n')), "\nee = F"])
  expect problem_in(file)
    == if file.utf8() is none { BadLine { number: 2, message: not_utf8 } } else { none }
}

expect problem_in(concat(["zz = F\n", [0xe9]])) == BadLine { number: 2, message: not_utf8 }

// A rule turns by its line's number, which shows where it came from.
type Content = blank | rule(Sound) | mistake
data Line { content: Content, has_comment: Bool, end: LineEnd }

fn file_of(lines: [Line], has_last_end: Bool) -> Text {
  var file = ""
  for index, line in lines {
    text = match line.content {
      :blank => ""
      :rule(sound) => "{sound.spelling} = F +{(index + 1) % 360}"
      :mistake => "zz = F"
    }

    file.add(text + if line.has_comment { "# h = F" } else { "" })

    // With nothing between them, one line's CR and the next one's LF would be a single end.
    if file.ends_with("\r") and line.end is :lf { file.add(" ") }
    if has_last_end or index + 1 < lines.size { file.add(line.end.text) }
  }

  file
}

test "every rule in a file is used, or its first wrong line is named" (
  lines: List<Line>,
  has_last_end: Bool,
) {
  file = file_of(lines, has_last_end)
  var turns = Map<Sound, Degrees>()
  for index, line in lines {
    match line.content {
      :blank => {}
      :rule(sound) if not turns.has(sound) => turns[sound] = (index + 1) % 360
      :rule(_) | :mistake => {
        expect problem_in(file)?.number == index + 1
        return
      }
    }
  }

  (grammar, standard) = (Grammar.rewritten(file), Grammar.standard())
  for sound in Sound.all {
    if turns.get(sound) is some(degrees) {
      expect grammar.rule(sound).steps == [:forward, :left(degrees)]
    } else {
      expect grammar.rule(sound) == standard.rule(sound)
    }
  }
}

// A run of the notation, and the steps that it counts for.
table Phrase | text: Str     | steps: Int {
  forward    | "F"           | 1
  left       | "+60"         | 1
  right      | "-5"          | 1
  wobble     | "~360"        | 1
  resize     | "20%"         | 1
  flip       | "flip"        | 1
  call_self  | "self"        | 1
  call_next  | "next"        | 1
  bare       | "[]"          | 2
  nested     | "[F[ F ]][F]" | 9
}

type Length = Int where 90 <= it <= 110

test "a rule is refused just if it has over 100 steps, of whatever kinds" (
  phrases: List<Phrase>,
  filler: Phrase,
  length: Length,
) {
  var text = "F", steps = 1
  for phrase in phrases + List.filled(length, filler) + List.filled(length, Phrase.forward) {
    if steps + phrase.steps > length { continue }
    text.add(" {phrase.text}")
    steps += phrase.steps
  }

  file = "h = F\nee = {text} # F F"
  if steps <= 100 {
    expect Grammar.rewritten(file).rule(:ee).steps.size == steps
  } else {
    expect problem_in(file) is some(bad) and bad.number == 2 and bad.message.contains("100 steps")
  }
}
