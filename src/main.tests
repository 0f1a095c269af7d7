// These tests run the real main on a simulated machine.
import server/scenarios { CommandResult, read_file, run_command, write_file }
import ./reading { frost_in, linework_in, wording_in }
import ./sounds { Sound }

fn with_tool(scene: fn()) { scenarios.run(main, autostart: false, scene) }

test "say prints the muffled sentence and its breaths" with scenarios {
  with_tool(() => {
    expect run_command("say 'I did it for science'") == CommandResult {
      stdout: "I ih ih hor hiyeh\n  breath 1: I ih ih\n  breath 2: hor\n  breath 3: hiyeh\n",
    }
  })
}

test "say doesn't take a contraction for another word" with scenarios {
  (sentence, stdout) = each(
    ("He'll be sorry", "hee mee ho-wee\n  breath 1: hee mee\n  breath 2: ho-wee\n"),
    ("I'll live, I'm not ill", "I ih im o ih\n  breath 1: I ih im\n  breath 2: o ih\n"),
    ("Well, we’ll see", "weh wee hee\n  breath 1: weh wee\n  breath 2: hee\n"),
    ("SHE'D say I'd licked it", "hee hay I ihg ih\n  breath 1: hee hay\n  breath 2: I ihg ih\n"),
    (
      "You're late, they're cold, we're stuck",
      "yor ay hehyuh goh weeyuh huhg\n  breath 1: yor ay\n  breath 2: hehyuh\n  breath 3: goh\n  breath 4: weeyuh\n  breath 5: huhg\n",
    ),
    (
      "'Who's there?' What's that? You'd've gone",
      "hoo hehyuh wo ha yoo goh\n  breath 1: hoo\n  breath 2: hehyuh\n  breath 3: wo ha\n  breath 4: yoo goh\n",
    ),
    (
      "hell shell were id, don't, can't, o'clock",
      "heh heh wer ih oh ga ogog\n  breath 1: heh heh\n  breath 2: wer ih oh\n  breath 3: ga\n  breath 4: ogog\n",
    ),
  )
  with_tool(() => {
    expect run_command("say \"{sentence}\"") == CommandResult { stdout }
  })
}

test "say takes an acute accent or a backtick for an apostrophe" with scenarios {
  (sentence, stdout) = each(
    ("He´ll say I don´t", "hee hay I oh\n  breath 1: hee hay\n  breath 2: I oh\n"),
    ("He´ll say I don`t", "hee hay I oh\n  breath 1: hee hay\n  breath 2: I oh\n"),
    (
      "`Who´s there?´ We`re stuck",
      "hoo hehyuh weeyuh huhg\n  breath 1: hoo\n  breath 2: hehyuh\n  breath 3: weeyuh\n  breath 4: huhg\n",
    ),
  )
  with_tool(() => {
    expect run_command("say '{sentence}'") == CommandResult { stdout }
  })
}

// What `say` prints for a speech, which is given with a bar between its breaths.
fn printed_for(speech: Str) -> Text {
  var text = speech.replace("|", " ") + "\n"
  for at, breath in speech.split('|').list() { text.add("  breath {at + 1}: {breath}\n") }
  text
}

test "say reads numbers in words" with scenarios {
  (sentence, speech) = each(
    (
      "1,205 2005 101000 1000000 90 0",
      "wuh|howha|oo|huhweh|a hi oo|howha|a hi|wuh|huhweh|a wuh|howha|wuh|mihyihyo|iyee|heewoh",
    ),
    (
      "4th 21ST 100th's 80's 4thly R2 7:45 007 1,200,5",
      "hor|wehyee|her wuh|huhweh|ayyee|hor hi|w oo|hehheh|horwee|hi|heewoh|heewoh|hehheh|wuh oo|huhweh|hi",
    ),
    (
      "999,999,999 or 1000000000, eleven, 19th",
      "I|huhweh|a iyee|I|mihyihyo|I|huhweh|a iyee|I|howha|I|huhweh|a iyee|I or wuh|"
        + "heewoh|".repeat(9)
        + "ihyehheh|iyee",
    ),
    ("11th, Eleventh, 11, 12th, 19th", "ihyehheh|ihyehheh|ihyehheh|weh|iyee"),
    (
      "20th thirtieth 40th FIFTIETH 60th seventieth 80th's 90th ninetieth 90",
      "wehyeeyeh|heryeeyeh|horweeyeh|hihheeyeh|hihgheeyeh|hehhehyeeyeh|ayyeeyeh|iyeeyeh|iyeeyeh|iyee",
    ),
  )
  with_tool(() => {
    expect run_command("say \"{sentence}\"") == CommandResult { stdout: printed_for(speech) }
  })
}

test "say obeys a word list" with scenarios {
  (sentence, list, speech) = each(
    (
      "SIOBHÁN’s laughing. Don't laugh, Dr Lee, ring 999",
      "# mine\rSiobhan = shivawn\r\n\nlaugh = larf # not lor\nDr. = doctor\n999 = nine nine nine",
      "hihhor|orwihng|oh ah|ogor ee|wihng I|I I",
    ),
    (
      "tea, coffee, he'd've, he'll, 21, 1200, 4th",
      "tea = coffee\ncoffee = tea\nhe = she ma\nhe'd = who\none = wan\n1,200 = 12 hundred\nfourth = 1\n",
      "go-hee|ee hoo|hee mah|wehyee|wa weh|huhweh|wuh",
    ),
    ("80's, eighty's, 90th, 20th", "eighty's = oh\nninetieth = ooh\n", "ayyee oh|oo|wehyeeyeh"),
  )
  with_tool(() => {
    write_file("mine", list)
    expect run_command("say \"{sentence}\" --words mine")
      == CommandResult { stdout: printed_for(speech) }
  })
}

test "a wrong word list is refused, even if its words aren't spoken" with scenarios {
  command = each("say", "draw", "draw -o a.svg", "rescue -o a.svg", "compare mm")
  (list, message) = each(
    ("Zoë = zoey\n\n# again\nZOE = zo\nlaugh =\n", "line 4: 'ZOE' already has an entry"),
    ("4th = forth\rwell-fed = welfed\r", "line 2: expected just one word or number before the ="),
  )
  with_tool(() => {
    write_file("mine", list)
    expect run_command("{command} oh --words mine")
      == CommandResult { exit_code: 2, stderr: "frost: mine, {message}\n" }
    missing = run_command("{command} oh --words missing")
    expect missing.exit_code == 2 and missing == run_command("draw oh --rules missing")
    expect read_file("a.svg") is none
  })
}

test "a word list isn't overwritten" with scenarios {
  with_tool(() => {
    write_file("mine", "laugh = larf\n")
    expect run_command("{each("draw", "rescue", "compare mm")} oh -o ./mine --words mine")
      == CommandResult { exit_code: 2, stderr: "frost: --out would overwrite the word list\n" }
    expect read_file("mine") == "laugh = larf\n"
  })
}

test "a second word list or rules file is refused, and the first isn't overwritten" with scenarios {
  (command, option) = each(
    ("say 'a b' --words a.words --words b.words", "--words"),
    ("draw tea --words a.words --words b.words -o a.words", "--words"),
    ("compare oh tea --rules my.rules --rules my.rules", "--rules"),
  )
  with_tool(() => {
    write_file("a.words", "a = oh\n")
    write_file("b.words", "b = ee\n")
    write_file("my.rules", "oh = F F\n")
    result = run_command(command)
    expect read_file("a.words") == "a = oh\n"
    expect result.exit_code == 2 and result.stdout == "" and result.stderr.contains(option)
    expect run_command("say a --words a.words") == CommandResult { stdout: "oh\n  breath 1: oh\n" }
  })
}

test "any option that's given twice is refused, under either name and with any value"
    with scenarios {
  command = each("draw oh", "rescue oh", "compare oh mm")
  (options, name) = each(
    ("-o a.svg -o a.svg", "--out"),
    ("-oa.svg --out b.svg", "--out"),
    ("--out=a.svg --seed 2 -o b.svg", "--out"),
    ("--seed 1 -o a.svg --seed=1", "--seed"),
    ("--rules empty --rules empty -o a.svg", "--rules"),
    ("--words=empty -o a.svg --words empty", "--words"),
  )
  with_tool(() => {
    write_file("empty", "")
    result = run_command("{command} {options}")
    expect result.exit_code == 2 and result.stdout == ""
    expect result.stderr.lines().size == 1 and result.stderr.contains("{name} was given twice")
    expect read_file("a.svg") is none and read_file("b.svg") is none
  })
}

test "a wrong command line exits with 2" with scenarios {
  with_tool(() => {
    expect run_command("say").exit_code == 2
    expect run_command("lick").exit_code == 2
    expect run_command("--help").stdout.contains("usage")
  })
}

test "rules prints a file that reads back as the standard grammar" with scenarios {
  with_tool(() => {
    printed = run_command("rules").stdout
    expect printed.contains("\nee = F") and printed.contains("100 steps at most")
    expect grammar.Grammar.rewritten(printed) == grammar.Grammar.standard()
  })
}

test "draw prints a sheet, or saves the same one" with scenarios {
  with_tool(() => {
    printed = run_command("draw 'I did it for <science> & you'").stdout
    expect printed.starts_with("<svg ") and printed.ends_with("</svg>\n")
    expect printed.contains("“I did it for &lt;science&gt; &amp; you”")
    expect printed.contains(">BREATH 1<") and printed.contains(">120 STUCK<")
    expect run_command("draw 'I did it for <science> & you' -o a.svg") == CommandResult {}
    expect read_file("a.svg") == printed
  })
}

// The twigs of the specimen of "oh" on a saved sheet. Each has its sound, and how far right of the
// foot and above it its two ends are, in half steps.
fn saved_specimen(sentence: Str, rules: Str) -> List<(Text, F64, F64, F64, F64)> {
  write_file("mine", rules)
  expect run_command("draw '{sentence}' --rules mine -o sheet.svg") == CommandResult {}
  strokes = reading.specimen_in(read_file("sheet.svg") else panic("the sheet is saved"), :oh)
  foot = strokes.max_by(stroke => stroke.root.y) else panic("there's a specimen")
  unit = F64(foot.root.y - foot.tip.y)
  strokes
    .sorted_by(stroke => (stroke.tip.x, -stroke.tip.y))
    .map(
      stroke => (
        stroke.sound,
        F64(stroke.root.x - foot.root.x) / unit,
        F64(foot.root.y - stroke.root.y) / unit,
        F64(stroke.tip.x - foot.root.x) / unit,
        F64(foot.root.y - stroke.tip.y) / unit,
      )
    )
}

test "a specimen is a stem of two steps, with half a step left and a whole one right"
    with scenarios {
  with_tool(() => {
    expect saved_specimen("oh", "oh = F [+90 50% F] [-90 F] F\n") == [
      ("oh", 0.0, 2.0, -1.0, 2.0),
      ("oh", 0.0, 0.0, 0.0, 1.0),
      ("oh", 0.0, 1.0, 0.0, 2.0),
      ("oh", 0.0, 2.0, 0.0, 3.0),
      ("oh", 0.0, 3.0, 0.0, 4.0),
      ("oh", 0.0, 2.0, 1.0, 2.0),
      ("oh", 1.0, 2.0, 2.0, 2.0),
    ]
  })
}

test "a specimen has what next hands over, as a flip leaves it" with scenarios {
  with_tool(() => {
    expect saved_specimen("mm oh ee", "m = F\noh = F flip +90 50% next\nee = F -90 F") == [
      ("oh", 0.0, 0.0, 0.0, 1.0),
      ("oh", 0.0, 1.0, 0.0, 2.0),
      ("ee", 0.0, 2.0, 1.0, 2.0),
      ("ee", 1.0, 2.0, 1.0, 3.0),
    ]
  })
}

test "the sheet has every standard rule's specimen, twig for twig" {
  every_sound = "See, they buy no new far corner cow; it gets that hot, young ugly mum, wow"
  found =
    examine(every_sound, Conditions { rules: Grammar.standard(), list: word_list.empty, seed: 7 })
  expect found.remark.speech.first_uses().size == Sound.all.size
  reading.expect_specimens_drawn(blueprint.draw(found), found.frost)
}

test "callouts quote He'll, and not hell" with scenarios {
  with_tool(() => {
    printed = run_command(`draw "He'll be sorry"`).stdout
    expect printed.contains(">“He&#39;ll”<") and not printed.contains("“hell”")
  })
}

test "the frost that's drawn depends only on the sounds, the seed and the rules" with scenarios {
  with_tool(() => {
    write_file("mine", "ih = F F [+90 50% self]")
    drawn = frost_in(run_command("draw 'tin lid'").stdout)
    expect drawn.size == 1
    expect frost_in(run_command("draw 'Did it!' --seed 1").stdout) == drawn
    expect frost_in(run_command("draw 'tin lid' --seed 2").stdout) != drawn
    expect frost_in(run_command("draw 'tin lid' --rules mine").stdout) != drawn
  })
}

test "bad rules are reported, and nothing is saved or overwritten" with scenarios {
  with_tool(() => {
    write_file("bad", "\nee = F [")
    expect run_command("draw ee --rules bad -o a.svg")
      == CommandResult { exit_code: 2, stderr: "frost: bad, line 2: the brackets don't match\n" }
    expect run_command("draw ee --rules missing -o a.svg").exit_code == 2
    expect read_file("a.svg") is none

    write_file("good", "ee = F")
    expect run_command("draw ee --rules good -o ./good")
      == CommandResult { exit_code: 2, stderr: "frost: --out would overwrite the rules\n" }
    expect read_file("good") == "ee = F"
    expect run_command("draw ee --rules good -o new.svg") == CommandResult {}
  })
}

test "rules after a comment are used, though the lines end in a bare CR" with scenarios {
  with_tool(() => {
    write_file("mine", "# mine\roh = F\r")
    expect run_command("draw oh --rules mine").stdout.contains(">oh = F<")
  })
}

test "LF, CR LF and a bare CR each count as one line end in a message" with scenarios {
  (command, rules, line) = each(
    ("draw", "# mine\roh = F\rzz = F\r", 3),
    ("rescue", "# mine\r\n\roh = F # a stick\ree = F\n\rzz = F", 6),
  )
  with_tool(() => {
    write_file("mine", rules)
    result = run_command("{command} oh --rules mine")
    expect result.exit_code == 2 and result.stdout == ""
    expect result.stderr.starts_with("frost: mine, line {line}: 'zz' isn't one of")
  })
}

test "a rules file that isn't UTF-8 is refused with the line that's wrong" with scenarios {
  before = each(0..3)
  end = each("\n", "\r\n", "\r")
  with_tool(() => {
    latin_e: [u8] = [0xe9]
    write_file("mine", concat(["# é{end}".repeat(before), "oh = F # caf", latin_e, end, latin_e]))
    expect run_command("draw oh --rules mine") == CommandResult {
      exit_code: 2,
      stderr: "frost: mine, line {before + 1}: it isn't UTF-8 text\n",
    }
  })
}

const nineteen_branches = "[+50 30% F]".repeat(19)

test "a rule of 100 steps is drawn" with scenarios {
  with_tool(() => {
    write_file("mine", "oh = F {nineteen_branches} flip +3 90% self # F F F\n")
    expect run_command("draw oh --rules mine -o a.svg") == CommandResult {}
    expect read_file("a.svg") is some(svg) and svg.ends_with("</svg>\n")
  })
}

test "a longer rule is refused, even if it's cheap or its sound isn't spoken" with scenarios {
  (command, rules, line) = each(
    ("compare oh mm", "oh = F\nee = F {nineteen_branches} flip +3 ~2 90% self\n", 2),
    ("rescue oh", "oh = {"F ".repeat(101)}", 1),
    ("draw oh", "oh = F {"[~360 20% self] ".repeat(200)}[+60 self] [-60 self]\n", 1),
  )
  with_tool(() => {
    write_file("mine", rules)
    expect run_command("{command} --rules mine -o a.svg") == CommandResult {
      exit_code: 2,
      stderr: "frost: mine, line {line}: a rule may have 100 steps at most, counting each [ and ]\n",
    }

    expect read_file("a.svg") is none
  })
}

test "a drawing that can't be saved exits with 1" with scenarios {
  with_tool(() => {
    expect run_command("draw ee -o no/such/folder.svg").exit_code == 1
  })
}

test "compare shows the same frost for each remark as draw does" with scenarios {
  with_tool(() => {
    compared = run_command("compare 'oh no' help --seed 5").stdout
    expect frost_in(compared)
      == frost_in(run_command("draw 'oh no' --seed 5").stdout)
        + frost_in(run_command("draw help --seed 5").stdout)
    expect compared.contains(">DIFFERENT<") and compared.contains("Only on the left: oh.")
    expect compared.contains("Only on the right: eh, h, m.")
  })
}

test "the annex letters each gate with its scale, and its details stay ×3" with scenarios {
  with_tool(() => {
    compared = run_command("compare 'I did it for science' mm").stdout
    expect compared.count("×0.73<") == 2 and compared.count("×3<") == 4
  })
}

test "a sheet with breaths' arcs says once what they mean" with scenarios {
  (command, count) = each(("draw", 1), ("compare mm", 1), ("rescue", 0))
  with_tool(() => {
    printed = run_command("{command} 'I did it for science'").stdout
    expect printed.count(">R290<") == count
    expect printed.count(">An arc is how far a breath carried. Frost may lie beyond it.<") == count
  })
}

test "compare finds remarks that muffle alike identical" with scenarios {
  with_tool(() => {
    compared = run_command("compare 'tin lid' 'Did it!'").stdout
    expect compared.contains(">IDENTICAL<") and frost_in(compared)[0] == frost_in(compared)[1]
  })
}

test "every sheet can be drawn when the rules grow nothing" with scenarios {
  with_tool(() => {
    write_file("bare", "m =")
    result = run_command("{each("draw ''", "rescue ''", "compare '' mm")} --rules bare")
    expect result.exit_code == 0 and result.stdout.ends_with("</svg>\n")
    expect not result.stdout.contains("NaN") and not result.stdout.contains("\"callout\"")
  })
}

test "the heaviest loss is a word as it was typed" with scenarios {
  (sentence, loss) = each(
    (
      "Please tell mum that I will be late for tea because of the gate",
      "“Please”, at 3,067 of its 19,693",
    ),
    ("Siobhan’s laughing", "“Siobhan’s”, at 4,120 of its 35,535"),
    ("", "“mm”, at 5,347 of its 44,827"),
  )
  with_tool(() => {
    write_file("mine", "Siobhan = shivawn\n")
    printed = run_command("rescue '{sentence}' --words mine").stdout
    expect wording_in(printed)
      .contains("4. The heaviest loss is {loss} twigs. It is not expected to be missed. 5.")
  })
}

test "the section has each word as it was typed" with scenarios {
  (sentence, words) = each(
    (
      "Please tell mum that I will be late for tea because of the gate",
      "Please tell mum that I will be late for tea because of the gate",
    ),
    ("Siobhan’s laughing, (1,200)!", "Siobhan’s laughing 1,200"),
    ("", "mm"),
  )
  with_tool(() => {
    write_file("mine", "Siobhan = shivawn\n")
    printed = run_command("rescue '{sentence}' --words mine").stdout
    expect reading.section_in(printed).quotes.map(quote => quote.text)
      == words.words().map(word => "“{word}”")
  })
}

test "a bracket takes in all five percentages of 125" with scenarios {
  with_tool(() => {
    printed = run_command("rescue 'I am 125'").stdout
    expect wording_in(printed).contains("“125”, at 5,108 of its 59,199 twigs")
    section = reading.section_in(printed)
    expect section.brackets.map(bracket => section.percentages_in(bracket))
      == [["10%", "10%", "0%", "9%", "0%"]]
  })
}

// The two texts of a row muffle alike.
table Twins | one: Str | other: Str {
  lost      | "tin"    | "LID!"
  hissed    | "for"    | "(saw)"
  ending    | "He’ll"  | "she"
  acute     | "don´t"  | "don`t"
  backtick  | "We`re"  | "´weer´"
  digit     | "2"      | "too,"
  accented  | "Zoë"    | "zoe"
  foreign   | "мороз"  | "nnn"
  parted    | "I-did"  | "eye … it"
}

type TwinList = List<Twins> where 1 <= it.size <= 6

fn without_lines(svg: Str, mark: Str) -> Text {
  svg.lines().filter(line => not line.contains(mark)).join("\n")
}

// A rescue sheet, less the three places where it quotes what was typed. The name of the heaviest
// loss decides where the method's lines break, so the method is returned apart, as plain wording.
fn without_typed_words(svg: Str, sentence: Str) -> (Text, Text) {
  section = reading.section_markup(svg)
  method = reading.rest_of_group(svg, "1. Tell the subject")
  drawing = svg.replace(method, "").replace(section, without_lines(section, ">“"))
  (without_lines(drawing, ">“{sentence}”<"), without_quotation(reading.wording_in(method)))
}

// There's none if nothing melted.
fn without_quotation(wording: Str) -> Text {
  (before, some(rest)) = wording.cut_text("“") else return wording
  before + (rest.cut_text("”").1 else panic("the quotation ends"))
}

fn expect_alike_sheets(twins: [Twins], options: Str) {
  one = twins.map(pair => pair.one).join(" ")
  other = twins.map(pair => pair.other).join(" ")
  for command in ["draw", "compare oh"] {
    linework = linework_in(run_command("{command} '{one}' {options}").stdout)
    expect linework.size > 100
    expect linework == linework_in(run_command("{command} '{other}' {options}").stdout)
  }

  // The rescue sheets differ in nothing but what they quote as meant. Each of these words comes out
  // as one, so even the heaviest loss has the same figures.
  first = run_command("rescue '{one}' {options}").stdout
  second = run_command("rescue '{other}' {options}").stdout
  expect first.contains("class=\"standing\"") and first.contains(">“{one}”<")
  expect without_typed_words(first, one) == without_typed_words(second, other)
}

test "sentences that muffle alike are drawn alike on every sheet" with scenarios {
  with_tool(() => expect_alike_sheets(Twins.all, "--seed 3"))
}

test "drawn sentences that muffle alike are drawn alike from any seed" (twins: TwinList, seed: u64)
    with scenarios {
  with_tool(() => {
    write_file("quick", "ih = F\nor = F next\nh = F\nee = F\noo = F\noh = F\nuh = F\ni = F ~30 F")
    expect_alike_sheets(twins, "--seed {seed} --rules quick")
  })
}

test "every sheet has the frost of the remark written out, and quotes no respelling"
    with scenarios {
  command = each("draw @", "rescue @", "compare @ @")
  with_tool(() => {
    write_file("mine", "Siobhan = shivawn\ntwo = twa")
    listed = run_command(command.replace("@", `"Siobhan's 1,200"`) + " --words mine").stdout
    written = run_command(command.replace("@", "'shivawn one thousand twa hundred'")).stdout

    // Only the section's bracket shows that "1,200" was one word.
    var linework = linework_in(listed)
    if command == "rescue @" {
      [bracket] = reading.bracket_markup(listed) else panic("just one word has a bracket")
      linework.retain(line => line != bracket)
    }

    expect linework.size > 50 and linework == linework_in(written)
    expect not ["shivawn", "thousand", "twa", "hundred"].any(word => listed.contains(word))
  })
}
