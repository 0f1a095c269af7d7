// The command line itself. Other files test what each command makes, and share `with_tool`.
import server/scenarios { CommandResult, read_file, run_command, write_file }
import ./reading { frost_in, linework_in, wording_in }
import ./sounds { Sound }

// Runs `scene` on a simulated machine that has the real main installed.
pub fn with_tool(scene: fn()) { scenarios.run(main, autostart: false, scene) }

test "any option that's given twice is refused, under either name and with any value"
    with scenarios {
  command = each("draw oh", "rescue oh", "compare oh mm")
  (options, name) = each(
    ("-o a.svg -o a.svg", "--out"),
    ("-oa.svg --out b.svg", "--out"),
    ("--out=a.svg --seed 2 -o b.svg", "--out"),
    ("--seed 1 -o a.svg --seed=1", "--seed"),
    ("--rules empty --rules empty -o a.svg", "--rules"),
    ("--words=empty -o a.svg --words empty", "--words"),
  )
  with_tool(() => {
    write_file("empty", "")
    result = run_command("{command} {options}")
    expect result.exit_code == 2 and result.stdout == ""
    expect result.stderr.lines().size == 1 and result.stderr.contains("{name} was given twice")
    expect read_file("a.svg") is none and read_file("b.svg") is none
  })
}

test "a wrong command line exits with 2" with scenarios {
  with_tool(() => {
    expect run_command("say").exit_code == 2
    expect run_command("lick").exit_code == 2
    expect run_command("--help").stdout.contains("usage")
  })
}

test "rules prints a file that reads back as the standard grammar" with scenarios {
  with_tool(() => {
    printed = run_command("rules").stdout
    expect printed.contains("\nee = F") and printed.contains("100 steps at most")
    expect grammar.Grammar.rewritten(printed) == grammar.Grammar.standard()
  })
}

test "draw prints a sheet, or saves the same one" with scenarios {
  with_tool(() => {
    printed = run_command("draw 'I did it for <science> & you'").stdout
    expect printed.starts_with("<svg ") and printed.ends_with("</svg>\n")
    expect printed.contains("“I did it for &lt;science&gt; &amp; you”")
    expect printed.contains(">BREATH 1<") and printed.contains(">120 STUCK<")
    expect run_command("draw 'I did it for <science> & you' -o a.svg") == CommandResult {}
    expect read_file("a.svg") == printed
  })
}

// The twigs of the specimen of "oh" on a saved sheet. Each has its sound, and how far right of the
// foot and above it its two ends are, in half steps.
fn saved_specimen(sentence: Str, rules: Str) -> List<(Text, F64, F64, F64, F64)> {
  write_file("mine", rules)
  expect run_command("draw '{sentence}' --rules mine -o sheet.svg") == CommandResult {}
  strokes = reading.specimen_in(read_file("sheet.svg") else panic("the sheet is saved"), :oh)
  foot = strokes.max_by(stroke => stroke.root.y) else panic("there's a specimen")
  unit = F64(foot.root.y - foot.tip.y)
  strokes
    .sorted_by(stroke => (stroke.tip.x, -stroke.tip.y))
    .map(
      stroke => (
        stroke.sound,
        F64(stroke.root.x - foot.root.x) / unit,
        F64(foot.root.y - stroke.root.y) / unit,
        F64(stroke.tip.x - foot.root.x) / unit,
        F64(foot.root.y - stroke.tip.y) / unit,
      )
    )
}

test "a specimen is a stem of two steps, with half a step left and a whole one right"
    with scenarios {
  with_tool(() => {
    expect saved_specimen("oh", "oh = F [+90 50% F] [-90 F] F\n") == [
      ("oh", 0.0, 2.0, -1.0, 2.0),
      ("oh", 0.0, 0.0, 0.0, 1.0),
      ("oh", 0.0, 1.0, 0.0, 2.0),
      ("oh", 0.0, 2.0, 0.0, 3.0),
      ("oh", 0.0, 3.0, 0.0, 4.0),
      ("oh", 0.0, 2.0, 1.0, 2.0),
      ("oh", 1.0, 2.0, 2.0, 2.0),
    ]
  })
}

test "a specimen has what next hands over, as a flip leaves it" with scenarios {
  with_tool(() => {
    expect saved_specimen("mm oh ee", "m = F\noh = F flip +90 50% next\nee = F -90 F") == [
      ("oh", 0.0, 0.0, 0.0, 1.0),
      ("oh", 0.0, 1.0, 0.0, 2.0),
      ("ee", 0.0, 2.0, 1.0, 2.0),
      ("ee", 1.0, 2.0, 1.0, 3.0),
    ]
  })
}

test "the sheet has every standard rule's specimen, twig for twig" {
  every_sound = "See, they buy no new far corner cow; it gets that hot, young ugly mum, wow"
  found =
    examine(every_sound, Conditions { rules: Grammar.standard(), list: word_list.empty, seed: 7 })
  expect found.remark.speech.first_uses().size == Sound.all.size
  reading.expect_specimens_drawn(blueprint.draw(found), found.frost)
}

test "callouts quote He'll, and not hell" with scenarios {
  with_tool(() => {
    printed = run_command(`draw "He'll be sorry"`).stdout
    expect printed.contains(">“He&#39;ll”<") and not printed.contains("“hell”")
  })
}

test "the frost that's drawn depends only on the sounds, the seed and the rules" with scenarios {
  with_tool(() => {
    write_file("mine", "ih = F F [+90 50% self]")
    drawn = frost_in(run_command("draw 'tin lid'").stdout)
    expect drawn.size == 1
    expect frost_in(run_command("draw 'Did it!' --seed 1").stdout) == drawn
    expect frost_in(run_command("draw 'tin lid' --seed 2").stdout) != drawn
    expect frost_in(run_command("draw 'tin lid' --rules mine").stdout) != drawn
  })
}

test "a drawing that can't be saved exits with 1" with scenarios {
  with_tool(() => {
    expect run_command("draw ee -o no/such/folder.svg").exit_code == 1
  })
}

test "compare shows the same frost for each remark as draw does" with scenarios {
  with_tool(() => {
    compared = run_command("compare 'oh no' help --seed 5").stdout
    expect frost_in(compared)
      == frost_in(run_command("draw 'oh no' --seed 5").stdout)
        + frost_in(run_command("draw help --seed 5").stdout)
    expect compared.contains(">DIFFERENT<") and compared.contains("Only on the left: oh.")
    expect compared.contains("Only on the right: eh, h, m.")
  })
}

test "the annex letters each gate with its scale, and its details stay ×3" with scenarios {
  with_tool(() => {
    compared = run_command("compare 'I did it for science' mm").stdout
    expect compared.count("×0.73<") == 2 and compared.count("×3<") == 4
  })
}

test "a sheet with breaths' arcs says once what they mean" with scenarios {
  (command, count) = each(("draw", 1), ("compare mm", 1), ("rescue", 0))
  with_tool(() => {
    printed = run_command("{command} 'I did it for science'").stdout
    expect printed.count(">R290<") == count
    expect printed.count(">An arc is how far a breath carried. Frost may lie beyond it.<") == count
  })
}

test "compare finds remarks that muffle alike identical" with scenarios {
  with_tool(() => {
    compared = run_command("compare 'tin lid' 'Did it!'").stdout
    expect compared.contains(">IDENTICAL<") and frost_in(compared)[0] == frost_in(compared)[1]
  })
}

test "every sheet can be drawn when the rules grow nothing" with scenarios {
  with_tool(() => {
    write_file("bare", "m =")
    result = run_command("{each("draw ''", "rescue ''", "compare '' mm")} --rules bare")
    expect result.exit_code == 0 and result.stdout.ends_with("</svg>\n")
    expect not result.stdout.contains("NaN") and not result.stdout.contains("\"callout\"")
  })
}

test "the heaviest loss is a word as it was typed" with scenarios {
  (sentence, loss) = each(
    (
      "Please tell mum that I will be late for tea because of the gate",
      "“Please”, at 3,067 of its 19,693",
    ),
    ("Siobhan’s laughing", "“Siobhan’s”, at 4,120 of its 35,535"),
    ("", "“mm”, at 5,347 of its 44,827"),
  )
  with_tool(() => {
    write_file("mine", "Siobhan = shivawn\n")
    printed = run_command("rescue '{sentence}' --words mine").stdout
    expect wording_in(printed)
      .contains("4. The heaviest loss is {loss} twigs. It is not expected to be missed. 5.")
  })
}

test "the section has each word as it was typed" with scenarios {
  (sentence, words) = each(
    (
      "Please tell mum that I will be late for tea because of the gate",
      "Please tell mum that I will be late for tea because of the gate",
    ),
    ("Siobhan’s laughing, (1,200)!", "Siobhan’s laughing 1,200"),
    ("", "mm"),
  )
  with_tool(() => {
    write_file("mine", "Siobhan = shivawn\n")
    printed = run_command("rescue '{sentence}' --words mine").stdout
    expect reading.section_in(printed).quotes.map(quote => quote.text)
      == words.words().map(word => "“{word}”")
  })
}

test "a bracket takes in all five percentages of 125" with scenarios {
  with_tool(() => {
    printed = run_command("rescue 'I am 125'").stdout
    expect wording_in(printed).contains("“125”, at 5,108 of its 59,199 twigs")
    section = reading.section_in(printed)
    expect section.brackets.map(bracket => section.percentages_in(bracket))
      == [["10%", "10%", "0%", "9%", "0%"]]
  })
}

// The two texts of a row muffle alike.
table Twins | one: Str | other: Str {
  lost      | "tin"    | "LID!"
  hissed    | "for"    | "(saw)"
  ending    | "He’ll"  | "she"
  acute     | "don´t"  | "don`t"
  backtick  | "We`re"  | "´weer´"
  digit     | "2"      | "too,"
  accented  | "Zoë"    | "zoe"
  foreign   | "мороз"  | "nnn"
  parted    | "I-did"  | "eye … it"
}

type TwinList = List<Twins> where 1 <= it.size <= 6

fn without_lines(svg: Str, mark: Str) -> Text {
  svg.lines().filter(line => not line.contains(mark)).join("\n")
}

// A rescue sheet, less the three places where it quotes what was typed. The name of the heaviest
// loss decides where the method's lines break, so the method is returned apart, as plain wording.
fn without_typed_words(svg: Str, sentence: Str) -> (Text, Text) {
  section = reading.section_markup(svg)
  method = reading.rest_of_group(svg, "1. Tell the subject")
  drawing = svg.replace(method, "").replace(section, without_lines(section, ">“"))
  (without_lines(drawing, ">“{sentence}”<"), without_quotation(reading.wording_in(method)))
}

// There's none if nothing melted.
fn without_quotation(wording: Str) -> Text {
  (before, some(rest)) = wording.cut_text("“") else return wording
  before + (rest.cut_text("”").1 else panic("the quotation ends"))
}

fn expect_alike_sheets(twins: [Twins], options: Str) {
  one = twins.map(pair => pair.one).join(" ")
  other = twins.map(pair => pair.other).join(" ")
  for command in ["draw", "compare oh"] {
    linework = linework_in(run_command("{command} '{one}' {options}").stdout)
    expect linework.size > 100
    expect linework == linework_in(run_command("{command} '{other}' {options}").stdout)
  }

  // The rescue sheets differ in nothing but what they quote as meant. Each of these words comes out
  // as one, so even the heaviest loss has the same figures.
  first = run_command("rescue '{one}' {options}").stdout
  second = run_command("rescue '{other}' {options}").stdout
  expect first.contains("class=\"standing\"") and first.contains(">“{one}”<")
  expect without_typed_words(first, one) == without_typed_words(second, other)
}

test "sentences that muffle alike are drawn alike on every sheet" with scenarios {
  with_tool(() => expect_alike_sheets(Twins.all, "--seed 3"))
}

test "drawn sentences that muffle alike are drawn alike from any seed" (twins: TwinList, seed: u64)
    with scenarios {
  with_tool(() => {
    write_file("quick", "ih = F\nor = F next\nh = F\nee = F\noo = F\noh = F\nuh = F\ni = F ~30 F")
    expect_alike_sheets(twins, "--seed {seed} --rules quick")
  })
}

test "every sheet has the frost of the remark written out, and quotes no respelling"
    with scenarios {
  command = each("draw @", "rescue @", "compare @ @")
  with_tool(() => {
    write_file("mine", "Siobhan = shivawn\ntwo = twa")
    listed = run_command(command.replace("@", `"Siobhan's 1,200"`) + " --words mine").stdout
    written = run_command(command.replace("@", "'shivawn one thousand twa hundred'")).stdout

    // Only the section's bracket shows that "1,200" was one word.
    var linework = linework_in(listed)
    if command == "rescue @" {
      [bracket] = reading.bracket_markup(listed) else panic("just one word has a bracket")
      linework.retain(line => line != bracket)
    }

    expect linework.size > 50 and linework == linework_in(written)
    expect not ["shivawn", "thousand", "twa", "hundred"].any(word => listed.contains(word))
  })
}
