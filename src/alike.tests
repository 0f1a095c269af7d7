// A sheet depends on how a remark comes out. How it was typed changes only what's quoted.
import server/scenarios { run_command, write_file }
import ./main { with_tool }
import ./reading { frost_in, linework_in }

test "the frost that's drawn depends only on the sounds, the seed and the rules" with scenarios {
  with_tool(() => {
    write_file("mine", "ih = F F [+90 50% self]")
    drawn = frost_in(run_command("draw 'tin lid'").stdout)
    expect drawn.size == 1
    expect frost_in(run_command("draw 'Did it!' --seed 1").stdout) == drawn
    expect frost_in(run_command("draw 'tin lid' --seed 2").stdout) != drawn
    expect frost_in(run_command("draw 'tin lid' --rules mine").stdout) != drawn
  })
}

// The two texts of a row muffle alike.
table Twins | one: Str | other: Str {
  lost      | "tin"    | "LID!"
  hissed    | "for"    | "(saw)"
  ending    | "He’ll"  | "she"
  acute     | "don´t"  | "don`t"
  backtick  | "We`re"  | "´weer´"
  digit     | "2"      | "too,"
  accented  | "Zoë"    | "zoe"
  foreign   | "мороз"  | "nnn"
  parted    | "I-did"  | "eye … it"
}

type TwinList = List<Twins> where 1 <= it.size <= 6

fn without_lines(svg: Str, mark: Str) -> Text {
  svg.lines().filter(line => not line.contains(mark)).join("\n")
}

// A rescue sheet, less the three places where it quotes what was typed. The name of the heaviest
// loss decides where the method's lines break, so the method is returned apart, as plain wording.
fn without_typed_words(svg: Str, sentence: Str) -> (Text, Text) {
  section = reading.section_markup(svg)
  method = reading.rest_of_group(svg, "1. Tell the subject")
  drawing = svg.replace(method, "").replace(section, without_lines(section, ">“"))
  (without_lines(drawing, ">“{sentence}”<"), without_quotation(reading.wording_in(method)))
}

// There's none if nothing melted.
fn without_quotation(wording: Str) -> Text {
  (before, some(rest)) = wording.cut_text("“") else return wording
  before + (rest.cut_text("”").1 else panic("the quotation ends"))
}

fn expect_alike_sheets(twins: [Twins], options: Str) {
  one = twins.map(pair => pair.one).join(" ")
  other = twins.map(pair => pair.other).join(" ")
  for command in ["draw", "compare oh"] {
    linework = linework_in(run_command("{command} '{one}' {options}").stdout)
    expect linework.size > 100
    expect linework == linework_in(run_command("{command} '{other}' {options}").stdout)
  }

  // The rescue sheets differ in nothing but what they quote as meant. Each of these words comes out
  // as one, so even the heaviest loss has the same figures.
  first = run_command("rescue '{one}' {options}").stdout
  second = run_command("rescue '{other}' {options}").stdout
  expect first.contains("class=\"standing\"") and first.contains(">“{one}”<")
  expect without_typed_words(first, one) == without_typed_words(second, other)
}

test "sentences that muffle alike are drawn alike on every sheet" with scenarios {
  with_tool(() => expect_alike_sheets(Twins.all, "--seed 3"))
}

test "drawn sentences that muffle alike are drawn alike from any seed" (twins: TwinList, seed: u64)
    with scenarios {
  with_tool(() => {
    write_file("quick", "ih = F\nor = F next\nh = F\nee = F\noo = F\noh = F\nuh = F\ni = F ~30 F")
    expect_alike_sheets(twins, "--seed {seed} --rules quick")
  })
}

test "every sheet has the frost of the remark written out, and quotes no respelling"
    with scenarios {
  command = each("draw @", "rescue @", "compare @ @")
  with_tool(() => {
    write_file("mine", "Siobhan = shivawn\ntwo = twa")
    listed = run_command(command.replace("@", `"Siobhan's 1,200"`) + " --words mine").stdout
    written = run_command(command.replace("@", "'shivawn one thousand twa hundred'")).stdout

    // Only the section's bracket shows that "1,200" was one word.
    var linework = linework_in(listed)
    if command == "rescue @" {
      [bracket] = reading.bracket_markup(listed) else panic("just one word has a bracket")
      linework.retain(line => line != bracket)
    }

    expect linework.size > 50 and linework == linework_in(written)
    expect not ["shivawn", "thousand", "twa", "hundred"].any(word => listed.contains(word))
  })
}
