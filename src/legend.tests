import server/scenarios { CommandResult, read_file, run_command, write_file }
import ./blueprint
import ./exhibit { Conditions, examine }
import ./frost { grow }
import ./grammar { Grammar, Percent }
import ./main { with_tool }
import ./muffle
import ./reading
import ./sounds { Sound }
import ./word_list

fn legend_for(sentence: Str, rules: Str) -> Text {
  frost = grow(muffle.hear(sentence).speech, Grammar.rewritten(rules), 1)
  reading.wording_in(draw(frost).into_text())
}

test "the legend has the rule of each sound that was spoken, and no other" {
  words = legend_for("oh shh", "h = F [+5 next]")
  expect words.contains("oh = {Grammar.standard().rule(:oh).text()}")
  expect words.contains("h = F [+5 next]")
  expect words.count(" = ") == 2
}

test "a long rule is lettered in full" {
  rule = each("F {"[+50 30% F] ".repeat(19)}flip +3 90% self", "F{" ~360".repeat(99)}")
  expect legend_for("oh", "oh = {rule}").contains("oh = {rule}")
}

expect legend_for("oh", "oh =").contains("nil oh long vowel, 0 twigs")

test "a sound that only grows from a large crystal's step still has a specimen" {
  words = legend_for("oh", "oh = 8% F")
  expect not words.contains(" 0 twigs") and not words.contains("nil")
}

// "ee" shrinks its step before it grows, and "oh" may hand it a step that makes up for that.
test "a sound that grew has a specimen, which has its rule's shape" (swellings: [Percent; 2]) {
  rules = "oh = F {swellings[0]}% {swellings[1]}% next\nee = {each(1..=10)}% F +90 F"
  frost = grow(muffle.hear("oh ee").speech, Grammar.rewritten(rules), 1)
  if frost.twig_count(:ee) == 0 { return }

  // It goes up, and then as far to the left.
  [up, left] = Specimen.of(frost, 1).twigs() else panic("the specimen isn't two twigs")
  expect up.tip.x == up.root.x and up.tip.y < up.root.y and left.root == up.tip
  expect left.tip.y == left.root.y and left.root.x - left.tip.x == up.root.y - up.tip.y
}

// The twigs of the specimen of "oh" on a saved sheet. Each has its sound, and how far right of the
// foot and above it its two ends are, in half steps.
fn saved_specimen(sentence: Str, rules: Str) -> List<(Text, F64, F64, F64, F64)> {
  write_file("mine", rules)
  expect run_command("draw '{sentence}' --rules mine -o sheet.svg") == CommandResult {}
  strokes = reading.specimen_in(read_file("sheet.svg") else panic("the sheet is saved"), :oh)
  foot = strokes.max_by(stroke => stroke.root.y) else panic("there's a specimen")
  unit = F64(foot.root.y - foot.tip.y)
  strokes
    .sorted_by(stroke => (stroke.tip.x, -stroke.tip.y))
    .map(
      stroke => (
        stroke.sound,
        F64(stroke.root.x - foot.root.x) / unit,
        F64(foot.root.y - stroke.root.y) / unit,
        F64(stroke.tip.x - foot.root.x) / unit,
        F64(foot.root.y - stroke.tip.y) / unit,
      )
    )
}

test "a specimen is a stem of two steps, with half a step left and a whole one right"
    with scenarios {
  with_tool(() => {
    expect saved_specimen("oh", "oh = F [+90 50% F] [-90 F] F\n") == [
      ("oh", 0.0, 2.0, -1.0, 2.0),
      ("oh", 0.0, 0.0, 0.0, 1.0),
      ("oh", 0.0, 1.0, 0.0, 2.0),
      ("oh", 0.0, 2.0, 0.0, 3.0),
      ("oh", 0.0, 3.0, 0.0, 4.0),
      ("oh", 0.0, 2.0, 1.0, 2.0),
      ("oh", 1.0, 2.0, 2.0, 2.0),
    ]
  })
}

test "a specimen has what next hands over, as a flip leaves it" with scenarios {
  with_tool(() => {
    expect saved_specimen("mm oh ee", "m = F\noh = F flip +90 50% next\nee = F -90 F") == [
      ("oh", 0.0, 0.0, 0.0, 1.0),
      ("oh", 0.0, 1.0, 0.0, 2.0),
      ("ee", 0.0, 2.0, 1.0, 2.0),
      ("ee", 1.0, 2.0, 1.0, 3.0),
    ]
  })
}

test "the sheet has every standard rule's specimen, twig for twig" {
  every_sound = "See, they buy no new far corner cow; it gets that hot, young ugly mum, wow"
  found =
    examine(every_sound, Conditions { rules: Grammar.standard(), list: word_list.empty, seed: 7 })
  expect found.remark.speech.first_uses().size == Sound.all.size
  reading.expect_specimens_drawn(blueprint.draw(found), found.frost)
}
