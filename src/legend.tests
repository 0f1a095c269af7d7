import ./frost { grow }
import ./grammar { Grammar, Percent }
import ./muffle
import ./reading

fn legend_for(sentence: Str, rules: Str) -> Text {
  frost = grow(muffle.hear(sentence).speech, Grammar.rewritten(rules), 1)
  reading.wording_in(draw(frost).into_text())
}

test "the legend has the rule of each sound that was spoken, and no other" {
  words = legend_for("oh shh", "h = F [+5 next]")
  expect words.contains("oh = {Grammar.standard().rule(:oh).text()}")
  expect words.contains("h = F [+5 next]")
  expect words.count(" = ") == 2
}

test "a long rule is lettered in full" {
  rule = each("F {"[+50 30% F] ".repeat(19)}flip +3 90% self", "F{" ~360".repeat(99)}")
  expect legend_for("oh", "oh = {rule}").contains("oh = {rule}")
}

expect legend_for("oh", "oh =").contains("nil oh long vowel, 0 twigs")

test "a sound that only grows from a large crystal's step still has a specimen" {
  words = legend_for("oh", "oh = 8% F")
  expect not words.contains(" 0 twigs") and not words.contains("nil")
}

// "ee" shrinks its step before it grows, and "oh" may hand it a step that makes up for that.
test "a sound that grew has a specimen, which has its rule's shape" (swellings: [Percent; 2]) {
  rules = "oh = F {swellings[0]}% {swellings[1]}% next\nee = {each(1..=10)}% F +90 F"
  frost = grow(muffle.hear("oh ee").speech, Grammar.rewritten(rules), 1)
  if frost.twig_count(:ee) == 0 { return }

  // It goes up, and then as far to the left.
  [up, left] = Specimen.of(frost, 1).twigs() else panic("the specimen isn't two twigs")
  expect up.tip.x == up.root.x and up.tip.y < up.root.y and left.root == up.tip
  expect left.tip.y == left.root.y and left.root.x - left.tip.x == up.root.y - up.tip.y
}
