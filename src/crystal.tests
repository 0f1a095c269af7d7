import random
import ./grammar { Percent }
import ./muffle

// Grows the first sound of "oh ee" upward from the middle of the post, in steps of `step` mm.
fn grown(rules: Str, step: F64 = 5.0) -> List<Twig> {
  speech = muffle.hear("oh ee").speech
  grammar = Grammar.rewritten(rules)
  var grower = Grower(speech, grammar, random.new(1))
  grower.grow([Bud { at: Point { x: 3200, y: 3000 }, heading: 90.0, step, spoken: 0 }])
  grower.thicket.twigs
}

// Each twig's tip, from the seed, and the sound that grew it.
fn tips(rules: Str) -> List<(Int, Int, Int)> {
  grown(rules).map(twig => (twig.tip.x - 3200, twig.tip.y - 3000, Int(twig.spoken))).sorted()
}

test "each step does what standard.rules says" {
  expect tips("oh = F +90 F") == [(-50, -50, 0), (0, -50, 0)]
  expect tips("oh = F flip +90 F") == [(0, -50, 0), (50, -50, 0)]
  expect tips("oh = [-90 40% F] F") == [(0, -50, 0), (20, 0, 0)]
  expect tips("oh = 200% F") == [(0, -100, 0), (0, -50, 0)]
  expect tips("oh = F 50% self") == [(0, -87, 0), (0, -75, 0), (0, -50, 0)]
  expect tips("oh = ~30 F") != tips("oh = F")
  expect tips("oh =").is_empty()
}

test "next hands over to the following sound, and comes round to the first again" {
  expect tips("oh = F -90 60% next\nee = F +90 60% next")
    == [(0, -50, 0), (30, -68, 0), (30, -50, 1), (41, -68, 1)]
}

test "hundreds of side branches from one joint make a fan and not a blot" {
  expect 12 < grown("oh = F {"next ".repeat(20)}\nee = {"[~360 F]".repeat(25)}").size <= 32
}

test "a branch that meets itself stops" { expect grown("oh = F +90 self").size == 3 }

test "a branch that never shrinks stops soon after the iron does" {
  rule = each("oh = F self", "oh = F 400% self", "oh = F {"400% ".repeat(98)} F")
  expect grown(rule, each(5.0, F64.infinity())).all(twig => twig.tip.y > 100)
}

test "a step that's longer than the gate grows as far as the top of the post" {
  expect grown("oh = 400% 400% 400% 400% 400% F").any(twig => twig.tip.y < 360)
}

type Resizings = List<Percent> where it.size <= 99

// The post has 26 cm of bare iron above the seed, and the step starts at 5 mm.
test "a step of any length grows to its end or past the iron, unless it's under 0.9 mm" (
  percents: Resizings,
) {
  var length = 5.0
  for percent in percents { length = length * F64(percent) / 100.0 }
  twigs = grown("oh = {percents.map(percent => "{percent}%").join(" ")} F")
  reached = F64(3000 - (twigs.last()?.tip.y else 3000)) / 10.0
  if length < 0.9 { expect twigs.is_empty() } else { expect reached >= 0.94 * min(length, 264.0) }
}

// The long step goes first, and would pass over the other seed, at a joint or between two.
test "a branch stops short of a seed that's still waiting to grow across its path" {
  speech = muffle.hear("oh ee").speech
  grammar = Grammar.rewritten("oh = F\nee = [F] +180 F")
  waiting = Point { x: 3200, y: each(2880, 2910) }
  var grower = Grower(speech, grammar, random.new(1))
  grower.grow([
    Bud { at: Point { x: 3200, y: 3000 }, heading: 90.0, step: 24.0, spoken: 0 },
    Bud { at: waiting, heading: 0.0, step: 5.0, spoken: 1 },
  ])

  expect grower.thicket.twigs.map(twig => (twig.tip.x, twig.tip.y)).sorted()
    == [(3150, waiting.y), (3200, 2940), (3250, waiting.y)]
}

test "~ turns by no more than it says, and to either side" {
  leans =
    grown("oh = F {"next ".repeat(8)}\nee = {"[~30 F] ".repeat(25)}").map(twig => twig.tip.x - 3200)
  expect leans.all(lean => lean.abs() <= 25)
  expect leans.any(lean => lean < -15) and leans.any(lean => lean > 15)
}
