// Grows crystals from drawn rules, and then retraces them with a plain turtle that reads the rules
// as the notation in standard.rules describes them.
import random
import ./crystal { Bud, Grower }
import ./frost
import ./gate
import ./grammar { Degrees, Grammar }
import ./legend
import ./plane { point_of, spot_of, toward }
import ./reading
import ./sounds { Sound, Speech, Word }
import ./specimen { Specimen }
import ./thicket { Thicket }
import ./twigs { Point, Twig }

// With so few, a sound is often spoken at several places in a speech.
table Voice | sound: Sound {
  oh        | :oh
  ee        | :ee
  hum       | :m
}

type Resize = Int where 30 <= it <= 120
type Moves = List<Move> where it.size <= 5

// A call always shrinks the step first, which keeps a crystal small enough to retrace quickly.
type Move =
  | forward
  | left(Degrees)
  | right(Degrees)
  | resize(Resize)
  | flip
  | side_branch(Degrees, Moves)
  | call_self
  | call_next

fn written(moves: [Move]) -> Text {
  words: List<Text> = moves.map(move => match move {
    :forward => "F"
    :left(degrees) => "+{degrees}"
    :right(degrees) => "-{degrees}"
    :resize(percent) => "{percent}%"
    :flip => "flip"
    :side_branch(degrees, inner) => "[+{degrees} {written(inner)}]"
    :call_self => "60% self"
    :call_next => "60% next"
  })

  words.join(" ")
}

// `rounds` is how many more rules it may start, if there's a limit.
data Turtle { at: Point, heading: F64, step: F64, hand: F64, spoken: Size, rounds: u8? }

// `traced` counts the walks over each twig, and `missed` has those that a rule asked for in vain.
type Replay {
  speech: Speech,
  rules: Map<Sound, List<Move>>,
  traced: Map<Twig, Int>,
  missed: List<Twig> = [],
  started: Set<Text> = Set(),
}

fn Replay.start_rule(edit self, turtle: Turtle) {
  // "self self" starts the same walk twice, and doubles that at every joint. Twice shows it.
  if not @started.add("{turtle}") and not @started.add("{turtle} again") { return }
  @walk(turtle, @rules[@speech.spoken[turtle.spoken].sound])
}

fn Replay.walk(edit self, take turtle: Turtle, moves: [Move]) {
  for move in moves {
    match move {
      :forward => turtle.at = @step(turtle) else return
      :left(degrees) => turtle.heading += F64(degrees) * turtle.hand
      :right(degrees) => turtle.heading -= F64(degrees) * turtle.hand
      :resize(percent) => turtle.step = turtle.step * F64(percent) / 100.0
      :flip => turtle.hand = -turtle.hand
      :side_branch(degrees, inner) => {
        @walk(Turtle { ..turtle, heading: turtle.heading + F64(degrees) * turtle.hand }, inner)
      }
      :call_self | :call_next => {
        turtle.step = turtle.step * 60.0 / 100.0
        spoken = if move is :call_next { @next_in_breath(turtle.spoken) } else { turtle.spoken }
        match turtle.rounds {
          none => @start_rule(Turtle { ..turtle, spoken })
          some(0) => {}
          some(left) => {
            @start_rule(Turtle {
              ..turtle,
              spoken,
              rounds: if move is :call_next { 0 } else { left - 1 },
            })
          }
        }
      }
    }
  }
}

fn Replay.next_in_breath(self, spoken: Size) -> Size {
  breath = @speech.spoken[spoken].breath
  if @speech.spoken.get(spoken + 1)?.breath == breath { return spoken + 1 }
  @speech.spoken.find_where(other => other.breath == breath) else panic("a sound is in its breath")
}

// A step is drawn in equal twigs of up to 6.3 mm. The turtle stops where one is missing.
fn Replay.step(edit self, turtle: Turtle) -> Point? {
  if turtle.step < 0.9 { return none }
  length = min(turtle.step, 1638.0)
  step = try (length * 10.0).to_int()
  pieces = try (length / 6.3).ceil().to_int()
  var root = turtle.at
  for _ in 0..pieces {
    tip = try point_of(spot_of(root) + toward(turtle.heading) * (length / F64(pieces)))
    twig = Twig { root, tip, spoken: turtle.spoken, step }
    if not @traced.has(twig) {
      @missed.push(twig)
      return none
    }

    @traced.increment(twig)
    root = tip
  }

  root
}

type Few<T> = List<T> where 1 <= it.size <= 4
type Slot = Int where 0 <= it <= 5

// Seeds stand on a lattice in the middle of the post, so that their crystals run into each other.
data Sowing { column: Slot, row: Slot, sixths: Slot, spoken: u8, is_mirrored: Bool }

fn Sowing.bud(self, speech: Speech) -> Bud {
  Bud {
    at: Point { x: 2900 + 120 * @column, y: 2400 + 120 * @row },
    heading: 60.0 * F64(@sixths),
    step: 6.0 + 6.0 * F64(@row % 3),
    spoken: Int(@spoken) % speech.spoken.size,
    hand: if @is_mirrored { -1.0 } else { 1.0 },
  }
}

fn grammar_of(rules: Map<Sound, List<Move>>) -> Grammar {
  Grammar.rewritten(rules.map((sound, moves) => "{sound.spelling} = {written(moves)}").join("\n"))
}

fn expect_retraced(
  speech: Speech,
  rules: Map<Sound, List<Move>>,
  seeds: [Bud],
  grown: [Twig],
  rounds: u8? = none,
) {
  var replay = Replay { speech, rules, traced: Map.of(grown, twig => (twig, 0)) }
  for Bud { at, heading, step, hand, spoken, .. } in seeds {
    replay.start_rule(Turtle { at, heading, step, hand, spoken, rounds })
  }

  // Each twig was laid by the rule of the sound that it's recorded under, at that place in the
  // speech.
  expect replay.traced.size > 0 and replay.traced.all((_, walks) => walks > 0)

  // Where two walks took one twig, only one of them really went on, and the turtle can't tell
  // which.
  if replay.traced.any((_, walks) => walks > 1) { return }

  // A specimen's beginning stops at 300 twigs.
  if rounds is not none and grown.size == 300 { return }

  // Otherwise, a rule is only cut short by something that's in the way.
  var thicket = Thicket()
  for twig in grown { expect thicket.add(twig) }
  for twig in replay.missed {
    tip = spot_of(twig.tip)
    expect not gate.is_near_iron(tip, 9.9)
      or gate.is_near_tongue(tip, 1.1)
      or tip.y > gate.ground - 0.1
      or seeds.any(seed => seed.at != twig.root and twig.is_within(1, seed.at))
      or not thicket.add(twig)
  }
}

// Every rule grows and hands over, wherever the drawn moves leave it.
fn whole_rule(before: [Move], degrees: Degrees, after: [Move]) -> List<Move> {
  [Move.forward] + before + [:side_branch(degrees, [:call_next])] + after
}

fn step_count(moves: [Move]) -> Int {
  written(moves).replace("[", "[ ").replace("]", " ]").words().count()
}

data DrawnRule { before: Moves, degrees: Degrees, after: Moves }
  where step_count(whole_rule(before, degrees, after)) <= 100

fn by_sound(rules: [DrawnRule; 3]) -> Map<Sound, List<Move>> {
  Map.of(Voice.all, voice => {
    rule = rules[Int(voice)]
    (voice.sound, whole_rule(rule.before, rule.degrees, rule.after))
  })
}

test "each twig was grown by the rule of the sound that it's recorded under" (
  words: Few<Few<Voice>>,
  rules: [DrawnRule; 3],
  sowings: Few<Sowing>,
) {
  speech = Speech(words.map(word => Word(word.map(voice => voice.sound))))
  seeds = sowings.map(sowing => sowing.bud(speech))
  var grower = Grower(speech, grammar_of(by_sound(rules)), random.new(1))
  grower.grow(seeds)
  expect_retraced(speech, by_sound(rules), seeds, grower.thicket.twigs)
}

test "each specimen in the legend is its rule, followed upward from its foot" (
  words: Few<Few<Voice>>,
  rules: [DrawnRule; 3],
  seed: u64,
) {
  speech = Speech(words.map(word => Word(word.map(voice => voice.sound))))
  expect_specimens_retraced(frost.grow(speech, grammar_of(by_sound(rules)), seed), by_sound(rules))
}

// The resizings all but make up for the 60% of a call.
test "a specimen that goes on and on is the first seven rounds of its rule" {
  onward: List<Move> = [:resize(120), :resize(120), :resize(115), :call_self]
  rules = Map.of_pairs([
    (Sound.oh, whole_rule([:side_branch(300, [:forward])], 60, onward)),
    (Sound.ee, whole_rule([], each(30, 90), [:flip] + onward)),
  ])
  grown = frost.grow(Speech([[:oh, :ee]]), grammar_of(rules), 1)
  expect not Specimen.of(grown, 0).is_whole and not Specimen.of(grown, 1).is_whole
  expect_specimens_retraced(grown, rules)
}

fn expect_specimens_retraced(grown: frost.Frost, rules: Map<Sound, List<Move>>) {
  reading.expect_specimens_drawn(legend.draw(grown).into_text(), grown)
  for spoken in grown.speech.first_uses() {
    specimen = Specimen.of(grown, spoken)
    rounds: u8? = if specimen.is_whole { none } else { 6 }
    foot = Bud { at: specimen.twigs()[0].root, heading: 90.0, step: 11.0, spoken }
    expect_retraced(grown.speech, rules, [foot], specimen.twigs(), rounds)

    // It has the post to itself, with room for 6 steps in any direction.
    expect [0.0, 90.0, 180.0, 270.0].all(heading => {
      far = spot_of(foot.at) + toward(heading) * 66.0
      gate.is_near_iron(far, 0.0) and not gate.is_near_tongue(far, 1.0)
    })
  }
}
