import ./sounds { Sound, Word }

// A specimen doesn't need the gate's frost, unless its rule shrinks the first step to nothing.
fn specimen_of(breath: Word, grammar: Grammar, seed: u64 = 1) -> Specimen {
  speech = Speech([breath])
  Origin { speech, grammar, seed, position: 0, on_gate: [] }.specimen()
}

test "a specimen is whole, unless it has 3,500 twigs, leaves the post or gets 200 mm away" {
  (rules, is_whole) = each(
    ("oh = F +12 self", true),
    ("oh = F [+60 80% self] [-60 80% self] 80% self", true),
    ("oh = F [+60 90% self] [-60 90% self] 90% self", false),
    ("oh = {"F ".repeat(18)}", true),
    ("oh = {"F ".repeat(19)}", false),
    ("oh = +90 {"F ".repeat(10)}", true),
    ("oh = +90 {"F ".repeat(11)}", false),
    ("oh = F -90 next\nee = F self", false),
  )
  specimen = specimen_of([:oh, :ee], Grammar.rewritten(rules))
  expect specimen.is_whole == is_whole and (is_whole or specimen.twigs().size <= 300)
}

test "a standard specimen is whole, whatever follows it in the breath" (breath: Word, seed: u64) {
  expect specimen_of(breath, Grammar.standard(), seed).is_whole
}

// The most twigs that a rule could grow from a step of so many microns, if nothing were in the way
// and each `next` went to the most prolific sound.
fn most_twigs(
  grammar: Grammar,
  sound: Sound,
  first_step: Int,
  edit known: Map<(Sound, Int), Int>,
) -> Int {
  if first_step < 900 { return 0 }
  if known.get((sound, first_step)) is some(count) { return count }
  var count = 0, step = first_step, outer = List<Int>()
  for move in grammar.rule(sound).steps {
    match move {
      :forward => if step >= 900 { count += step.ceil_div(6300) }
      :scale(percent) => step = (step * percent).ceil_div(100)
      :open(_) => outer.push(step)
      :close => step = outer.pop() else panic("the brackets match")
      :repeat => count += most_twigs(grammar, sound, step, edit known)
      :hand_over => {
        var most = 0
        for next in Sound.all {
          most = max(most, most_twigs(grammar, next, step, edit known))
        }

        count += most
      }
      :left(_) | :right(_) | :wobble(_) | :flip => {}
    }
  }

  known[(sound, first_step)] = count
  count
}

test "no speech or seed can give a standard specimen too many twigs to be whole" {
  var known = Map<(Sound, Int), Int>()
  for sound in Sound.all {
    expect most_twigs(Grammar.standard(), sound, 11_000, edit known) < endless_twigs
  }
}
