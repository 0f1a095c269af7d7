import ./frost { grow }
import ./gate
import ./muffle
import ./grammar { Grammar }

const every_sound = "See, they buy no new far corner cow; it gets that hot, young ugly mum, wow"

test "every sound gets one callout, with a balloon to itself in the open air" {
  frost = grow(muffle.hear(every_sound).speech, Grammar.standard(), 1)
  chosen = arrange(frost)
  expect chosen.map(callout => Int(frost.sound_of(callout.twig))).sorted()
    == Sound.all.map(sound => Int(sound))
  for callout in chosen {
    expect chosen.count(other => distance(other.balloon, callout.balloon) < 60.0) == 1
    expect not gate.is_near_iron(callout.balloon, 40.0)
  }
}

// Each rule has a step of its own length, so a twig's length tells which rule really grew it.
test "a callout points at a branch that its sound's rule grew, even after a hand-over" {
  rules = "oh = 10% F [+60 400% 250% next]\nee = 25% F [-60 400% next]"
  frost = grow(muffle.hear("oh ee").speech, Grammar.rewritten(rules), 1)
  for twig in frost.twigs() {
    if twig.step > 28 { expect frost.sound_of(twig) == :ee }
    if twig.step < 12 { expect frost.sound_of(twig) == :oh }
  }

  expect arrange(frost).map(callout => (frost.sound_of(callout.twig), callout.twig.step > 28))
    == [(:oh, false), (:ee, true)]
}

test "a sound whose rule grows nothing gets no callout" {
  frost = grow(muffle.hear("oh ee").speech, Grammar.rewritten("oh ="), 1)
  expect arrange(frost).map(callout => frost.sound_of(callout.twig)) == [:ee]
}
