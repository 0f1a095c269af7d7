import server/scenarios { run_command }
import ./blueprint
import ./comparison
import ./exhibit { Exhibit }
import ./frost { grow }
import ./gate
import ./grammar { Grammar }
import ./main { with_tool }
import ./muffle
import ./reading
import ./word_list { WordList }

const every_sound = "See, they buy no new far corner cow; it gets that hot, young ugly mum, wow"

test "every sound gets one callout, with a balloon to itself in the open air" {
  frost = grow(muffle.hear(every_sound).speech, Grammar.standard(), 1)
  chosen = arrange(frost)
  expect chosen.map(callout => Int(frost.sound_of(callout.twig))).sorted()
    == Sound.all.map(sound => Int(sound))
  for callout in chosen {
    expect chosen.count(other => distance(other.balloon, callout.balloon) < 60.0) == 1
    expect not gate.is_near_iron(callout.balloon, 40.0)
  }
}

test "the leader of one sound doesn't run through the balloon of another" {
  speech = muffle.hear("Help, my tongue is stuck to the gatepost").speech
  chosen = arrange(grow(speech, Grammar.standard(), each(161, 190)))
  for callout in chosen {
    leader =
      List.filled_by(101, at => callout.balloon.mix(middle_of(callout.twig), F64(at) / 100.0))
    expect chosen.count(other => leader.any(at => distance(at, other.balloon) < 17.0)) == 1
  }
}

test "a callout points at a lighter twig if all the heavy ones are covered" {
  frost = grow(muffle.hear("oh").speech, Grammar.rewritten("oh = F 30% F F F F F F"), 1)
  covered = prominent_twigs(frost, :oh).map(twig => disc(middle_of(twig), 1.0))
  [callout] = arrange(frost, covered) else panic("one sound has one callout")
  expect covered.all(patch => distance(patch.from, middle_of(callout.twig)) > 5.0)
}

// Each rule has a step of its own length, so a twig's length tells which rule really grew it.
test "a callout points at a branch that its sound's rule grew, even after a hand-over" {
  rules = "oh = 10% F [+60 400% 250% next]\nee = 25% F [-60 400% next]"
  frost = grow(muffle.hear("oh ee").speech, Grammar.rewritten(rules), 1)
  for twig in frost.twigs() {
    if twig.step > 28 { expect frost.sound_of(twig) == :ee }
    if twig.step < 12 { expect frost.sound_of(twig) == :oh }
  }

  expect arrange(frost).map(callout => (frost.sound_of(callout.twig), callout.twig.step > 28))
    == [(:oh, false), (:ee, true)]
}

test "a sound whose rule grows nothing gets no callout" {
  frost = grow(muffle.hear("oh ee").speech, Grammar.rewritten("oh ="), 1)
  expect arrange(frost).map(callout => frost.sound_of(callout.twig)) == [:ee]
}

// Most of these share a sound, and some muffle alike or are heard as several words.
table Saying | typed: Str | quoted: Str {
  he_will    | "He'll"    | "He&#39;ll"
  he         | "he,"      | "he"
  be         | "be"       | "be"
  sorry      | "(sorry)"  | "sorry"
  three      | "3's"      | "3&#39;s"
  number     | "1,200th," | "1,200th"
  listed     | "PC's"     | "PC&#39;s"
  ugh        | "ugh"      | "ugh"
  hindi      | "नमस्ते"     | "नमस्ते"
}

type Sayings = List<Saying> where 2 <= it.size <= 8

// These are quick to grow, and let each sound's frost run in among its neighbours'.
fn sparse_rules() -> Grammar {
  Grammar.rewritten(Sound.all.map(sound => "{sound.spelling} = F [+60 90% F 30% next]").join("\n"))
}

fn heard(sentence: Str) -> Remark {
  muffle.hear(sentence, WordList.parse("PC = pee see\none = a 1"))
}

fn exhibit_of(sayings: [Saying], rules: Grammar, seed: u64) -> Exhibit {
  remark = heard(sayings.map(saying => saying.typed).join(" "))
  Exhibit { remark, frost: grow(remark.speech, rules, seed) }
}

// For each sound in turn, the word that makes it. This hears each word alone, to count its sounds.
fn speakers(sayings: [Saying]) -> List<Saying> {
  sayings.flat_map(saying => List.filled(heard(saying.typed).speech.spoken.size, saying))
}

fn expect_true_to(found: [reading.Callout], sayings: [Saying], frost: Frost) {
  said = speakers(sayings)
  for callout in found {
    twig = frost.twigs().min_by(twig => distance(middle_of(twig), callout.dot))
      else panic("there's frost")
    expect distance(middle_of(twig), callout.dot) < 0.1
    expect callout.sound == frost.sound_of(twig).spelling
    expect callout.word == said[twig.spoken].quoted
  }
}

fn expect_sheet_true_to(sayings: [Saying], rules: Grammar, seed: u64) {
  shown = exhibit_of(sayings, rules, seed)
  found = reading.callouts_in(blueprint.draw(shown))
  expect found.size == shown.frost.speech.first_uses().size + 3
  expect_true_to(found, sayings, shown.frost)
}

test "in He'll be sorry, ee is put down to the one word that grew the branch" {
  expect_sheet_true_to([:he_will, :be, :sorry], Grammar.standard(), each(1, 2))
}

test "each callout and detail quotes the word that grew the branch under its dot" (
  sayings: Sayings,
  seed: u64,
) {
  expect_sheet_true_to(sayings, sparse_rules(), seed)
}

test "side by side, each callout quotes the word of its own remark that grew the branch" (
  first: Sayings,
  second: Sayings,
  seed: u64,
) {
  (left, right) =
    (exhibit_of(first, sparse_rules(), seed), exhibit_of(second, sparse_rules(), seed))
  found = reading.callouts_in(comparison.draw(left, right))
  on_left = left.frost.speech.first_uses().size + 2
  expect found.size == on_left + right.frost.speech.first_uses().size + 2
  expect_true_to(found[..on_left], first, left.frost)
  expect_true_to(found[on_left..], second, right.frost)
}

test "callouts quote He'll, and not hell" with scenarios {
  with_tool(() => {
    printed = run_command(`draw "He'll be sorry"`).stdout
    expect printed.contains(">“He&#39;ll”<") and not printed.contains("“hell”")
  })
}
