// Grows the legend's specimens, each of which is a single branch of one sound on a bare post.
import random
import ./crystal { Bud, Grower, Rounds, could_grow }
import ./frost { Frost }
import ./gate
import ./grammar { Grammar }
import ./plane { distance, spot_of }
import ./sounds { Speech }
import ./thicket { Thicket }
import ./twigs { Point, Twig, is_inked_apart, stays_off }

// It's the whole branch, or else just the beginning of one that goes on and on.
pub type Specimen { thicket: Thicket, pub readonly is_whole: Bool }

pub fn Specimen.twigs(self) -> [Twig] {
  // They never cross, or run into each other's ink, any more than the gate's do.
  claim every later in 0..result.size {
    every earlier in 0..later {
      stays_off(result[later], result[earlier]) and is_inked_apart(result[later], result[earlier])
    }
  }

  @thicket.twigs
}

// A specimen grows upward from the middle of the post. Its first step is in millimetres.
const foot = Point { x: 3200, y: 3400 }
const first_step = 11.0

// Growth goes on and on if it gets to this many twigs, past a side of the post, or farther from the
// foot than this many millimetres. The standard rules do none of these.
const endless_twigs = 3500
const endless_reach = 200.0

// The beginning of such growth is this many rounds of its rule, as far as this many twigs go.
const opening_rounds = 7
const opening_twigs = 300

// The specimen of the sound at `position` in the frost's speech.
pub fn Specimen.of(frost: Frost, position: Size) -> Specimen {
  // No rule can make the legend large.
  claim result.twigs().size <= 3500

  // No twig is put down to a sound that wasn't spoken, or whose rule in the legend can't grow.
  claim every twig in result.twigs() { could_grow(frost.speech, frost.grammar, twig.spoken) }

  origin = Origin {
    speech: frost.speech,
    grammar: frost.grammar,
    seed: frost.seed,
    position,
    on_gate: frost.twigs(),
  }

  origin.specimen()
}

// All that a specimen depends on. The twigs `on_gate` only matter if its first step grows nothing.
data Origin {
  speech: read Speech,
  grammar: read Grammar,
  seed: u64,
  position: Size,
  on_gate: [Twig],
}

fn Origin.grew_on_gate(self) -> Bool {
  @on_gate.any(twig => @speech.spoken[twig.spoken].sound == @speech.spoken[@position].sound)
}

fn Origin.specimen(self) -> Specimen {
  claim result.twigs().size <= 3500
  claim every twig in result.twigs() { could_grow(@speech, @grammar, twig.spoken) }

  grown = @branch(endless_twigs, :unlimited)
  if grown.twigs.size < endless_twigs and not grown.twigs.any(strays) {
    return Specimen { thicket: grown, is_whole: true }
  }

  Specimen { thicket: @branch(opening_twigs, :at_most(opening_rounds)), is_whole: false }
}

fn strays(twig: Twig) -> Bool {
  tip = spot_of(twig.tip)
  tip.x < gate.post_left or tip.x > gate.post_right or distance(tip, spot_of(foot)) > endless_reach
}

fn Origin.branch(self, max_twigs: Size, rounds: Rounds) -> Thicket {
  claim result.twigs.size <= max_twigs
  claim every twig in result.twigs { could_grow(@speech, @grammar, twig.spoken) }

  var grower = Grower(@speech, @grammar, random.new(@seed), max_twigs), step = first_step
  loop {
    grower.grow([Bud { at: foot, heading: 90.0, step, spoken: @position, rounds }])
    if not grower.thicket.twigs.is_empty() or not @grew_on_gate() { return grower.thicket }

    // The rule shrinks this step to nothing, so its twigs on the gate came from a longer one.
    step *= 2.0
  }
}
