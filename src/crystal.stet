// Grows one crystal, by following the rules of the sounds that were spoken.
import random { Rng }
import system
import ./gate
import ./grammar { Grammar, Step }
import ./plane { Spot, point_of, spot_of, toward }
import ./sounds { Sound, Speech }
import ./thicket { Thicket }
import ./twigs { Point, Twig, comes_within, extent, max_span, units_per_mm }

// How many rounds of a rule a branch has left, counting the one that it's in. Only the beginning of
// a specimen has a limit. The frost on the gate never does.
pub type Rounds = unlimited | at_most(u8)

const last_round = Rounds.at_most(1)

// Each `self` starts another round.
fn Rounds.after_self(self) -> Rounds {
  if self is :at_most(count) { :at_most(count - 1) } else { :unlimited }
}

// A `next` starts the last round, so that other sounds can't dwarf the one that a specimen is of.
fn Rounds.after_next(self) -> Rounds {
  if self is :at_most(_) { last_round } else { :unlimited }
}

// A growing tip, which has got to `position` in the rule of the sound at `spoken` in the speech.
// `step` is in millimetres, and `hand` is -1 while left and right are swapped. Millions of buds may
// be waiting, so `position` and the count of `rounds` are bytes.
pub data Bud {
  at: Point,
  heading: F64,
  step: F64,
  spoken: Size,
  position: u8 = 0,
  hand: F64 = 1.0,
  rounds: Rounds = :unlimited,
}

// A step that's any shorter ends its branch.
const shortest_step = 0.9

// This is farther than any two places on the gate, so a longer step would get no farther.
const longest_step = 1638.0
const longest_twig = F64(max_span - 1) / F64(units_per_mm)

// The longest steps go first, so that stems claim their room before side branches do.
fn goes_before(a: Bud, b: Bud) -> Bool { a.step > b.step }

// Nothing more grows once there are `max_twigs`. Only a specimen sets that limit.
pub type Grower {
  speech: read Speech,
  grammar: read Grammar,
  pub readonly thicket: Thicket,
  rng: Rng,
  pub readonly max_twigs: Size,
}
  claim @thicket.twigs.size <= @max_twigs
  claim every twig in @thicket.twigs { could_grow(@speech, @grammar, twig.spoken) }

// The rule of the sound at `spoken`, which has no steps if nothing was spoken there.
pub spec fn steps_of(speech: Speech, grammar: Grammar, spoken: Size) -> [Step] {
  if spoken < speech.spoken.size { grammar.rule(speech.spoken[spoken].sound).steps } else { [] }
}

// A sound that wasn't spoken, or whose rule has no F, can't have grown anything.
pub spec fn could_grow(speech: Speech, grammar: Grammar, spoken: Size) -> Bool {
  steps_of(speech, grammar, spoken).has(:forward)
}

// `after` has all the twigs of `before`, untouched, and then only twigs that are recorded under
// `spoken` and run over no seed.
spec fn only_adds(before: [Twig], after: [Twig], spoken: Size, seeds: [Bud]) -> Bool {
  after.size >= before.size
    and after[..before.size] == before
    and every at in before.size..after.size {
      after[at].spoken == spoken and not runs_over(after[at], seeds)
    }
}

pub fn Grower.new(
  speech: Speech,
  grammar: Grammar,
  take rng: Rng,
  max_twigs: Size = system.no_limit,
) -> Grower {
  Grower { speech, grammar, thicket: Thicket(), rng, max_twigs }
}

pub fn Grower.grow(edit self, seeds: [Bud]) {
  // Nothing that grows from these seeds runs over one of them.
  claim every at in old @thicket.twigs.size..@thicket.twigs.size {
    not runs_over(@thicket.twigs[at], seeds)
  }

  var buds = Heap.of(copy seeds, goes_before)
  while buds.pop(goes_before) is some(bud) { @follow_rule(bud, seeds, edit buds) }
}

// Runs a bud's rule until it ends, is blocked, or changes its step and has to wait its turn again.
fn Grower.follow_rule(edit self, start: Bud, seeds: [Bud], edit buds: Heap<Bud>) {
  // What grows here is recorded under the sound whose rule is being run.
  claim only_adds(old @thicket.twigs, @thicket.twigs, start.spoken, seeds)

  // A bud that's left waiting stays with that sound, unless `next` starts the following one's rule.
  claim every waiting in buds.items() {
    waiting.spoken == start.spoken
      or (waiting.spoken == @speech.after(start.spoken)
        and waiting.position == 0
        and steps_of(@speech, @grammar, start.spoken).has(:hand_over))
      or any earlier in (old buds).items() { identical(earlier, waiting) }
  }

  sound = @speech.spoken[start.spoken].sound
  var bud = start
  while @grammar.rule(sound).steps.get(bud.position) is some(step) {
    bud.position += 1
    match step {
      :forward => bud.at = @advance(bud, sound, seeds) else return
      :left(degrees) => bud.heading += F64(degrees) * bud.hand
      :right(degrees) => bud.heading -= F64(degrees) * bud.hand
      :wobble(degrees) => bud.heading += F64(degrees) * (2.0 * @rng.float() - 1.0)
      :flip => bud.hand = -bud.hand
      :scale(percent) => {
        buds.push(Bud { ..bud, step: bud.step * F64(percent) / 100.0 }, goes_before)
        return
      }
      :open(after_close) => {
        buds.push(bud, goes_before)
        bud.position = u8(after_close)
      }
      :close => return
      :repeat | :hand_over if bud.rounds == last_round => {}
      :repeat => buds.push(Bud { ..bud, position: 0, rounds: bud.rounds.after_self() }, goes_before)
      :hand_over => {
        spoken = @speech.after(bud.spoken)
        buds.push(Bud { ..bud, position: 0, spoken, rounds: bud.rounds.after_next() }, goes_before)
      }
    }
  }
}

// Grows one step, and returns where it ends, or none if it couldn't grow all the way.
fn Grower.advance(edit self, bud: Bud, sound: Sound, seeds: [Bud]) -> Point? {
  // The bud has just read an F in the rule of the very sound that its twigs are recorded under.
  proved require steps_of(@speech, @grammar, bud.spoken).get(bud.position - 1) == :forward
  claim only_adds(old @thicket.twigs, @thicket.twigs, bud.spoken, seeds)

  if bud.step < shortest_step { return none }
  length = min(bud.step, longest_step)
  step = (length * F64(units_per_mm)).to_int(0, extent) else panic("a step fits on the sheet")
  pieces = (length / longest_twig).ceil()
  stride = toward(bud.heading) * (length / pieces)
  var root = bud.at, done = 0.0
  while done < pieces {
    end = spot_of(root) + stride
    tip = try point_of(end)
    if @thicket.twigs.size >= @max_twigs or not @can_reach(end, sound) { return none }
    twig = Twig { root, tip, spoken: bud.spoken, step }
    if runs_over(twig, seeds) or not @thicket.add(twig) { return none }
    root = tip
    done += 1.0
  }

  root
}

// The thicket lets a twig start on older frost, as a fork has to. So if a branch ran over a seed
// that hadn't grown yet, that seed could sprout on both sides of it, and the two would cross.
fn runs_over(twig: Twig, seeds: [Bud]) -> Bool {
  claim result == any seed in seeds { seed.at != twig.root and comes_within(twig, 1, seed.at) }

  seeds.any(seed => seed.at != twig.root and twig.is_within(1, seed.at))
}

// Frost hangs a little way off the iron, raggedly, and huffs hang farthest.
fn Grower.can_reach(edit self, at: Spot, sound: Sound) -> Bool {
  overhang = if sound.family is :huff { 34.0 } else { 20.0 }
  gate.is_near_iron(at, overhang * (1.0 - 0.5 * @rng.float()))
    and at.y < gate.ground
    and not gate.is_near_tongue(at, 1.0)
}
