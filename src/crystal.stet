// Grows one crystal, by following the rules of the sounds that were spoken.
import random { Rng }
import ./gate
import ./grammar { Grammar }
import ./plane { Spot, point_of, spot_of, toward }
import ./sounds { Sound, Speech }
import ./thicket { Thicket }
import ./twigs { Point, Twig, extent, max_span, units_per_mm }

// A growing tip, which has got to `position` in the rule of the sound at `spoken` in the speech.
// `step` is in millimetres, and `hand` is -1 while left and right are swapped.
pub data Bud {
  at: Point,
  heading: F64,
  step: F64,
  spoken: Size,
  position: Size = 0,
  hand: F64 = 1.0,
}

// A step that's any shorter ends its branch.
const shortest_step = 0.9
const longest_twig = F64(max_span - 1) / F64(units_per_mm)

// The longest steps go first, so that stems claim their room before side branches do.
fn goes_before(a: Bud, b: Bud) -> Bool { a.step > b.step }

pub type Grower {
  speech: read Speech,
  grammar: read Grammar,
  pub readonly thicket: Thicket,
  rng: Rng,
}

pub fn Grower.new(speech: Speech, grammar: Grammar, take rng: Rng) -> Grower {
  Grower { speech, grammar, thicket: Thicket(), rng }
}

pub fn Grower.grow(edit self, seeds: [Bud]) {
  var buds = Heap.of(copy seeds, goes_before)
  while buds.pop(goes_before) is some(bud) { @follow_rule(bud, seeds, edit buds) }
}

// Runs a bud's rule until it ends, is blocked, or changes its step and has to wait its turn again.
fn Grower.follow_rule(edit self, start: Bud, seeds: [Bud], edit buds: Heap<Bud>) {
  sound = @speech.spoken[start.spoken].sound
  var bud = start
  while @grammar.rule(sound).steps.get(bud.position) is some(step) {
    bud.position += 1
    match step {
      :forward => bud.at = @advance(bud, sound, seeds) else return
      :left(degrees) => bud.heading += F64(degrees) * bud.hand
      :right(degrees) => bud.heading -= F64(degrees) * bud.hand
      :wobble(degrees) => bud.heading += F64(degrees) * (2.0 * @rng.float() - 1.0)
      :flip => bud.hand = -bud.hand
      :scale(percent) => {
        buds.push(Bud { ..bud, step: bud.step * F64(percent) / 100.0 }, goes_before)
        return
      }
      :open(after_close) => {
        buds.push(bud, goes_before)
        bud.position = after_close
      }
      :close => return
      :repeat => buds.push(Bud { ..bud, position: 0 }, goes_before)
      :hand_over => {
        buds.push(Bud { ..bud, position: 0, spoken: @speech.after(bud.spoken) }, goes_before)
      }
    }
  }
}

// Grows one step, and returns where it ends, or none if it couldn't grow all the way.
fn Grower.advance(edit self, bud: Bud, sound: Sound, seeds: [Bud]) -> Point? {
  if bud.step < shortest_step { return none }
  step = try (bud.step * F64(units_per_mm)).to_int(0, extent)  // Else it's off the sheet.
  pieces = (bud.step / longest_twig).ceil()
  stride = toward(bud.heading) * (bud.step / pieces)
  var root = bud.at, done = 0.0
  while done < pieces {
    end = spot_of(root) + stride
    tip = try point_of(end)
    if not @can_reach(end, sound) { return none }
    twig = Twig { root, tip, spoken: bud.spoken, step }
    if runs_over(twig, seeds) or not @thicket.add(twig) { return none }
    root = tip
    done += 1.0
  }

  root
}

// The thicket lets a twig start on older frost, as a fork has to. So if a branch ran over a seed
// that hadn't grown yet, that seed could sprout on both sides of it, and the two would cross.
fn runs_over(twig: Twig, seeds: [Bud]) -> Bool {
  seeds.any(seed => seed.at != twig.root and twig.is_within(1, seed.at))
}

// Frost hangs a little way off the iron, raggedly, and huffs hang farthest.
fn Grower.can_reach(edit self, at: Spot, sound: Sound) -> Bool {
  overhang = if sound.family is :huff { 34.0 } else { 20.0 }
  gate.is_near_iron(at, overhang * (1.0 - 0.5 * @rng.float()))
    and at.y < gate.ground
    and not gate.is_near_tongue(at, 1.0)
}
