// The lukewarm water: where it runs, and what it melts.
import random
import ./gate { contact }
import ./plane { Spot, distance, point_of, spot }
import ./twigs { Coordinate, Point, Twig, comes_within, units_per_mm }

// The channel is a chain of overlapping pools. A radius is in a twig's units.
pub data Pool { centre: Point, radius: Coordinate }

// `course` is the middle of the stream, from where it lands on the gate to the ground.
pub data Channel { course: List<Spot>, pools: List<Pool> }

// It's poured at the far end of the top bar, so that it meets the last breath first.
const pour = spot(1196.0, 128.0)
pub const jug_lip = spot(1174.0, 66.0)

// The bends between there and the ground, and how far each may wander.
const bends: List<(Spot, F64)> = [
  (spot(1196.0, 180.0), 4.0),
  (spot(1090.0, 184.0), 8.0),
  (spot(990.0, 208.0), 10.0),
  (spot(890.0, 190.0), 10.0),
  (spot(780.0, 212.0), 10.0),
  (spot(660.0, 194.0), 10.0),
  (spot(560.0, 208.0), 6.0),
  (spot(450.0, 204.0), 4.0),
  (spot(370.0, 240.0), 14.0),
  (spot(385.0, 325.0), 22.0),
  (spot(300.0, 385.0), 12.0),
  (contact, 0.0),
  (spot(262.0, 535.0), 16.0),
  (spot(335.0, 620.0), 26.0),
  (spot(262.0, 730.0), 26.0),
  (spot(305.0, 800.0), 16.0),
]

pub fn run(seed: u64) -> Channel {
  var rng = random.new(seed), corners: List<Spot> = [pour]
  for (bend, slack) in bends {
    corners.push(bend + spot(rng.float() - 0.5, rng.float() - 0.5) * (2.0 * slack))
  }

  corners.push(spot(300.0, gate.ground - 14.0))
  course = evenly_spaced(rounded(rounded(rounded(corners))))

  // The stream widens as the melt joins it.
  phase = 6.0 * rng.float()
  var pools = List.filled_by(course.size, at => {
    swell = 2.5 * (F64(at) / 6.0 + phase).sin()
    pool(course[at], 12.0 + 12.0 * F64(at) / F64(course.size) + swell)
  })

  // It falls from the jug in an arc.
  for at in 0..=48 {
    share = F64(at) / 48.0
    fallen = (pour - jug_lip).times(spot(share * (2.0 - share), share * (0.4 + 0.6 * share)))
    pools.push(pool(jug_lip + fallen, 3.0 + 3.0 * share))
  }

  // It backs up behind the tongue, all along the part that's stuck.
  for at in 0..=24 {
    share = F64(at) / 24.0
    centre = spot(gate.post_left + 14.0, contact.y).mix(contact, share)
    pools.push(pool(centre, 27.0 + 19.0 * share))
  }

  Channel { course, pools }
}

fn pool(centre: Spot, radius: F64) -> Pool {
  Pool {
    centre: point_of(centre) else panic("the water stays on the gate"),
    radius: (radius * F64(units_per_mm)).to_int(0, 1000)
      else panic("a pool is a few centimetres wide"),
  }
}

// Cuts off each corner of a line, and keeps its ends.
fn rounded(corners: [Spot]) -> List<Spot> {
  var cut: List<Spot> = [corners[0]]
  for at in 1..corners.size {
    cut.push(corners[at - 1].mix(corners[at], 0.25))
    cut.push(corners[at - 1].mix(corners[at], 0.75))
  }

  cut + [corners[corners.size - 1]]
}

// Returns spots about 4 mm apart along a line.
fn evenly_spaced(line: [Spot]) -> List<Spot> {
  var spots: List<Spot> = [line[0]], last = line[0]
  for next in line {
    while distance(last, next) >= 4.0 {
      last = last.mix(next, 4.0 / distance(last, next))
      spots.push(last)
    }
  }

  spots
}

pub fn Channel.wets(self, twig: Twig) -> Bool {
  // A twig is wet if any point of it is inside a pool, and dry otherwise.
  claim result == any pool in @pools { comes_within(twig, pool.radius, pool.centre) }

  @pools.any(pool => twig.is_within(pool.radius, pool.centre))
}

pub data Thaw { standing: List<Twig>, melted: List<Twig> }

pub fn Channel.melt(self, frost: [Twig]) -> Thaw {
  // The water takes every twig that it touches and no other, and adds none.
  claim every twig: Twig { result.melted.has(twig) == (frost.has(twig) and @wets(twig)) }
  claim every twig: Twig {
    result.standing.has(twig) == (frost.has(twig) and not @wets(twig))
  }

  // None is listed twice, which would add to the metres and the losses.
  claim result.melted.size == frost.count(twig => @wets(twig))
  claim result.standing.size == frost.count(twig => not @wets(twig))

  Thaw {
    standing: frost.filter(twig => not @wets(twig)),
    melted: frost.filter(twig => @wets(twig)),
  }
}
