// The specks on the iron where a crystal can start, and which breath reaches each of them.
import random { Rng }
import ./gate
import ./plane { Spot, distance, point_of, spot, spot_of }
import ./sounds { Speech }
import ./twigs { Point }

// A site on a face has the grain of its part, and one on an edge has the way that it looks.
pub type Footing = face(grain: F64) | edge(outward: Spot)

// `range` is the distance from the tongue.
pub data Site { at: Point, range: F64, footing: Footing }

const spacing = 8

// Returns the sites that the speech reaches, nearest to the tongue first.
pub fn scatter(speech: Speech, edit rng: Rng) -> List<Site> {
  var sites = List<Site>()
  for y in 0..gate.height by spacing {
    for x in 0..gate.width by spacing {
      at = spot(F64(x), F64(y)) + spot(rng.float(), rng.float()) * F64(spacing)
      if gate.part_at(at) is some(part) { sites.push(site(at, :face(part.grain))) }
    }
  }

  for edge in gate.parts.flat_map(part => part.edges()) {
    length = distance(edge.from, edge.to)
    var along = F64(spacing) * rng.float()
    while along < length {
      at = edge.from.mix(edge.to, along / length)
      is_exposed = gate.part_at(at + edge.outward * 3.0) is none
      if is_exposed and at.y < gate.ground { sites.push(site(at, :edge(edge.outward))) }
      along += F64(spacing)
    }
  }

  farthest = reach(speech.breaths.size)
  sites.retain(found => found.range < farthest and not gate.is_near_tongue(spot_of(found.at), 3.0))
  sites.sorted_by(found => found.range)
}

fn site(at: Spot, footing: Footing) -> Site {
  point = point_of(at) else panic("the gate is within the area that frost can cover")
  Site { at: point, range: distance(at, gate.contact), footing }
}

// One breath gets past the hinges, and each further one covers half of what's left of the gate.
fn reach(breath_count: Size) -> F64 { 1010.0 - 440.0 * F64(0.5).pow(F64(breath_count - 1)) }

// The sounds share out the sites evenly, in order. This is where the share of the sound at
// `position` begins, which is also where the share of the one before it ends.
pub fn share_start(position: Size, sound_count: Size, site_count: Size) -> Int {
  require position <= sound_count, sound_count > 0
  claim 0 <= result <= site_count
  claim if position == 0 { result == 0 }
  claim if position == sound_count { result == site_count }

  position * site_count / sound_count
}
