// The ironwork, and the tongue that's stuck to it.
import ./plane { Spot, distance, spot }

pub const width = 1280
pub const height = 900
pub const ground = 860.0

pub type Kind = post | hinge | bar

// `corners` go clockwise around a convex shape, and `grain` is the heading of its length.
pub data Part { kind: Kind, grain: F64, corners: List<Spot> }

pub const post_left = 200.0
pub const post_right = 440.0
pub const hinge_levels = [200.0, 700.0]

// From back to front.
pub const parts: List<Part> = [
  block(:post, post_left, 90.0, post_right, ground),
  shape(:post, 0.0, [(186, 90), (186, 72), (320, 36), (454, 72), (454, 90)]),
  shape(:bar, 36.0, [(560, 665), (1150, 220), (1190, 272), (600, 717)]),
  block(:bar, 560.0, 160.0, 1180.0, 240.0),
  block(:bar, 560.0, 414.0, 1180.0, 486.0),
  block(:bar, 560.0, 660.0, 1180.0, 740.0),
  block(:bar, 510.0, 110.0, 580.0, 800.0),
  block(:bar, 1166.0, 126.0, 1230.0, 790.0),
  strap(200),
  strap(700),
  block(:hinge, 455.0, 140.0, 495.0, 260.0),
  block(:hinge, 455.0, 640.0, 495.0, 760.0),
]

fn block(kind: Kind, left: F64, top: F64, right: F64, bottom: F64) -> Part {
  Part {
    kind,
    grain: if right - left > bottom - top { 0.0 } else { 90.0 },
    corners: [spot(left, top), spot(right, top), spot(right, bottom), spot(left, bottom)],
  }
}

fn shape(kind: Kind, grain: F64, corners: [(Int, Int)]) -> Part {
  Part { kind, grain, corners: corners.map(((x, y)) => spot(F64(x), F64(y))) }
}

fn strap(y: Int) -> Part {
  shape(:hinge, 0.0, [(385, y - 34), (790, y - 20), (820, y), (790, y + 20), (385, y + 34)])
}

// `outward` has a length of 1.
pub data Edge { from: Spot, to: Spot, outward: Spot }

pub fn Part.edges(self) -> List<Edge> {
  List.filled_by(@corners.size, at => {
    from = @corners[at]
    to = @corners[(at + 1) % @corners.size]
    Edge { from, to, outward: spot(to.y - from.y, from.x - to.x) / distance(from, to) }
  })
}

const outlines: List<List<Edge>> = parts.map(part => part.edges())

fn is_inside(outline: [Edge], at: Spot, margin: F64) -> Bool {
  outline.all(edge => (at - edge.from).dot(edge.outward) <= margin)
}

// Whether `at` is on the iron, or no more than `margin` past its edges.
pub fn is_near_iron(at: Spot, margin: F64) -> Bool {
  outlines.any(outline => is_inside(outline, at, margin))
}

// The part that's in front at this spot.
pub fn part_at(at: Spot) -> read Part? {
  parts[try outlines.find_last_where(outline => is_inside(outline, at, 0.0))]
}

// The tongue comes in from the left, and ends in a half circle around `contact`.
pub const contact = spot(296.0, 450.0)
pub const tongue_radius = 24.0

pub fn is_near_tongue(at: Spot, margin: F64) -> Bool {
  distance(at, spot(min(at.x, contact.x), contact.y)) < tongue_radius + margin
}

expect part_at(contact)?.kind == :post
expect part_at(spot(600.0, 200.0))?.kind == :hinge
expect part_at(spot(700.0, 450.0))?.kind == :bar
expect part_at(spot(700.0, 300.0)) is none
expect is_near_iron(spot(700.0, 250.0), 11.0) and not is_near_iron(spot(700.0, 250.0), 9.0)
