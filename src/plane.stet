// Positions and directions on the drawing, in millimetres, with y pointing down the page.
import vectors { Vec2 }
import ./twigs { Coordinate, Point, extent, units_per_mm }

pub type Spot = Vec2<F64>

pub fn spot(x: F64, y: F64) -> Spot { Vec2 { x, y } }

// A heading is in degrees, anticlockwise from the right.
pub fn toward(heading: F64) -> Spot {
  spot(heading.to_radians().cos(), -heading.to_radians().sin())
}

pub fn heading_of(direction: Spot) -> F64 { (-direction.y).atan2(direction.x).to_degrees() }

pub fn distance(a: Spot, b: Spot) -> F64 { (a - b).length() }

pub fn spot_of(point: Point) -> Spot { spot(F64(point.x), F64(point.y)) / F64(units_per_mm) }

// Returns none if `at` is off the area that frost can cover.
pub fn point_of(at: Spot) -> Point? {
  Point { x: try coordinate_of(at.x), y: try coordinate_of(at.y) }
}

fn coordinate_of(mm: F64) -> Coordinate? { (mm * F64(units_per_mm)).round().to_int(0, extent - 1) }

// The paper within `radius` of a straight line. It's a disc if both ends are the same.
pub data Patch { from: Spot, to: Spot, radius: F64 }

pub fn disc(centre: Spot, radius: F64) -> Patch { Patch { from: centre, to: centre, radius } }

pub fn Patch.overlaps(self, other: Patch) -> Bool {
  reach = @radius + other.radius
  (@parts_ends_of(other) and other.parts_ends_of(self))
    or min(@distance_to(other.from), @distance_to(other.to)) < reach
    or min(other.distance_to(@from), other.distance_to(@to)) < reach
}

// Whether the other patch has an end on each side of this one's line.
fn Patch.parts_ends_of(self, other: Patch) -> Bool {
  (@to - @from).cross(other.from - @from) * (@to - @from).cross(other.to - @from) < 0.0
}

fn Patch.distance_to(self, at: Spot) -> F64 {
  run = @to - @from
  along = run.dot(at - @from)
  share = if along <= 0.0 { 0.0 } else { min(along / run.length_squared(), 1.0) }
  distance(at, @from.mix(@to, share))
}

test "patches overlap if they cross or come near" {
  line = Patch { from: spot(0.0, 0.0), to: spot(10.0, 0.0), radius: 1.0 }
  expect line.overlaps(Patch { from: spot(5.0, -9.0), to: spot(5.0, 9.0), radius: 0.0 })
  expect line.overlaps(disc(spot(5.0, 2.9), 2.0)) and not line.overlaps(disc(spot(5.0, 3.1), 2.0))
  expect disc(spot(12.9, 0.0), 2.0).overlaps(line) and not disc(spot(13.1, 0.0), 2.0).overlaps(line)
}

expect point_of(spot(1.26, 0.0)) == Point { x: 13, y: 0 }
expect point_of(spot(-1.0, 5.0)) is none
expect (heading_of(toward(60.0)) - 60.0).abs() < 1e-9 and toward(60.0).y < 0.0
