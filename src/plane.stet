// Positions and directions on the drawing, in millimetres, with y pointing down the page.
import vectors { Vec2 }
import ./twigs { Coordinate, Point, extent, units_per_mm }

pub type Spot = Vec2<F64>

pub fn spot(x: F64, y: F64) -> Spot { Vec2 { x, y } }

// A heading is in degrees, anticlockwise from the right.
pub fn toward(heading: F64) -> Spot {
  spot(heading.to_radians().cos(), -heading.to_radians().sin())
}

pub fn heading_of(direction: Spot) -> F64 { (-direction.y).atan2(direction.x).to_degrees() }

pub fn distance(a: Spot, b: Spot) -> F64 { (a - b).length() }

pub fn spot_of(point: Point) -> Spot { spot(F64(point.x), F64(point.y)) / F64(units_per_mm) }

// Returns none if `at` is off the area that frost can cover.
pub fn point_of(at: Spot) -> Point? {
  Point { x: try coordinate_of(at.x), y: try coordinate_of(at.y) }
}

fn coordinate_of(mm: F64) -> Coordinate? { (mm * F64(units_per_mm)).round().to_int(0, extent - 1) }

expect point_of(spot(1.26, 0.0)) == Point { x: 13, y: 0 }
expect point_of(spot(-1.0, 5.0)) is none
expect (heading_of(toward(60.0)) - 60.0).abs() < 1e-9 and toward(60.0).y < 0.0
