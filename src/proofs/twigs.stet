// Why `Twig.is_within` only has to try the point of a twig that's nearest.
part of twigs

spec fn squared_length(twig: Twig) -> Int {
  (twig.tip.x - twig.root.x) * (twig.tip.x - twig.root.x)
    + (twig.tip.y - twig.root.y) * (twig.tip.y - twig.root.y)
}

// How far `point` lies along the twig from its root, and to one side, each times the twig's length.
spec fn lengthwise(twig: Twig, point: Point) -> Int {
  (twig.tip.x - twig.root.x) * (point.x - twig.root.x)
    + (twig.tip.y - twig.root.y) * (point.y - twig.root.y)
}

spec fn sideways(twig: Twig, point: Point) -> Int {
  (twig.tip.x - twig.root.x) * (point.y - twig.root.y)
    - (twig.tip.y - twig.root.y) * (point.x - twig.root.x)
}

spec fn from_root(twig: Twig, point: Point) -> Int {
  (twig.root.x - point.x) * (twig.root.x - point.x)
    + (twig.root.y - point.y) * (twig.root.y - point.y)
}

// The squared distance to the point `s / d` of the way along, times `d * d`. It's a parabola in
// `s`.
spec fn parabola(start: Int, along: Int, length: Int, s: Int, d: Int) -> Int {
  d * d * start - 2 * s * d * along + s * s * length
}

// Whether the parabola is under `limit` at its lowest between the root and the tip.
spec fn dips_under(start: Int, along: Int, length: Int, limit: Int) -> Bool {
  if along <= 0 { return start < limit }
  if along >= length { return start - 2 * along + length < limit }
  start * length - along * along < limit * length
}

proof fn nothing_is_lower(start: Int, along: Int, length: Int, limit: Int, s: Int, d: Int) {
  require length >= 0, 0 <= s <= d, not dips_under(start, along, length, limit)
  claim parabola(start, along, length, s, d) >= d * d * limit

  if along > 0 and along >= length {
    // The parabola falls all the way to the tip.
    mul_monotonic(length, along, 2 * d)
    mul_monotonic(d + s, 2 * d, length)
  } else if along > 0 {
    // It's lowest between the ends, and completing the square leaves only this to add to that.
    miss = d * along - s * length
    prove miss * miss >= 0
    mul_monotonic(limit * length, start * length - along * along, d * d)
  }
}

proof fn distance_is_parabola(twig: Twig, distance: Int, point: Point, s: Int, d: Int) {
  claim is_near_at(twig, distance, point, s, d)
    == (0 <= s <= d
      and parabola(from_root(twig, point), lengthwise(twig, point), squared_length(twig), s, d)
        < d * d * (distance * distance))
}

proof fn nearest_point_decides(twig: Twig, distance: Coordinate, point: Point) {
  spec start = from_root(twig, point)
  spec along = lengthwise(twig, point)
  spec length = squared_length(twig)
  spec limit = distance * distance
  claim comes_within(twig, distance, point) == dips_under(start, along, length, limit)
  claim start * length - along * along == sideways(twig, point) * sideways(twig, point)

  if not dips_under(start, along, length, limit) {
    prove every s: Int, d: Int { not is_near_at(twig, distance, point, s, d) } by {
      if 0 <= s <= d { nothing_is_lower(start, along, length, limit, s, d) }
    }
  } else if along <= 0 {
    prove is_near_at(twig, distance, point, 0, 1)
  } else if along >= length {
    prove is_near_at(twig, distance, point, 1, 1)
  } else {
    distance_is_parabola(twig, distance, point, along, length)

    // The nearest point is the foot of the perpendicular.
    prove is_near_at(twig, distance, point, along, length)
  }
}
