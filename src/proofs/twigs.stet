// Why `Twig.is_within` only has to try the point of a twig that's nearest, and why the thicket only
// has to try the twigs that are near.
part of twigs

spec fn squared_length(twig: Twig) -> Int {
  (twig.tip.x - twig.root.x) * (twig.tip.x - twig.root.x)
    + (twig.tip.y - twig.root.y) * (twig.tip.y - twig.root.y)
}

// How far `point` lies along the twig from its root, and to one side, each times the twig's length.
spec fn lengthwise(twig: Twig, point: Point) -> Int {
  (twig.tip.x - twig.root.x) * (point.x - twig.root.x)
    + (twig.tip.y - twig.root.y) * (point.y - twig.root.y)
}

spec fn sideways(twig: Twig, point: Point) -> Int {
  (twig.tip.x - twig.root.x) * (point.y - twig.root.y)
    - (twig.tip.y - twig.root.y) * (point.x - twig.root.x)
}

spec fn from_root(twig: Twig, point: Point) -> Int {
  (twig.root.x - point.x) * (twig.root.x - point.x)
    + (twig.root.y - point.y) * (twig.root.y - point.y)
}

// The squared distance to the point `s / d` of the way along, times `d * d`. It's a parabola in
// `s`.
spec fn parabola(start: Int, along: Int, length: Int, s: Int, d: Int) -> Int {
  d * d * start - 2 * s * d * along + s * s * length
}

// Whether the parabola is under `limit` at its lowest between the root and the tip.
spec fn dips_under(start: Int, along: Int, length: Int, limit: Int) -> Bool {
  if along <= 0 { return start < limit }
  if along >= length { return start - 2 * along + length < limit }
  start * length - along * along < limit * length
}

proof fn nothing_is_lower(start: Int, along: Int, length: Int, limit: Int, s: Int, d: Int) {
  require length >= 0, 0 <= s <= d, not dips_under(start, along, length, limit)
  claim parabola(start, along, length, s, d) >= d * d * limit

  if along > 0 and along >= length {
    // The parabola falls all the way to the tip.
    mul_monotonic(length, along, 2 * d)
    mul_monotonic(d + s, 2 * d, length)
  } else if along > 0 {
    // It's lowest between the ends, and completing the square leaves only this to add to that.
    miss = d * along - s * length
    prove miss * miss >= 0
    mul_monotonic(limit * length, start * length - along * along, d * d)
  }
}

proof fn distance_is_parabola(twig: Twig, distance: Int, point: Point, s: Int, d: Int) {
  claim is_near_at(twig, distance, point, s, d)
    == (0 <= s <= d
      and parabola(from_root(twig, point), lengthwise(twig, point), squared_length(twig), s, d)
        < d * d * (distance * distance))
}

proof fn nearest_point_decides(twig: Twig, distance: Coordinate, point: Point) {
  spec start = from_root(twig, point)
  spec along = lengthwise(twig, point)
  spec length = squared_length(twig)
  spec limit = distance * distance
  claim comes_within(twig, distance, point) == dips_under(start, along, length, limit)
  claim start * length - along * along == sideways(twig, point) * sideways(twig, point)

  if not dips_under(start, along, length, limit) {
    prove every s: Int, d: Int { not is_near_at(twig, distance, point, s, d) } by {
      if 0 <= s <= d { nothing_is_lower(start, along, length, limit, s, d) }
    }
  } else if along <= 0 {
    prove is_near_at(twig, distance, point, 0, 1)
  } else if along >= length {
    prove is_near_at(twig, distance, point, 1, 1)
  } else {
    distance_is_parabola(twig, distance, point, along, length)

    // The nearest point is the foot of the perpendicular.
    prove is_near_at(twig, distance, point, along, length)
  }
}

pub proof fn nearer_is_within(twig: Twig, near: Coordinate, far: Coordinate, point: Point) {
  require near <= far
  claim if comes_within(twig, near, point) { comes_within(twig, far, point) }

  prove every s: Int, d: Int {
    if is_near_at(twig, near, point, s, d) { is_near_at(twig, far, point, s, d) }
  } by {
    mul_monotonic(near * near, far * far, d * d)
  }
}

// `at` is at least `distance` past both `a` and `b`, on the same side.
spec fn is_past(a: Int, b: Int, distance: Int, at: Int) -> Bool {
  at >= max(a, b) + distance or at <= min(a, b) - distance
}

// How far the point `s / d` of the way from `a` to `b` is from `at`, times `d`.
spec fn offset(a: Int, b: Int, at: Int, s: Int, d: Int) -> Int { (d - s) * a + s * b - d * at }

proof fn blend_stays_away(a: Int, b: Int, distance: Int, at: Int, s: Int, d: Int) {
  claim if 0 <= s <= d and is_past(a, b, distance, at) {
    offset(a, b, at, s, d).abs() >= d * distance
  }
}

proof fn one_axis_is_enough(x: Int, y: Int, d: Int, distance: Int) {
  claim if d >= 0 and distance >= 0 and max(x.abs(), y.abs()) >= d * distance {
    x * x + y * y >= d * d * distance * distance
  }

  // The larger square is enough by itself.
  spec far = max(x.abs(), y.abs())
  if d >= 0 and distance >= 0 and far >= d * distance { mul_monotonic(d * distance, far, far) }
}

proof fn past_the_box_is_not_within(twig: Twig, distance: Coordinate, point: Point) {
  spec is_outside = is_past(twig.root.x, twig.tip.x, distance, point.x)
    or is_past(twig.root.y, twig.tip.y, distance, point.y)
  claim if is_outside { not comes_within(twig, distance, point) }

  if is_outside {
    prove every s: Int, d: Int { not is_near_at(twig, distance, point, s, d) } by {
      blend_stays_away(twig.root.x, twig.tip.x, distance, point.x, s, d)
      blend_stays_away(twig.root.y, twig.tip.y, distance, point.y, s, d)
      one_axis_is_enough(
        offset(twig.root.x, twig.tip.x, point.x, s, d),
        offset(twig.root.y, twig.tip.y, point.y, s, d),
        d,
        distance,
      )
    }
  }
}

// Twigs whose bounding boxes are a stem's width apart can't smudge each other.
pub proof fn distant_twigs_are_inked_apart(twig: Twig, older: Twig) {
  claim if boxes_are_apart(twig, older, Weight.stem.width) { is_inked_apart(twig, older) }

  spec reach = (twig.weight().width + older.weight().width + 1) / 2
  past_the_box_is_not_within(twig, reach, older.root)
  past_the_box_is_not_within(twig, reach, older.tip)
  past_the_box_is_not_within(older, reach, twig.root)
  past_the_box_is_not_within(older, reach, twig.tip)
}
