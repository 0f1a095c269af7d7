// The straight pieces that frost is made of. Their ends are whole numbers, which go into the SVG as
// they are, so no rounding can make two of them cross after they've been checked.
part proofs/twigs

pub const units_per_mm = 10
pub const extent = 16_384
pub type Coordinate = Int where 0 <= it < extent
pub data Point { x: Coordinate, y: Coordinate }

// The farthest that a twig runs along either axis. A longer step is grown as several twigs.
pub const max_span = 64

// `spoken` is the position in the speech of the sound whose rule grew the twig, and `step` is the
// length of the whole step that the twig is part of.
pub data Twig { root: Point, tip: Point, spoken: Size, step: Size }
  where (tip.x - root.x).abs() <= max_span and (tip.y - root.y).abs() <= max_span

// Stems are drawn more heavily than their side branches.
pub table Weight | least_step: Int | width: Int {
  stem           | 85              | 13
  limb           | 48              | 9
  sprig          | 24              | 6
  hair           | 0               | 4
}

pub fn Twig.weight(self) -> Weight {
  Weight.all.first_where(weight => @step >= weight.least_step) else panic("any step is a hair's")
}

// The point `s / d` of the way along `twig` is the point `t / d` of the way along `other`.
pub spec fn meet_at(twig: Twig, other: Twig, s: Int, t: Int, d: Int) -> Bool {
  (d - s) * twig.root.x + s * twig.tip.x == (d - t) * other.root.x + t * other.tip.x
    and (d - s) * twig.root.y + s * twig.tip.y == (d - t) * other.root.y + t * other.tip.y
}

// No point of `twig`, apart from its root, is on `older`.
pub spec fn stays_off(twig: Twig, older: Twig) -> Bool {
  every s: Int, t: Int, d: Int {
    if 0 < s <= d and 0 <= t <= d { not meet_at(twig, older, s, t, d) }
  }
}

type Component = Int where -max_span <= it <= max_span

fn height(point: Point, x: Component, y: Component) -> Int { x * point.x + y * point.y }

// Looking in the direction (x, y), all of `twig` but its root lies beyond all of `older`.
pub fn is_beyond(twig: Twig, older: Twig, x: Component, y: Component) -> Bool {
  claim if result { stays_off(twig, older) }

  top = max(height(older.root, x, y), height(older.tip, x, y))
  if height(twig.root, x, y) < top or height(twig.tip, x, y) <= top { return false }
  prove every s: Int, t: Int, d: Int {
    if 0 < s <= d and 0 <= t <= d { not meet_at(twig, older, s, t, d) }
  } by {
    heights_differ(twig, older, x, y, top, s, t, d)
  }

  true
}

// A point on a twig is as high as the same blend of its ends' heights. So the point on `twig` is
// above `top`, and the one on `older` isn't.
proof fn heights_differ(
  twig: Twig,
  older: Twig,
  x: Component,
  y: Component,
  top: Int,
  s: Int,
  t: Int,
  d: Int,
) {
  require height(older.root, x, y) <= top, height(older.tip, x, y) <= top
  require height(twig.root, x, y) >= top, height(twig.tip, x, y) > top
  claim if 0 < s <= d and 0 <= t <= d { not meet_at(twig, older, s, t, d) }

  if 0 < s <= d and 0 <= t <= d and meet_at(twig, older, s, t, d) {
    // If the points were the same, their heights would be.
    prove (d - s) * height(twig.root, x, y) + s * height(twig.tip, x, y)
      == (d - t) * height(older.root, x, y) + t * height(older.tip, x, y)

    // But the root is at least as high as `top`,
    mul_monotonic(top, height(twig.root, x, y), d - s)

    // the tip is higher and has some share in the blend,
    mul_monotonic(top + 1, height(twig.tip, x, y), s)

    // and `top` bounds the older twig's root
    mul_monotonic(height(older.root, x, y), top, d - t)

    // and its tip.
    mul_monotonic(height(older.tip, x, y), top, t)
  }
}

// Twigs whose bounding boxes are apart have no point in common.
pub proof fn distant_twigs_stay_off(twig: Twig, older: Twig) {
  claim if boxes_are_apart(twig, older, 0) { stays_off(twig, older) }

  prove if boxes_are_apart(twig, older, 0) {
    is_beyond(twig, older, 1, 0)
      or is_beyond(twig, older, -1, 0)
      or is_beyond(twig, older, 0, 1)
      or is_beyond(twig, older, 0, -1)
  }
}

pub spec fn boxes_are_apart(a: Twig, b: Twig, margin: Int) -> Bool {
  max(a.root.x, a.tip.x) + margin < min(b.root.x, b.tip.x)
    or max(b.root.x, b.tip.x) + margin < min(a.root.x, a.tip.x)
    or max(a.root.y, a.tip.y) + margin < min(b.root.y, b.tip.y)
    or max(b.root.y, b.tip.y) + margin < min(a.root.y, a.tip.y)
}

// If anything separates two twigs, a line along or across one of them does.
pub fn Twig.avoids(self, older: Twig) -> Bool {
  claim if result { stays_off(self, older) }

  x = @tip.x - @root.x
  y = @tip.y - @root.y
  older_x = older.tip.x - older.root.x
  older_y = older.tip.y - older.root.y
  is_beyond(self, older, x, y)
    or is_beyond(self, older, -x, -y)
    or is_beyond(self, older, y, -x)
    or is_beyond(self, older, -y, x)
    or is_beyond(self, older, older_y, -older_x)
    or is_beyond(self, older, -older_y, older_x)
}

// The point `s / d` of the way along `twig` is nearer to `point` than `distance`.
pub spec fn is_near_at(twig: Twig, distance: Int, point: Point, s: Int, d: Int) -> Bool {
  x = (d - s) * twig.root.x + s * twig.tip.x - d * point.x
  y = (d - s) * twig.root.y + s * twig.tip.y - d * point.y
  0 <= s <= d and x * x + y * y < d * d * distance * distance
}

// Some point of the twig is nearer to `point` than `distance`.
pub spec fn comes_within(twig: Twig, distance: Int, point: Point) -> Bool {
  any s: Int, d: Int { is_near_at(twig, distance, point, s, d) }
}

// Unless `twig` grows from one of `older`'s ends, each end of either is at least half their two
// widths from the other. Lines that don't cross are nearest at an end, so their ink doesn't
// overlap.
pub spec fn is_inked_apart(twig: Twig, older: Twig) -> Bool {
  reach = (twig.weight().width + older.weight().width + 1) / 2
  twig.root == older.root
    or twig.root == older.tip
    or not (comes_within(twig, reach, older.root)
      or comes_within(twig, reach, older.tip)
      or comes_within(older, reach, twig.root)
      or comes_within(older, reach, twig.tip))
}

pub fn Twig.is_within(self, distance: Coordinate, point: Point) -> Bool {
  claim result == comes_within(self, distance, point)

  proof nearest_point_decides(self, distance, point)
  x = @tip.x - @root.x
  y = @tip.y - @root.y
  along = x * (point.x - @root.x) + y * (point.y - @root.y)
  if along <= 0 { return squared_distance(@root, point) < distance * distance }
  if along >= x * x + y * y { return squared_distance(@tip, point) < distance * distance }
  across = x * (point.y - @root.y) - y * (point.x - @root.x)
  across * across < distance * distance * (x * x + y * y)
}

pub fn squared_distance(a: Point, b: Point) -> Int {
  (a.x - b.x) * (a.x - b.x) + (a.y - b.y) * (a.y - b.y)
}
