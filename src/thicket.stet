// All the frost that has grown so far. It only takes a twig that crosses nothing.
import ./twigs {
  Coordinate, Point, Twig, Weight, distant_twigs_are_inked_apart, distant_twigs_stay_off,
  nearer_is_within, extent, is_inked_apart, max_span, stays_off,
}

const cell_size = 64
const cells_across = extent / cell_size

// The paper that's kept bare between two strokes, so that they don't seem to touch.
const gap = 4
const max_clearance = Weight.stem.width + gap

// `cells` is a grid, which files each twig under its root.
pub type Thicket { pub readonly twigs: List<Twig>, cells: List<List<Twig>> }
  // Branches never cross: a twig touches older frost at its own root, or not at all.
  claim every later in 0..@twigs.size {
    every earlier in 0..later { stays_off(@twigs[later], @twigs[earlier]) }
  }
  // Nor do they seem to, when they're drawn with their widths.
  claim every later in 0..@twigs.size {
    every earlier in 0..later { is_inked_apart(@twigs[later], @twigs[earlier]) }
  }
  claim @cells.size == cells_across * cells_across
  claim every twig in @twigs { @cells[cell_of(twig.root)].has(twig) }

pub fn Thicket.new() -> Thicket {
  Thicket { twigs: [], cells: List.filled(cells_across * cells_across, List<Twig>()) }
}

fn cell_of(point: Point) -> Int { point.y / cell_size * cells_across + point.x / cell_size }

// The rows or columns of the grid that hold every twig that comes within `margin` of `a` to `b`.
fn cells_near(a: Coordinate, b: Coordinate, margin: Coordinate) -> (Int, Int) {
  low = max(min(a, b) - margin - max_span, 0)
  high = min(max(a, b) + margin + max_span, extent - 1)
  (low / cell_size, high / cell_size + 1)
}

// Returns false, and changes nothing, if there's no room for the twig.
pub fn Thicket.add(edit self, twig: Twig) -> Bool {
  claim @twigs == if result { old @twigs + [twig] } else { old @twigs }

  if not @has_room_for(twig) { return false }
  @twigs.push(twig)
  @cells[cell_of(twig.root)].push(twig)
  true
}

spec fn is_clear_of(twig: Twig, older: Twig) -> Bool {
  stays_off(twig, older) and is_inked_apart(twig, older)
}

fn Thicket.has_room_for(self, twig: Twig) -> Bool {
  claim if result {
    every older in @twigs { is_clear_of(twig, older) }
  }

  (first_row, end_row) = cells_near(twig.root.y, twig.tip.y, max_clearance)
  (first_column, end_column) = cells_near(twig.root.x, twig.tip.x, max_clearance)
  for row in first_row..end_row {
    invariant every older in @twigs {
      if first_row <= older.root.y / cell_size < row
          and first_column <= older.root.x / cell_size < end_column {
        is_clear_of(twig, older)
      }
    }

    for column in first_column..end_column {
      invariant every older in @twigs {
        if older.root.y / cell_size == row and first_column <= older.root.x / cell_size < column {
          is_clear_of(twig, older)
        }
      }

      if not @cells[row * cells_across + column].all(older => may_adjoin(twig, older)) {
        return false
      }
    }
  }

  // A twig that's filed in any other cell is too far away to be touched.
  prove every older in @twigs { is_clear_of(twig, older) } by {
    distant_twigs_stay_off(twig, older)
    distant_twigs_are_inked_apart(twig, older)
  }

  true
}

// Twigs that share a joint have to be close, so they're held apart by their angle instead.
fn may_adjoin(twig: Twig, older: Twig) -> Bool {
  claim if result { is_clear_of(twig, older) }

  if not twig.avoids(older) { return false }
  if twig.root == older.root { return not is_narrow_fork(twig.root, twig.tip, older.tip) }
  if twig.root == older.tip { return not is_narrow_fork(twig.root, twig.tip, older.root) }

  // A root gets no gap, since the first joint past a fork is always close to the fork's other arm.
  widths = twig.weight().width + older.weight().width
  (touching, clearance) = ((widths + 1) / 2, widths / 2 + gap)
  if older.is_within(touching, twig.root) or twig.is_within(touching, older.root) { return false }

  // A tip that keeps its clearance is outside the ink too.
  proof nearer_is_within(older, touching, clearance, twig.tip)
  proof nearer_is_within(twig, touching, clearance, older.tip)
  not older.is_within(clearance, twig.tip) and not twig.is_within(clearance, older.tip)
}

// Whether the ways from `joint` to `a` and to `b` are less than about 11 degrees apart.
fn is_narrow_fork(joint: Point, a: Point, b: Point) -> Bool {
  along = (a.x - joint.x) * (b.x - joint.x) + (a.y - joint.y) * (b.y - joint.y)
  across = (a.x - joint.x) * (b.y - joint.y) - (a.y - joint.y) * (b.x - joint.x)
  5 * across.abs() < along
}

// Whether there's no frost within `radius` of `point`.
pub fn Thicket.is_bare(self, point: Point, radius: Coordinate) -> Bool {
  (first_row, end_row) = cells_near(point.y, point.y, radius)
  (first_column, end_column) = cells_near(point.x, point.x, radius)
  for row in first_row..end_row {
    for column in first_column..end_column {
      if @cells[row * cells_across + column].any(twig => twig.is_within(radius, point)) {
        return false
      }
    }
  }

  true
}
