fn twig(x1: Coordinate, y1: Coordinate, x2: Coordinate, y2: Coordinate) -> Twig {
  Twig { root: Point { x: x1, y: y1 }, tip: Point { x: x2, y: y2 }, spoken: 0, step: 50 }
}

// Whether `second` can grow beside a twig from (100, 100) to (160, 100).
fn is_taken(second: Twig) -> Bool {
  var thicket = Thicket()
  thicket.add(twig(100, 100, 160, 100)) and thicket.add(second)
}

test "a branch can go straight on, fork, or grow nearby" {
  expect is_taken(twig(160, 100, 200, 100))
  expect is_taken(twig(160, 100, 130, 120))
  expect is_taken(twig(100, 100, 150, 110))
  expect is_taken(twig(100, 113, 160, 113))
  expect is_taken(twig(220, 100, 180, 100))
}

test "a twig that crosses, touches, doubles back or crowds is refused" {
  expect not is_taken(twig(130, 70, 130, 130))
  expect not is_taken(twig(130, 70, 130, 100))
  expect not is_taken(twig(160, 100, 120, 100))
  expect not is_taken(twig(100, 100, 160, 100))
  expect not is_taken(twig(130, 70, 130, 88))
  expect not is_taken(twig(170, 70, 170, 130))
  expect not is_taken(twig(160, 100, 160, 100))
  expect not is_taken(twig(100, 100, 150, 109))
  expect not is_taken(twig(160, 100, 110, 91))
}

test "twigs can grow in the corners of the grid" {
  var thicket = Thicket()
  expect thicket.add(twig(0, 0, 20, 20)) and thicket.add(twig(16_383, 16_383, 16_360, 16_360))
}

test "a spot is bare until a twig comes within its radius" (x: u8, y: u8, radius: u8) {
  var thicket = Thicket()
  expect thicket.add(twig(100, 100, 160, 100))
  off_x = max(max(100 - Int(x), Int(x) - 160), 0)
  off_y = Int(y) - 100
  expect thicket.is_bare(Point { x, y }, radius)
    == (off_x * off_x + off_y * off_y >= Int(radius) * radius)
}

// "I did it for science" once grew these from seed 35. The stem's round end is 1.3 mm wide.
test "a sprig can't pass through the ink at the root of a stem" {
  stem = Twig { ..twig(5472, 7153, 5518, 7165), step: 95 }
  sprig = Twig { ..twig(5459, 7164, 5485, 7141), step: 35 }
  (first, second) = each((stem, sprig), (sprig, stem))
  var thicket = Thicket()
  expect thicket.add(first) and not thicket.add(second)
}
