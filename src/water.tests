import ./plane { spot_of }

fn Channel.covers(self, at: Spot) -> Bool {
  @pools.any(pool => distance(spot_of(pool.centre), at) * 10.0 < F64(pool.radius))
}

test "the channel runs unbroken over the iron, from the jug past the tongue to the ground" (
  seed: u64,
) {
  channel = run(seed)
  expect channel.course[0] == pour
  for at in 1..channel.course.size {
    expect channel.covers(channel.course[at - 1].mix(channel.course[at], 0.5))
    expect gate.is_near_iron(channel.course[at], 0.0)
  }

  expect channel.course.any(at => gate.is_near_tongue(at, 0.0))
  expect channel.covers(spot(300.0, gate.ground))
}

test "the water gets under all of the tongue that's stuck" {
  channel = run(1)
  for x in 200..330 {
    for y in 420..480 {
      at = spot(F64(x), F64(y))
      if gate.is_near_tongue(at, -1.0) { expect channel.covers(at) }
    }
  }
}

test "a twig melts if any part of it is in a pool" {
  channel = Channel { course: [], pools: [Pool { centre: Point { x: 100, y: 100 }, radius: 20 }] }
  across = [100, 119, 120].map(y => {
    Twig { root: Point { x: 70, y }, tip: Point { x: 130, y }, spoken: 0, step: 60 }
  })

  expect channel.melt(across) == Thaw { melted: [across[0], across[1]], standing: [across[2]] }
}

test "the stream from the jug melts a feather that stands in its way" {
  feather = Twig {
    root: Point { x: 11_940, y: 1120 },
    tip: Point { x: 11_960, y: 1080 },
    spoken: 0,
    step: 45,
  }

  expect run(1).wets(feather)
}
