import ./sketch { main_at, point, spot_at }

const westward = Segment { from: point(100), to: point(0) }

test "mains are listed in the order that the route meets them, with those at its ends" {
  plan = Plan {
    ..Plan.new(),
    mains: [0, 30, -1, 100, 101, 70].map(east => main_at("W{east}", east, 98)),
  }

  expect plan.crossings(westward).map(crossing => (crossing.main.name, crossing.along.from))
    == [("W100", 0), ("W70", 30_000), ("W30", 70_000), ("W0", 100_000)]
}

test "spot levels are listed in the order that the route passes them, even two in one place" {
  plan = Plan {
    ..Plan.new(),
    spots: [0, 30, -1, 100, 101, 30].map(east => spot_at("G{east}", east, 99)),
  }

  on_bank: List<(Name, Size)> = [
    ("G100", 0),
    ("G101", 0),
    ("G30", 70_000),
    ("G30", 70_000),
    ("G0", 100_000),
  ]
  expect plan.spots_along(westward, :outlet(0)).map(passed => (passed.spot.name, passed.along.from))
    == on_bank
  expect plan.spots_along(westward, :manhole).map(passed => (passed.spot.name, passed.along.from))
    == on_bank + [("G-1", 100_000)]
}
