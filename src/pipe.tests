import ./sketch { main_at, manhole, point, spot_at }

// Lays 100 m of 300 mm pipe under ground that's level at 100 m.
fn laid(plan: Plan, incoming: Int? = none) -> Pipe {
  size = PipeSize { diameter: 300, capacity: 60, min_slope: 0.5 }
  Pipe.lay(
    plan,
    manhole("M1", point(0), 100, "M2"),
    manhole("M2", point(100), 100, none),
    size,
    incoming,
  )
}

test "a pipe starts with the least cover, unless a lower one feeds it" {
  first = laid(Plan.new())
  expect (first.start_invert(), first.end_invert()) == (98_700, 98_200) and first.slope() == 0.5
  expect first.hold == Hold { obstacle: :low_spot("M1"), along: 0, level: 100_000 }

  fed = laid(Plan.new(), 98_000)
  expect fed.crown == Grade { start: 98_000, end: 97_500 } and fed.hold is none
}

test "a pipe keeps its cover under a ditch" {
  pipe = laid(Plan { ..Plan.new(), spots: [spot_at("G1", 20, 101), spot_at("G2", 40, 99)] })
  expect pipe.crown_at(40_000) == 98_000
  expect pipe.hold == Hold { obstacle: :low_spot("G2"), along: 40_000, level: 99_000 }
}

test "a pipe passes over a main that's deep enough" {
  pipe = laid(Plan { ..Plan.new(), mains: [main_at("W1", 40, 98.2), main_at("W2", 101, 98.6)] })
  expect pipe.crown.start == 99_000 and pipe.crossings.size == 1
  expect pipe.passes_over(pipe.crossings[0]) and pipe.gap_to(pipe.crossings[0]) == 300
}

test "a pipe passes under a main that's a millimetre higher" {
  pipe = laid(Plan { ..Plan.new(), mains: [main_at("W1", 40, 98.201)] })
  expect pipe.crown == Grade { start: 97_901, end: 97_401 }
  expect not pipe.passes_over(pipe.crossings[0]) and pipe.gap_to(pipe.crossings[0]) == 300
  expect pipe.hold == Hold { obstacle: :crossing("W1"), along: 40_000, level: 98_101 }
}

test "a main that runs along the pipe is cleared all the way" {
  var main = main_at("W1", 40, 98.2)
  main.route = Segment { from: point(40), to: point(60) }
  pipe = laid(Plan { ..Plan.new(), mains: [main] })
  expect not pipe.passes_over(pipe.crossings[0]) and pipe.crown_at(40_000) == 97_700
}

test "the least slope wins if no whole fall lies between the two" {
  (max_slope, fall) = each((440, 31), (457, 31), (458, 32))
  size = PipeSize {
    diameter: 300,
    capacity: 64,
    min_slope: 0.44,
    max_slope: Percent.units(max_slope),
  }

  (from, to) = (manhole("M1", point(0), 100, "M2"), manhole("M2", point(7), 99, none))
  expect Pipe.lay(Plan.new(), from, to, size, none).crown
    == Grade { start: 98_000 + fall, end: 98_000 }
}

// 100 m of pipe under ground that falls by 2 m.
fn on_a_slope(flow: LitresPerSecond, feed: Feed = Feed {}) -> Pipe {
  (from, to) = (manhole("M1", point(0), 100, "M2"), manhole("M2", point(100), 98, none))
  plan = Plan.new()
  Pipe.lay(plan, from, to, plan.sizes.size_for(flow), none).using_the_fall(plan, flow, feed)
}

test "a pipe that uses the fall is the smallest that carries its flow at its slope" {
  (flow, diameter, capacity) =
    each((0, 300, 1364), (1364, 300, 1364), (1365, 375, 2475), (99_000, 1200, 51_550))
  pipe = on_a_slope(LitresPerSecond.units(flow))
  expect pipe.size.diameter == diameter and pipe.capacity().units == capacity
}

test "a pipe that uses the fall is no smaller than one that feeds it, and starts no higher" {
  pipe = on_a_slope(0, Feed { crown: 98_000, diameter: 450 })
  expect pipe.size.diameter == 450 and pipe.crown == Grade { start: 98_000, end: 97_000 }
}

test "a pipe that doesn't use the fall gets no credit for its slope" {
  expect Pipe { ..on_a_slope(0), uses_fall: false }.capacity() == 64
}

test "a capacity is exact at the ends of the ranges" {
  size = PipeSize { diameter: 300, capacity: 10_000_000, min_slope: 0.001 }
  steep = Pipe { ..on_a_slope(0), size, length: 1000, crown: Grade { start: 16_000_000, end: 0 } }
  expect steep.capacity() == 400_000_000_000
  expect Pipe { ..steep, crown: Grade { start: 15_999_999, end: 0 } }.capacity()
    == 399_999_987_499.9
}
