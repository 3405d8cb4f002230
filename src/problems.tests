import ./geometry { Segment }
import ./reading { verdict, works_with }
import ./size_table { PipeSize }
import ./sketch {
  flat, fork, hill, inlet, main_at, main_between, manhole, one_pipe, outlet, point, spot_at,
  straight, table_of, terrace, trunk, with_size,
}

fn found(plan: Plan) -> List<(Text, Point)> {
  find(Drain.of(plan)).map(problem => (problem.message, problem.at))
}

test "a drain may arrive exactly at its outlet, but not a millimetre below" {
  var plan = fork()
  expect all_clear(Drain.of(plan)) == "The drain works, and arrives with 0.350 m to spare."
  plan.structures[0].kind = :outlet(97.85)
  expect found(plan) == []
  plan.structures[0].kind = :outlet(97.851)
  expect found(plan)
    == [("Arrives 0.001 m below outlet O1 because of the low spot at I1.", point(0))]
}

test "the crossing that's responsible is named and placed" {
  expect found(Plan { ..fork(), mains: [main_at("W1", 30, 98.7)] })
    == [("Arrives 0.318 m below outlet O1 because of the crossing of main W1.", point(30))]
}

test "a ditch that's responsible is named and placed" {
  expect found(Plan { ..fork(), spots: [spot_at("G1", 150, 98)] })
    == [("Arrives 1.080 m below outlet O1 because of the low spot at G1.", point(150))]
}

test "a ditch just outside a bend counts" {
  var plan = Plan { ..straight(), spots: [Spot { name: "G1", at: point(101, -1), ground: 98.5 }] }
  plan.structures[2].at = point(100, 100)
  expect found(plan)
    == [("Arrives 0.940 m below outlet O1 because of the low spot at G1.", point(100))]
  plan.spots[0].at = point(103, -1)
  expect verdict(plan) == works_with("0.120")
}

test "a ditch 3 m behind an inlet counts, but not the stream bed past an outlet" {
  expect verdict(Plan { ..straight(), spots: [spot_at("G1", -3, 99.5)] })
    == ["Arrives 0.380 m below outlet O1 because of the low spot at G1."]
  expect verdict(Plan { ..straight(), spots: [spot_at("G1", 202, 97)] }) == works_with("0.120")
}

test "each pipe that arrives too low has its own culprit, placed on its route" {
  plan = Plan {
    ..Plan.new(),
    structures: [
      inlet("I1", point(-60, -80), 100, 1, "O1"),
      inlet("I2", point(80, 60), 100, 1, "O1"),
      inlet("I3", point(0, 50), 100, 1, "O1"),
      outlet("O1", point(0), 100, 98),
    ],
    mains: [main_at("W1", -6, 98.5)],
    spots: [Spot { name: "G1", at: point(39, 32), ground: 99 }],
  }

  expect found(plan) == [
    ("Arrives 0.344 m below outlet O1 because of the crossing of main W1.", point(-6, -8)),
    ("Arrives 0.522 m below outlet O1 because of the low spot at G1.", point(40, 30)),
  ]
}

test "a flow that's too large for the table is reported" {
  var plan = fork()
  plan.sizes = table_of(plan.sizes.rows.first_items(2))
  expect found(plan) == [("No size in the table carries the 120.0 L/s in M1-O1.", point(100))]
}

test "an overload says if a feeder rules out a size that would carry it" {
  var plan = with_size(flat(), "I1", 450)
  plan.sizes = table_of([
    PipeSize { diameter: 300, capacity: 100, min_slope: 1 },
    PipeSize { diameter: 450, capacity: 40, min_slope: 0.02 },
  ])
  expect verdict(plan) == [
    "I1-M1 is set to 450 mm, which doesn't carry its 50.0 L/s.",
    "No size of 450 mm or more carries the 50.0 L/s in M1-O1.",
  ]

  plan = flat()
  plan.structures[0].kind = :inlet(2000)
  expect verdict(plan).last() == "No size in the table carries the 2000.0 L/s in M1-O1."
}

test "whatever the table, an overload says truly which sizes don't carry it" (
  capacities: [u8; 4],
  set_rows: [u8; 2],
  uses_fall: Bool,
) {
  var plan = Plan { ..fork(), uses_fall }
  plan.sizes = table_of(plan.sizes.rows.last_items(capacities.size))
  for row, capacity in capacities {
    listed = LitresPerSecond.units(1197 + Int(capacity % 5))
    plan.sizes.change(row, PipeSize { ..plan.sizes.rows[row], capacity: listed })
  }

  feeders = set_rows.map(row => plan.sizes.rows[row % capacities.size].diameter)
  largest = max(feeders[0], feeders[1])
  said = verdict(with_size(with_size(plan, "I1", feeders[0]), "I2", feeders[1]))
  carrying = plan.sizes.rows.filter(size => size.capacity >= 120)
  expect said.has("No size in the table carries the 120.0 L/s in M1-O1.") == carrying.is_empty()
  expect said.has("No size of {largest} mm or more carries the 120.0 L/s in M1-O1.")
    == (carrying.last() is some(size) and size.diameter < largest)
}

test "overruled sizes come before overloads, which keep the schedule's order" {
  plan = with_size(with_size(terrace(1500), "I1", 300), "M2", 900)
  expect verdict(plan) == [
    "Arrives 0.200 m below outlet O1 because of the low spot at O1.",
    "M2-O1 is set to 900 mm, but a larger pipe feeds it, so it's laid at 1200 mm.",
    "I1-M1 is set to 300 mm, which doesn't carry its 1500.0 L/s.",
    "No size in the table carries the 1500.0 L/s in M1-M2.",
    "No size in the table carries the 1500.0 L/s in M2-O1.",
  ]
}

test "a shaft may be as deep as the limit, and an outlet may be deeper" {
  plan = hill(max_slope: 5)
  expect verdict(Plan { ..plan, max_depth: 3.7 }) == works_with("1.860")
  expect found(Plan { ..plan, max_depth: 3.699 })
    == [("I1 is 3.700 m deep, and the limit is 3.699 m.", point(0))]
  expect verdict(Plan { ..plan, max_depth: 3 }) == ["I1 is 3.700 m deep, and the limit is 3.000 m."]
  expect Drain.of(Plan { ..plan, max_depth: 0 }).pipes == Drain.of(plan).pipes
}

test "deep shafts come just after overloads, in the schedule's order, and a dead end counts" {
  var plan = Plan { ..fork(), max_depth: 1.3, mains: [main_at("W1", 0, 99.6)] }
  plan.sizes = table_of(plan.sizes.rows.first_items(1))
  plan.structures[1].drains_to = none
  plan.structures[2].ground = 100.1
  plan.structures.push(manhole("M2", point(0, 50), 100, none))
  plan.cover = 1.001
  expect verdict(plan) == [
    "No size in the table carries the 70.0 L/s in I2-M1.",
    "I1 is 1.301 m deep, and the limit is 1.300 m.",
    "I2 is 1.301 m deep, and the limit is 1.300 m.",
    "M1 is 1.641 m deep, and the limit is 1.300 m.",
    "Main W1 doesn't clear the shaft of I1.",
    "No pipe leads on from M1 toward an outlet.",
    "No pipe leads on from M2 toward an outlet.",
  ]
}

test "a drain that stops short is reported" {
  var plan = fork()
  plan.structures[1].drains_to = none
  expect found(plan) == [("No pipe leads on from M1 toward an outlet.", point(100))]
}

test "a main can pass under a shaft but not through it" {
  expect found(Plan { ..fork(), mains: [main_at("W1", 0, 98.4)] }) == []
  expect found(Plan { ..fork(), mains: [main_at("W1", 0, 99.6)] })
    == [("Main W1 doesn't clear the shaft of I1.", point(0))]
}

test "an outlet's shaft goes down to its own invert" {
  expect found(Plan { ..fork(), mains: [main_at("W1", 200, 97.5)] })
    == [("Main W1 doesn't clear the shaft of O1.", point(200))]
}

test "a manhole's shaft goes down to its lowest pipe, even at a dead end" {
  var plan = Plan { ..fork(), mains: [main_at("W1", 100, 97.81)] }
  expect found(plan) == []
  plan.mains[0].top = 99.6
  expect found(plan) == [("Main W1 doesn't clear the shaft of M1.", point(100))]
  plan.structures[1].drains_to = none
  expect found(plan)[0] == ("Main W1 doesn't clear the shaft of M1.", point(100))
}

test "a main may be exactly the clearance from a shaft's side, but no nearer" {
  var plan = straight()
  plan.mains = [main_between(point(101, -50), point(101, 50), 99.5, 200)]
  expect verdict(plan) == works_with("0.120")
  plan.mains[0].diameter = each(201, 300)
  expect found(plan) == [("Main W1 doesn't clear the shaft of M1.", point(101))]
}

test "a shaft is as wide as its largest pipe, even to a main that has no length" {
  var plan = fork()
  plan.sizes.add(PipeSize { diameter: 3000, capacity: 9000, min_slope: 0.02 })
  plan.structures[0].kind = :outlet(90)
  plan.structures[3].kind = :inlet(5000)
  (name, at) = each(("I2", point(100, 52)), ("O1", point(202)))
  plan.mains = [main_between(at, at, 101, 400)]
  expect found(plan) == []
  plan.mains[0].diameter = 401
  expect found(plan) == [("Main W1 doesn't clear the shaft of {name}.", at)]
}

test "a main beside a pipe needs the clearance on the plan or in height" {
  (north, top, is_clear) =
    each((1, 98_800, false), (1, 97_460, false), (1, 97_435, true), (2, 98_800, true))
  plan = Plan {
    ..trunk(),
    mains: [main_between(point(20, north), point(80, north), metres(top), 900)],
  }

  expect verdict(plan)
    == if is_clear { works_with("0.730") } else { ["Main W1 is too close to pipe I1-O1."] }
}

test "a main's problems at shafts come first, then those beside pipes, and then the pipes' own" {
  var plan = Plan { ..trunk(), mains: [main_between(point(20, 1), point(100, 1), 98.8, 900)] }
  plan.structures.push(outlet("O2", point(10), 100, 97))
  expect verdict(plan) == [
    "Main W1 doesn't clear the shaft of O1.",
    "Main W1 is too close to pipe I1-O1.",
    "Pipe I1-O1 runs through the shaft of O2.",
  ]
  expect Drain.of(plan).pipes[0] == Drain.of(trunk()).pipes[0]
}

test "a main that meets a pipe is judged there alone, but only for 3 m" {
  var plan = Plan { ..trunk(), mains: [main_between(point(20), point(21, 1), 97.486, 900)] }
  expect verdict(plan) == works_with("0.730")
  plan.mains[0].route = Segment { from: point(20, each(0, 1)), to: point(80, 1) }
  expect verdict(plan) == ["Main W1 is too close to pipe I1-O1."]
}

test "a pipe can't run into a main that it crosses at a sharp angle" {
  (from, to, top, is_clear) = each(
    (point(10, -1), point(90, 1), 95_900, false),
    (point(44, -1), point(56, 1), 95_900, false),
    (point(46, -1), point(54, 1), 95_900, true),
    (point(50, -9), point(50, 9), 95_900, true),
    (point(10, -1), point(90, 1), 94_000, true),
  )
  main = main_between(from, to, metres(top), 300)
  plan = Plan { ..one_pipe(50, ground: 95, invert: 90), mains: [main] }
  expect verdict(plan)
    == if is_clear { works_with("3.700") } else { ["Main W1 is too close to pipe I1-O1."] }
  expect Drain.of(plan).pipe_from(0).crown == Grade { start: 99_000, end: 94_000 }
}

test "a main can't be above all the ground that's given for a pipe that it crosses" {
  main = main_between(point(50, -3), point(50, 3), 100, 200)
  var plan = Plan { ..one_pipe(50, ground: 100, invert: 98), mains: [main] }
  crown = Drain.of(plan).pipe_from(0).crown
  expect verdict(plan) == works_with("0.260")
  plan.mains[0].top = each(985, 100.001)
  expect found(plan) == [("Main W1 is above the ground at pipe I1-O1.", point(50))]
  expect Drain.of(plan).pipe_from(0).crown == crown
  plan.mains[0].top = 100.5
  expect verdict(Plan { ..plan, spots: [spot_at("G1", 50, 101.5)] }) == works_with("0.260")
  expect found(Plan { ..plan, spots: [spot_at("G1", each(-4, 101), 101.5)] }) == found(plan)
  plan.mains[0].top = 98.5
  expect verdict(plan) == ["Arrives 0.520 m below outlet O1 because of the crossing of main W1."]
}

test "a main above the ground comes after those that are too close, and before pipes in the way" {
  beside = main_between(point(20, 1), point(80, 1), 98.8, 900)
  var plan = Plan { ..trunk(), mains: [main_at("W2", 15, 985), beside] }
  plan.structures.push(outlet("O2", point(10), 100, 97))
  expect verdict(plan) == [
    "Main W1 is too close to pipe I1-O1.",
    "Main W2 is above the ground at pipe I1-O1.",
    "Pipe I1-O1 runs through the shaft of O2.",
  ]
}

test "two pipes can cross only at different depths" {
  var plan = fork()
  plan.structures.push(inlet("I3", point(50, 10), 99.8, 1, "M2"))
  plan.structures.push(manhole("M2", point(50, -10), 101, "M1"))
  expect found(plan) == [("Pipes I3-M2 and I1-M1 run into each other.", point(50))]
  plan.structures[4].ground = 101
  expect found(plan) == []
}

test "two pipes side by side can't overlap" {
  var plan = trunk()
  plan.structures.append([
    inlet("I2", point(20, 1), 100, 1000, "O2"),
    outlet("O2", point(80, 1), 100, 97),
  ])
  expect verdict(plan) == [
    "Pipes I1-O1 and I2-O2 run into each other.",
    "Pipe I1-O1 runs through the shaft of I2.",
    "Pipe I1-O1 runs through the shaft of O2.",
  ]
  (plan.structures[2].at, plan.structures[3].at) = (point(20, 2), point(80, 2))
  expect verdict(plan) == works_with("0.730")
}

// A second drain, whose one pipe passes well above the fork's.
fn with_high_pipe(take plan: Plan, from: Point, to: Point) -> Plan {
  plan.structures.append([inlet("I3", from, 100.8, 1, "O2"), outlet("O2", to, 100.8, 99)])
  plan
}

test "a pipe can pass under a shaft but not through it" {
  (name, east) = each(("I1", 0), ("M1", 100), ("O1", 200))
  var plan = with_high_pipe(fork(), point(east - 10, 10), point(east + 10, -10))
  expect found(plan) == [("Pipe I3-O2 runs through the shaft of {name}.", point(east))]
  plan.structures[4].ground = 98
  plan.structures[5].kind = :outlet(90)
  expect found(plan) == []
}

test "a pipe can't graze a shaft" {
  var plan = straight()
  plan.structures.append([
    inlet("I2", point(-1, -20), 100, 500, "O2"),
    outlet("O2", point(-1, 20), 100, 97),
  ])
  expect found(plan) == [("Pipe I2-O2 runs through the shaft of I1.", point(0))]
  plan.structures[3].kind = :inlet(400)
  expect verdict(plan) == works_with("0.120")
}

test "a pipe that runs into another is told of its shaft too, unless that's where they meet" {
  (east, count) = each((0, 1), (1, 2))
  var plan = straight()
  plan.structures.append([
    inlet("I2", point(east, -20), 100, 500, "O2"),
    outlet("O2", point(east, 20), 100, 97),
  ])
  both: List<Text> = [
    "Pipes I1-M1 and I2-O2 run into each other.",
    "Pipe I2-O2 runs through the shaft of I1.",
  ]
  expect verdict(plan) == both[..count]
}

test "a pipe can't pass between an outlet's floor and the pipe that drops into it" {
  var plan = with_high_pipe(fork(), point(200, 10), point(200, -10))
  plan.structures[4].ground = 98.7
  plan.structures[5].kind = :outlet(90)
  expect found(plan) == [("Pipe I3-O2 runs through the shaft of O1.", point(200))]
}

test "a pipe can pass under an outlet that no pipe reaches, but not through it" {
  var plan = fork()
  plan.structures.push(outlet("O2", point(150), 100, 97))
  expect found(plan) == [("Pipe M1-O1 runs through the shaft of O2.", point(150))]

  // The crown is at 98.430 under the shaft's middle, and just over 98.432 where they first overlap.
  plan.structures[4].kind = each(:outlet(98.431), :outlet(98.432))
  expect found(plan) == [("Pipe M1-O1 runs through the shaft of O2.", point(150))]
  plan.structures[4].kind = :outlet(98.433)
  expect found(plan) == []
}

test "each stray mark is reported, after a low arrival, even if its namesake is on a pipe" {
  plan = Plan {
    ..fork(),
    mains: [30, -20].map(east => Main { ..main_at("W1", east, 98.7), needs_pipe: true }),
    spots: [50, 201].map(east => Spot { ..spot_at("G1", east, 100), needs_pipe: true }),
  }

  expect found(plan) == [
    ("Arrives 0.318 m below outlet O1 because of the crossing of main W1.", point(30)),
    ("Crossing W1 is no longer on any pipe.", point(-20)),
    ("Spot level G1 is no longer on any pipe.", point(201)),
  ]
}

test "a stray crossing is reported even if it has no length, and there are no pipes" {
  route = Segment { from: point(5, 7), to: point(5, 7) }
  main = Main { ..main_at("W1", 5, 98.7), route, needs_pipe: true }
  expect found(Plan { ..Plan.new(), mains: [main] })
    == [("Crossing W1 is no longer on any pipe.", point(5, 7))]
}

test "two shafts may overlap, but a very short pipe doesn't excuse its neighbour" {
  var plan = straight()
  plan.structures[1].at = point(1)
  expect verdict(plan) == works_with("0.119")
  plan.structures[0].kind = :inlet(1000)
  plan.structures[2].kind = :outlet(97)
  expect verdict(plan) == ["Pipe M1-O1 runs through the shaft of I1."]
}
