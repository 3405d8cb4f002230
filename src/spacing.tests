// Compares the problems on crowded plans with a slow, plain reading of the rules on widths.
import ./drain { Drain }
import ./geometry { Point, Segment }
import ./measuring { float_error, nearer_than }
import ./network { Structure }
import ./pipe { Pipe }
import ./plan { Main, Plan }
import ./problems
import ./size_table { PipeSize, SizeTable }
import ./sketch { inlet, main_between, one_pipe, outlet, point }
import ./units { LitresPerSecond, metres }

// The structures are I1, which drains through I2 to O1, and I3, which drains to O1 or O2.
data Yard {
  places: [u8; 5],
  grounds: [u16; 5],
  inflows: [u8; 3],
  shares_outlet: Bool,
  main_ends: [u8; 2],
  main_top: u16,
  main_diameter: u16,
  clearance: u16,
}

fn place(pick: Int) -> Point { point(pick % 16, pick / 16 % 8) }

fn Yard.plan(self) -> Plan {
  at = List.filled_by(5, index => place(@places[index] + 19 * index))
  grounds = @grounds.map(ground => metres(97_000 + Int(ground) % 6000))
  inflows = @inflows.map(inflow => LitresPerSecond.units(Int(inflow) * 40))
  (from, to) = (place(@main_ends[0]), place(@main_ends[1]))
  var plan = Plan {
    ..Plan.new(),
    structures: [
      inlet("I1", at[0], grounds[0], inflows[0], "I2"),
      inlet("I2", at[1], grounds[1], inflows[1], "O1"),
      inlet("I3", at[2], grounds[2], inflows[2], if @shares_outlet { "O1" } else { "O2" }),
      outlet("O1", at[3], grounds[3], 85),
      outlet("O2", at[4], grounds[4], if @shares_outlet { 98 } else { 85 }),
    ],
    mains: [
      main_between(from, to, metres(94_000 + Int(@main_top) % 8000), 1 + @main_diameter % 1500),
    ],
    clearance: metres(@clearance % 1000),
  }

  plan.sizes.add(PipeSize { diameter: 2101, capacity: 9000, min_slope: 0.03 })
  plan
}

// Each rule is asked whether it's broken if all gaps have to be `margin` millimetres wider.
fn check(is_reported: Bool, is_broken: fn(F64) -> Bool) {
  expect if is_reported { is_broken(3.0) } else { not is_broken(-float_error) }
}

// The lowest floor and highest crown of the part of a pipe that's within `reach` of its side.
fn levels_near(pipe: Pipe, other: Segment, reach: F64) -> (F64, F64)? {
  (first, last) = try nearer_than(F64(pipe.size.diameter) / 2.0 + reach, pipe.route(), other)
  levels_between(pipe, first, last)
}

fn levels_between(pipe: Pipe, first: F64, last: F64) -> (F64, F64) {
  (start, fall) = (F64(pipe.crown.start), F64(pipe.crown.start - pipe.crown.end))
  (start - last * fall - F64(pipe.size.diameter), start - first * fall)
}

data Shaft { middle: Segment, radius: F64, floor: F64 }

fn shaft_of(structure: Structure, pipes: [Pipe]) -> Shaft {
  var width = 1200
  var floor = if structure.kind is :outlet(invert) { invert.units } else { Int.max_value() }
  for pipe in pipes.filter(each => joins(each, structure)) {
    width = max(width, pipe.size.diameter)
    floor = min(floor, if pipe.from == structure { pipe.start_invert() } else { pipe.end_invert() })
  }

  Shaft {
    middle: Segment { from: structure.at, to: structure.at },
    radius: F64(width) / 2.0,
    floor: F64(floor),
  }
}

fn joins(pipe: Pipe, structure: Structure) -> Bool {
  pipe.from == structure or pipe.to == structure
}

fn main_is_by_shaft(main: Main, shaft: Shaft, gap: F64) -> Bool {
  shaft.floor - F64(main.top.units) < gap
    and nearer_than(shaft.radius + F64(main.diameter) / 2.0 + gap, main.route, shaft.middle)
      is not none
}

fn main_is_by_pipe(main: Main, pipe: Pipe, clearance: F64, margin: F64) -> Bool {
  gap = clearance + margin
  reach = F64(pipe.size.diameter + main.diameter) / 2.0 + gap
  (first, last) = nearer_than(reach, pipe.route(), main.route) else return false
  var parts: List<(F64, F64)> = [(first, last)]
  if nearer_than(float_error, pipe.route(), main.route) is some((met, parted)) {
    let_off = (3000.0 - margin) / F64(pipe.length)
    parts = [(first, min(last, met - let_off)), (max(first, parted + let_off), last)]
  }

  parts.any(((from, to)) => {
    (lowest, highest) = levels_between(pipe, from, to)
    from < to
      and lowest - F64(main.top.units) < gap
      and F64(main.top.units - main.diameter) - highest < gap
  })
}

fn pipe_is_by_shaft(pipe: Pipe, shaft: Shaft, gap: F64) -> Bool {
  levels_near(pipe, shaft.middle, shaft.radius + gap) is some((_, highest))
    and shaft.floor - highest < gap
}

fn pipe_is_by_pipe(one: Pipe, other: Pipe, gap: F64) -> Bool {
  levels_near(one, other.route(), F64(other.size.diameter) / 2.0 + gap) is some((lowest, highest))
    and levels_near(other, one.route(), F64(one.size.diameter) / 2.0 + gap)
      is some((other_lowest, other_highest))
    and lowest - other_highest < gap
    and other_lowest - highest < gap
}

fn have_collided(one: Pipe, other: Pipe, messages: [Text]) -> Bool {
  messages.has("Pipes {one.name()} and {other.name()} run into each other.")
    or messages.has("Pipes {other.name()} and {one.name()} run into each other.")
}

// That's one problem, so the shaft needn't be named as well.
fn collides_in_middle(pipe: Pipe, shaft: Structure, pipes: [Pipe], messages: [Text]) -> Bool {
  pipe.route().contains(shaft.at)
    and pipes.any(other => other.from == shaft and have_collided(pipe, other, messages))
}

test "what's too close is reported once, and nothing that has 3 mm to spare" (yard: Yard) {
  plan = yard.plan()
  if Set.of(plan.structures.map(each => each.at)).size < plan.structures.size { return }

  drain = Drain.of(plan)
  (main, clearance) = (plan.mains[0], F64(plan.clearance.units))
  pipes = drain.pipes.filter_map(pipe => pipe)
  messages = problems.find(drain).map(problem => problem.message)
  expect Set.of(messages).size == messages.size

  for structure in plan.structures {
    shaft = shaft_of(structure, pipes)
    check(
      messages.has("Main W1 doesn't clear the shaft of {structure.name}."),
      margin => main_is_by_shaft(main, shaft, clearance + margin),
    )
    for pipe in pipes {
      is_reported = messages.has("Pipe {pipe.name()} runs through the shaft of {structure.name}.")
      if not is_reported and collides_in_middle(pipe, structure, pipes, messages) { continue }
      check(
        is_reported,
        margin => not joins(pipe, structure) and pipe_is_by_shaft(pipe, shaft, margin),
      )
    }
  }

  for index, pipe in pipes {
    check(
      messages.has("Main W1 is too close to pipe {pipe.name()}."),
      margin => main_is_by_pipe(main, pipe, clearance, margin),
    )
    expect messages.has("Main W1 is above the ground at pipe {pipe.name()}.")
      == (nearer_than(float_error, pipe.route(), main.route) is not none
        and main.top > pipe.from.ground
        and main.top > pipe.to.ground)
    for other in pipes[..index].filter(each => each.route().meeting(pipe.route()) is none) {
      check(have_collided(pipe, other, messages), margin => pipe_is_by_pipe(other, pipe, margin))
    }
  }
}

// One pipe, and a main whose ends are within a few metres of its line. Each end is given by how far
// along it is, and how far to the north.
data Street { end: (u8, u8), fall: u16, main_ends: [(u8, u8); 2], main_depth: u16, clearance: u16 }

test "a main at any angle is reported if it's too close, over 3 m from the meeting" (
  street: Street,
) {
  end = point(5 + street.end.0 % 60, max(Int(street.end.1) % 40 - 20, 0))
  ends = street.main_ends.map(((along, aside)) => {
    point(end.east * along / 200, end.north * along / 200 + [0, 1, -1, 2, -4][aside % 5])
  })

  fall = Int(street.fall % 9000)
  top = 99_300 - fall / 2 - street.main_depth % 1500
  drain = Drain.of(Plan {
    ..one_pipe(50, metres(100_000 - fall), invert: 70, end: end, sizes: SizeTable.standard()),
    mains: [main_between(ends[0], ends[1], metres(top), each(300, 901))],
    clearance: metres(street.clearance % 3000),
  })

  (plan, pipe) = (drain.plan, drain.pipe_from(0))
  count = problems.find(drain).count(each => each.message == "Main W1 is too close to pipe I1-O1.")
  expect count <= 1
  check(
    count == 1,
    margin => main_is_by_pipe(plan.mains[0], pipe, F64(plan.clearance.units), margin),
  )
}
