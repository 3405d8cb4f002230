// Checks drains on any slope against a slow model, which tries every fall of every pipe.
import ./drain { Drain }
import ./geometry { Point, Segment }
import ./network { Structure }
import ./plan { Plan, Spot }
import ./problems
import ./random_drain { Branch, grown }
import ./size_table { PipeSize }
import ./sketch { inlet, main_between, outlet, table_of }
import ./units { Diameter, Flow, Gap, Level, Percent, metres }

// Each greatest slope is so many hundredths of a percent above the least.
data Hillside { branches: List<Branch>, outlet: u8, extra_slopes: [u8?; 4], max_depth: u8? }

fn Hillside.plan(self) -> Plan {
  var plan = grown(:hillside, metres(96_500 + 10 * Int(@outlet)), @branches.first_items(5))
  plan.max_depth = @max_depth.map(depth => metres(1300 + 10 * Int(depth)))
  plan.sizes = table_of(plan.sizes.rows.first_items(4))
  for row, extra in @extra_slopes {
    size = plan.sizes.rows[row]
    max_slope = extra.map(hundredths => size.min_slope + Percent.units(10 * Int(hundredths)))
    plan.sizes.change(row, PipeSize { ..size, max_slope })
  }

  plan
}

// The row of the table that each pipe is set to, if any.
type SetRows = [u8?; 5]

// Each test runs with every pipe on auto, and again with these sizes.
fn Hillside.plans(self, rows: SetRows) -> List<Plan> {
  var sized = @plan()
  for index in 1..sized.structures.size {
    sized.structures[index].pipe_size =
      rows[index - 1].map(row => sized.sizes.rows[row % 4].diameter)
  }

  [@plan(), sized]
}

// The levels are those of the crown, and the flow and capacity are in tenths.
data Laid { name: Text, diameter: Int, start: Int, end: Int, flow: Int, capacity: Int }

// Returns the start and end that are best for a pipe of this size, of those that start by `top`.
fn depths(plan: Plan, from: Structure, to: Structure, size: PipeSize, top: Int) -> (Int, Int) {
  route = Segment { from: from.at, to: to.at }
  (length, cover, clearance) = (route.length(), plan.cover.units, plan.clearance.units)
  (spots, crossings) = (plan.spots_along(route, to.kind), plan.crossings(route))
  least = (size.min_slope.units * length + 99_999) / 100_000
  var best: (Int, Int)? = none
  var fall = least
  loop {
    var start = min(top, min(from.ground.units, to.ground.units + fall) - cover)
    for passed in spots {
      start = min(start, passed.spot.ground.units - cover + fall * passed.along.from / length)
    }

    // Going under one main can run it into another.
    for _ in crossings {
      for crossing in crossings {
        main = crossing.main
        floor = (start - size.diameter) * length - fall * crossing.along.to
        under = main.top.units - main.diameter - clearance + fall * crossing.along.from / length
        if floor < (main.top.units + clearance) * length { start = min(start, under) }
      }
    }

    tried = (start, start - fall)
    if best is none or best is some(other) and rank(plan, tried) > rank(plan, other) {
      best = tried
    }

    fall += 1
    chosen = best else panic("one was tried")
    is_too_steep = size.max_slope is some(slope) and fall * 100_000 > slope.units * length
    if is_too_steep or rank(plan, (top, top - fall)) < rank(plan, chosen) { return chosen }
  }
}

fn rank(plan: Plan, depths: (Int, Int)) -> (Int, Int) {
  (start, end) = depths
  if plan.uses_fall { (start + end, end) } else { (end, start) }
}

// Returns the pipes above a structure, and then the one that leaves it.
fn lay(plan: Plan, from: Structure, to: Structure) -> List<Laid> {
  var pipes = List<Laid>(), top = from.ground.units - plan.cover.units, smallest = 0
  var flow = if from.kind is :inlet(inflow) { inflow.units } else { 0 }
  for above in plan.structures.filter(each => each.drains_to == from.name) {
    pipes.append(lay(plan, above, from))
    feeder = pipes[pipes.size - 1]
    (top, smallest) = (min(top, feeder.end), max(smallest, feeder.diameter))
    flow += feeder.flow
  }

  length = from.at.distance_to(to.at)
  tried = plan.sizes.rows.filter(size => size.diameter >= smallest).map(size => {
    (start, end) = depths(plan, from, to, size, top)
    listed = size.capacity.units
    square = listed * listed * (start - end) * 100_000 / (size.min_slope.units * length)
    capacity = if plan.uses_fall { square.isqrt() } else { listed }
    Laid { name: from.name, diameter: size.diameter, start, end, flow, capacity }
  })

  set = tried.find_where(pipe => from.pipe_size == pipe.diameter)
  pipes.push(tried[set else tried.find_where(pipe => pipe.capacity >= flow) else (tried.size - 1)])
  pipes
}

fn modelled(plan: Plan) -> List<Laid> {
  end = plan.structures[0]
  :outlet(invert) = end.kind else panic("the outlet comes first")
  plan.structures.filter(each => each.drains_to == end.name).flat_map(from => {
    branch = lay(plan, from, end)
    last = branch[branch.size - 1]
    is_low = last.end - last.diameter < invert.units
    if is_low { lay(Plan { ..plan, uses_fall: false }, from, end) } else { branch }
  })
}

fn worked_out(drain: Drain) -> List<Laid> {
  var pipes = List<Laid>()
  for position, laid in drain.pipes {
    pipe = laid else continue
    pipes.push(Laid {
      name: pipe.from.name,
      diameter: pipe.size.diameter,
      start: pipe.crown.start,
      end: pipe.crown.end,
      flow: drain.flows[position].units,
      capacity: pipe.capacity().units,
    })
  }

  pipes.sorted_by(pipe => pipe.name[..])
}

fn count_saying(drain: Drain, words: Str) -> Int {
  problems.find(drain).count(problem => problem.message.contains(words))
}

test "sizes, depths, capacities and their problems are the model's" (
  hillside: Hillside,
  rows: SetRows,
  uses_fall: Bool,
) {
  plan = Plan { ..each(hillside.plans(rows)), uses_fall }
  (drain, expected) = (Drain.of(plan), modelled(plan).sorted_by(pipe => pipe.name[..]))
  expect worked_out(drain) == expected

  set = Map.of(plan.structures, from => (from.name, from.pipe_size))
  overloaded = expected.filter(pipe => pipe.flow > pipe.capacity)
  expect count_saying(drain, "carries") == overloaded.count(pipe => set[pipe.name] != pipe.diameter)
  expect count_saying(drain, "doesn't carry")
    == overloaded.count(pipe => set[pipe.name] == pipe.diameter)
  expect count_saying(drain, "a larger pipe")
    == expected.count(pipe => set[pipe.name] is some(diameter) and diameter != pipe.diameter)
  expect count_saying(drain, "m deep") == expected.count(pipe => {
    from = plan.structures.first_where(each => each.name == pipe.name) else panic("it's drawn")
    plan.max_depth is some(limit) and from.ground.units - pipe.start + pipe.diameter > limit.units
  })
}

test "using the fall makes no pipe larger, and no arrival low that wasn't" (
  hillside: Hillside,
  rows: SetRows,
) {
  plan = each(hillside.plans(rows))
  without = Drain.of(plan)
  using = Drain.of(Plan { ..plan, uses_fall: true })
  larger = worked_out(without)
  for index, pipe in worked_out(using) { expect pipe.diameter <= larger[index].diameter }

  // It can cure one, since a smaller pipe has a higher invert.
  before = problems.find(without)
  expect problems.find(using).all(problem => problem.culprit is none or before.has(problem))
}

// These are too large for the model. Each mark is so many 255ths of the way along the first pipe.
test "any figures that the forms accept can be worked out with the fall" (
  places: [Point; 3],
  grounds: [Level; 3],
  inflow: Flow,
  size: PipeSize,
  gaps: [Gap; 2],
  marks: List<(u8, Level, Diameter?)>,
) {
  if Set.of(places).size < 3 { return }
  var plan = Plan {
    ..Plan.new(),
    structures: [
      inlet("I1", places[0], grounds[0], inflow, "I2"),
      inlet("I2", places[1], grounds[1], inflow, "O1"),
      outlet("O1", places[2], grounds[2], -10_000),
    ],
    cover: gaps[0],
    clearance: gaps[1],
    uses_fall: true,
  }

  plan.sizes.change(0, size) catch :repeated_diameter {}
  route = Segment { from: places[0], to: places[1] }
  for (along, level, main) in marks.first_items(4) {
    at = route.point_at(route.length() * along / 255)
    if main is some(diameter) {
      plan.mains.push(main_between(at.moved(-2, -3), at.moved(2, 3), level, diameter))
    } else {
      plan.spots.push(Spot { name: "G", at, ground: level })
    }
  }

  drain = Drain.of(plan)
  expect count_saying(drain, "carries")
    == worked_out(drain).count(pipe => pipe.flow > pipe.capacity)
}
