// The inlets, manholes and outlets, the pipes between them, and the water that each pipe carries.
import ./geometry { Point }
import ./units { Diameter, Flow, Level, LitresPerSecond }
import ./plan_error { PlanError }

pub type Name = Text where not it.is_blank(), "can't be blank"

pub type Kind = inlet(inflow: Flow) | manhole | outlet(invert: Level)

pub fn Kind.title(self) -> Text {
  match self {
    :inlet(_) => "Inlet"
    :manhole => "Manhole"
    :outlet(_) => "Outlet"
  }
}

// At most one pipe leaves a structure, so a drain can join but never split.
pub data Structure {
  name: Name,
  kind: Kind,
  at: Point,
  ground: Level,
  drains_to: Text? = none,
  // The size that the engineer set for that pipe. It's none on auto.
  pipe_size: Diameter? = none,
}

pub fn Structure.is_dead_end(self) -> Bool { @drains_to is none and @kind is not :outlet(_) }

// The structures are in the order of the flow, and `next` has the position that each drains to.
pub type Network { pub readonly structures: List<Structure>, pub readonly next: List<Size?> }
  claim follows_names(@next, @structures)
  claim leads_onward(@next)

pub spec fn follows_names(next: [Size?], structures: [Structure]) -> Bool {
  next.size == structures.size
    and every i in 0..next.size { is_link(next[i], structures[i], structures) }
}

spec fn is_link(link: Size?, from: Structure, structures: [Structure]) -> Bool {
  below = link else return from.drains_to is none and from.pipe_size is none
  below < structures.size
    and from.kind is not :outlet(_)
    and from.drains_to is some(name)
    and name == structures[below].name
}

pub spec fn leads_onward(next: [Size?]) -> Bool {
  every i in 0..next.size {
    if next[i] is some(below) { i < below }
  }
}

pub fn Network.of(drawn: [Structure]) -> Network {
  claim if succeeds { is_permutation(result.structures, drawn) }

  check_places(drawn)
  pipes_below = count_pipes_below(drawn)
  structures = drawn.sorted_by(structure => -pipes_below[structure.name])
  next = links(structures)
  for position, link in next {
    if link is some(below) and below <= position { panic("a pipe leads to a later structure") }
  }

  Network { structures, next }
}

fn check_places(structures: [Structure]) {
  var occupants = Map<Point, Text>()
  for structure in structures {
    if occupants.get(structure.at) is some(other) {
      fail PlanError.same_place(other, structure.name)
    }

    occupants[structure.at] = structure.name
  }
}

fn links(structures: [Structure]) -> List<Size?> {
  claim if succeeds { follows_names(result, structures) }

  var positions = Map<Text, Size>()
  for position, structure in structures {
    invariant every name, found in positions { found < position and structures[found].name == name }

    if positions.has(structure.name) { fail PlanError.repeated_name(structure.name) }
    positions[structure.name] = position
  }

  var next = List<Size?>()
  for position, structure in structures {
    invariant next.size == position

    if structure.drains_to is some(name) {
      if structure.kind is :outlet(_) { fail PlanError.leaves_outlet(structure.name) }
      below = positions.get(name) else fail PlanError.unknown_name(name)
      next.push(below)
    } else {
      if structure.pipe_size is not none { fail PlanError.size_without_pipe(structure.name) }

      next.push(none)
    }
  }

  next
}

fn count_pipes_below(structures: [Structure]) -> Map<Text, Int> {
  next = links(structures)
  var counts = Map<Text, Int>()
  for start, structure in structures {
    var position = start, count = 0
    while next[position] is some(below) {
      if count == structures.size { fail PlanError.circle(structure.name) }
      position = below
      count += 1
    }

    counts[structure.name] = count
  }

  counts
}

// Whether water that enters at `source` comes to `position`, which may be the same structure.
pub spec fn reaches(next: [Size?], source: Int, position: Int) -> Bool {
  decreases next.size - source
  claim if result { source <= position }

  if source == position { return true }
  if not 0 <= source < next.size { return false }
  next[source] is some(below) and source < below < next.size and reaches(next, below, position)
}

// The inflow, in tenths of a litre a second, that the first `count` structures send to `position`.
pub spec fn Network.inflow_from_first(self, count: Int, position: Int) -> Int {
  range_list(0, count).sum(source => {
    if @structures.get(source) is some(structure)
        and structure.kind is :inlet(inflow)
        and reaches(@next, source, position) {
      inflow.units
    } else {
      0
    }
  })
}

pub spec fn Network.inflow_above(self, position: Int) -> Int {
  @inflow_from_first(@structures.size, position)
}

// Returns the flow through each structure, which is also the flow in the pipe that leaves it.
pub fn Network.flows(self) -> List<LitresPerSecond> {
  claim result.size == @structures.size
  claim every i in 0..result.size { result[i].units == @inflow_above(i) }
  claim every i in 0..result.size {
    if @next[i] is some(below) { result[i] <= result[below] }
  }

  var flows = List.filled(@structures.size, LitresPerSecond.units(0))
  for source, structure in @structures {
    invariant every i in 0..flows.size { flows[i].units == @inflow_from_first(source, i) }

    if structure.kind is :inlet(inflow) { @pour(edit flows, source, inflow) }
  }

  flows
}

// Adds an inflow to every structure that it passes through.
fn Network.pour(self, edit flows: List<LitresPerSecond>, source: Size, inflow: Flow) {
  require source < flows.size and flows.size == @next.size
  claim flows.size == old flows.size
  claim every i in 0..flows.size {
    flows[i].units
      == (old flows)[i].units + if reaches(@next, source, i) { inflow.units } else { 0 }
  }

  var position = source
  loop {
    invariant every i in position..flows.size {
      flows[i] == (old flows)[i] and reaches(@next, source, i) == reaches(@next, position, i)
    }

    invariant every i in 0..position {
      flows[i].units
        == (old flows)[i].units + if reaches(@next, source, i) { inflow.units } else { 0 }
    }

    flows[position] += inflow
    position = @next[position] else return
  }
}

proof fn water_goes_on(next: [Size?], source: Int, position: Int) {
  about reaches(next, source, position), next[position]

  decreases next.size - source

  claim if 0 <= position < next.size
      and next[position] is some(below)
      and position < below < next.size
      and reaches(next, source, position) {
    reaches(next, source, below)
  }
}
