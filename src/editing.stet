// Changes to a plan. One that makes a PlanError is refused later, when the drain is worked out.
import ./geometry { Point, Segment }
import ./network { Kind, Name, Network, Structure }
import ./plan { Main, Plan, Spot, Street, place_of_spot }
import ./size_table { PipeSize }
import ./units { Diameter }

// In metres.
const half_short_main = 3

// Something on the plan, by its index in the plan's list. A pipe goes by the structure it leaves.
pub type Item = structure(Size) | pipe(Size) | spot(Size) | main(Size) | street(Size)

pub fn description(plan: Plan, item: Item) -> Text {
  match item {
    :structure(index) => plan.structures[index].name
    :pipe(index) => "the pipe from {plan.structures[index].name}"
    :spot(index) => plan.spots[index].name
    :main(index) => plan.mains[index].name
    :street(index) => plan.streets[index].name
  }
}

// Returns the pipe that leaves each structure.
fn pipe_routes(plan: Plan) -> List<Segment?> {
  places = Map.of(plan.structures, structure => (structure.name[..], structure.at))
  plan.structures.map(from => from.drains_to.map(name => Segment {
    from: from.at,
    to: places[name],
  }))
}

// The indexes of the distances that are within reach, nearest first.
fn in_reach(distances: [Int?], reach: Int) -> List<Size> {
  var found = List<(Int, Size)>()
  for index, measured in distances {
    if measured is some(distance) and distance <= reach { found.push((distance, index)) }
  }

  found.sorted().map(((_, index)) => index)
}

// Returns all that's within `reach` millimetres of a point. Small things come before those that
// they lie on.
pub fn items_at(plan: Plan, point: Point, reach: Int) -> List<Item> {
  structures = in_reach(plan.structures.map(each => some(each.at.distance_to(point))), reach)
  spots = in_reach(plan.spots.map(each => some(each.at.distance_to(point))), reach)
  mains = in_reach(plan.mains.map(each => some(each.route.distance_to(point))), reach)
  pipes = pipes_in_reach(pipe_routes(plan), point, reach)
  streets = in_reach(plan.streets.map(each => some(each.route.distance_to(point))), reach)
  structures.map(index => Item.structure(index))
    + spots.map(index => Item.spot(index))
    + mains.map(index => Item.main(index))
    + pipes.map(index => Item.pipe(index))
    + streets.map(index => Item.street(index))
}

fn pipes_in_reach(routes: [Segment?], point: Point, reach: Int) -> List<Size> {
  in_reach(routes.map(route => route.map(line => line.distance_to(point))), reach)
}

// Nearest first.
pub fn pipes_at(plan: Plan, point: Point, reach: Int) -> List<(Size, Segment)> {
  routes = pipe_routes(plan)
  pipes_in_reach(routes, point, reach).filter_map(index => (index, try routes[index]))
}

// Whether a spot level here would count for some pipe.
pub fn is_by_a_pipe(plan: Plan, at: Point) -> Bool {
  kinds = Map.of(plan.structures, structure => (structure.at, structure.kind))
  pipe_routes(plan)
    .any(route => route is some(line) and place_of_spot(at, line, kinds[line.to]) is not none)
}

fn free_name(prefix: Str, names: [Text]) -> Name {
  taken = Set.of(names)
  var number = 1
  while taken.has("{prefix}{number}") { number += 1 }

  // allow(slow-guard): a name is a few letters long
  "{prefix}{number}"
}

// The levels of a new item are 0 until its form is filled in.
pub fn add_structure(edit plan: Plan, kind: Kind, at: Point, splitting: Size?) -> Item {
  name = free_name(kind.title().first_bytes(1), plan.structures.map(each => each.name))
  var added = Structure { name, kind, at, ground: 0 }
  if splitting is some(above) and kind is not :outlet(_) {
    // From far out, `at` can be many metres to one side, which would pull the pipe off its marks.
    route = pipe_routes(plan)[above] else panic("there's a pipe to split")
    added.at = route.nearest_to(at)
    added.drains_to = replace(edit plan.structures[above].drains_to, name)
    added.pipe_size = plan.structures[above].pipe_size
  }

  plan.structures.push(added)
  :structure(plan.structures.size - 1)
}

pub fn add_spot(edit plan: Plan, at: Point) -> Item {
  plan.spots.push(Spot { name: free_name("G", plan.spots.map(each => each.name)), at, ground: 0 })
  :spot(plan.spots.size - 1)
}

pub fn add_main(edit plan: Plan, route: Segment, needs_pipe: Bool = false) -> Item {
  name = free_name("W", plan.mains.map(each => each.name))
  plan.mains.push(Main { name, route, top: 0, diameter: 1, needs_pipe })
  :main(plan.mains.size - 1)
}

// Adds a short length of main that crosses a pipe where that's nearest to a point.
pub fn add_crossing(edit plan: Plan, pipe: Segment, near: Point) -> Item {
  middle = pipe.nearest_to(near)
  runs_east = (pipe.to.east - pipe.from.east).abs() >= (pipe.to.north - pipe.from.north).abs()
  (east, north) = if runs_east { (0, half_short_main) } else { (half_short_main, 0) }
  route = Segment { from: middle.moved(-east, -north), to: middle.moved(east, north) }
  add_main(edit plan, route, needs_pipe: true)
}

pub fn add_street(edit plan: Plan, route: Segment) -> Item {
  plan.streets.push(Street {
    name: free_name("Street ", plan.streets.map(each => each.name)),
    route,
  })

  :street(plan.streets.size - 1)
}

// This replaces any pipe that leads from `from` to another structure.
pub fn connect(edit plan: Plan, from: Size, to: Size) {
  name = plan.structures[to].name
  if plan.structures[from].drains_to == name { return }
  remove_pipe(edit plan.structures[from])
  plan.structures[from].drains_to = name
}

fn remove_pipe(edit from: Structure) {
  from.drains_to = none
  from.pipe_size = none
}

// Its pipes stay joined to it, even if it's renamed.
pub fn replace_structure(edit plan: Plan, index: Size, take structure: Structure) {
  edit_feeders(edit plan, index, (edit feeder) => { feeder.drains_to = structure.name })
  plan.structures[index] = structure
}

fn edit_feeders(edit plan: Plan, index: Size, change: fn(edit Structure)) {
  name = plan.structures[index].name
  for edit structure in plan.structures {
    if structure.drains_to == name { change(edit structure) }
  }
}

// A structure's pipes go with it.
pub fn remove(edit plan: Plan, item: Item) {
  match item {
    :structure(index) => {
      edit_feeders(edit plan, index, remove_pipe)
      plan.structures.remove(index)
    }
    :pipe(index) => remove_pipe(edit plan.structures[index])
    :spot(index) => plan.spots.remove(index)
    :main(index) => plan.mains.remove(index)
    :street(index) => plan.streets.remove(index)
  }
}

pub data SizeInUse { message: Text }

pub fn remove_size(edit plan: Plan, row: Size) {
  check_unused(plan, plan.sizes.rows[row].diameter)
  plan.sizes.remove(row)
}

pub fn change_size(edit plan: Plan, row: Size, size: PipeSize) {
  replaced = plan.sizes.rows[row].diameter
  if size.diameter != replaced { check_unused(plan, replaced) }
  plan.sizes.change(row, size)
}

// Fails at the first pipe in the schedule that's set to this size.
fn check_unused(plan: Plan, diameter: Diameter) {
  network = Network.of(plan.structures) catch _ { panic("this plan has been worked out before") }
  for from in network.structures {
    if from.pipe_size == diameter and from.drains_to is some(to) {
      fail SizeInUse { message: "{from.name}-{to} is set to {diameter} mm." }
    }
  }
}
