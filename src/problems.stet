// What keeps a drain from working.
part proofs/problems

import ./clash {
  apart_if_far, are_apart, are_apart_side_by_side, collision, hits_shaft, is_laid, misses_shafts,
  passes_clear_of, passes_under, shafts_in_the_way, too_close_beside,
}
import ./drain { Culprit, Drain, shaft_suits_the_pipe_that_leaves }
import ./editing { Item }
import ./geometry { Point }
import ./grade { Grade }
import ./network { Structure }
import ./pipe { Pipe, arrives_low, crossed_main, passed_spot }
import ./plan { Main, Plan, Spot }
import ./units { Diameter, LitresPerSecond, metres }

// `at` is the place on the plan to look at. There's a culprit if the drain arrives too low.
// `mark` is the main or the spot level to put right, if it's about one.
pub data Problem { message: Text, at: Point, culprit: Culprit? = none, mark: Item? = none }

// Any problem but a low arrival.
type Fault = Problem where it.culprit is none

// A drain that arrives too low comes first.
pub fn find(drain: Drain) -> List<Problem> {
  // A drain is never passed if water would back up in it.
  claim if result.is_empty() {
    every i in 0..drain.pipes.size {
      not arrives_low(drain.pipes[i]) and not is_overloaded(drain.pipes[i], drain.flows[i])
    }
  }

  claim if result.is_empty() {
    every structure in drain.plan.structures {
      structure.drains_to is not none or structure.kind is :outlet(_)
    }
  }

  // Nor if any size that was set isn't that of a pipe from its structure.
  claim if result.is_empty() {
    every structure in drain.plan.structures { gets_its_size(structure, drain.pipes) }
  }

  // Nor if an inlet or a manhole is too deep. No pipe of a Drain is too steep.
  claim if result.is_empty() {
    every i in 0..drain.pipes.size { is_within_depth(drain, i) }
  }

  // Nor if a main or a pipe doesn't clear a shaft, or two pipes run into each other.
  claim if result.is_empty() { are_all_clear(drain.pipes.filter_map(pipe => pipe)) }
  claim if result.is_empty() {
    every i in 0..drain.pipes.size { mains_clear_shaft(drain, i) }
  }

  claim if result.is_empty() {
    every i in 0..drain.pipes.size { pipes_clear_shaft(drain, i) }
  }

  // Nor if a main is too close beside a pipe.
  claim if result.is_empty() {
    every laid in drain.pipes { passes_mains(laid, drain.plan) }
  }

  // Nor if a main is above all the ground that's given for a pipe that it crosses.
  claim if result.is_empty() {
    every laid in drain.pipes { crosses_only_buried_mains(laid) }
  }

  // Nor is it passed while something that was marked on a pipe counts for no pipe.
  claim if result.is_empty() {
    every main in drain.plan.mains {
      if main.needs_pipe { is_crossed(main, drain.pipes) }
    }
  }

  claim if result.is_empty() {
    every spot in drain.plan.spots {
      if spot.needs_pipe { is_passed(spot, drain.pipes) }
    }
  }

  // One that arrives too low always has something to point at.
  claim if drain.pipes.any(pipe => arrives_low(pipe)) {
    result.first() is some(problem) and problem.culprit is not none
  }

  claim blames_rightly(result, drain)

  // And it's said to be too low only if it would be at any depths that keep the rules.
  claim every crowns: List<Grade> {
    if result.any(problem => problem.culprit is not none) and drain.could_lie_at(crowns) {
      any i in 0..drain.pipes.size {
        drain.pipes[i] is some(pipe) and arrives_low(Pipe { ..pipe, crown: crowns[i] })
      }
    }
  }

  low_arrivals(drain)
    + overruled_sizes(drain)
    + overloads(drain)
    + deep_shafts(drain)
    + mains_at_shafts(drain)
    + mains_beside_pipes(drain)
    + mains_above_ground(drain)
    + clashes(drain)
    + dead_ends(drain)
    + stray_crossings(drain)
    + stray_spots(drain)
}

// To a proof this is none if `find` doesn't return, which lets a type's claim or a require use it.
pub fn found_in(drain: Drain) -> List<Problem>? { find(drain) }

// One line on a drain that has no problems.
pub fn all_clear(drain: Drain) -> Text {
  // Nothing can say that a drain works without having found that it does.
  proved require found_in(drain) is some(problems) and problems.is_empty()

  spare = drain.pipes.filter_map(pipe => (try pipe).height_to_spare()).min()
    else return "No pipes are drawn yet."
  "The drain works, and arrives with {metres(spare)} m to spare."
}

// Each pipe that arrives too low has its culprit in the list, and nothing else is blamed.
spec fn blames_rightly(problems: [Problem], drain: Drain) -> Bool {
  every last in 0..drain.pipes.size {
    if arrives_low(drain.pipes[last]) {
      any problem in problems { explains(problem, drain, last) }
    }
  }
    and every problem in problems {
      problem.culprit is none or any last in 0..drain.pipes.size {
        arrives_low(drain.pipes[last]) and explains(problem, drain, last)
      }
    }
}

spec fn explains(problem: Problem, drain: Drain, last: Int) -> Bool {
  problem.culprit is some(culprit) and drain.is_culprit(culprit, last)
}

spec fn is_overloaded(laid: Pipe?, flow: LitresPerSecond) -> Bool {
  laid is some(pipe) and not pipe.carries(flow.units)
}

spec fn gets_its_size(structure: Structure, pipes: [Pipe?]) -> Bool {
  diameter = structure.pipe_size else return true
  pipes.any(
    laid => laid is some(pipe) and pipe.from == structure and pipe.size.diameter == diameter
  )
}

spec fn is_within_depth(drain: Drain, position: Int) -> Bool {
  structure = drain.network.structures.get(position) else return true
  limit = drain.plan.max_depth else return true
  structure.kind is :outlet(_) or every level: Int {
    if drain.goes_down_to(position, level) { structure.ground.units - level <= limit.units }
  }
}

// Each main's bore is at least the clearance from the side of this shaft, or below its floor.
spec fn mains_clear_shaft(drain: Drain, position: Int) -> Bool {
  every main in drain.plan.mains { clears_shaft(main, drain, position) }
}

spec fn clears_shaft(main: Main, drain: Drain, position: Int) -> Bool {
  structure = drain.network.structures.get(position) else return true
  clearance = drain.plan.clearance.units
  every width: Int {
    every level: Int {
      if drain.has_shaft_width(position, width)
          and drain.goes_down_to(position, level)
          and main.route.enters_circle(structure.at, width + main.diameter + 2 * clearance) {
        level - main.top.units >= clearance
      }
    }
  }
}

spec fn pipes_clear_shaft(drain: Drain, position: Int) -> Bool {
  opaque
  structure = drain.network.structures.get(position) else return true
  every width: Int {
    every level: Int {
      if drain.has_shaft_width(position, width) and drain.goes_down_to(position, level) {
        all_pass_under(drain.pipes, structure.at, width, level)
      }
    }
  }
}

spec fn all_pass_under(pipes: [Pipe?], shaft: Point, width: Int, floor: Int) -> Bool {
  every laid in pipes {
    if laid is some(pipe) { passes_under(pipe, shaft, width, floor) }
  }
}

spec fn passes_mains(laid: Pipe?, plan: Plan) -> Bool {
  pipe = laid else return true
  every main in plan.mains { passes_clear_of(pipe, main, plan.clearance.units) }
}

spec fn crosses_only_buried_mains(laid: Pipe?) -> Bool {
  pipe = laid else return true
  every crossing in pipe.crossings {
    top = crossing.main.top
    top <= pipe.from.ground
      or top <= pipe.to.ground
      or any passed in pipe.spots { top <= passed.spot.ground }
  }
}

spec fn are_all_clear(pipes: [Pipe]) -> Bool {
  every later in 0..pipes.size {
    every earlier in 0..later { are_clear(pipes[earlier], pipes[later]) }
  }
}

spec fn are_clear(one: Pipe, other: Pipe) -> Bool {
  are_apart(one, other)
    and are_apart_side_by_side(one, other)
    and misses_shafts(one, other)
    and misses_shafts(other, one)
}

spec fn is_crossed(main: Main, pipes: [Pipe?]) -> Bool {
  pipes.any(laid => laid is some(pipe) and pipe.crossings.any(crossing => crossing.main == main))
}

spec fn is_passed(spot: Spot, pipes: [Pipe?]) -> Bool {
  pipes.any(laid => laid is some(pipe) and pipe.spots.any(passed => passed.spot == spot))
}

fn low_arrivals(drain: Drain) -> List<Problem> {
  claim result.size == drain.pipes.count(pipe => arrives_low(pipe))
  claim every problem in result { problem.culprit is not none }
  claim blames_rightly(result, drain)

  var problems = List<Problem>()
  for position, laid in drain.pipes {
    invariant every last in 0..position {
      if arrives_low(drain.pipes[last]) {
        any problem in problems { explains(problem, drain, last) }
      }
    }

    if laid is some(pipe) and pipe.height_to_spare() is some(spare) and spare < 0 {
      problems.push(low_arrival(drain, position, -spare))
    }
  }

  problems
}

fn low_arrival(drain: Drain, position: Size, shortfall: Int) -> Problem {
  claim explains(result, drain, position)

  culprit = drain.culprit(position)
  outlet = drain.pipe_from(position).to.name
  cause = culprit.hold.obstacle.description()
  Problem {
    message: "Arrives {metres(shortfall)} m below outlet {outlet} because of {cause}.",
    at: drain.pipe_from(culprit.position).route().point_at(culprit.hold.along),
    culprit,
    mark: blamed_mark(drain, culprit),
  }
}

// Marks may share a name. This is none if it's the ground at a structure that's to blame.
fn blamed_mark(drain: Drain, culprit: Culprit) -> Item? {
  pipe = drain.pipe_from(culprit.position)
  if pipe.crossings.first_where(crossing => crossed_main(crossing) == culprit.hold)
      is some(crossing) {
    return main_item(drain, crossing.main)
  }

  passed = try pipe.spots.first_where(each => passed_spot(each) == culprit.hold)
  spot_item(drain, passed.spot)
}

fn main_item(drain: Drain, main: Main) -> Item {
  :main(drain.plan.mains.find(main) else panic("the main is on the plan"))
}

fn spot_item(drain: Drain, spot: Spot) -> Item {
  :spot(drain.plan.spots.find(spot) else panic("the spot level is on the plan"))
}

// Sizes never shrink downstream, even where they're set to.
fn overruled_sizes(drain: Drain) -> List<Fault> {
  claim if result.is_empty() {
    every structure in drain.plan.structures { gets_its_size(structure, drain.pipes) }
  }

  var problems = List<Fault>()
  for position, laid in drain.pipes {
    invariant if problems.is_empty() {
      every i in 0..position { gets_its_size(drain.network.structures[i], drain.pipes) }
    }

    if laid is some(pipe) and pipe.from.pipe_size is some(diameter) and not pipe.has_set_size() {
      message = "{pipe.name()} is set to {diameter} mm, but a larger pipe feeds it, "
        + "so it's laid at {pipe.size.diameter} mm."
      problems.push(Problem { message, at: pipe.from.at })
    }
  }

  problems
}

fn overloads(drain: Drain) -> List<Fault> {
  claim result.is_empty()
    == every i in 0..drain.pipes.size { not is_overloaded(drain.pipes[i], drain.flows[i]) }

  var problems = List<Fault>()
  for position, flow in drain.flows {
    if drain.pipes[position] is some(pipe) and flow > pipe.capacity() {
      message = if pipe.has_set_size() {
        "{pipe.name()} is set to {pipe.size.diameter} mm, which doesn't carry its {flow} L/s."
      } else if feeder_in_the_way(drain, position) is some(diameter) {
        "No size of {diameter} mm or more carries the {flow} L/s in {pipe.name()}."
      } else {
        "No size in the table carries the {flow} L/s in {pipe.name()}."
      }

      problems.push(Problem { message, at: pipe.from.at })
    }
  }

  problems
}

// Returns the size of a pipe's largest feeder, if the table lists a smaller size for its flow.
fn feeder_in_the_way(drain: Drain, position: Size) -> Diameter? {
  listed = try drain.plan.sizes.rows.first_where(size => size.capacity >= drain.flows[position])
  largest = try drain.feeders(position).map(above => drain.pipe_from(above).size.diameter).max()
  if listed.diameter < largest { largest } else { none }
}

fn deep_shafts(drain: Drain) -> List<Fault> {
  claim if result.is_empty() {
    every i in 0..drain.pipes.size { is_within_depth(drain, i) }
  }

  limit = drain.plan.max_depth else return []
  var problems = List<Fault>()
  for position, structure in drain.network.structures {
    if structure.kind is :outlet(_) { continue }
    floor = drain.invert(position) else continue
    depth = structure.ground - metres(floor)
    if depth > limit {
      message = "{structure.name} is {depth} m deep, and the limit is {limit} m."
      problems.push(Problem { message, at: structure.at })
    }
  }

  problems
}

// Each pipe may clear such a main, but the shaft that they meet in reaches up to the ground.
fn mains_at_shafts(drain: Drain) -> List<Fault> {
  claim if result.is_empty() {
    every i in 0..drain.pipes.size { mains_clear_shaft(drain, i) }
  }

  var problems = List<Fault>()
  clearance = drain.plan.clearance.units
  for position, structure in drain.network.structures {
    floor = drain.invert(position) else continue
    width = drain.shaft_width(position)
    for index, main in drain.plan.mains {
      if floor < main.top.units + clearance
          and main.route.overlaps_circle(structure.at, width + main.diameter + 2 * clearance) {
        problems.push(Problem {
          message: "Main {main.name} doesn't clear the shaft of {structure.name}.",
          at: main.route.nearest_to(structure.at),
          mark: :main(index),
        })
      }
    }
  }

  problems
}

fn mains_beside_pipes(drain: Drain) -> List<Fault> {
  claim if result.is_empty() {
    every laid in drain.pipes { passes_mains(laid, drain.plan) }
  }

  var problems = List<Fault>()
  proof all_are_laid(drain)
  for laid in drain.pipes {
    pipe = laid else continue
    for index, main in drain.plan.mains {
      if too_close_beside(pipe, main, drain.plan.clearance) is some(at) {
        message = "Main {main.name} is too close to pipe {pipe.name()}."
        problems.push(Problem { message, at, mark: :main(index) })
      }
    }
  }

  problems
}

// Such a top has been mistyped, so the real main may be in the pipe's way.
fn mains_above_ground(drain: Drain) -> List<Fault> {
  claim if result.is_empty() {
    every laid in drain.pipes { crosses_only_buried_mains(laid) }
  }

  var problems = List<Fault>()
  for laid in drain.pipes {
    pipe = laid else continue
    for crossing in pipe.crossings {
      main = crossing.main
      if main.top > max(pipe.from.ground, pipe.to.ground)
          and pipe.spots.all(passed => main.top > passed.spot.ground) {
        problems.push(Problem {
          message: "Main {main.name} is above the ground at pipe {pipe.name()}.",
          at: pipe.route().point_at(crossing.along.from),
          mark: main_item(drain, main),
        })
      }
    }
  }

  problems
}

fn clashes(drain: Drain) -> List<Fault> {
  claim if result.is_empty() { are_all_clear(drain.pipes.filter_map(pipe => pipe)) }
  claim if result.is_empty() {
    every i in 0..drain.pipes.size { pipes_clear_shaft(drain, i) }
  }

  between_pipes = collisions(drain)
  proof shafts_go_with_the_pipes_that_leave(drain)
  between_pipes + pipes_through_ends(drain).filter(problem => not between_pipes.has(problem))
}

// At the end of a drain, the shaft may be deeper or wider than any one of its pipes needs.
fn pipes_through_ends(drain: Drain) -> List<Fault> {
  claim if result.is_empty() {
    every i in 0..drain.pipes.size { drain.pipes[i] is not none or pipes_clear_shaft(drain, i) }
  }

  var problems = List<Fault>()
  for position, structure in drain.network.structures {
    if drain.pipes[position] is not none { continue }
    floor = drain.invert(position) else continue
    width = drain.shaft_width(position)
    proof clear_if_under_the_floor(drain, position, width, floor)
    problems.append(pipes_through(drain, structure, width, floor))
  }

  problems
}

fn pipes_through(drain: Drain, shaft: Structure, width: Diameter, floor: Int) -> List<Fault> {
  claim if result.is_empty() { all_pass_under(drain.pipes, shaft.at, width, floor) }

  var problems = List<Fault>()
  proof all_are_laid(drain)
  for laid in drain.pipes {
    if laid is some(pipe) and hits_shaft(pipe, shaft.at, width, floor) {
      problems.push(through_shaft(pipe, shaft))
    }
  }

  problems
}

fn collisions(drain: Drain) -> List<Fault> {
  claim if result.is_empty() { are_all_clear(drain.pipes.filter_map(pipe => pipe)) }

  var problems = List<Fault>()
  pipes = drain.pipes.filter_map(pipe => pipe)
  routes = pipes.map(pipe => pipe.route())
  widths = pipes.map(pipe => pipe.shaft_width())
  prove every pipe in pipes { is_laid(pipe) } by { all_are_laid(drain) }
  for later, route in routes {
    for earlier in 0..later {
      invariant if problems.is_empty() {
        every i in 0..earlier { are_clear(pipes[i], pipes[later]) }
      }

      proof apart_if_far(pipes[earlier], pipes[later])
      if routes[earlier].may_be_within(route, widths[earlier] + widths[later]) {
        add_clashes(edit problems, pipes[earlier], pipes[later])
      }
    }
  }

  problems
}

fn add_clashes(edit problems: List<Fault>, one: Pipe, other: Pipe) {
  claim problems.size >= old problems.size
  claim if problems.is_empty() and is_laid(one) and is_laid(other) { are_clear(one, other) }

  place = collision(one, other)
  if place is some(at) {
    message = "Pipes {one.name()} and {other.name()} run into each other."
    problems.push(Problem { message, at })
  }

  add_shafts(edit problems, one, other, place is not none)
  add_shafts(edit problems, other, one, place is not none)
}

fn add_shafts(edit problems: List<Fault>, pipe: Pipe, other: Pipe, have_collided: Bool) {
  claim problems.size >= old problems.size
  claim if problems.is_empty() and is_laid(pipe) and not have_collided {
    misses_shafts(pipe, other)
  }

  for shaft in shafts_in_the_way(pipe, other) {
    // Running into the other pipe at the very middle of its shaft is one problem, and not two.
    if have_collided and pipe.route().contains(shaft.at) { continue }

    // A shaft is found once for each of its own pipes.
    _ = problems.push_unique(through_shaft(pipe, shaft))
  }
}

fn through_shaft(pipe: Pipe, shaft: Structure) -> Fault {
  Problem { message: "Pipe {pipe.name()} runs through the shaft of {shaft.name}.", at: shaft.at }
}

fn dead_ends(drain: Drain) -> List<Fault> {
  drain.plan.structures.filter(structure => structure.is_dead_end()).map(structure => Problem {
    message: "No pipe leads on from {structure.name} toward an outlet.",
    at: structure.at,
  })
}

fn stray_crossings(drain: Drain) -> List<Fault> {
  claim if result.is_empty() {
    every main in drain.plan.mains {
      if main.needs_pipe { is_crossed(main, drain.pipes) }
    }
  }

  var crossed = Set<Main>()
  for laid in drain.pipes {
    invariant every main in crossed { is_crossed(main, drain.pipes) }

    pipe = laid else continue
    for crossing in pipe.crossings {
      if crossing.main.needs_pipe { crossed.add(crossing.main) }
    }
  }

  drain.plan.mains.filter(main => main.needs_pipe and not crossed.has(main)).map(main => Problem {
    message: "Crossing {main.name} is no longer on any pipe.",
    at: main.route.middle(),
    mark: main_item(drain, main),
  })
}

fn stray_spots(drain: Drain) -> List<Fault> {
  claim if result.is_empty() {
    every spot in drain.plan.spots {
      if spot.needs_pipe { is_passed(spot, drain.pipes) }
    }
  }

  var counted = Set<Spot>()
  for laid in drain.pipes {
    invariant every spot in counted { is_passed(spot, drain.pipes) }

    pipe = laid else continue
    for passed in pipe.spots {
      if passed.spot.needs_pipe { counted.add(passed.spot) }
    }
  }

  drain.plan.spots.filter(spot => spot.needs_pipe and not counted.has(spot)).map(spot => Problem {
    message: "Spot level {spot.name} is no longer on any pipe.",
    at: spot.at,
    mark: spot_item(drain, spot),
  })
}
