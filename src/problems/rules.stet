// The rules of a drain that works, in the words that the claims use. None of this is run.
part of problems

// Each pipe that arrives too low has its culprit in the list, and nothing else is blamed.
spec fn blames_rightly(problems: [Problem], drain: Drain) -> Bool {
  every last in 0..drain.pipes.size {
    if arrives_low(drain.pipes[last]) {
      any problem in problems { explains(problem, drain, last) }
    }
  }
    and every problem in problems {
      problem.culprit is none or any last in 0..drain.pipes.size {
        arrives_low(drain.pipes[last]) and explains(problem, drain, last)
      }
    }
}

spec fn explains(problem: Problem, drain: Drain, last: Int) -> Bool {
  problem.culprit is some(culprit) and drain.is_culprit(culprit, last)
}

spec fn is_overloaded(laid: Pipe?, flow: LitresPerSecond) -> Bool {
  laid is some(pipe) and not pipe.carries(flow.units)
}

spec fn gets_its_size(structure: Structure, pipes: [Pipe?]) -> Bool {
  diameter = structure.pipe_size else return true
  pipes.any(
    laid => laid is some(pipe) and pipe.from == structure and pipe.size.diameter == diameter
  )
}

spec fn is_within_depth(drain: Drain, position: Int) -> Bool {
  structure = drain.network.structures.get(position) else return true
  limit = drain.plan.max_depth else return true
  structure.kind is :outlet(_) or every level: Int {
    if drain.goes_down_to(position, level) { structure.ground.units - level <= limit.units }
  }
}

// Each main's bore is at least the clearance from the side of this shaft, or below its floor.
spec fn mains_clear_shaft(drain: Drain, position: Int) -> Bool {
  every main in drain.plan.mains { clears_shaft(main, drain, position) }
}

spec fn clears_shaft(main: Main, drain: Drain, position: Int) -> Bool {
  structure = drain.network.structures.get(position) else return true
  clearance = drain.plan.clearance.units
  every width: Int {
    every level: Int {
      if drain.has_shaft_width(position, width)
          and drain.goes_down_to(position, level)
          and main.route.enters_circle(structure.at, width + main.diameter + 2 * clearance) {
        level - main.top.units >= clearance
      }
    }
  }
}

spec fn pipes_clear_shaft(drain: Drain, position: Int) -> Bool {
  opaque
  structure = drain.network.structures.get(position) else return true
  every width: Int {
    every level: Int {
      if drain.has_shaft_width(position, width) and drain.goes_down_to(position, level) {
        all_pass_under(drain.pipes, structure.at, width, level)
      }
    }
  }
}

spec fn all_pass_under(pipes: [Pipe?], shaft: Point, width: Int, floor: Int) -> Bool {
  every laid in pipes {
    if laid is some(pipe) { passes_under(pipe, shaft, width, floor) }
  }
}

spec fn passes_mains(laid: Pipe?, plan: Plan) -> Bool {
  pipe = laid else return true
  every main in plan.mains { passes_clear_of(pipe, main, plan.clearance.units) }
}

spec fn crosses_only_buried_mains(laid: Pipe?) -> Bool {
  pipe = laid else return true
  every crossing in pipe.crossings {
    top = crossing.main.top
    top <= pipe.from.ground
      or top <= pipe.to.ground
      or any passed in pipe.spots { top <= passed.spot.ground }
  }
}

spec fn are_all_clear(pipes: [Pipe]) -> Bool {
  every later in 0..pipes.size {
    every earlier in 0..later { are_clear(pipes[earlier], pipes[later]) }
  }
}

spec fn are_clear(one: Pipe, other: Pipe) -> Bool {
  are_apart(one, other)
    and are_apart_side_by_side(one, other)
    and misses_shafts(one, other)
    and misses_shafts(other, one)
}

spec fn is_crossed(main: Main, pipes: [Pipe?]) -> Bool {
  pipes.any(laid => laid is some(pipe) and pipe.crossings.any(crossing => crossing.main == main))
}

spec fn is_passed(spot: Spot, pipes: [Pipe?]) -> Bool {
  pipes.any(laid => laid is some(pipe) and pipe.spots.any(passed => passed.spot == spot))
}

spec fn counts_for_a_pipe(mark: Mark, pipes: [Pipe?]) -> Bool {
  match mark {
    :main(main) => is_crossed(main, pipes)
    :spot(spot) => is_passed(spot, pipes)
  }
}
