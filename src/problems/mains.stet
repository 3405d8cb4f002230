// Water mains that are too close to a shaft or a pipe, or are above the ground.
part of problems

// Each pipe may clear such a main, but the shaft that they meet in reaches up to the ground.
fn mains_at_shafts(drain: Drain) -> List<Fault> {
  claim if result.is_empty() {
    every i in 0..drain.pipes.size { mains_clear_shaft(drain, i) }
  }

  var problems = List<Fault>()
  clearance = drain.plan.clearance.units
  for position, structure in drain.network.structures {
    floor = drain.invert(position) else continue
    width = drain.shaft_width(position)
    for index, main in drain.plan.mains {
      if floor < main.top.units + clearance
          and main.route.overlaps_circle(structure.at, width + main.diameter + 2 * clearance) {
        problems.push(Problem {
          message: "Main {main.name} doesn't clear the shaft of {structure.name}.",
          at: main.route.nearest_to(structure.at),
          mark: :main(index),
        })
      }
    }
  }

  problems
}

fn mains_beside_pipes(drain: Drain) -> List<Fault> {
  claim if result.is_empty() {
    every laid in drain.pipes { passes_mains(laid, drain.plan) }
  }

  var problems = List<Fault>()
  proof all_are_laid(drain)
  for laid in drain.pipes {
    pipe = laid else continue
    for index, main in drain.plan.mains {
      if too_close_beside(pipe, main, drain.plan.clearance) is some(at) {
        message = "Main {main.name} is too close to pipe {pipe.name()}."
        problems.push(Problem { message, at, mark: :main(index) })
      }
    }
  }

  problems
}

// Such a top has been mistyped, so the real main may be in the pipe's way.
fn mains_above_ground(drain: Drain) -> List<Fault> {
  claim if result.is_empty() {
    every laid in drain.pipes { crosses_only_buried_mains(laid) }
  }

  var problems = List<Fault>()
  for laid in drain.pipes {
    pipe = laid else continue
    for crossing in pipe.crossings {
      main = crossing.main
      if main.top > max(pipe.from.ground, pipe.to.ground)
          and pipe.spots.all(passed => main.top > passed.spot.ground) {
        problems.push(Problem {
          message: "Main {main.name} is above the ground at pipe {pipe.name()}.",
          at: pipe.route().point_at(crossing.along.from),
          mark: main_item(drain, main),
        })
      }
    }
  }

  problems
}
