// Pipes that run into each other, or through a shaft that they don't join.
part of problems

fn clashes(drain: Drain) -> List<Fault> {
  claim if result.is_empty() { are_all_clear(drain.pipes.filter_map(pipe => pipe)) }
  claim if result.is_empty() {
    every i in 0..drain.pipes.size { pipes_clear_shaft(drain, i) }
  }

  between_pipes = collisions(drain)
  proof shafts_go_with_the_pipes_that_leave(drain)
  between_pipes + pipes_through_ends(drain).filter(problem => not between_pipes.has(problem))
}

// At the end of a drain, the shaft may be deeper or wider than any one of its pipes needs.
fn pipes_through_ends(drain: Drain) -> List<Fault> {
  claim if result.is_empty() {
    every i in 0..drain.pipes.size { drain.pipes[i] is not none or pipes_clear_shaft(drain, i) }
  }

  var problems = List<Fault>()
  for position, structure in drain.network.structures {
    if drain.pipes[position] is not none { continue }
    floor = drain.invert(position) else continue
    width = drain.shaft_width(position)
    proof clear_if_under_the_floor(drain, position, width, floor)
    problems.append(pipes_through(drain, structure, width, floor))
  }

  problems
}

fn pipes_through(drain: Drain, shaft: Structure, width: Diameter, floor: Int) -> List<Fault> {
  claim if result.is_empty() { all_pass_under(drain.pipes, shaft.at, width, floor) }

  var problems = List<Fault>()
  proof all_are_laid(drain)
  for laid in drain.pipes {
    if laid is some(pipe) and hits_shaft(pipe, shaft.at, width, floor) {
      problems.push(through_shaft(pipe, shaft))
    }
  }

  problems
}

fn collisions(drain: Drain) -> List<Fault> {
  claim if result.is_empty() { are_all_clear(drain.pipes.filter_map(pipe => pipe)) }

  var problems = List<Fault>()
  pipes = drain.pipes.filter_map(pipe => pipe)
  routes = pipes.map(pipe => pipe.route())
  widths = pipes.map(pipe => pipe.shaft_width())
  prove every pipe in pipes { is_laid(pipe) } by { all_are_laid(drain) }
  for later, route in routes {
    for earlier in 0..later {
      invariant if problems.is_empty() {
        every i in 0..earlier { are_clear(pipes[i], pipes[later]) }
      }

      proof apart_if_far(pipes[earlier], pipes[later])
      if routes[earlier].may_be_within(route, widths[earlier] + widths[later]) {
        add_clashes(edit problems, pipes[earlier], pipes[later])
      }
    }
  }

  problems
}

fn add_clashes(edit problems: List<Fault>, one: Pipe, other: Pipe) {
  claim problems.size >= old problems.size
  claim if problems.is_empty() and is_laid(one) and is_laid(other) { are_clear(one, other) }

  place = collision(one, other)
  if place is some(at) {
    message = "Pipes {one.name()} and {other.name()} run into each other."
    problems.push(Problem { message, at })
  }

  add_shafts(edit problems, one, other, place is not none)
  add_shafts(edit problems, other, one, place is not none)
}

fn add_shafts(edit problems: List<Fault>, pipe: Pipe, other: Pipe, have_collided: Bool) {
  claim problems.size >= old problems.size
  claim if problems.is_empty() and is_laid(pipe) and not have_collided {
    misses_shafts(pipe, other)
  }

  for shaft in shafts_in_the_way(pipe, other) {
    // Running into the other pipe at the very middle of its shaft is one problem, and not two.
    if have_collided and pipe.route().contains(shaft.at) { continue }

    // A shaft is found once for each of its own pipes.
    _ = problems.push_unique(through_shaft(pipe, shaft))
  }
}

fn through_shaft(pipe: Pipe, shaft: Structure) -> Fault {
  Problem { message: "Pipe {pipe.name()} runs through the shaft of {shaft.name}.", at: shaft.at }
}
