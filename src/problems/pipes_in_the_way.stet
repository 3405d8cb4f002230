// Pipes that run into each other, or through a shaft that they don't join.
part of problems

fn pipes_in_the_way(drain: Drain) -> List<Fault> {
  claim if result.is_empty() { are_all_clear(drain.pipes.filter_map(pipe => pipe)) }
  claim if result.is_empty() {
    every i in 0..drain.pipes.size { pipes_clear_shaft(drain, i) }
  }

  var problems = between_all_pipes(drain)
  proof shafts_go_with_the_pipes_that_leave(drain)
  add_unlisted(edit problems, through_end_shafts(drain))
  problems
}

// A shaft is tried once for each of its own pipes, and again if no pipe leaves it.
fn add_unlisted(edit problems: List<Fault>, found: [Fault]) {
  claim problems.size >= old problems.size
  claim problems.is_empty() == ((old problems).is_empty() and found.is_empty())

  unlisted = found.filter(problem => not problems.has(problem))
  problems.append(unlisted)
}

fn between_all_pipes(drain: Drain) -> List<Fault> {
  claim if result.is_empty() { are_all_clear(drain.pipes.filter_map(pipe => pipe)) }

  var problems = List<Fault>()
  pipes = drain.pipes.filter_map(pipe => pipe)
  routes = pipes.map(pipe => pipe.route())
  widths = pipes.map(pipe => pipe.shaft_width())
  prove every pipe in pipes { is_laid(pipe) } by { all_are_laid(drain) }
  for later, route in routes {
    for earlier in 0..later {
      invariant if problems.is_empty() {
        every i in 0..earlier { are_clear(pipes[i], pipes[later]) }
      }

      proof apart_if_far(pipes[earlier], pipes[later])
      if routes[earlier].may_be_within(route, widths[earlier] + widths[later]) {
        add_between_two_pipes(edit problems, pipes[earlier], pipes[later])
      }
    }
  }

  problems
}

// A pipe that runs through a shaft at one of another pipe's ends.
data ShaftHit { problem: Fault, is_through_middle: Bool }

fn add_between_two_pipes(edit problems: List<Fault>, one: Pipe, other: Pipe) {
  claim problems.size >= old problems.size
  claim if problems.is_empty() and is_laid(one) and is_laid(other) { are_clear(one, other) }

  var hits = shaft_hits(one, other) + shaft_hits(other, one)
  if collision(one, other) is some(at) {
    message = "Pipes {one.name()} and {other.name()} run into each other."
    problems.push(Problem { message, at })

    // Running into the other pipe at the very middle of its shaft is one problem, and not two.
    hits.retain(hit => not hit.is_through_middle)
  }

  add_unlisted(edit problems, hits.map(hit => hit.problem))
}

fn shaft_hits(pipe: Pipe, other: Pipe) -> List<ShaftHit> {
  shafts_in_the_way(pipe, other).map(shaft => ShaftHit {
    problem: through_shaft(pipe, shaft),
    is_through_middle: pipe.route().contains(shaft.at),
  })
}

// At the end of a drain, the shaft may be deeper or wider than any one of its pipes needs.
fn through_end_shafts(drain: Drain) -> List<Fault> {
  claim if result.is_empty() {
    every i in 0..drain.pipes.size { drain.pipes[i] is not none or pipes_clear_shaft(drain, i) }
  }

  var problems = List<Fault>()
  proof all_are_laid(drain)
  for position, shaft in drain.network.structures {
    if drain.pipes[position] is not none { continue }
    floor = drain.invert(position) else continue
    width = drain.shaft_width(position)
    found = drain.pipes.filter_map(laid => {
      pipe = try laid
      if hits_shaft(pipe, shaft.at, width, floor) { through_shaft(pipe, shaft) } else { none }
    })

    proof clear_if_under_the_floor(drain, position, width, floor)
    problems.append(found)
  }

  problems
}

fn through_shaft(pipe: Pipe, shaft: Structure) -> Fault {
  Problem { message: "Pipe {pipe.name()} runs through the shaft of {shaft.name}.", at: shaft.at }
}
