// Carries what a Drain claims over to the checks for clashes.
part of problems

// The checks for clashes hold only for a pipe that falls along its whole route.
proof fn all_are_laid(drain: Drain) {
  claim every laid in drain.pipes {
    if laid is some(pipe) { is_laid(pipe) }
  }
}

// A shaft that a pipe leaves is just as deep and as wide as that pipe needs.
proof fn shafts_go_with_the_pipes_that_leave(drain: Drain) {
  spec pipes = drain.pipes.filter_map(pipe => pipe)
  claim if are_all_clear(pipes) {
    every i in 0..drain.pipes.size { drain.pipes[i] is none or pipes_clear_shaft(drain, i) }
  }

  if not are_all_clear(pipes) { return }
  prove every i in 0..pipes.size {
    every j in 0..pipes.size { misses_shafts(pipes[i], pipes[j]) }
  }

  prove every i in 0..drain.pipes.size {
    drain.pipes[i] is none or pipes_clear_shaft(drain, i)
  } by {
    if drain.pipes[i] is some(leaving) {
      (width, floor) = (leaving.shaft_width(), leaving.crown.start - leaving.size.diameter)

      prove all_pass_under(drain.pipes, leaving.from.at, width, floor)

      // No pipe that arrives is lower or larger.
      shaft_suits_the_pipe_that_leaves(drain, i, leaving)
      clear_if_under_the_floor(drain, i, width, floor)
    }
  }
}

proof fn clear_if_under_the_floor(drain: Drain, position: Int, width: Int, floor: Int) {
  require 0 <= position < drain.network.structures.size
  require every other: Int {
    if drain.has_shaft_width(position, other) { other == width }
  }

  require every level: Int {
    if drain.goes_down_to(position, level) { level >= floor }
  }

  spec shaft = drain.network.structures[position].at
  claim if all_pass_under(drain.pipes, shaft, width, floor) { pipes_clear_shaft(drain, position) }

  if not all_pass_under(drain.pipes, shaft, width, floor) { return }
  prove every level: Int {
    every laid in drain.pipes {
      if level >= floor and laid is some(pipe) { passes_under(pipe, shaft, width, level) }
    }
  }
}
