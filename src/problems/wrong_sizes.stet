// Pipes that don't have the size that was set, or can't carry their flow.
part of problems

// Sizes never shrink downstream, even where they're set to.
fn overruled_sizes(drain: Drain) -> List<Fault> {
  claim if result.is_empty() {
    every structure in drain.plan.structures { gets_its_size(structure, drain.pipes) }
  }

  var problems = List<Fault>()
  for position, laid in drain.pipes {
    invariant if problems.is_empty() {
      every i in 0..position { gets_its_size(drain.network.structures[i], drain.pipes) }
    }

    if laid is some(pipe) and pipe.from.pipe_size is some(diameter) and not pipe.has_set_size() {
      message = "{pipe.name()} is set to {diameter} mm, but a larger pipe feeds it, "
        + "so it's laid at {pipe.size.diameter} mm."
      problems.push(Problem { message, at: pipe.from.at })
    }
  }

  problems
}

fn overloads(drain: Drain) -> List<Fault> {
  claim result.is_empty()
    == every i in 0..drain.pipes.size { not is_overloaded(drain.pipes[i], drain.flows[i]) }

  var problems = List<Fault>()
  for position, flow in drain.flows {
    if drain.pipes[position] is some(pipe) and flow > pipe.capacity() {
      message = if pipe.has_set_size() {
        "{pipe.name()} is set to {pipe.size.diameter} mm, which doesn't carry its {flow} L/s."
      } else if feeder_in_the_way(drain, position) is some(diameter) {
        "No size of {diameter} mm or more carries the {flow} L/s in {pipe.name()}."
      } else {
        "No size in the table carries the {flow} L/s in {pipe.name()}."
      }

      problems.push(Problem { message, at: pipe.from.at })
    }
  }

  problems
}

// Returns the size of a pipe's largest feeder, if the table lists a smaller size for its flow.
fn feeder_in_the_way(drain: Drain, position: Size) -> Diameter? {
  listed = try drain.plan.sizes.rows.first_where(size => size.capacity >= drain.flows[position])
  largest = try drain.feeders(position).map(above => drain.pipe_from(above).size.diameter).max()
  if listed.diameter < largest { largest } else { none }
}
