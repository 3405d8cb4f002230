// Inlets and manholes that are too deep, or that no pipe leaves.
part of problems

fn deep_shafts(drain: Drain) -> List<Fault> {
  claim if result.is_empty() {
    every i in 0..drain.pipes.size { is_within_depth(drain, i) }
  }

  limit = drain.plan.max_depth else return []
  var problems = List<Fault>()
  for position, structure in drain.network.structures {
    if structure.kind is :outlet(_) { continue }
    floor = drain.invert(position) else continue
    depth = structure.ground - metres(floor)
    if depth > limit {
      message = "{structure.name} is {depth} m deep, and the limit is {limit} m."
      problems.push(Problem { message, at: structure.at })
    }
  }

  problems
}

fn dead_ends(drain: Drain) -> List<Fault> {
  drain.plan.structures.filter(structure => structure.is_dead_end()).map(structure => Problem {
    message: "No pipe leads on from {structure.name} toward an outlet.",
    at: structure.at,
  })
}
