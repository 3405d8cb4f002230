// Pipes that arrive below their outlets, and what to blame for each.
part of problems

fn low_arrivals(drain: Drain) -> List<Problem> {
  claim result.size == drain.pipes.count(pipe => arrives_low(pipe))
  claim every problem in result { problem.culprit is not none }
  claim blames_rightly(result, drain)

  var problems = List<Problem>()
  for position, laid in drain.pipes {
    invariant every last in 0..position {
      if arrives_low(drain.pipes[last]) {
        any problem in problems { explains(problem, drain, last) }
      }
    }

    if laid is some(pipe) and pipe.height_to_spare() is some(spare) and spare < 0 {
      problems.push(low_arrival(drain, position, -spare))
    }
  }

  problems
}

fn low_arrival(drain: Drain, position: Size, shortfall: Int) -> Problem {
  claim explains(result, drain, position)

  culprit = drain.culprit(position)
  outlet = drain.pipe_from(position).to.name
  cause = culprit.hold.obstacle.description()
  Problem {
    message: "Arrives {metres(shortfall)} m below outlet {outlet} because of {cause}.",
    at: drain.pipe_from(culprit.position).route().point_at(culprit.hold.along),
    culprit,
    mark: blamed_mark(drain, culprit),
  }
}

// Marks may share a name. This is none if it's the ground at a structure that's to blame.
fn blamed_mark(drain: Drain, culprit: Culprit) -> Item? {
  pipe = drain.pipe_from(culprit.position)
  if pipe.crossings.first_where(crossing => crossed_main(crossing) == culprit.hold)
      is some(crossing) {
    return main_item(drain, crossing.main)
  }

  passed = try pipe.spots.first_where(each => passed_spot(each) == culprit.hold)
  spot_item(drain, passed.spot)
}
