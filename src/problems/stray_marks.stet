// Crossings and spot levels that were marked on a pipe, and are now on none.
part of problems

fn stray_crossings(drain: Drain) -> List<Fault> {
  claim if result.is_empty() {
    every main in drain.plan.mains {
      if main.needs_pipe { is_crossed(main, drain.pipes) }
    }
  }

  var crossed = Set<Main>()
  for laid in drain.pipes {
    invariant every main in crossed { is_crossed(main, drain.pipes) }

    pipe = laid else continue
    for crossing in pipe.crossings {
      if crossing.main.needs_pipe { crossed.add(crossing.main) }
    }
  }

  drain.plan.mains.filter(main => main.needs_pipe and not crossed.has(main)).map(main => Problem {
    message: "Crossing {main.name} is no longer on any pipe.",
    at: main.route.middle(),
    mark: main_item(drain, main),
  })
}

fn stray_spots(drain: Drain) -> List<Fault> {
  claim if result.is_empty() {
    every spot in drain.plan.spots {
      if spot.needs_pipe { is_passed(spot, drain.pipes) }
    }
  }

  var counted = Set<Spot>()
  for laid in drain.pipes {
    invariant every spot in counted { is_passed(spot, drain.pipes) }

    pipe = laid else continue
    for passed in pipe.spots {
      if passed.spot.needs_pipe { counted.add(passed.spot) }
    }
  }

  drain.plan.spots.filter(spot => spot.needs_pipe and not counted.has(spot)).map(spot => Problem {
    message: "Spot level {spot.name} is no longer on any pipe.",
    at: spot.at,
    mark: spot_item(drain, spot),
  })
}
