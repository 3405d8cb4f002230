// Crossings and spot levels that were marked on a pipe, and are now on none.
part of problems

type Mark = main(Main) | spot(Spot)

fn Mark.needs_pipe(self) -> Bool {
  match self {
    :main(main) => main.needs_pipe
    :spot(spot) => spot.needs_pipe
  }
}

fn stray_marks(drain: Drain) -> List<Fault> {
  claim if result.is_empty() {
    every main in drain.plan.mains {
      if main.needs_pipe { is_crossed(main, drain.pipes) }
    }
  }

  claim if result.is_empty() {
    every spot in drain.plan.spots {
      if spot.needs_pipe { is_passed(spot, drain.pipes) }
    }
  }

  counted = marks_that_count(drain)
  marks =
    drain.plan.mains.map(main => Mark.main(main)) + drain.plan.spots.map(spot => Mark.spot(spot))
  marks.filter(mark => mark.needs_pipe() and not counted.has(mark)).map(mark => stray(drain, mark))
}

// It leaves out those that don't need a pipe.
fn marks_that_count(drain: Drain) -> Set<Mark> {
  var counted = Set<Mark>()
  for laid in drain.pipes {
    invariant every mark in counted { counts_for_a_pipe(mark, drain.pipes) }

    pipe = laid else continue
    for crossing in pipe.crossings {
      if crossing.main.needs_pipe { counted.add(:main(crossing.main)) }
    }

    for passed in pipe.spots {
      if passed.spot.needs_pipe { counted.add(:spot(passed.spot)) }
    }
  }

  counted
}

fn stray(drain: Drain, mark: Mark) -> Fault {
  (subject, at, item) = match mark {
    :main(main) => ("Crossing {main.name}", main.route.middle(), main_item(drain, main))
    :spot(spot) => ("Spot level {spot.name}", spot.at, spot_item(drain, spot))
  }

  Problem { message: "{subject} is no longer on any pipe.", at, mark: item }
}
