// The engineer's rules, as they follow from a Drain's claims.
part of drain

// Wherever a pipe and any main on the plan share a place, the clearance lies between them.
pub proof fn no_pipe_hits_a_main(
  drain: Drain,
  pipe: Pipe,
  main: Main,
  part: Int,
  main_part: Int,
  whole: Int,
) {
  require drain.pipes.has(pipe) and drain.plan.mains.has(main)
  require pipe.route().meets_at(main.route, part, main_part, whole)

  spec crown = pipe.crown.start * (whole - part) + pipe.crown.end * part
  spec gap = drain.plan.clearance.units * whole
  claim (main.top.units - main.diameter) * whole - crown >= gap
    or crown - (pipe.size.diameter + main.top.units) * whole >= gap

  prove pipe.follows(drain.plan)
    and pipe.falls_enough()
    and pipe.clears_mains(drain.plan.clearance.units)
  every_meeting_is_found(pipe.route(), main.route, part, main_part, whole)
  if pipe.route().meeting(main.route) is some(along) {
    prove pipe.crossings.has(Crossing { main, along })
    (top, clearance) = (main.top.units, drain.plan.clearance.units)
    stays_under(pipe.crown, pipe.length, along.from, top - main.diameter - clearance, part, whole)
    was_over(pipe.crown, pipe.length, along.to, top + clearance + pipe.size.diameter, part, whole)
  }
}

spec fn is_past_outlet(spot: Spot, pipe: Pipe) -> Bool {
  (from, to) = (pipe.from.at, pipe.to.at)
  ahead = (spot.at.east - to.east) * (to.east - from.east)
    + (spot.at.north - to.north) * (to.north - from.north)
  pipe.to.kind is :outlet(_) and ahead > 0
}

// A pipe that comes within 3 m of any spot level on the plan has its cover at the nearest place,
// unless that spot level is past its outlet.
pub proof fn no_pipe_is_bare_at_a_spot(
  drain: Drain,
  pipe: Pipe,
  spot: Spot,
  part: Int,
  whole: Int,
) {
  require drain.pipes.has(pipe) and drain.plan.spots.has(spot)
  require pipe.route().passes_at(spot.at, 3000, part, whole) and not is_past_outlet(spot, pipe)

  spec crown = pipe.crown.start * (whole - part) + pipe.crown.end * part
  claim spot.ground.units * whole - crown >= drain.plan.cover.units * whole

  prove pipe.follows(drain.plan) and pipe.falls_enough() and pipe.has_cover(drain.plan.cover.units)
  every_point_in_reach_is_found(pipe.route(), spot.at, spot_reach, part, whole)
  if pipe.route().passing(spot.at, spot_reach) is some(along) {
    prove pipe.spots.has(PassedSpot { spot, along })
    ceiling = spot.ground.units - drain.plan.cover.units
    stays_under(pipe.crown, pipe.length, along.from, ceiling, part, whole)
  }
}

// A mark counts only for a pipe that it's on. Rounding can add 3 mm to a spot level's reach.
pub proof fn marks_that_count_are_on_the_pipe(drain: Drain, pipe: Pipe) {
  require drain.pipes.has(pipe)
  claim every crossing in pipe.crossings { pipe.route().meets(crossing.main.route) }
  claim every passed in pipe.spots { pipe.route().passes(passed.spot.at, 3003) }
  claim every passed in pipe.spots { not is_past_outlet(passed.spot, pipe) }

  prove pipe.follows(drain.plan)

  prove every crossing in pipe.crossings { pipe.route().meets(crossing.main.route) } by {
    no_meeting_is_made_up(pipe.route(), crossing.main.route)
  }

  prove every passed in pipe.spots { pipe.route().passes(passed.spot.at, 3003) } by {
    no_point_out_of_reach_is_found(pipe.route(), passed.spot.at, spot_reach)
  }
}

// With no size set, a pipe has the table's size for its flow alone, or no larger if it uses the
// fall.
pub proof fn auto_sizes_go_by_flow(drain: Drain, position: Size) {
  require every structure in drain.plan.structures { structure.pipe_size is none }
  require position < drain.pipes.size
  decreases position

  spec listed = drain.plan.sizes.size_for(drain.flows[position])
  claim if drain.pipes[position] is some(pipe) {
    pipe.size.diameter <= listed.diameter and (pipe.uses_fall or pipe.size == listed)
  }

  // No pipe that feeds it is larger than that.
  prove every above in 0..position {
    if drain.network.next[above] == position and drain.pipes[above] is some(feeder) {
      feeder.size.diameter <= listed.diameter
    }
  } by {
    auto_sizes_go_by_flow(drain, above)

    // The table's sizes can't shrink downstream, because flows don't.
    if drain.network.next[above] == position {
      more_flow_never_gets_a_smaller_size(
        drain.plan.sizes,
        drain.flows[above],
        drain.flows[position],
      )
    }
  }
}

pub proof fn shaft_suits_the_pipe_that_leaves(drain: Drain, position: Int, pipe: Pipe) {
  require drain.pipes.get(position) == some(some(pipe))
  claim drain.network.structures.get(position) == some(pipe.from)
  claim every width: Int {
    if drain.has_shaft_width(position, width) { width == pipe.shaft_width() }
  }

  spec invert = pipe.crown.start - pipe.size.diameter
  claim every level: Int {
    if drain.goes_down_to(position, level) { level >= invert }
  }
}

// The rules that other depths are held to are ones that the drain's own depths keep.
pub proof fn own_depths_keep_the_rules(drain: Drain, crowns: List<Grade>) {
  require crowns.size == drain.pipes.size
  require every i in 0..crowns.size {
    if drain.pipes[i] is some(pipe) { crowns[i] == pipe.crown }
  }

  claim drain.could_lie_at(crowns)
}

// A pipe's size and depths depend only on the pipes that feed it.
proof fn same_feeders_same_choice(
  before: [Pipe?],
  after: [Pipe?],
  position: Int,
  next: [Size?],
  plan: Plan,
  flow: LitresPerSecond,
) {
  require before.size == next.size and after.size == next.size and 0 <= position < next.size
  require every i in 0..next.size {
    if i == position or next[i] == position { before[i] == after[i] }
  }

  require suits_its_feed(before, position, next, plan, flow)
  claim suits_its_feed(after, position, next, plan, flow)
}

// Laying a drain again makes a pipe no larger, because it makes none that feeds it larger. That
// holds even if only the larger feed overrules a size that's set.
proof fn no_pipe_grows(drain: Drain, pipes: [Pipe?], position: Size) {
  require none_uses_fall(drain.pipes) and position < pipes.size and pipes.size == drain.pipes.size
  require every i in 0..pipes.size { is_well_laid(pipes[i], i, drain.plan, drain.network) }
  require every i in 0..pipes.size {
    suits_its_feed(pipes, i, drain.network.next, drain.plan, drain.flows[i])
  }

  decreases position
  claim is_no_larger(pipes[position], drain.pipes[position])

  prove every above in 0..position { is_no_larger(pipes[above], drain.pipes[above]) } by {
    no_pipe_grows(drain, pipes, above)
  }
}

spec fn is_no_larger(laid: Pipe?, before: Pipe?) -> Bool {
  pipe = laid else return true
  before is some(other) and pipe.size.diameter <= other.size.diameter
}

// Whole branches are kept from a drain whose pipes all end as high as they can. Other depths for
// those branches, with the drain's own for the rest, would be other depths for that drain.
proof fn kept_pipes_end_highest(
  drain: Drain,
  pipes: [Pipe?],
  is_kept: [Bool],
  crowns: List<Grade>,
) {
  require none_uses_fall(drain.pipes)
  require pipes.size == drain.pipes.size and is_kept.size == pipes.size
  require every i in 0..pipes.size {
    if is_kept[i] {
      pipes[i] == drain.pipes[i]
    } else {
      pipes[i] is none or pipes[i] is some(pipe) and pipe.uses_fall
    }
  }

  require every i in 0..pipes.size {
    if drain.network.next[i] is some(below) and drain.pipes[below] is not none {
      is_kept[i] == is_kept[below]
    }
  }

  require keeps_rules(crowns, pipes, drain.network.next, drain.plan)
  claim ends_no_higher(crowns, pipes)

  mixed = List.filled_by(crowns.size, i => if not is_kept[i] and drain.pipes[i] is some(pipe) {
    pipe.crown
  } else {
    crowns[i]
  })

  prove keeps_rules(mixed, drain.pipes, drain.network.next, drain.plan)
}
