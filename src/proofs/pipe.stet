// Carries what's proved of a span and its limits over to the pipe that's laid in it.
part of pipe

// The span has a limit for each of the pipe's ends, then each spot level, and then each crossing.
spec fn Pipe.has_limits(self, span: Span, plan: Plan) -> Bool {
  opaque
  span.length == @length
    and @has_falls(span)
    and span.limits.size == 2 + @spots.size + @crossings.size
    and every i in 0..span.limits.size { span.limits[i] == @limit(i, plan) }
}

spec fn Pipe.has_falls(self, span: Span) -> Bool {
  span.min_fall == (@size.min_slope.units * @length).ceil_div(whole_slope)
    and if @size.max_slope is some(greatest) {
      span.max_fall is some(most)
        and most == max(greatest.units * @length / whole_slope, span.min_fall)
    } else {
      span.max_fall is none
    }
}

spec fn Pipe.limit(self, index: Int, plan: Plan) -> Limit {
  require 0 <= index < 2 + @spots.size + @crossings.size

  if index == 0 { return under_ground(plan, 0, @from.ground) }
  if index == 1 { return under_ground(plan, @length, @to.ground) }
  if index >= 2 + @spots.size {
    return past_main(plan, @crossings[index - 2 - @spots.size], @size)
  }

  under_ground(plan, @spots[index - 2].along.from, @spots[index - 2].spot.ground)
}

spec fn Pipe.hold_for(self, index: Int) -> Hold {
  require 0 <= index < 2 + @spots.size + @crossings.size

  if index == 0 { return low_spot(@from.name, 0, @from.ground) }
  if index == 1 { return low_spot(@to.name, @length, @to.ground) }
  if index >= 2 + @spots.size { return crossed_main(@crossings[index - 2 - @spots.size]) }
  passed = @spots[index - 2]
  low_spot(passed.spot.name, passed.along.from, passed.spot.ground)
}

// The falls in whole millimetres are just those that the two slopes allow.
proof fn falls_match_slopes(pipe: Pipe, span: Span) {
  require pipe.length > 0 and pipe.has_falls(span)

  spec fall = pipe.crown.start - pipe.crown.end
  claim pipe.falls_enough() == (fall >= span.min_fall)
  claim if pipe.falls_enough() {
    pipe.is_too_steep() == (span.max_fall is some(most) and fall > most)
  }
}

proof fn limits_keep_the_rules(pipe: Pipe, span: Span, plan: Plan) {
  require pipe.has_limits(span, plan) and span.allows(pipe.crown.start, pipe.crown.end)
  claim pipe.falls_enough() and not pipe.is_too_steep()
  claim pipe.has_cover(plan.cover.units)
  claim pipe.clears_mains(plan.clearance.units)

  falls_match_slopes(pipe, span)
  (start, end) = (pipe.crown.start, pipe.crown.end)
  prove keeps_to(span.limits[0], pipe.length, start, end)
  prove keeps_to(span.limits[1], pipe.length, start, end)
  scaling_keeps_order(start, span.limits[0].ceiling, pipe.length)

  prove every i, crossing in pipe.crossings {
    span.limits[2 + pipe.spots.size + i] == past_main(plan, crossing, pipe.size)
  }
}

proof fn rules_keep_the_limits(pipe: Pipe, span: Span, plan: Plan, other: Grade) {
  require pipe.has_limits(span, plan) and pipe.could_lie_at(other, plan)
  claim other.start <= pipe.from.ground.units - plan.cover.units
  claim other.start - other.end >= span.min_fall
  claim if span.max_fall is some(fall) { other.start - other.end <= fall }
  claim every limit in span.limits { keeps_to(limit, span.length, other.start, other.end) }

  prove every i in 0..span.limits.size {
    keeps_to(pipe.limit(i, plan), pipe.length, other.start, other.end)
  } by {
    rules_keep_a_limit(pipe, plan, other, i)
  }
}

proof fn rules_keep_a_limit(pipe: Pipe, plan: Plan, other: Grade, index: Int) {
  require pipe.could_lie_at(other, plan) and 0 <= index < 2 + pipe.spots.size + pipe.crossings.size
  claim keeps_to(pipe.limit(index, plan), pipe.length, other.start, other.end)
}

proof fn limit_holds_the_pipe(pipe: Pipe, span: Span, plan: Plan, index: Size) {
  require pipe.has_limits(span, plan)
    and index < span.limits.size
    and index < 2 + pipe.spots.size + pipe.crossings.size
  require span.is_held_by(pipe.crown, span.limits[index])
  claim pipe.is_held_by(pipe.hold_for(index), plan)

  limit_is_a_ceiling(pipe, span, plan, span.limits[index])
}

proof fn limit_is_a_ceiling(pipe: Pipe, span: Span, plan: Plan, limit: Limit) {
  require pipe.has_limits(span, plan) and span.is_held_by(pipe.crown, limit)
  claim pipe.is_held_under(limit.at, limit.ceiling, plan.clearance.units)

  clearance = plan.clearance.units
  prove every crown: Grade {
    if every crossing in pipe.crossings {
      if pipe.is_over(crossing, clearance) { Pipe { ..pipe, crown }.is_over(crossing, clearance) }
    } {
      span.passes_over_all_of(pipe.crown, crown.start, crown.end)
    }
  }
}

// Only one grade digs least, so the capacity that a size has there is the only one it can have.
proof fn one_grade_digs_least(route: Pipe, laid: Pipe, plan: Plan, flow: Int, incoming: Int?) {
  require laid == Pipe { ..route, size: laid.size, crown: laid.crown, hold: none, uses_fall: true }
  require laid.digs_least(plan, incoming)
  claim if not laid.carries(flow) { route.is_overloaded_as(laid.size, plan, flow, incoming) }

  prove every crown: Grade {
    if Pipe { ..laid, crown }.digs_least(plan, incoming) { crown == laid.crown }
  }
}

proof fn carries_what_is_listed(pipe: Pipe) {
  claim if pipe.falls_enough() { pipe.carries(pipe.size.capacity.units) }
}
