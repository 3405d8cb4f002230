// Sizes and lays one pipe so that it uses the fall of the ground.
part of pipe

// The flow is in tenths of a litre a second. Both sides are squared, so that nothing is rounded.
pub spec fn Pipe.carries(self, flow: Int) -> Bool {
  opaque
  listed = @size.capacity.units
  if not @uses_fall or flow <= 0 { return flow <= listed }
  flow * flow * (@size.min_slope.units * @length)
    <= listed * listed * ((@crown.start - @crown.end) * 100_000)
}

pub fn Pipe.capacity(self) -> LitresPerSecond {
  claim every flow: Int { @carries(flow) == (flow <= result.units) }

  if not @uses_fall { return @size.capacity }
  listed = i128(@size.capacity.units)
  square = listed * listed * (@crown.fall() * whole_slope) / (@size.min_slope.units * @length)
  LitresPerSecond.units(root_down(square))
}

// Of the depths that keep the rules and start no higher than `incoming`, it has the shallowest.
pub spec fn Pipe.digs_least(self, plan: Plan, incoming: Int?) -> Bool {
  opaque
  @could_lie_at(@crown, plan)
    and @crown.start <= (incoming else @crown.start)
    and every other: Grade {
      if @could_lie_at(other, plan) and other.start <= (incoming else other.start) {
        @crown.digs_no_more_than(other)
      }
    }
}

// Whether this size wouldn't carry the flow, if it were laid here for the least digging.
spec fn Pipe.is_overloaded_as(self, size: PipeSize, plan: Plan, flow: Int, incoming: Int?) -> Bool {
  opaque
  every crown: Grade {
    other = Pipe { ..self, size, crown, hold: none, uses_fall: true }
    if other.digs_least(plan, incoming) { not other.carries(flow) }
  }
}

// It digs least. Unless it takes a size that's set, it has the smallest that then carries the flow
// and is no smaller than its feed. If there's no such size, it has the largest.
pub spec fn Pipe.makes_best_use_of_fall(self, plan: Plan, flow: Int, feed: Feed) -> Bool {
  opaque
  if @takes_set_size(feed) { return @digs_least(plan, feed.crown) }
  @digs_least(plan, feed.crown)
    and (@carries(flow) or every size in plan.sizes.rows { size.diameter <= @size.diameter })
    and every size in plan.sizes.rows {
      if feed.diameter <= size.diameter < @size.diameter {
        @is_overloaded_as(size, plan, flow, feed.crown)
      }
    }
}

// Returns a pipe on the same route.
pub fn Pipe.using_the_fall(self, plan: Plan, flow: LitresPerSecond, feed: Feed) -> Pipe {
  proved require @follows(plan)
  proved require feed.diameter <= plan.sizes.size_for(flow, feed.diameter).diameter
  claim result
    == Pipe { ..self, size: result.size, crown: result.crown, hold: none, uses_fall: true }
  claim result.follows(plan) and result.digs_least(plan, feed.crown)
  claim result.makes_best_use_of_fall(plan, flow.units, feed)
  claim plan.sizes.rows.has(result.size)
  claim result.is_sized_for(plan, flow, feed)

  if set_size(plan, @from, feed) is some(size) { return @laid_shallow(plan, size, feed.crown) }

  sizes = plan.sizes.rows
  for row, size in sizes[..sizes.size - 1] {
    // No smaller size will do, so none that the table lists for this flow has been passed over.
    invariant every i in 0..row {
      if sizes[i].diameter >= feed.diameter {
        @is_overloaded_as(sizes[i], plan, flow.units, feed.crown) and sizes[i].capacity < flow
      }
    }

    if size.diameter < feed.diameter { continue }
    pipe = @laid_shallow(plan, size, feed.crown)
    proof one_grade_digs_least(self, pipe, plan, flow.units, feed.crown)
    proof carries_what_is_listed(pipe)
    if pipe.capacity() >= flow { return pipe }
  }

  @laid_shallow(plan, sizes[sizes.size - 1], feed.crown)
}

fn Pipe.laid_shallow(self, plan: Plan, size: PipeSize, incoming: Int?) -> Pipe {
  proved require @follows(plan)
  claim result == Pipe { ..self, size, crown: result.crown, hold: none, uses_fall: true }
  claim result.falls_enough() and result.digs_least(plan, incoming)

  checkpoints = checkpoints_between(@from, @to, @spots, @crossings)
  span = span_between(plan, @from, @to, checkpoints, size, incoming)
  pipe = Pipe { ..self, size, crown: span.shallowest_grade(), hold: none, uses_fall: true }

  // The span allows just the depths that the engineer's rules do.
  proof limits_keep_the_rules(pipe, span, plan)
  prove every other: Grade {
    if pipe.could_lie_at(other, plan) and other.start <= (incoming else other.start) {
      span.allows(other.start, other.end)
    }
  } by {
    rules_keep_the_limits(pipe, span, plan, other)
  }

  pipe
}
