// Sizes and lays one pipe so that it uses the fall of the ground.
part of pipe

// The lowest crown and the largest diameter of the pipes that arrive at a structure, if any do.
pub data Feed { crown: Int? = none, diameter: Int = 0 }

pub fn Feed.joined_by(self, pipe: Pipe) -> Feed {
  Feed {
    crown: min(pipe.crown.end, @crown else pipe.crown.end),
    diameter: max(pipe.size.diameter, @diameter),
  }
}

// The flow is in tenths of a litre a second. Both sides are squared, so that nothing is rounded.
pub spec fn Pipe.carries(self, flow: Int) -> Bool {
  opaque
  listed = @size.capacity.units
  if not @uses_fall or flow <= 0 { return flow <= listed }
  flow * flow * (@size.min_slope.units * @length)
    <= listed * listed * ((@crown.start - @crown.end) * 100_000)
}

pub fn Pipe.capacity(self) -> LitresPerSecond {
  claim every flow: Int { @carries(flow) == (flow <= result.units) }

  if not @uses_fall { return @size.capacity }
  listed = i128(@size.capacity.units)
  square = listed * listed * (@crown.fall() * whole_slope) / (@size.min_slope.units * @length)
  LitresPerSecond.units(square_root(square))
}

// This rounds down. The square of a capacity can be too large for an Int.
fn square_root(square: i128) -> Int {
  require 0 <= square < i128(Int.max_value()) * Int.max_value()
  claim result >= 0 and result * result <= square < (result + 1) * (result + 1)

  var low = 0, high = Int.max_value()
  while high - low > 1 {
    invariant 0 <= low < high and low * low <= square < high * high

    middle = low + (high - low) / 2
    if i128(middle) * middle <= square { low = middle } else { high = middle }
  }

  low
}

// Returns a pipe on the same route, of the smallest size that carries the flow once it's laid for
// the least digging, and is no smaller than its feed. If none will do, it has the largest.
pub fn Pipe.using_the_fall(self, plan: Plan, flow: LitresPerSecond, feed: Feed) -> Pipe {
  sizes = plan.sizes.rows
  for size in sizes[..sizes.size - 1] {
    if size.diameter < feed.diameter { continue }
    pipe = @laid_shallow(plan, size, feed.crown)
    if pipe.capacity() >= flow { return pipe }
  }

  @laid_shallow(plan, sizes[sizes.size - 1], feed.crown)
}

fn Pipe.laid_shallow(self, plan: Plan, size: PipeSize, incoming: Int?) -> Pipe {
  span = span_between(plan, @from, @to, @spots, @crossings, size, incoming)
  Pipe { ..self, size, crown: span.shallowest_grade(), hold: none, uses_fall: true }
}
