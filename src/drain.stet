// The whole drain as it's worked out from a plan: every flow, size and depth.
part drain_using_fall, proofs/drain

import ./geometry {
  every_meeting_is_found, every_point_in_reach_is_found, no_meeting_is_made_up,
  no_point_out_of_reach_is_found,
}
import ./grade { Grade, stays_under, was_over }
import ./network { Network, Structure, leads_onward }
import ./pipe { Feed, Hold, Pipe, arrives_low, least_shaft_width, set_size }
import ./plan { Crossing, Main, PassedSpot, Plan, Spot, spot_reach }
import ./size_table { more_flow_never_gets_a_smaller_size }
import ./units { Diameter, LitresPerSecond }

// A structure is known by its position in the network. `flows` and `pipes` go by the same
// positions, so `pipes[i]` is the pipe that leaves structure i, and it carries `flows[i]`.
pub type Drain {
  pub readonly plan: Plan,
  pub readonly network: Network,
  pub readonly flows: List<LitresPerSecond>,
  pub readonly pipes: List<Pipe?>,
}
  claim is_permutation(@network.structures, @plan.structures)
  claim @flows.size == @network.next.size and @pipes.size == @network.next.size
  // Each flow is exactly the sum of the inlets above.
  claim every i in 0..@flows.size { @flows[i].units == @network.inflow_above(i) }
  claim every i in 0..@flows.size {
    if @network.next[i] is some(below) { @flows[i] <= @flows[below] }
  }
  claim every i in 0..@pipes.size { is_well_laid(@pipes[i], i, @plan, @network) }
  claim every i in 0..@pipes.size { joins_well(@pipes, i, @network.next[i]) }
  claim every i in 0..@pipes.size { is_held_down(@pipes, i, @network.next, @plan) }
  // A pipe uses the fall only if the plan does, and never if it then arrives too low.
  claim every laid in @pipes {
    if laid is some(pipe) and pipe.uses_fall { @plan.uses_fall and not arrives_low(laid) }
  }
  claim every i in 0..@pipes.size { suits_its_feed(@pipes, i, @network.next, @plan, @flows[i]) }
  // No depths that keep the rules would bring any other pipe in higher.
  claim every crowns: List<Grade> {
    if keeps_rules(crowns, @pipes, @network.next, @plan) { ends_no_higher(crowns, @pipes) }
  }

// There's a pipe wherever one was drawn. It has a size from the table, keeps its slopes, and has
// its cover and clearances from all that the plan puts on its route.
spec fn is_well_laid(laid: Pipe?, position: Int, plan: Plan, network: Network) -> Bool {
  some(some(below)) = network.next.get(position) else return laid is none
  laid is some(pipe)
    and network.structures.get(position) == some(pipe.from)
    and network.structures.get(below) == some(pipe.to)
    and plan.sizes.rows.has(pipe.size)
    and pipe.follows(plan)
    and pipe.falls_enough()
    and not pipe.is_too_steep()
    and pipe.has_cover(plan.cover.units)
    and pipe.clears_mains(plan.clearance.units)
}

// A pipe has the right size for the pipes that feed it, and the best depths if it uses the fall.
spec fn suits_its_feed(
  pipes: [Pipe?],
  position: Int,
  next: [Size?],
  plan: Plan,
  flow: LitresPerSecond,
) -> Bool {
  some(some(pipe)) = pipes.get(position) else return true
  any feed: Feed {
    is_feed(feed, position, pipes, next)
      and pipe.is_sized_for(plan, flow, feed)
      and (not pipe.uses_fall or pipe.makes_best_use_of_fall(plan, flow.units, feed))
  }
}

// Whether this is the lowest crown and the largest diameter that arrive at a structure.
spec fn is_feed(feed: Feed, position: Int, pipes: [Pipe?], next: [Size?]) -> Bool {
  pipes.size <= next.size
    and every above in 0..pipes.size {
      if next[above] == position and pipes[above] is some(pipe) {
        feed.crown is some(lowest)
          and lowest <= pipe.crown.end
          and pipe.size.diameter <= feed.diameter
      }
    }
    and (feed.crown is none
      or feed.crown is some(lowest) and is_fed_at(lowest, position, pipes, next))
    and (feed.diameter == 0 or any above in 0..pipes.size {
      next[above] == position and pipes[above] is some(pipe) and pipe.size.diameter == feed.diameter
    })
}

// The next pipe is no smaller, and its top is no higher. So its floor is no higher either. Both use
// the fall, or neither does.
spec fn joins_well(pipes: [Pipe?], position: Int, next: Size?) -> Bool {
  if next is some(below)
      and pipes.get(position) is some(some(upper))
      and pipes.get(below) is some(some(lower)) {
    lower.size.diameter >= upper.size.diameter
      and lower.crown.start <= upper.crown.end
      and lower.uses_fall == upper.uses_fall
  } else {
    true
  }
}

// Whether the same pipes could be laid at these depths: each with its slopes, cover and clearances,
// and starting no higher than those that feed it end.
pub spec fn Drain.could_lie_at(self, crowns: [Grade]) -> Bool {
  keeps_rules(crowns, @pipes, @network.next, @plan)
}

spec fn keeps_rules(crowns: [Grade], pipes: [Pipe?], next: [Size?], plan: Plan) -> Bool {
  crowns.size == next.size and pipes.size <= next.size and every i in 0..pipes.size {
    if pipes[i] is some(pipe) {
      pipe.could_lie_at(crowns[i], plan) and every above in 0..i {
        if next[above] == i { crowns[i].start <= crowns[above].end }
      }
    }
  }
}

spec fn ends_no_higher(crowns: [Grade], pipes: [Pipe?]) -> Bool {
  pipes.size <= crowns.size and every i in 0..pipes.size {
    if pipes[i] is some(pipe) { pipe.uses_fall or crowns[i].end <= pipe.crown.end }
  }
}

// Unless it uses the fall, a pipe is held down by something on its route, or else by a pipe that
// feeds it.
spec fn is_held_down(pipes: [Pipe?], position: Int, next: [Size?], plan: Plan) -> Bool {
  some(some(pipe)) = pipes.get(position) else return true
  if pipe.uses_fall { return pipe.hold is none }
  if pipe.hold is some(hold) { return pipe.is_held_by(hold, plan) }
  pipe.has_least_slope() and is_fed_at(pipe.crown.start, position, pipes, next)
}

// Whether a pipe arrives at this structure with its crown at this level.
spec fn is_fed_at(level: Int, position: Int, pipes: [Pipe?], next: [Size?]) -> Bool {
  pipes.size <= next.size and any above in 0..pipes.size {
    next[above] == position and pipes[above] is some(pipe) and pipe.crown.end == level
  }
}

pub fn Drain.of(take plan: Plan) -> Drain {
  claim if succeeds { result.plan == old plan }

  network = Network.of(plan.structures)
  plan.check_set_sizes()
  flows = network.flows()
  pipes = lay_pipes(plan, network, flows)
  highest = Drain { plan, network, flows, pipes }
  if highest.plan.uses_fall { highest.using_the_fall() } else { highest }
}

// Lays each pipe to end as high as it can, with no credit for its slope.
fn lay_pipes(plan: Plan, network: Network, flows: [LitresPerSecond]) -> List<Pipe?> {
  proved require flows.size == network.next.size
  claim result.size == flows.size and none_uses_fall(result)
  claim every i in 0..result.size { is_well_laid(result[i], i, plan, network) }
  claim every i in 0..result.size { joins_well(result, i, network.next[i]) }
  claim every i in 0..result.size { suits_its_feed(result, i, network.next, plan, flows[i]) }
  claim every i in 0..result.size { is_held_down(result, i, network.next, plan) }
  claim every crowns: List<Grade> {
    if keeps_rules(crowns, result, network.next, plan) { ends_no_higher(crowns, result) }
  }

  var pipes = List<Pipe?>()
  var feeds = List.filled(flows.size, Feed {})
  for position, from in network.structures {
    invariant pipes.size == position and feeds.size == flows.size
    invariant every i in 0..feeds.size { is_feed(feeds[i], i, pipes, network.next) }

    // Each pipe so far suits the pipes that feed it, which were all laid before it.
    invariant every i in 0..position {
      if pipes[i] is some(pipe) {
        pipe.is_sized_for(plan, flows[i], feeds[i])
          and pipe.size.diameter >= feeds[i].diameter
          and pipe.crown.start <= (feeds[i].crown else pipe.crown.start)
      }
    }

    // Other depths bring no water to a structure any higher, so they can't lead it on any higher.
    invariant every crowns: List<Grade> {
      if keeps_rules(crowns, pipes, network.next, plan) { ends_no_higher(crowns, pipes) }
    }

    below = network.next[position] else {
      pipes.push(none)
      continue
    }

    feed = feeds[position]

    // Some pipe does arrive that low, and no other depths would bring it in higher.
    prove every crowns: List<Grade> {
      if keeps_rules(crowns, pipes, network.next, plan) and feed.crown is some(lowest) {
        any above in 0..position {
          network.next[above] == position and crowns[above].end <= lowest
        }
      }
    }

    size = set_size(plan, from, feed) else plan.sizes.size_for(flows[position], feed.diameter)
    pipe = Pipe.lay(plan, from, network.structures[below], size, feed.crown)

    // Without this step, the invariant on sizes needs a long search.
    prove pipe.is_sized_for(plan, flows[position], feed)

    feeds[below] = feeds[below].joined_by(pipe)
    pipes.push(pipe)
  }

  pipes
}

pub fn Drain.structure(self, position: Size) -> read Structure { @network.structures[position] }

pub fn Drain.position_of(self, name: Str) -> Size? {
  @network.structures.find_where(structure => structure.name == name)
}

pub fn Drain.pipe_from(self, position: Size) -> read Pipe {
  require @pipes[position] is not none

  @pipes[position] else panic("that's required")
}

// The positions of the pipes that arrive at a structure.
pub fn Drain.feeders(self, position: Size) -> List<Size> {
  require position < @pipes.size
  claim every above in result { above < position and @network.next[above] == position }
  claim every above in 0..position {
    if @network.next[above] == position { result.has(above) }
  }

  var feeders = List<Size>()
  for above in 0..position {
    if @network.next[above] == position { feeders.push(above) }
  }

  feeders
}

// The position of each pipe that crosses a main, and where it does.
pub fn Drain.crossings_of(self, main: Main) -> List<(Size, Crossing)> {
  @found_on_pipes(pipe => pipe.crossings.first_where(crossing => crossing.main == main))
}

// The position of each pipe that a spot level counts for, and where it does.
pub fn Drain.passes_of(self, spot: Spot) -> List<(Size, PassedSpot)> {
  @found_on_pipes(pipe => pipe.spots.first_where(passed => passed.spot == spot))
}

fn Drain.found_on_pipes<T: Owned>(self, find: fn(Pipe) -> T?) -> List<(Size, T)> {
  var found = List<(Size, T)>()
  for position, laid in @pipes {
    if laid is some(pipe) and find(pipe) is some(each) { found.push((position, each)) }
  }

  found
}

// The lowest invert of the pipes at a structure, in millimetres.
fn Drain.lowest_invert(self, position: Size) -> Int? {
  if @pipes[position] is some(pipe) { return pipe.start_invert() }
  @feeders(position).map(above => @pipe_from(above).end_invert()).min()
}

// Whether a structure's shaft has to reach this level, for a pipe or as an outlet's fixed floor.
pub spec fn Drain.goes_down_to(self, position: Int, level: Int) -> Bool {
  opaque
  structure = @network.structures.get(position) else return false
  if structure.kind is :outlet(invert) { return invert.units == level }
  any i in 0..@pipes.size {
    @pipes[i] is some(pipe)
      and ((i == position and pipe.crown.start - pipe.size.diameter == level)
        or (@network.next[i] == position and pipe.crown.end - pipe.size.diameter == level))
  }
}

// The level of a structure's floor, in millimetres. An outlet's is fixed.
pub fn Drain.invert(self, position: Size) -> Int? {
  require position < @pipes.size
  claim every level: Int {
    if @goes_down_to(position, level) { result is some(floor) and floor <= level }
  }

  if @structure(position).kind is :outlet(invert) { invert.units } else { @lowest_invert(position) }
}

// A shaft is 1.2 m across, or as wide as its largest pipe if that's more.
pub spec fn Drain.has_shaft_width(self, position: Int, width: Int) -> Bool {
  opaque
  width >= 1200
    and every i in 0..@pipes.size { @diameter_at(position, i) <= width }
    and (width == 1200 or any i in 0..@pipes.size { @diameter_at(position, i) == width })
}

// This is 0 unless the pipe leaves the structure or arrives at it.
spec fn Drain.diameter_at(self, position: Int, pipe_position: Int) -> Int {
  some(some(pipe)) = @pipes.get(pipe_position) else return 0
  is_joined = pipe_position == position or @network.next[pipe_position] == position
  if is_joined { pipe.size.diameter } else { 0 }
}

pub fn Drain.shaft_width(self, position: Size) -> Diameter {
  require position < @pipes.size
  claim every width: Int { @has_shaft_width(position, width) == (width == result) }

  // No pipe that arrives is larger than one that leaves.
  if @pipes[position] is some(pipe) { return pipe.shaft_width() }
  @feeders(position).map(above => @pipe_from(above).shaft_width()).max() else least_shaft_width
}

// The arriving pipe that sets a structure's depth. Pipes join crown to crown, but at the end of a
// drain it's the invert that counts.
pub fn Drain.deepest_feeder(self, position: Size) -> Size? {
  require position < @pipes.size
  claim if result is some(above) { above < position and @network.next[above] == position }
  claim if @pipes[position] is some(pipe) and pipe.hold is none and not pipe.uses_fall {
    result is some(above) and @pipes[above] is some(feeder) and feeder.crown.end == pipe.crown.start
  }

  is_end = @pipes[position] is none
  @feeders(position).min_by(above => {
    pipe = @pipe_from(above)
    if is_end { pipe.end_invert() } else { pipe.crown.end }
  })
}

// A crossing or a low spot, and the position of the pipe that it's on.
pub data Culprit { position: Size, hold: Hold }

// The culprit holds its own pipe down, and no height is given away between there and `last`.
pub spec fn Drain.is_culprit(self, culprit: Culprit, last: Int) -> Bool {
  @pipes.get(culprit.position) is some(some(pipe))
    and pipe.is_held_by(culprit.hold, @plan)
    and @loses_no_height(culprit.position, last)
}

// Each pipe after `first`, down to `last`, starts level with the one before and has its least
// slope.
spec fn Drain.loses_no_height(self, first: Int, last: Int) -> Bool {
  decreases last - first

  if first >= last { return first == last }
  @network.next.get(first) is some(some(below))
    and first < below <= last
    and @pipes.get(first) is some(some(upper))
    and @pipes.get(below) is some(some(lower))
    and lower.crown.start == upper.crown.end
    and lower.has_least_slope()
    and @loses_no_height(below, last)
}

// Follows a pipe upstream to what keeps it from ending any higher.
pub fn Drain.culprit(self, last: Size) -> Culprit {
  require not @pipe_from(last).uses_fall
  claim @is_culprit(result, last)

  var position = last
  loop {
    // It climbs only past pipes that a feeder holds down.
    invariant position <= last and @loses_no_height(position, last)
    invariant @pipes.get(position) is some(some(pipe)) and not pipe.uses_fall

    if @pipe_from(position).hold is some(hold) { return Culprit { position, hold } }
    position = @deepest_feeder(position) else panic("a pipe that's held from above has a feeder")
  }
}

// The positions of the pipes on the run through a structure: from the head of its deepest branch
// down to the end of the drain.
pub fn Drain.run_through(self, position: Size) -> List<Size> {
  var current = position
  while @deepest_feeder(current) is some(above) { current = above }

  var run = List<Size>()
  while @network.next[current] is some(below) {
    run.push(current)
    current = below
  }

  run
}
