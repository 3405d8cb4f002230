// How the pipes that feed a pipe, and any size that the engineer set, bear on its size.
part of pipe

// The lowest crown and the largest diameter of the pipes that arrive at a structure, if any do.
pub data Feed { crown: Int? = none, diameter: Int = 0 }

pub fn Feed.joined_by(self, pipe: Pipe) -> Feed {
  Feed {
    crown: min(pipe.crown.end, @crown else pipe.crown.end),
    diameter: max(pipe.size.diameter, @diameter),
  }
}

// Returns the size that's set for the pipe that leaves `from`. Sizes never shrink downstream, so
// it's none if a larger pipe feeds that one, which is then reported as a problem.
pub fn set_size(plan: Plan, from: Structure, feed: Feed) -> PipeSize? {
  diameter = try from.pipe_size
  if diameter < feed.diameter { return none }
  plan.sizes.with_diameter(diameter) else panic("the plan's set sizes were checked")
}

pub fn Pipe.has_set_size(self) -> Bool { @from.pipe_size == @size.diameter }

spec fn Pipe.takes_set_size(self, feed: Feed) -> Bool {
  @from.pipe_size is some(diameter) and diameter >= feed.diameter
}

// It has the size that's set, unless its feed is larger. Otherwise it has the table's size for its
// flow and its feed, or no larger if it uses the fall.
pub spec fn Pipe.is_sized_for(self, plan: Plan, flow: LitresPerSecond, feed: Feed) -> Bool {
  opaque
  if @takes_set_size(feed) { return @from.pipe_size == @size.diameter }
  listed = plan.sizes.size_for(flow, feed.diameter)
  feed.diameter <= @size.diameter <= listed.diameter and (@uses_fall or @size == listed)
}
