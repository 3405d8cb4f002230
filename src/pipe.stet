// One pipe of the drain, laid under the ground and past the mains on its route. Lengths and levels
// are in millimetres.
part feed, pipe_using_fall, proofs/pipe

import ./geometry { Segment }
import ./grade { Floor, Grade, Limit, Span, keeps_to, passes_over, scaled_level }
import ./network { Structure }
import ./plan { Crossing, PassedSpot, Plan }
import ./roots { root_down }
import ./size_table { PipeSize }
import ./units { Diameter, Level, LitresPerSecond, Percent }

// A slope of 100%, in a Percent's units.
const whole_slope = 100_000

pub const least_shaft_width = 1200

pub type Obstacle = low_spot(name: Text) | crossing(main: Text)

pub fn Obstacle.description(self) -> Text {
  match self {
    :low_spot(name) => "the low spot at {name}"
    :crossing(main) => "the crossing of main {main}"
  }
}

pub fn Obstacle.label(self) -> Str {
  match self {
    :low_spot(name) | :crossing(name) => name
  }
}

// Something that can keep a pipe from ending any higher, and where it is.
pub data Hold { obstacle: Obstacle, along: Size, level: Int }

pub data Pipe {
  from: Structure,
  to: Structure,
  size: PipeSize,
  length: Size,
  crown: Grade,
  spots: List<PassedSpot>,
  crossings: List<Crossing>,
  // This is none if it's the pipes above that hold this one down, or if it uses the fall.
  hold: Hold?,
  // It's laid for the least digging and not the highest end, and gets credit for its slope.
  uses_fall: Bool = false,
}

pub fn Pipe.name(self) -> Text { "{@from.name}-{@to.name}" }
pub fn Pipe.route(self) -> Segment { Segment { from: @from.at, to: @to.at } }
pub fn Pipe.start_invert(self) -> Int { @crown.start - @size.diameter }
pub fn Pipe.end_invert(self) -> Int { @crown.end - @size.diameter }
pub fn Pipe.slope(self) -> Percent { Percent.units(@crown.fall() * whole_slope / @length) }

// How far above its outlet it arrives, if it ends at one.
pub fn Pipe.height_to_spare(self) -> Int? {
  if @to.kind is :outlet(invert) { @end_invert() - invert.units } else { none }
}

pub spec fn arrives_low(laid: Pipe?) -> Bool {
  laid is some(pipe)
    and pipe.to.kind is :outlet(invert)
    and pipe.crown.end - pipe.size.diameter < invert.units
}

// How wide the shafts at its ends have to be.
pub fn Pipe.shaft_width(self) -> Diameter { max(@size.diameter, least_shaft_width) }

// This rounds up.
pub fn Pipe.crown_at(self, along: Int) -> Int {
  claim if @falls_enough() and along >= 0 {
    (result - 1) * @length < @scaled_crown(along) <= result * @length
  }

  @crown.start - @crown.fall() * along / @length
}

fn Pipe.passes_over(self, crossing: Crossing) -> Bool {
  @crown_at(crossing.along.to) > crossing.main.top.units
}

pub fn Pipe.way_past(self, crossing: Crossing) -> Text {
  if @passes_over(crossing) { "over" } else { "under" }
}

// The height between the pipe and a main that it crosses.
pub fn Pipe.gap_to(self, crossing: Crossing) -> Int {
  top = crossing.main.top.units
  if @passes_over(crossing) { return @crown_at(crossing.along.to) - @size.diameter - top }
  top - crossing.main.diameter - @crown_at(crossing.along.from)
}

// Its length, and all that it has to get past, are the plan's.
pub spec fn Pipe.follows(self, plan: Plan) -> Bool {
  opaque
  @length == @route().length()
    and plan.has_crossings(@route(), @crossings)
    and plan.has_spots_along(@route(), @to.kind, @spots)
}

pub spec fn Pipe.falls_enough(self) -> Bool {
  @crown.start > @crown.end
    and (@crown.start - @crown.end) * 100_000 >= @size.min_slope.units * @length
}

// The least slope wins if no fall in whole millimetres lies between the two.
pub spec fn Pipe.is_too_steep(self) -> Bool {
  @size.max_slope is some(greatest)
    and (@crown.start - @crown.end) * 100_000 > greatest.units * @length
    and not @has_least_slope()
}

pub spec fn Pipe.has_cover(self, cover: Int) -> Bool {
  @crown.start + cover <= @from.ground.units
    and @crown.end + cover <= @to.ground.units
    and every passed in @spots {
      @scaled_crown(passed.along.from) <= (passed.spot.ground.units - cover) * @length
    }
}

pub spec fn Pipe.clears_mains(self, clearance: Int) -> Bool {
  every crossing in @crossings {
    main = crossing.main
    @scaled_crown(crossing.along.from) <= (main.top.units - main.diameter - clearance) * @length
      or @scaled_crown(crossing.along.to) >= (main.top.units + clearance + @size.diameter) * @length
  }
}

// Whether the same pipe would have its slopes, cover and clearances at another depth.
pub spec fn Pipe.could_lie_at(self, crown: Grade, plan: Plan) -> Bool {
  opaque
  moved = Pipe { ..self, crown }
  moved.falls_enough()
    and not moved.is_too_steep()
    and moved.has_cover(plan.cover.units)
    and moved.clears_mains(plan.clearance.units)
}

pub spec fn Pipe.has_least_slope(self) -> Bool {
  (@crown.start - @crown.end - 1) * 100_000 < @size.min_slope.units * @length
}

// The hold names and places something on the route that keeps the pipe from ending any higher.
pub spec fn Pipe.is_held_by(self, hold: Hold, plan: Plan) -> Bool {
  opaque
  match hold.obstacle {
    :low_spot(name) => @has_ground(name, hold.along, hold.level)
      and @is_held_under(hold.along, hold.level - plan.cover.units, plan.clearance.units)
    :crossing(name) => any crossing in @crossings {
      bottom = crossing.main.top.units - crossing.main.diameter
      crossing.main.name == name
        and crossing.along.from == hold.along
        and @is_held_under(hold.along, bottom - plan.clearance.units, plan.clearance.units)
    }
  }
}

spec fn Pipe.has_ground(self, name: Str, along: Int, level: Int) -> Bool {
  (@from.name == name and along == 0 and @from.ground.units == level)
    or (@to.name == name and along == @length and @to.ground.units == level)
    or any passed in @spots {
      passed.spot.name == name and along == passed.along.from and passed.spot.ground.units == level
    }
}

// The pipe is under a ceiling here. If it ended a millimetre higher it couldn't be, wherever it
// started, as long as it fell enough and passed over the mains that it does now.
spec fn Pipe.is_held_under(self, along: Int, ceiling: Int, clearance: Int) -> Bool {
  opaque
  @scaled_crown(along) <= ceiling * @length and every crown: Grade {
    raised = Pipe { ..self, crown }
    if crown.end == @crown.end + 1 and raised.falls_enough() and every crossing in @crossings {
      if @is_over(crossing, clearance) { raised.is_over(crossing, clearance) }
    } {
      raised.scaled_crown(along) > ceiling * @length
    }
  }
}

spec fn Pipe.is_over(self, crossing: Crossing, clearance: Int) -> Bool {
  @scaled_crown(crossing.along.to)
    >= (crossing.main.top.units + clearance + @size.diameter) * @length
}

spec fn Pipe.scaled_crown(self, along: Int) -> Int {
  scaled_level(@crown.start, @crown.end, @length, along)
}

// Lays a pipe to end as high as it can. `incoming` is the lowest crown of the pipes that arrive at
// `from`.
pub fn Pipe.lay(
  plan: Plan,
  from: Structure,
  to: Structure,
  size: PipeSize,
  incoming: Int?,
) -> Pipe {
  claim result.from == from and result.to == to and result.size == size and not result.uses_fall
  claim if incoming is some(crown) { result.crown.start <= crown }
  claim result.length == result.route().length()
  claim result.spots == plan.spots_along(result.route(), to.kind)
  claim result.crossings == plan.crossings(result.route())
  claim result.follows(plan)
  claim result.falls_enough() and not result.is_too_steep()
  claim result.has_cover(plan.cover.units)
  claim result.clears_mains(plan.clearance.units)
  claim every other: Grade {
    if result.could_lie_at(other, plan) and other.start <= (incoming else other.start) {
      other.end <= result.crown.end
    }
  }

  claim if result.hold is some(held) { result.is_held_by(held, plan) }
  claim if result.hold is none { incoming == result.crown.start and result.has_least_slope() }

  route = Segment { from: from.at, to: to.at }
  length = route.length()
  spots = plan.spots_along(route, to.kind)
  crossings = plan.crossings(route)
  checkpoints = checkpoints_between(from, to, spots, crossings)
  span = span_between(plan, from, to, checkpoints, size, incoming)
  crown = span.highest_grade()
  holding = span.holding_down(crown)
  hold = holding.map(index => checkpoints[index].hold())
  pipe = Pipe { from, to, size, length, crown, spots, crossings, hold }

  // The span allows just the depths that the engineer's rules do.
  prove pipe.has_limits(span, plan)
  proof limits_keep_the_rules(pipe, span, plan)
  prove every other: Grade {
    if pipe.could_lie_at(other, plan) and other.start <= (incoming else other.start) {
      span.allows(other.start, other.end)
    }
  } by {
    rules_keep_the_limits(pipe, span, plan, other)
  }

  proof {
    if holding is some(index) { limit_holds_the_pipe(pipe, span, plan, index) }
  }

  pipe
}

// A place on a pipe's route where something limits its depth.
type Checkpoint = ground(name: Str, along: Size, level: Level) | main(read Crossing)

fn checkpoints_between(
  from: Structure,
  to: Structure,
  spots: [PassedSpot],
  crossings: [Crossing],
) -> List<Checkpoint> {
  [
    Checkpoint.ground(from.name, 0, from.ground),
    Checkpoint.ground(to.name, from.at.distance_to(to.at), to.ground),
  ]
    + spots.map(
      passed => Checkpoint.ground(passed.spot.name, passed.along.from, passed.spot.ground)
    )
    + crossings.map(crossing => Checkpoint.main(crossing))
}

fn Checkpoint.limit(self, plan: Plan, size: PipeSize) -> Limit {
  match self {
    :ground(_, along, level) => under_ground(plan, along, level)
    :main(crossing) => past_main(plan, crossing, size)
  }
}

fn Checkpoint.hold(self) -> Hold {
  match self {
    :ground(name, along, level) => low_spot(name, along, level)
    :main(crossing) => crossed_main(crossing)
  }
}

fn span_between(
  plan: Plan,
  from: Structure,
  to: Structure,
  checkpoints: [Checkpoint],
  size: PipeSize,
  incoming: Int?,
) -> Span {
  length = from.at.distance_to(to.at)
  highest = from.ground.units - plan.cover.units
  Span {
    length,
    min_fall: min_fall(size, length),
    max_fall: max_fall(size, length),
    top: min(highest, incoming else highest),
    limits: checkpoints.map(checkpoint => checkpoint.limit(plan, size)),
  }
}

fn min_fall(size: PipeSize, length: Size) -> Size {
  (size.min_slope.units * length).ceil_div(whole_slope)
}

fn max_fall(size: PipeSize, length: Size) -> Size? {
  greatest = try size.max_slope
  max(greatest.units * length / whole_slope, min_fall(size, length))
}

fn under_ground(plan: Plan, at: Size, ground: Level) -> Limit {
  Limit { at, ceiling: ground.units - plan.cover.units }
}

// A falling pipe is highest where it first meets the main, and lowest where it leaves it.
fn past_main(plan: Plan, crossing: Crossing, size: PipeSize) -> Limit {
  top = crossing.main.top.units
  Limit {
    at: crossing.along.from,
    ceiling: top - crossing.main.diameter - plan.clearance.units,
    way_over: Floor { at: crossing.along.to, level: top + plan.clearance.units + size.diameter },
  }
}

fn low_spot(name: Str, along: Size, ground: Level) -> Hold {
  Hold { obstacle: :low_spot(name), along, level: ground.units }
}

pub fn passed_spot(passed: PassedSpot) -> Hold {
  low_spot(passed.spot.name, passed.along.from, passed.spot.ground)
}

pub fn crossed_main(crossing: Crossing) -> Hold {
  main = crossing.main
  Hold { obstacle: :crossing(main.name), along: crossing.along.from, level: main.centre() }
}
