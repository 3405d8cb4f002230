// What `meeting` and `passing` find, in terms of exact places on the plan.
part of geometry

// Whether the place that's `part / whole` of the way along this segment is also the one that's
// `other_part / whole` of the way along the other.
pub spec fn Segment.meets_at(self, other: Segment, part: Int, other_part: Int, whole: Int) -> Bool {
  is_fraction(part, whole)
    and is_fraction(other_part, whole)
    and @scaled_east(part, whole) == other.scaled_east(other_part, whole)
    and @scaled_north(part, whole) == other.scaled_north(other_part, whole)
}

// Whether the place that's `part / whole` of the way along is the nearest one to a point, and at
// most `reach` millimetres from it. The point is straight to one side of it, unless it's an end.
pub spec fn Segment.passes_at(self, point: Point, reach: Int, part: Int, whole: Int) -> Bool {
  east = point.east * whole - @scaled_east(part, whole)
  north = point.north * whole - @scaled_north(part, whole)
  ahead = east * (@to.east - @from.east) + north * (@to.north - @from.north)
  is_fraction(part, whole)
    and (ahead == 0 or (ahead < 0 and part == 0) or (ahead > 0 and part == whole))
    and (square(east) + square(north)) * 1_000_000 <= square(reach * whole)
}

// Whether the place that's `part / whole` of the way along this segment is less than half of
// `width` millimetres from the one that's `other_part / whole` of the way along the other.
pub spec fn Segment.is_within_at(
  self,
  other: Segment,
  width: Int,
  part: Int,
  other_part: Int,
  whole: Int,
) -> Bool {
  opaque
  east = @scaled_east(part, whole) - other.scaled_east(other_part, whole)
  north = @scaled_north(part, whole) - other.scaled_north(other_part, whole)
  is_fraction(part, whole)
    and is_fraction(other_part, whole)
    and (square(east) + square(north)) * 4_000_000 < square(width * whole)
}

// Whether that place is inside a circle that's `width` millimetres across.
pub spec fn Segment.is_in_circle_at(
  self,
  centre: Point,
  width: Int,
  part: Int,
  whole: Int,
) -> Bool {
  @is_within_at(Segment { from: centre, to: centre }, width, part, 0, whole)
}

pub spec fn Segment.enters_circle(self, centre: Point, width: Int) -> Bool {
  opaque
  any part: Int {
    any whole: Int { @is_in_circle_at(centre, width, part, whole) }
  }
}

pub spec fn Segment.is_at(self, point: Point, part: Int, whole: Int) -> Bool {
  @meets_at(Segment { from: point, to: point }, part, 0, whole)
}

pub spec fn Segment.meets(self, other: Segment) -> Bool {
  opaque
  any part: Int {
    any other_part: Int {
      any whole: Int { @meets_at(other, part, other_part, whole) }
    }
  }
}

// Whether the place that's `part / whole` of the way along this segment is at most `reach`
// millimetres before they first meet, and at most that far past where they last do.
pub spec fn Segment.meets_near(self, other: Segment, reach: Int, part: Int, whole: Int) -> Bool {
  opaque
  @meets_by(other, reach, part, whole) and @meets_since(other, reach, part, whole)
}

spec fn Segment.meets_by(self, other: Segment, reach: Int, part: Int, whole: Int) -> Bool {
  opaque
  any met: Int {
    any other_met: Int {
      any all: Int {
        @meets_at(other, met, other_met, all)
          and @length() * (met * whole - part * all) <= reach * whole * all
      }
    }
  }
}

spec fn Segment.meets_since(self, other: Segment, reach: Int, part: Int, whole: Int) -> Bool {
  opaque
  any met: Int {
    any other_met: Int {
      any all: Int {
        @meets_at(other, met, other_met, all)
          and @length() * (part * all - met * whole) <= reach * whole * all
      }
    }
  }
}

pub spec fn Segment.is_near_meeting(self, found: Stretch?, other: Segment, reach: Int) -> Bool {
  opaque
  every part: Int {
    every whole: Int {
      if whole > 0 and @has_found(found, part, whole) { @meets_near(other, reach, part, whole) }
    }
  }
}

pub spec fn Segment.passes(self, point: Point, reach: Int) -> Bool {
  opaque
  any part: Int {
    any whole: Int { @passes_at(point, reach, part, whole) }
  }
}

spec fn is_fraction(part: Int, whole: Int) -> Bool { 0 <= part <= whole and whole > 0 }

// A place's coordinates, times `whole`, so that nothing is rounded.
spec fn Segment.scaled_east(self, part: Int, whole: Int) -> Int {
  @from.east * (whole - part) + @to.east * part
}

spec fn Segment.scaled_north(self, part: Int, whole: Int) -> Int {
  @from.north * (whole - part) + @to.north * part
}

// Whether the stretch has the place that's `part / whole` of the way along a line of this length.
pub spec fn Stretch.includes(self, length: Int, part: Int, whole: Int) -> Bool {
  @from * whole <= length * part <= @to * whole
}

pub proof fn every_meeting_is_found(
  route: Segment,
  other: Segment,
  part: Int,
  other_part: Int,
  whole: Int,
) {
  require route.from != route.to and route.meets_at(other, part, other_part, whole)
  claim route.meeting(other) is some(found) and found.includes(route.length(), part, whole)

  (first, last) = (route.side_of(other.from), route.side_of(other.to))
  (start, end) = (other.side_of(route.from), other.side_of(route.to))
  if first == 0 and last == 0 {
    (near, far) = (route.progress(other.from), route.progress(other.to))
    all = route.progress(route.to)
    prove near * (whole - other_part) + far * other_part == all * part
    (from, to) = (max(min(near, far), 0), min(max(near, far), all))
    rounds_outward(route.length(), from, to, all, part, whole)
  } else {
    // Each segment changes sides of the other's line at the place that they share.
    changes_side(first, last, other_part, whole)
    changes_side(start, end, part, whole)
    rounds_outward(route.length(), start.abs(), start.abs(), start.abs() + end.abs(), part, whole)
  }
}

// Something that changes evenly from `start` to `end` is 0 at `part / whole` of the way.
proof fn changes_side(start: Int, end: Int, part: Int, whole: Int) {
  require is_fraction(part, whole) and start * (whole - part) + end * part == 0
  claim not (start > 0 and end > 0) and not (start < 0 and end < 0)
  claim start.abs() * whole == (start.abs() + end.abs()) * part
}

proof fn rounds_outward(length: Int, from: Int, to: Int, all: Int, part: Int, whole: Int) {
  require length >= 0 and all > 0 and whole > 0 and from * whole <= all * part <= to * whole
  claim from <= to
  claim (length * from).floor_div(all) * whole <= length * part
  claim length * part <= (length * to).ceil_div(all) * whole
}

pub proof fn every_point_in_reach_is_found(
  route: Segment,
  point: Point,
  reach: Reach,
  part: Int,
  whole: Int,
) {
  require route.from != route.to and route.passes_at(point, 1000 * reach, part, whole)
  claim route.passing(point, reach) is some(found) and found.includes(route.length(), part, whole)

  (side, progress, all) = (route.side_of(point), route.progress(point), route.progress(route.to))
  east = point.east * whole - route.scaled_east(part, whole)
  north = point.north * whole - route.scaled_north(part, whole)
  (run_east, run_north) = (route.to.east - route.from.east, route.to.north - route.from.north)
  ahead = east * run_east + north * run_north
  prove all > 0 and ahead == progress * whole - all * part
  scaling_keeps_order(progress, all, whole)
  if ahead == 0 {
    rounds_outward(route.length(), progress, progress, all, part, whole)
    is_in_reach(run_east, run_north, east, north, side, reach, whole)
    is_near(side, reach, all, route.length())
    prove route.passing(point, reach) == route.stretch(progress, progress, all)
  } else if ahead < 0 {
    end_is_in_reach(route.from, point, east, north, 1000 * reach, whole)
    prove route.passing(point, reach) == route.stretch(0, 0, all)
  } else {
    end_is_in_reach(route.to, point, east, north, 1000 * reach, whole)
    rounds_outward(route.length(), all, all, all, part, whole)
  }
}

proof fn end_is_in_reach(end: Point, point: Point, east: Int, north: Int, reach: Int, whole: Int) {
  require east == (point.east - end.east) * whole and north == (point.north - end.north) * whole
  require whole > 0
    and reach >= 0
    and (square(east) + square(north)) * 1_000_000 <= square(reach * whole)
  claim end.distance_to(point) <= reach

  exact = (square(point.east - end.east) + square(point.north - end.north)) * 1_000_000
  prove exact <= square(reach)
}

proof fn is_in_reach(
  run_east: Int,
  run_north: Int,
  east: Int,
  north: Int,
  side: Int,
  reach: Int,
  whole: Int,
) {
  require whole > 0 and east * run_east + north * run_north == 0
  require side * whole == run_east * north - run_north * east
  require square(east) + square(north) <= square(reach * whole)
  claim square(side) <= square(reach) * (square(run_east) + square(run_north))

  all = square(run_east) + square(run_north)
  mul_monotonic(square(east) + square(north), square(reach * whole), all)
}

proof fn is_near(side: Int, reach: Int, all: Int, length: Int) {
  require reach >= 0 and length >= 0
  require square(side) <= square(reach) * all and all * 1_000_000 <= square(length)
  claim side.abs() * 1000 <= reach * length

  roots_keep_order(side.abs() * 1000, reach * length)
}

proof fn roots_keep_order(less: Int, more: Int) {
  require more >= 0 and square(less) <= square(more)
  claim less <= more
}

pub proof fn no_meeting_is_made_up(route: Segment, other: Segment) {
  require route.from != route.to and route.meeting(other) is not none
  claim route.meets(other)

  (first, last) = (route.side_of(other.from), route.side_of(other.to))
  (start, end) = (other.side_of(route.from), other.side_of(route.to))
  (near, far, all) =
    (route.progress(other.from), route.progress(other.to), route.progress(route.to))
  if first != 0 or last != 0 {
    if start > end {
      prove route.meets_at(other, start, -first, start - end)
    } else {
      prove route.meets_at(other, -start, first, end - start)
    }
  } else {
    if 0 <= near <= all {
      // The other segment starts on the route.
      prove route.meets_at(other, near, 0, all)
    } else if 0 <= far <= all {
      prove route.meets_at(other, far, all, all)
    } else {
      // The other segment reaches past both ends, so it has the route's start on it.
      prove other.scaled_east(near, near - far) == route.from.east * (near - far)

      prove route.meets_at(other, 0, near.abs(), (near - far).abs())
    }
  }
}

// `end / all` is one end of their meeting, which is rounded to the distance `along`.
proof fn they_meet_at_each_end(
  route: Segment,
  other: Segment,
  end: Int,
  all: Int,
  along: Int,
  reach: Int,
  part: Int,
  whole: Int,
) {
  require route.from != route.to and whole > 0
  require route.exact_meeting(other) is some((from, to, out_of))
    and (end == from or end == to)
    and all == out_of

  spec length = route.length()
  claim if length * end <= along * all and (along - reach) * whole <= length * part {
    route.meets_by(other, reach, part, whole)
  }

  claim if length * end >= along * all and (along + reach) * whole >= length * part {
    route.meets_since(other, reach, part, whole)
  }

  prove route.progress(route.to) > 0
  (first, last) = (route.side_of(other.from), route.side_of(other.to))
  (near, far) = (route.progress(other.from), route.progress(other.to))
  if first != 0 or last != 0 {
    is_near_a_meeting(route, other, end, first.abs(), all, along, reach, part, whole)
  } else if end == near {
    is_near_a_meeting(route, other, end, 0, all, along, reach, part, whole)
  } else if end == far {
    is_near_a_meeting(route, other, end, all, all, along, reach, part, whole)
  } else {
    // The other segment reaches past this end of the route.
    span = (near - far).abs()
    prove all == route.progress(route.to) and span > 0
    if end == 0 {
      prove other.scaled_east(near, near - far) == route.from.east * (near - far)
      prove other.scaled_north(near, near - far) == route.from.north * (near - far)
      scaling_keeps_order(0, along, all)
      scaling_keeps_order(0, along, span)
      is_near_a_meeting(route, other, 0, near.abs(), span, along, reach, part, whole)
    } else {
      prove other.scaled_east(near - all, near - far) == route.to.east * (near - far)
      prove other.scaled_north(near - all, near - far) == route.to.north * (near - far)

      // The route's end is both `all / all` and `span / span` of the way along it.
      scaling_keeps_order(length, along, all)
      is_near_a_meeting(route, other, span, (near - all).abs(), span, along, reach, part, whole)
    }
  }
}

proof fn is_near_a_meeting(
  route: Segment,
  other: Segment,
  met: Int,
  other_met: Int,
  all: Int,
  along: Int,
  reach: Int,
  part: Int,
  whole: Int,
) {
  require route.meets_at(other, met, other_met, all) and all <= Int.max_value() and whole > 0

  spec length = route.length()
  claim if length * met <= along * all and (along - reach) * whole <= length * part {
    route.meets_by(other, reach, part, whole)
  }

  claim if length * met >= along * all and (along + reach) * whole >= length * part {
    route.meets_since(other, reach, part, whole)
  }
}

// Lengths are rounded up, which can add a millimetre to each metre of reach.
pub proof fn no_point_out_of_reach_is_found(route: Segment, point: Point, reach: Reach) {
  require route.from != route.to and route.passing(point, reach) is not none
  claim route.passes(point, 1001 * reach)

  (side, progress, all) = (route.side_of(point), route.progress(point), route.progress(route.to))
  if not 0 <= progress <= all {
    (end, part) = if progress < 0 { (route.from, 0) } else { (route.to, 1) }
    distance = end.distance_to(point)
    prove all > 0 and distance <= 1001 * reach
    prove route.passes_at(point, 1001 * reach, part, 1)
    return
  }

  east = point.east * all - route.scaled_east(progress, all)
  north = point.north * all - route.scaled_north(progress, all)
  prove square(east) + square(north) == square(side) * all
  is_nearly_in_reach(side.abs(), reach, all, route.length())
  prove route.passes_at(point, 1001 * reach, progress, all)
}

proof fn is_nearly_in_reach(side: Int, reach: Int, all: Int, length: Int) {
  require side >= 0 and reach >= 0 and all > 0 and length > 0
  require side * 1000 <= reach * length and square(length - 1) < all * 1_000_000
  claim square(side) * all * 1_000_000 <= square(1001 * reach * all)

  roots_keep_order(length - 1, 1000 * all)
  product_grows(side * 1000, side * 1000, reach * length, reach * length)
}
