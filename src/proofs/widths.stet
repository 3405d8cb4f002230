// Why no exact place that's inside a shape is missed.
part of geometry

pub spec fn Segment.has_found(self, found: Stretch?, part: Int, whole: Int) -> Bool {
  found is some(stretch) and stretch.includes(@length(), part, whole)
}

// The stretch has every place on this segment that's in the band around the other.
pub spec fn Segment.has_all_within(self, found: Stretch?, other: Segment, width: Int) -> Bool {
  opaque
  every part: Int {
    every other_part: Int {
      every whole: Int {
        if @is_within_at(other, width, part, other_part, whole) { @has_found(found, part, whole) }
      }
    }
  }
}

spec fn Segment.is_alongside_at(self, other: Segment, width: Int, part: Int, whole: Int) -> Bool {
  opaque
  all = other.progress(other.to)
  aside = scaled(other.side_of(@from) * 2000, other.side_of(@to) * 2000, part, whole)
  is_between(other.progress(@from), other.progress(@to), 0, all, part, whole)
    and square(aside) < square(width) * all * square(whole)
}

spec fn is_between(start: Int, end: Int, low: Int, high: Int, part: Int, whole: Int) -> Bool {
  is_fraction(part, whole) and low * whole < scaled(start, end, part, whole) < high * whole
}

// The value that's `part / whole` of the way from `start` to `end`, times `whole`.
spec fn scaled(start: Int, end: Int, part: Int, whole: Int) -> Int {
  start * (whole - part) + end * part
}

pub proof fn is_within_both_ways(
  route: Segment,
  other: Segment,
  width: Int,
  part: Int,
  other_part: Int,
  whole: Int,
) {
  require route.is_within_at(other, width, part, other_part, whole)
  claim other.is_within_at(route, width, other_part, part, whole)
}

pub proof fn boxes_miss_nothing(route: Segment, other: Segment, width: Width) {
  claim route.may_be_within(other, width) or route.has_all_within(none, other, width)

  prove every part: Int {
    every other_part: Int {
      every whole: Int {
        if route.is_within_at(other, width, part, other_part, whole) {
          route.may_be_within(other, width)
        }
      }
    }
  } by {
    boxes_are_near(route, other, width, part, other_part, whole)
  }
}

proof fn boxes_are_near(
  route: Segment,
  other: Segment,
  width: Width,
  part: Int,
  other_part: Int,
  whole: Int,
) {
  require route.is_within_at(other, width, part, other_part, whole)
  claim route.may_be_within(other, width)

  east = route.scaled_east(part, whole) - other.scaled_east(other_part, whole)
  north = route.scaled_north(part, whole) - other.scaled_north(other_part, whole)
  both_are_nearer_zero(east * 2000, north * 2000, width * whole)
  stays_in_range(route.from.east, route.to.east, part, whole)
  stays_in_range(route.from.north, route.to.north, part, whole)
  stays_in_range(other.from.east, other.to.east, other_part, whole)
  stays_in_range(other.from.north, other.to.north, other_part, whole)
  scaling_keeps_order(
    2000 * gap(route.from.east, route.to.east, other.from.east, other.to.east),
    width,
    whole,
  )
  scaling_keeps_order(
    2000 * gap(route.from.north, route.to.north, other.from.north, other.to.north),
    width,
    whole,
  )
}

proof fn stays_in_range(start: Int, end: Int, part: Int, whole: Int) {
  require is_fraction(part, whole)
  claim min(start, end) * whole <= scaled(start, end, part, whole) <= max(start, end) * whole
}

proof fn both_are_nearer_zero(one: Int, other: Int, more: Int) {
  require more >= 0 and square(one) + square(other) < square(more)
  claim -more < one < more and -more < other < more
}

proof fn is_in_part_of_band(
  route: Segment,
  other: Segment,
  width: Int,
  part: Int,
  other_part: Int,
  whole: Int,
) {
  require route.is_within_at(other, width, part, other_part, whole)
  claim route.is_in_circle_at(other.from, width, part, whole)
    or route.is_alongside_at(other, width, part, whole)
    or route.is_in_circle_at(other.to, width, part, whole)

  (run, all) = (other.direction(), other.progress(other.to))
  east = route.scaled_east(part, whole) - other.scaled_east(other_part, whole)
  north = route.scaled_north(part, whole) - other.scaled_north(other_part, whole)
  along = run.east * east + run.north * north
  progress = scaled(other.progress(route.from), other.progress(route.to), part, whole)

  // A place that's past an end is nearest to that end.
  if progress <= 0 {
    is_no_further(
      run,
      east,
      north,
      other_part,
      route.scaled_east(part, whole) - other.from.east * whole,
      route.scaled_north(part, whole) - other.from.north * whole,
    )
    prove route.is_in_circle_at(other.from, width, part, whole)
  } else if progress >= all * whole {
    is_no_further(
      run,
      east,
      north,
      other_part - whole,
      route.scaled_east(part, whole) - other.to.east * whole,
      route.scaled_north(part, whole) - other.to.north * whole,
    )
    prove route.is_in_circle_at(other.to, width, part, whole)
  } else {
    aside = scaled(other.side_of(route.from), other.side_of(route.to), part, whole)
    prove all > 0
    pythagoras(run.east, run.north, east, north, all, along, aside)
    is_near_line(square(east) + square(north), along, aside, all, width, whole)
    prove route.is_alongside_at(other, width, part, whole)
  }
}

// An offset gets no longer as it's moved along a line, until it's square to that line.
proof fn is_no_further(
  run: Offset,
  east: Int,
  north: Int,
  step: Int,
  new_east: Int,
  new_north: Int,
) {
  require new_east == east + run.east * step and new_north == north + run.north * step

  spec along = run.east * new_east + run.north * new_north

  require (step >= 0 and along <= 0) or (step <= 0 and along >= 0)

  claim square(new_east) + square(new_north) <= square(east) + square(north)
}

proof fn is_near_line(squared: Int, along: Int, aside: Int, all: Int, width: Int, whole: Int) {
  require all > 0 and squared * 4_000_000 < square(width * whole)
  require squared * all == square(along) + square(aside)
  claim square(aside * 2000) < square(width) * all * square(whole)
}

proof fn is_between_edges(start: Int, end: Int, squared: Int, edge: Int, part: Int, whole: Int) {
  require is_fraction(part, whole) and edge >= 0 and square(edge) >= squared
  require square(scaled(start, end, part, whole)) < squared * square(whole)
  claim is_between(start, end, -edge, edge, part, whole)

  mul_monotonic(squared, square(edge), square(whole))
}

proof fn spanning_loses_nothing(
  route: Segment,
  one: Stretch?,
  other: Stretch?,
  part: Int,
  whole: Int,
) {
  require whole > 0
  claim if route.has_found(one, part, whole) or route.has_found(other, part, whole) {
    route.has_found(spanning(one, other), part, whole)
  }
}

proof fn lies_on_chord(
  route: Segment,
  centre: Point,
  width: Int,
  half_chord: Int,
  part: Int,
  whole: Int,
) {
  require route.from != route.to and route.is_in_circle_at(centre, width, part, whole)
  require half_chord >= 0
  require square(half_chord)
    >= square(width) * route.progress(route.to) - square(route.side_of(centre) * 2000)

  spec middle = route.progress(centre) * 2000
  claim is_between(
    0,
    route.progress(route.to) * 2000,
    middle - half_chord,
    middle + half_chord,
    part,
    whole,
  )

  (side, all) = (route.side_of(centre), route.progress(route.to))
  east = route.scaled_east(part, whole) - centre.east * whole
  north = route.scaled_north(part, whole) - centre.north * whole
  along = all * part - route.progress(centre) * whole
  run = route.direction()
  pythagoras(run.east, run.north, east, north, all, along, -side * whole)
  is_under_half_chord(square(east) + square(north), along, side, all, width, half_chord, whole)
}

// An offset's square, from its parts along a line and to one side of it.
proof fn pythagoras(
  run_east: Int,
  run_north: Int,
  east: Int,
  north: Int,
  all: Int,
  along: Int,
  aside: Int,
) {
  require all == square(run_east) + square(run_north)
  require along == run_east * east + run_north * north
  require aside == run_east * north - run_north * east
  claim (square(east) + square(north)) * all == square(along) + square(aside)
}

proof fn is_under_half_chord(
  squared: Int,
  along: Int,
  side: Int,
  all: Int,
  width: Int,
  half_chord: Int,
  whole: Int,
) {
  require all > 0 and whole > 0 and half_chord >= 0
  require squared * 4_000_000 < square(width * whole)
  require squared * all == square(along) + square(side * whole)
  require square(half_chord) >= square(width) * all - square(side * 2000)
  claim -half_chord * whole < along * 2000 < half_chord * whole

  mul_monotonic(square(width) * all - square(side * 2000), square(half_chord), square(whole))
}

// A place between `low / all` and `high / all` is in the part of that which is on the segment.
proof fn is_in_stretch(length: Int, low: Int, high: Int, all: Int, part: Int, whole: Int) {
  require length >= 0 and all > 0 and is_fraction(part, whole)
  require low * whole < all * part < high * whole
  claim max(low, 0) < min(high, all)
  claim (length * max(low, 0)).floor_div(all) * whole <= length * part
  claim length * part <= (length * min(high, all)).ceil_div(all) * whole
}
