// Why no exact place that's inside a shape is missed.
part of geometry

pub spec fn Segment.has_found(self, found: Stretch?, part: Int, whole: Int) -> Bool {
  found is some(stretch) and stretch.includes(@length(), part, whole)
}

proof fn point_in_circle(route: Segment, centre: Point, width: Width) {
  spec squared = square(centre.east - route.from.east) + square(centre.north - route.from.north)
  claim if route.from == route.to and route.enters_circle(centre, width) {
    squared * 4_000_000 < square(width)
  }

  if route.from != route.to or squared * 4_000_000 < square(width) { return }
  prove every part: Int {
    every whole: Int { not route.is_in_circle_at(centre, width, part, whole) }
  } by {
    mul_monotonic(square(width), squared * 4_000_000, square(whole))
  }
}

proof fn lies_on_chord(
  route: Segment,
  centre: Point,
  width: Int,
  half_chord: Int,
  part: Int,
  whole: Int,
) {
  require route.from != route.to and route.is_in_circle_at(centre, width, part, whole)
  require half_chord >= 0
  require square(half_chord)
    >= square(width) * route.progress(route.to) - square(route.side_of(centre) * 2000)

  spec middle = route.progress(centre) * 2000
  claim is_fraction(part, whole) and route.progress(route.to) > 0
  claim (middle - half_chord) * whole < route.progress(route.to) * 2000 * part
  claim route.progress(route.to) * 2000 * part < (middle + half_chord) * whole

  (side, all) = (route.side_of(centre), route.progress(route.to))
  east = route.scaled_east(part, whole) - centre.east * whole
  north = route.scaled_north(part, whole) - centre.north * whole
  along = all * part - route.progress(centre) * whole
  prove all > 0
  prove (square(east) + square(north)) * 4_000_000 < square(width * whole)
  run = route.direction()
  pythagoras(run.east, run.north, east, north, all, along, -side * whole)
  is_under_half_chord(square(east) + square(north), along, side, all, width, half_chord, whole)
}

// An offset's square, from its parts along a line and to one side of it.
proof fn pythagoras(
  run_east: Int,
  run_north: Int,
  east: Int,
  north: Int,
  all: Int,
  along: Int,
  aside: Int,
) {
  require all == square(run_east) + square(run_north)
  require along == run_east * east + run_north * north
  require aside == run_east * north - run_north * east
  claim (square(east) + square(north)) * all == square(along) + square(aside)
}

proof fn is_under_half_chord(
  squared: Int,
  along: Int,
  side: Int,
  all: Int,
  width: Int,
  half_chord: Int,
  whole: Int,
) {
  require all > 0 and whole > 0 and half_chord >= 0
  require squared * 4_000_000 < square(width * whole)
  require squared * all == square(along) + square(side * whole)
  require square(half_chord) >= square(width) * all - square(side * 2000)
  claim -half_chord * whole < along * 2000 < half_chord * whole

  scaling_keeps_order(squared * 4_000_000, square(width * whole), all)
  mul_monotonic(square(width) * all - square(side * 2000), square(half_chord), square(whole))
  is_nearer_zero(along * 2000, half_chord * whole)
}

proof fn is_nearer_zero(less: Int, more: Int) {
  require more >= 0 and square(less) < square(more)
  claim -more < less < more
}

// A place between `low / all` and `high / all` is in the part of that which is on the segment.
proof fn is_in_stretch(length: Int, low: Int, high: Int, all: Int, part: Int, whole: Int) {
  require length >= 0 and all > 0 and is_fraction(part, whole)
  require low * whole < all * part < high * whole
  claim max(low, 0) < min(high, all)
  claim (length * max(low, 0)).floor_div(all) * whole <= length * part
  claim length * part <= (length * min(high, all)).ceil_div(all) * whole

  mul_monotonic(part, whole, all)
  rounds_outward(length, max(low, 0), min(high, all), all, part, whole)
}
