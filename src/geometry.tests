import ./measuring { float_error, nearer_than }

fn segment(east: Int, north: Int, to_east: Int, to_north: Int) -> Segment {
  Segment { from: Point { east, north }, to: Point { east: to_east, north: to_north } }
}

const street = segment(0, 0, 100, 0)

test "a length is rounded up to the millimetre" {
  expect segment(0, 0, 30, 40).length() == 50_000
  expect segment(0, 0, 1, 1).length() == 1415
}

test "segments meet where they cross or touch" {
  expect street.meeting(segment(20, -5, 30, 5)) == Stretch { from: 25_000, to: 25_000 }
  expect street.meeting(segment(0, -1, 1, 2)) == Stretch { from: 333, to: 334 }
  expect street.meeting(segment(100, 0, 100, 5)) == Stretch { from: 100_000, to: 100_000 }
  expect street.meeting(segment(40, 0, 40, 0)) == Stretch { from: 40_000, to: 40_000 }
}

test "segments that stop short or run side by side don't meet" {
  expect street.meeting(segment(20, 1, 20, 5)) is none
  expect street.meeting(segment(101, -5, 101, 5)) is none
  expect street.meeting(segment(0, 1, 100, 1)) is none
  expect street.meeting(segment(101, 0, 120, 0)) is none
}

test "segments on one line meet for as long as they overlap" {
  expect street.meeting(segment(120, 0, 70, 0)) == Stretch { from: 70_000, to: 100_000 }
}

test "the longest segments cross without overflow" {
  far = max_coordinate
  meeting = segment(-far, -far, far, far).meeting(segment(-far, far, far, -far))
  expect meeting == Stretch { from: 141_421_356, to: 141_421_357 }
}

test "a segment passes only the points that are in reach" {
  expect street.passing(Point { east: 30, north: -2 }, 2) == Stretch { from: 30_000, to: 30_000 }
  expect street.passing(Point { east: 30, north: 3 }, 2) is none
  expect street.passing(Point { east: 101, north: 0 }, 2) == Stretch { from: 100_000, to: 100_000 }
  expect street.passing(Point { east: 102, north: 1 }, 2) is none
}

test "the distance to a segment is to its side or its nearer end" {
  expect street.distance_to(Point { east: 50, north: -7 }) == 7000
  expect street.distance_to(Point { east: 103, north: 4 }) == 5000
}

test "the nearest place on a segment is beside the point, or at its nearer end" {
  expect street.nearest_to(Point { east: 50, north: -7 }) == Point { east: 50, north: 0 }
  expect street.nearest_to(Point { east: -3, north: 4 }) == street.from
  expect street.nearest_to(Point { east: 103, north: 4 }) == street.to
}

test "a place halfway between two on a diagonal is rounded along it" {
  far = max_coordinate
  expect segment(-far, far, far, -far).nearest_to(Point { east: 1, north: 0 })
    == Point { east: 1, north: -1 }
}

type Near = Int where -3 <= it <= 3

test "if one segment meets another, the other meets it" (ends: [Near; 8]) {
  one = segment(ends[0], ends[1], ends[2], ends[3])
  other = segment(ends[4], ends[5], ends[6], ends[7])
  if one.length() > 0 and other.length() > 0 {
    expect (one.meeting(other) is none) == (other.meeting(one) is none)
  }
}

// Every place in a block of 4 by 3.
const block: List<Point> = List.filled_by(12, index => Point { east: index % 4, north: index / 4 })

// Finds where two segments in the block meet, by trying each fraction of the way along the first.
// None there has a denominator over 12.
fn meeting_by_search(one: Segment, other: Segment, length: Int) -> Stretch? {
  var distances = List<Int>()
  for whole in 1..=12 {
    for part in 0..=whole {
      east = one.from.east * (whole - part) + one.to.east * part
      north = one.from.north * (whole - part) + one.to.north * part
      (back_east, back_north) = (other.from.east * whole - east, other.from.north * whole - north)
      (on_east, on_north) = (other.to.east * whole - east, other.to.north * whole - north)

      // From a place on the other segment, its ends lie in opposite directions.
      if back_east * on_north == back_north * on_east
          and back_east * on_east + back_north * on_north <= 0 {
        distances.append([(length * part).floor_div(whole), (length * part).ceil_div(whole)])
      }
    }
  }

  Stretch { from: try distances.min(), to: try distances.max() }
}

test "every two segments in a block meet just where a search finds" {
  segments = block.flat_map(from => block.map(to => Segment { from, to }))
  for one in segments.filter(line => line.from != line.to) {
    for other in segments {
      expect one.meeting(other) == meeting_by_search(one, other, one.length())
    }
  }
}

type Spacing = Int where 1 <= it <= 2 * max_coordinate / 3

test "two segments in a block that's stretched across the plan meet just where a search finds" (
  picks: [u8; 4],
  wide: Spacing,
  tall: Spacing,
) {
  small = picks.map(pick => block[pick % block.size])
  if small[0] == small[1] { return }

  large = small.map(at => Point {
    east: at.east * wide - max_coordinate,
    north: max_coordinate - at.north * tall,
  })

  route = Segment { from: large[0], to: large[1] }
  expect route.meeting(Segment { from: large[2], to: large[3] }) == meeting_by_search(
    Segment { from: small[0], to: small[1] },
    Segment { from: small[2], to: small[3] },
    route.length(),
  )
}

test "a segment at any slant passes the points within 3 m of its side or its ends" {
  for east in -7..=7 {
    for north in -7..=7 {
      if (east, north) != (0, 0) { check_strip(east, north) }
    }
  }
}

// Turns each point nearby about the segment's start, until the segment runs east.
fn check_strip(east: Int, north: Int) {
  route = segment(20, -30, 20 + east, north - 30)
  (angle, length) = (F64(north).atan2(F64(east)), F64(east).hypot(F64(north)))
  slack = 1e-9  // This allows for floating point.
  for x in -11..=11 {
    for y in -11..=11 {
      along = F64(x) * angle.cos() + F64(y) * angle.sin()
      aside = F64(y) * angle.cos() - F64(x) * angle.sin()
      found = route.passing(route.from.moved(x, y), 3)
      nearest = along.clamp(0.0, length)
      expect (found is not none) == (aside.hypot(along - nearest) <= 3.0 + slack)
      if found is some(stretch) {
        exact = F64(route.length()) * nearest / length
        expect F64(stretch.from) == (exact + slack).floor()
          and F64(stretch.to) == (exact - slack).ceil()
      }
    }
  }
}

test "a band has round ends, and its edge is outside it" {
  expect street.within(segment(20, 3, 80, 3), 10_000) == Stretch { from: 16_000, to: 84_000 }
  other = each(
    segment(20, 3, 80, 3),
    segment(50, 3, 50, 9),
    segment(103, 0, 110, 0),
    segment(-3, -5, -3, 5),
  )
  expect street.within(other, 6000) is none and street.within(other, 6001) is not none
}

test "the edge of the widest and longest band is outside it" {
  far = max_coordinate
  (route, other) = (segment(-far, 0, far, 0), segment(far, 119, -far, 119))
  expect route.within(other, 238_000) is none
  expect route.within(other, 238_001) == Stretch { from: 0, to: route.length() }
}

// What's found has all that's in the band, and nothing that's 2 mm outside it.
fn check_band(route: Segment, other: Segment, width: Width) {
  if route.from == route.to { return }

  (found, length) = (route.within(other, width), F64(route.length()))
  if nearer_than(F64(width) / 2.0 - float_error, route, other) is some((first, last)) {
    expect found is some(stretch)
      and F64(stretch.from) <= first * length
      and last * length <= F64(stretch.to)
  }

  if found is some(stretch) {
    expect nearer_than(F64(width) / 2.0 + 2.0, route, other) is some((first, last))
      and first * length - float_error <= F64(stretch.from)
      and F64(stretch.to) <= last * length + float_error
  }
}

test "a segment is in a band just where a search finds" (ends: [Near; 8], width: Width) {
  route = segment(ends[0], ends[1], ends[2], ends[3])
  check_band(route, segment(ends[4], ends[5], ends[6], ends[7]), width % 9000)
}

test "a long segment is in a wide or long band just where a search finds" (
  ends: [i8; 8],
  width: Width,
) {
  (long, other_long) = (each(0, 780), each(0, 780))
  check_band(
    segment(
      ends[0] - long * ends[2],
      ends[1] - long * ends[3],
      (long + 1) * ends[2],
      (long + 1) * ends[3],
    ),
    segment(
      ends[4] - other_long * ends[6],
      ends[5] - other_long * ends[7],
      (other_long + 1) * ends[6],
      (other_long + 1) * ends[7],
    ),
    width,
  )
}
