fn segment(east: Int, north: Int, to_east: Int, to_north: Int) -> Segment {
  Segment { from: Point { east, north }, to: Point { east: to_east, north: to_north } }
}

const street = segment(0, 0, 100, 0)

test "a length is rounded up to the millimetre" {
  expect segment(0, 0, 30, 40).length() == 50_000
  expect segment(0, 0, 1, 1).length() == 1415
}

test "segments meet where they cross or touch" {
  expect street.meeting(segment(20, -5, 30, 5)) == Stretch { from: 25_000, to: 25_000 }
  expect street.meeting(segment(0, -1, 1, 2)) == Stretch { from: 333, to: 334 }
  expect street.meeting(segment(100, 0, 100, 5)) == Stretch { from: 100_000, to: 100_000 }
  expect street.meeting(segment(40, 0, 40, 0)) == Stretch { from: 40_000, to: 40_000 }
}

test "segments that stop short or run side by side don't meet" {
  expect street.meeting(segment(20, 1, 20, 5)) is none
  expect street.meeting(segment(101, -5, 101, 5)) is none
  expect street.meeting(segment(0, 1, 100, 1)) is none
  expect street.meeting(segment(101, 0, 120, 0)) is none
}

test "segments on one line meet for as long as they overlap" {
  expect street.meeting(segment(120, 0, 70, 0)) == Stretch { from: 70_000, to: 100_000 }
}

test "the longest segments cross without overflow" {
  far = max_coordinate
  meeting = segment(-far, -far, far, far).meeting(segment(-far, far, far, -far))
  expect meeting == Stretch { from: 141_421_356, to: 141_421_357 }
}

test "a segment passes only the points that are beside it" {
  expect street.passing(Point { east: 30, north: -2 }, 2) == Stretch { from: 30_000, to: 30_000 }
  expect street.passing(Point { east: 30, north: 3 }, 2) is none
  expect street.passing(Point { east: 101, north: 0 }, 2) is none
}

test "the distance to a segment is to its side or its nearer end" {
  expect street.distance_to(Point { east: 50, north: -7 }) == 7000
  expect street.distance_to(Point { east: 103, north: 4 }) == 5000
}

test "the nearest place on a segment is beside the point, or at its nearer end" {
  expect street.nearest_to(Point { east: 50, north: -7 }) == Point { east: 50, north: 0 }
  expect street.nearest_to(Point { east: -3, north: 4 }) == street.from
  expect street.nearest_to(Point { east: 103, north: 4 }) == street.to
}

test "a place halfway between two on a diagonal is rounded along it" {
  far = max_coordinate
  expect segment(-far, far, far, -far).nearest_to(Point { east: 1, north: 0 })
    == Point { east: 1, north: -1 }
}

type Near = Int where -3 <= it <= 3

test "if one segment meets another, the other meets it" (ends: [Near; 8]) {
  one = segment(ends[0], ends[1], ends[2], ends[3])
  other = segment(ends[4], ends[5], ends[6], ends[7])
  if one.length() > 0 and other.length() > 0 {
    expect (one.meeting(other) is none) == (other.meeting(one) is none)
  }
}
