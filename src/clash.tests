import ./grade { Grade }
import ./plan { Plan }
import ./size_table { PipeSize }
import ./sketch { main_between, manhole, point }
import ./units { metres }

// A pipe of 300 mm whose crown starts at this level, and falls by 5 mm a metre.
fn laid(from: Point, to: Point, start: Int) -> Pipe {
  size = PipeSize { diameter: 300, capacity: 60, min_slope: 0.5 }
  Pipe.lay(Plan.new(), manhole("M1", from, 100, "M2"), manhole("M2", to, 100, none), size, start)
}

fn eastward() -> Pipe { laid(point(0), point(100), 90_000) }

// The answer has to be the same whichever pipe comes first.
fn collides(other: Pipe) -> Bool {
  is_found = collision(eastward(), other) is not none
  expect (collision(other, eastward()) is not none) == is_found
  is_found
}

test "crossing pipes may be a millimetre apart, but may not touch" {
  (start, expected) = each((90_151, false), (90_150, true), (89_550, true), (89_549, false))
  expect collides(laid(point(40, 10), point(40, -10), start)) == expected
}

test "pipes may join at any angle, unless one then runs inside the other" {
  expect not collides(laid(point(0, 1), point(100), 90_000))
  expect not collides(laid(point(100), point(each(0, 100, 200), 1), 89_500))
  expect not collides(laid(point(100), point(200), 89_500))
  expect collides(laid(point(100), point(99), 89_500))
  expect collides(laid(point(50), point(100), 89_750))
}

test "pipes on one line have to be apart all the way" {
  expect collides(laid(point(90), point(10), 90_000))
  expect not collides(laid(point(90), point(10), 90_651))
}

test "a pipe may pass just under a shaft's edge, or at any height to one side" {
  (east, start, expected) =
    each((100, 89_246, false), (100, 89_247, true), (100, 89_250, true), (99, 95_000, false))
  passing = laid(point(east, 10), point(east, -10), start)
  expect shafts_in_the_way(passing, eastward()) == if expected { [eastward().to] } else { [] }
}

test "a pipe that only grazes a shaft may be level with its floor" {
  grazing = laid(point(101), point(120), 89_200)
  expect not hits_shaft(grazing, point(100), 1701, 89_200)
  expect hits_shaft(grazing, point(100), 1701, 89_199)
  expect not hits_shaft(grazing, point(100), 1700, 89_199)
}

test "a pipe may not touch a shaft's floor at its very middle" {
  flat = Pipe { ..eastward(), crown: Grade { start: 90_000, end: 89_999 } }
  expect hits_shaft(flat, point(50), 1200, 90_000) and not hits_shaft(flat, point(50), 1200, 90_001)
}

test "a main may be exactly the clearance to one side of a pipe" {
  var main = main_between(point(20, 1), point(80, 1), 90, 1100)
  expect too_close_beside(eastward(), main, 0.3) is none
  main.diameter += 1
  expect too_close_beside(eastward(), main, 0.3) == point(50, 1)
}

test "a main may be exactly the clearance above or below a pipe, and is shown where it isn't" {
  (top, expected) =
    each((91_500, none), (91_499, some(point(0, 1))), (88_901, some(point(100, 1))), (88_900, none))
  main = main_between(point(-50, 1), point(150, 1), metres(top), 1200)
  expect too_close_beside(eastward(), main, 0.3) == expected
}

test "a main that crosses or runs along a pipe is let off for exactly 3 m each way" {
  (from, to) = each((point(50, -9), point(50, 9)), (point(0), point(9)), (point(91), point(120)))
  expect too_close_beside(eastward(), main_between(from, to, 90, 300), 2.7) is none
  expect too_close_beside(eastward(), main_between(from, to, 90, 301), 2.7) is not none
}

test "a main that crosses a pipe is shown on the side where it's too close" {
  // The crown is at 89.750 where they meet, and they're too close on the plan for 24 m each way.
  (top, east) = each((89_150, 64), (90_350, 36))
  main = main_between(point(10, -1), point(90, 1), metres(top), 300)
  expect too_close_beside(eastward(), main, 0.3) == point(east)
}

test "pipes side by side may touch, on the plan or in height" {
  (diameter, start, expected) = each(
    (1700, 90_000, false),
    (1701, 90_000, true),
    (1701, 89_201, true),
    (1701, 89_200, false),
    (1701, 92_200, true),
    (1701, 92_201, false),
  )
  var beside = laid(point(0, 1), point(100, 1), start)
  beside.size.diameter = diameter
  expect collides(beside) == expected
}

test "of two pipes side by side, only the stretches that overlap are compared" {
  // They overlap from 0.75 m before the second pipe, where the first one's crown is at 89.754.
  (start, expected) = each((92_208, false), (92_207, true))
  var beside = laid(point(50, 1), point(200, 1), start)
  beside.size.diameter = 2200
  expect collides(beside) == expected
}
