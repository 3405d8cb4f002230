// Slow, plain measurements of the plan, for tests to compare with. Distances are in millimetres,
// and a share is a place on a segment, from 0 at its start to 1 at its end.
import ./geometry { Segment }

pub const float_error = 1e-6

// How far a place on the route is from the nearest part of the other segment.
pub fn distance(route: Segment, share: F64, other: Segment) -> F64 {
  east = F64(route.from.east - other.from.east) + share * F64(route.to.east - route.from.east)
  north = F64(route.from.north - other.from.north) + share * F64(route.to.north - route.from.north)
  (run_east, run_north) =
    (F64(other.to.east - other.from.east), F64(other.to.north - other.from.north))
  nearest = if other.from == other.to {
    0.0
  } else {
    ((east * run_east + north * run_north) / (run_east * run_east + run_north * run_north)).clamp(
      0.0,
      1.0,
    )
  }

  1000.0 * (east - nearest * run_east).hypot(north - nearest * run_north)
}

// Searches for the first and last shares of the route that are nearer than `reach` to the other.
pub fn nearer_than(reach: F64, route: Segment, other: Segment) -> (F64, F64)? {
  var low = 0.0, high = 1.0
  for _ in 0..100 {
    third = (high - low) / 3.0
    if distance(route, low + third, other) < distance(route, high - third, other) {
      high -= third
    } else {
      low += third
    }
  }

  if distance(route, low, other) >= reach { return none }
  (edge(reach, route, other, low, 0.0), edge(reach, route, other, low, 1.0))
}

fn edge(reach: F64, route: Segment, other: Segment, nearest: F64, end: F64) -> F64 {
  var inside = nearest, outside = end
  for _ in 0..60 {
    middle = (inside + outside) / 2.0
    if distance(route, middle, other) < reach { inside = middle } else { outside = middle }
  }

  inside
}
