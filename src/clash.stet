// Whether one pipe of a drain is in the way of another, a shaft or a main.
part proofs/clash

import ./geometry {
  Point, Segment, Stretch, boxes_miss_nothing, every_meeting_is_found, is_within_both_ways,
  no_meeting_is_made_up,
}
import ./grade { scaled_level, stays_under, was_over }
import ./network { Structure }
import ./pipe { Pipe }
import ./plan { Main }
import ./units { Diameter, Gap }

// A main that meets a pipe is judged there alone for this many millimetres along it, each way.
const crossing_reach = 3000

// Wherever their routes meet, one pipe lies wholly above the other, unless they're joined there.
pub spec fn are_apart(one: Pipe, other: Pipe) -> Bool {
  opaque
  every part: Int {
    every other_part: Int {
      every whole: Int { are_apart_at(one, other, part, other_part, whole) }
    }
  }
}

spec fn are_apart_at(one: Pipe, other: Pipe, part: Int, other_part: Int, whole: Int) -> Bool {
  opaque
  if not one.route().meets_at(other.route(), part, other_part, whole) { return true }

  crown = scaled_level(one.crown.start, one.crown.end, whole, part)
  other_crown = scaled_level(other.crown.start, other.crown.end, whole, other_part)
  (part == 0 and ends_at(other, one.from.at))
    or (part == whole and ends_at(other, one.to.at))
    or crown - one.size.diameter * whole >= other_crown
    or other_crown - other.size.diameter * whole >= crown
}

// Unless their routes meet, some level lies between the stretches that overlap on the plan.
pub spec fn are_apart_side_by_side(one: Pipe, other: Pipe) -> Bool {
  opaque
  one.route().meets(other.route())
    or any level: Int { separates(level, one, other) or separates(level, other, one) }
}

spec fn separates(level: Int, upper: Pipe, lower: Pipe) -> Bool {
  opaque
  every part: Int {
    every lower_part: Int {
      every whole: Int { separates_at(level, upper, lower, part, lower_part, whole) }
    }
  }
}

spec fn separates_at(
  level: Int,
  upper: Pipe,
  lower: Pipe,
  part: Int,
  lower_part: Int,
  whole: Int,
) -> Bool {
  opaque
  width = upper.size.diameter + lower.size.diameter
  if not upper.route().is_within_at(lower.route(), width, part, lower_part, whole) { return true }

  scaled_level(upper.crown.start, upper.crown.end, whole, part)
      >= (level + upper.size.diameter) * whole
    and scaled_level(lower.crown.start, lower.crown.end, whole, lower_part) <= level * whole
}

spec fn ends_at(pipe: Pipe, place: Point) -> Bool { pipe.from.at == place or pipe.to.at == place }

// The pipe misses the shafts at the other one's ends, as deep and as wide as that one needs them.
pub spec fn misses_shafts(pipe: Pipe, other: Pipe) -> Bool {
  passes_under(pipe, other.from.at, other.shaft_width(), other.crown.start - other.size.diameter)
    and passes_under(pipe, other.to.at, other.shaft_width(), other.crown.end - other.size.diameter)
}

// Wherever the pipe overlaps a shaft that it doesn't join, it's under the floor.
pub spec fn passes_under(pipe: Pipe, shaft: Point, width: Int, floor: Int) -> Bool {
  opaque
  ends_at(pipe, shaft) or every part: Int {
    every whole: Int {
      if pipe.route().is_in_circle_at(shaft, width + pipe.size.diameter, part, whole) {
        scaled_level(pipe.crown.start, pipe.crown.end, whole, part) <= floor * whole
      }
    }
  }
}

// At each place along the pipe, the two bores are the clearance apart on the plan or in height. The
// 3 m to each side of a meeting are left out, since the pipe was laid to get past the main there.
pub spec fn passes_clear_of(pipe: Pipe, main: Main, clearance: Int) -> Bool {
  opaque
  every part: Int {
    every main_part: Int {
      every whole: Int {
        is_clear_of_at(pipe, main, clearance, part, main_part, whole)
          or pipe.route().meets_near(main.route, 3000, part, whole)
      }
    }
  }
}

spec fn is_clear_of_at(
  pipe: Pipe,
  main: Main,
  clearance: Int,
  part: Int,
  main_part: Int,
  whole: Int,
) -> Bool {
  opaque
  width = pipe.size.diameter + main.diameter + 2 * clearance
  crown = scaled_level(pipe.crown.start, pipe.crown.end, whole, part)
  not pipe.route().is_within_at(main.route, width, part, main_part, whole)
    or crown <= (main.top.units - main.diameter - clearance) * whole
    or crown >= (main.top.units + clearance + pipe.size.diameter) * whole
}

// All that these checks take for granted about a pipe.
pub spec fn is_laid(pipe: Pipe) -> Bool {
  opaque
  pipe.from.at != pipe.to.at and pipe.length == pipe.route().length() and pipe.falls_enough()
}

pub fn collision(one: Pipe, other: Pipe) -> Point? {
  claim if result is none and is_laid(one) and is_laid(other) {
    are_apart(one, other) and are_apart_side_by_side(one, other)
  }

  proof apart_unless_they_meet(one, other)
  on_one = one.route().meeting(other.route()) else return overlap_side_by_side(one, other)
  proof no_meeting_is_made_up(one.route(), other.route())
  on_other = try other.route().meeting(one.route())
  are_joined = [one.from.at, one.to.at].any(end => end == other.from.at or end == other.to.at)
  proof apart_if_only_joined(one, other, on_one)
  if are_joined and on_one.from == on_one.to { return none }

  proof apart_if_one_is_above(one, on_one, other, on_other)
  if is_above(one, on_one, other, on_other) or is_above(other, on_other, one, on_one) {
    return none
  }

  one.route().point_at(on_one.from)
}

fn is_above(upper: Pipe, on_upper: Stretch, lower: Pipe, on_lower: Stretch) -> Bool {
  claim if result and is_laid(upper) and is_laid(lower) {
    has_level_between(upper, on_upper, lower, on_lower)
  }

  level = lower.crown_at(on_lower.from)
  is_clear = upper.crown_at(on_upper.to) - upper.size.diameter > level
  prove if is_clear and is_laid(upper) and is_laid(lower) {
    lies_between(level, upper, on_upper, lower, on_lower)
  }

  is_clear
}

fn overlap_side_by_side(one: Pipe, other: Pipe) -> Point? {
  claim if result is none and is_laid(one) and is_laid(other) { are_apart_side_by_side(one, other) }

  width = one.size.diameter + other.size.diameter
  proof apart_unless_they_overlap(one, other)
  on_one = try one.route().within(other.route(), width)
  on_other = try other.route().within(one.route(), width)
  if is_above_side_by_side(one, on_one, other, on_other)
      or is_above_side_by_side(other, on_other, one, on_one) {
    return none
  }

  one.route().point_at((on_one.from + on_one.to) / 2)
}

// Unlike two pipes that cross, these may be exactly level, floor to crown.
fn is_above_side_by_side(upper: Pipe, on_upper: Stretch, lower: Pipe, on_lower: Stretch) -> Bool {
  proved require are_overlaps(upper, on_upper, lower, on_lower)
  claim if result and is_laid(upper) and is_laid(lower) {
    any level: Int { separates(level, upper, lower) }
  }

  highest = lower.crown_at(on_lower.from)
  proof separates_all_along(highest, upper, on_upper, lower, on_lower)
  on_upper.to <= last_over(upper, highest)
}

// How far along its line the pipe's floor stays at or above a level.
fn last_over(pipe: Pipe, level: Int) -> Int {
  ((pipe.start_invert() - level) * pipe.length).floor_div(pipe.crown.fall())
}

// How far along its line the pipe's crown has come down to a level.
fn first_under(pipe: Pipe, level: Int) -> Int {
  ((pipe.crown.start - level) * pipe.length).ceil_div(pipe.crown.fall())
}

// Returns the ends of the other pipe whose shafts this one runs through.
pub fn shafts_in_the_way(pipe: Pipe, other: Pipe) -> List<Structure> {
  claim if result.is_empty() and is_laid(pipe) { misses_shafts(pipe, other) }

  var shafts = List<Structure>()
  width = other.shaft_width()
  if hits_shaft(pipe, other.from.at, width, other.start_invert()) { shafts.push(other.from) }
  if hits_shaft(pipe, other.to.at, width, other.end_invert()) { shafts.push(other.to) }
  shafts
}

pub fn hits_shaft(pipe: Pipe, shaft: Point, width: Diameter, floor: Int) -> Bool {
  claim if not result and is_laid(pipe) { passes_under(pipe, shaft, width, floor) }

  if shaft == pipe.from.at or shaft == pipe.to.at { return false }
  overlap = pipe.route().in_circle(shaft, width + pipe.size.diameter) else return false
  proof under_if_it_enters_under(pipe, shaft, width, floor, overlap)
  if pipe.crown_at(overlap.from) > floor { return true }

  // Nor may it touch the floor under the shaft's very middle.
  pipe.route().meeting(Segment { from: shaft, to: shaft }) is some(middle)
    and pipe.crown_at(middle.from) >= floor
}

// Returns a place on the main where it's too close beside the pipe.
pub fn too_close_beside(pipe: Pipe, main: Main, clearance: Gap) -> Point? {
  claim if result is none and is_laid(pipe) { passes_clear_of(pipe, main, clearance.units) }

  route = pipe.route()
  beside = try route.within(main.route, pipe.size.diameter + main.diameter + 2 * clearance.units)
  from = last_over(pipe, main.top.units + clearance.units)
  to = first_under(pipe, main.top.units - main.diameter - clearance.units)
  let_off = route.around_meeting(main.route, crossing_reach)
  proof clear_unless_beside_and_level(pipe, main, clearance.units, beside, from, to, let_off)
  if beside.to <= from or to <= beside.from { return none }

  close = Stretch { from: max(beside.from, from), to: min(beside.to, to) }
  shown = try part_outside(close, let_off)
  main.route.nearest_to(route.point_at((shown.from + shown.to) / 2))
}

// If there's a part on each side, this returns the first.
fn part_outside(stretch: Stretch, left_out: Stretch?) -> Stretch? {
  gap = left_out else return stretch
  if stretch.from < gap.from { return Stretch { ..stretch, to: min(stretch.to, gap.from) } }
  if stretch.to > gap.to { Stretch { ..stretch, from: max(stretch.from, gap.to) } } else { none }
}
