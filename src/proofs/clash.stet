// Why two pipes that pass the checks, which round, are apart at every exact place.
part of clash

spec fn has_level_between(upper: Pipe, on_upper: Stretch, lower: Pipe, on_lower: Stretch) -> Bool {
  opaque
  any level: Int { lies_between(level, upper, on_upper, lower, on_lower) }
}

spec fn lies_between(
  level: Int,
  upper: Pipe,
  on_upper: Stretch,
  lower: Pipe,
  on_lower: Stretch,
) -> Bool {
  scaled_level(lower.crown.start, lower.crown.end, lower.length, on_lower.from)
      <= level * lower.length
    and scaled_level(upper.crown.start, upper.crown.end, upper.length, on_upper.to)
      >= (level + upper.size.diameter) * upper.length
}

pub proof fn apart_if_far(one: Pipe, other: Pipe) {
  spec width = one.shaft_width() + other.shaft_width()
  claim if not one.route().may_be_within(other.route(), width) {
    are_apart(one, other)
      and are_apart_side_by_side(one, other)
      and misses_shafts(one, other)
      and misses_shafts(other, one)
  }

  if one.route().may_be_within(other.route(), width) { return }

  // The shafts of each lie outside the box around the other.
  missed_if_far(one, other)
  missed_if_far(other, one)

  // Their bores don't overlap.
  boxes_miss_nothing(one.route(), other.route(), one.size.diameter + other.size.diameter)

  // Nor do their centre lines meet.
  boxes_miss_nothing(one.route(), other.route(), width)
  prove every part: Int {
    every other_part: Int {
      every whole: Int {
        not one.route().meets_at(other.route(), part, other_part, whole)
      }
    }
  } by {
    prove if whole > 0 { width * whole * (width * whole) > 0 }
  }
}

proof fn missed_if_far(pipe: Pipe, other: Pipe) {
  spec width = other.shaft_width() + pipe.size.diameter

  require not pipe.route().may_be_within(other.route(), width)

  claim misses_shafts(pipe, other)

  one_missed_if_far(
    pipe,
    other.from.at,
    other.shaft_width(),
    other.crown.start - other.size.diameter,
  )

  // The same goes for the shaft at its other end.
  one_missed_if_far(pipe, other.to.at, other.shaft_width(), other.crown.end - other.size.diameter)
}

proof fn one_missed_if_far(pipe: Pipe, shaft: Point, width: Diameter, floor: Int) {
  spec place = Segment { from: shaft, to: shaft }

  require not pipe.route().may_be_within(place, width + pipe.size.diameter)

  claim passes_under(pipe, shaft, width, floor)

  boxes_miss_nothing(pipe.route(), place, width + pipe.size.diameter)
}

proof fn apart_unless_they_meet(one: Pipe, other: Pipe) {
  claim if is_laid(one) and is_laid(other) and not are_apart(one, other) {
    one.route().meeting(other.route()) is not none
      and other.route().meeting(one.route()) is not none
  }

  if not (is_laid(one) and is_laid(other)) { return }
  if one.route().meeting(other.route()) is none or other.route().meeting(one.route()) is none {
    prove every part: Int {
      every other_part: Int {
        every whole: Int { are_apart_at(one, other, part, other_part, whole) }
      }
    } by {
      found_on_both(one, other, part, other_part, whole)
    }
  }
}

proof fn apart_if_only_joined(one: Pipe, other: Pipe, on_one: Stretch) {
  require one.from.at != one.to.at and one.route().meeting(other.route()) == on_one

  spec is_joint =
    (ends_at(other, one.from.at) or ends_at(other, one.to.at)) and on_one.from == on_one.to
  claim if is_laid(one) and is_laid(other) and is_joint { are_apart(one, other) }

  if not (is_laid(one) and is_laid(other) and is_joint) { return }
  (joint, place) = if ends_at(other, one.from.at) { (0, one.from.at) } else { (1, one.to.at) }
  found_on_both(one, other, joint, if other.from.at == place { 0 } else { 1 }, 1)
  prove on_one.from == if joint == 0 { 0 } else { one.length }
  prove every part: Int {
    every other_part: Int {
      every whole: Int { are_apart_at(one, other, part, other_part, whole) }
    }
  } by {
    found_on_both(one, other, part, other_part, whole)
  }
}

proof fn apart_if_one_is_above(one: Pipe, on_one: Stretch, other: Pipe, on_other: Stretch) {
  require one.from.at != one.to.at and one.route().meeting(other.route()) == on_one
  require other.from.at != other.to.at and other.route().meeting(one.route()) == on_other

  spec are_stacked = has_level_between(one, on_one, other, on_other)
    or has_level_between(other, on_other, one, on_one)
  claim if is_laid(one) and is_laid(other) and are_stacked { are_apart(one, other) }

  if not (is_laid(one) and is_laid(other) and are_stacked) { return }
  prove every part: Int {
    every other_part: Int {
      every whole: Int { are_apart_at(one, other, part, other_part, whole) }
    }
  } by {
    found_on_both(one, other, part, other_part, whole)
    above_all_along(one, on_one, other, on_other, part, other_part, whole)
    above_all_along(other, on_other, one, on_one, other_part, part, whole)
  }
}

proof fn found_on_both(one: Pipe, other: Pipe, part: Int, other_part: Int, whole: Int) {
  require is_laid(one) and is_laid(other)
  claim one.length > 0 and other.length > 0
  claim if one.route().meets_at(other.route(), part, other_part, whole) {
    one.route().meeting(other.route()) is some(on_one)
      and on_one.includes(one.length, part, whole)
      and other.route().meeting(one.route()) is some(on_other)
      and on_other.includes(other.length, other_part, whole)
  }

  if one.route().meets_at(other.route(), part, other_part, whole) {
    // The place is found from each pipe's side.
    every_meeting_is_found(one.route(), other.route(), part, other_part, whole)
    every_meeting_is_found(other.route(), one.route(), other_part, part, whole)
  }
}

proof fn above_all_along(
  upper: Pipe,
  on_upper: Stretch,
  lower: Pipe,
  on_lower: Stretch,
  part: Int,
  lower_part: Int,
  whole: Int,
) {
  require is_laid(upper) and is_laid(lower) and upper.length > 0 and lower.length > 0

  spec is_inside = whole > 0
    and on_upper.includes(upper.length, part, whole)
    and on_lower.includes(lower.length, lower_part, whole)
  spec is_higher = scaled_level(upper.crown.start, upper.crown.end, whole, part)
      - upper.size.diameter * whole
    >= scaled_level(lower.crown.start, lower.crown.end, whole, lower_part)
  claim if is_inside and has_level_between(upper, on_upper, lower, on_lower) { is_higher }

  if not is_inside { return }
  prove every level: Int {
    if lies_between(level, upper, on_upper, lower, on_lower) { is_higher }
  } by {
    stays_under(lower.crown, lower.length, on_lower.from, level, lower_part, whole)
    was_over(upper.crown, upper.length, on_upper.to, level + upper.size.diameter, part, whole)
  }
}

spec fn are_overlaps(one: Pipe, on_one: Stretch, other: Pipe, on_other: Stretch) -> Bool {
  width = one.size.diameter + other.size.diameter
  one.route().has_all_within(on_one, other.route(), width)
    and other.route().has_all_within(on_other, one.route(), width)
}

proof fn apart_unless_they_overlap(one: Pipe, other: Pipe) {
  spec width = one.size.diameter + other.size.diameter
  claim if one.route().has_all_within(none, other.route(), width)
      or other.route().has_all_within(none, one.route(), width) {
    are_apart_side_by_side(one, other)
  }

  if one.route().has_all_within(none, other.route(), width) { prove separates(0, one, other) }
  if other.route().has_all_within(none, one.route(), width) { prove separates(0, other, one) }
}

proof fn separates_all_along(
  level: Int,
  upper: Pipe,
  on_upper: Stretch,
  lower: Pipe,
  on_lower: Stretch,
) {
  require are_overlaps(upper, on_upper, lower, on_lower)

  spec is_between =
    is_laid(upper) and is_laid(lower) and lies_between(level, upper, on_upper, lower, on_lower)
  claim if is_between { separates(level, upper, lower) }

  if not is_between { return }
  prove upper.length > 0 and lower.length > 0
  width = upper.size.diameter + lower.size.diameter
  prove every part: Int {
    every lower_part: Int {
      every whole: Int { separates_at(level, upper, lower, part, lower_part, whole) }
    }
  } by {
    if upper.route().is_within_at(lower.route(), width, part, lower_part, whole) {
      is_within_both_ways(upper.route(), lower.route(), width, part, lower_part, whole)
      prove whole > 0 and on_upper.includes(upper.length, part, whole)
      stays_under(lower.crown, lower.length, on_lower.from, level, lower_part, whole)
      was_over(upper.crown, upper.length, on_upper.to, level + upper.size.diameter, part, whole)
    }
  }
}

proof fn under_if_it_enters_under(
  pipe: Pipe,
  shaft: Point,
  width: Int,
  floor: Int,
  overlap: Stretch,
) {
  spec both = width + pipe.size.diameter

  require every part: Int {
    every whole: Int {
      if pipe.route().is_in_circle_at(shaft, both, part, whole) {
        pipe.route().has_found(overlap, part, whole)
      }
    }
  }

  spec is_under =
    scaled_level(pipe.crown.start, pipe.crown.end, pipe.length, overlap.from) <= floor * pipe.length
  claim if is_laid(pipe) and is_under { passes_under(pipe, shaft, width, floor) }

  if not (is_laid(pipe) and is_under) { return }
  prove pipe.length > 0
  prove every part: Int {
    every whole: Int {
      if pipe.route().is_in_circle_at(shaft, both, part, whole) {
        scaled_level(pipe.crown.start, pipe.crown.end, whole, part) <= floor * whole
      }
    }
  } by {
    stays_under(pipe.crown, pipe.length, overlap.from, floor, part, whole)
  }
}

// The pipe is over the main as far as `from`, and under it from `to` on.
proof fn clear_unless_beside_and_level(
  pipe: Pipe,
  main: Main,
  clearance: Int,
  beside: Stretch,
  from: Int,
  to: Int,
  let_off: Stretch?,
) {
  spec width = pipe.size.diameter + main.diameter + 2 * clearance

  require pipe.route().has_all_within(beside, main.route, width)
  require pipe.route().is_near_meeting(let_off, main.route, 3000)

  spec over = main.top.units + clearance + pipe.size.diameter
  spec under = main.top.units - main.diameter - clearance
  spec is_clear = scaled_level(pipe.crown.start, pipe.crown.end, pipe.length, from)
      >= over * pipe.length
    and scaled_level(pipe.crown.start, pipe.crown.end, pipe.length, to) <= under * pipe.length
    and (beside.to <= from
      or to <= beside.from
      or (let_off is some(gap)
        and gap.from <= max(beside.from, from)
        and min(beside.to, to) <= gap.to))
  claim if is_laid(pipe) and is_clear { passes_clear_of(pipe, main, clearance) }

  if not (is_laid(pipe) and is_clear) { return }
  prove every part: Int {
    every main_part: Int {
      every whole: Int {
        is_clear_of_at(pipe, main, clearance, part, main_part, whole)
          or pipe.route().meets_near(main.route, 3000, part, whole)
      }
    }
  } by {
    if pipe.route().is_within_at(main.route, width, part, main_part, whole) {
      if pipe.length * part <= from * whole {
        was_over(pipe.crown, pipe.length, from, over, part, whole)
      } else if to * whole <= pipe.length * part {
        stays_under(pipe.crown, pipe.length, to, under, part, whole)
      } else {
        is_in_common_part(pipe.length, beside, from, to, let_off, part, whole)
      }
    }
  }
}

proof fn is_in_common_part(
  length: Int,
  stretch: Stretch,
  from: Int,
  to: Int,
  around: Stretch?,
  part: Int,
  whole: Int,
) {
  require whole > 0 and stretch.includes(length, part, whole)
  require from * whole < length * part < to * whole
  claim from < stretch.to and stretch.from < to
  claim if around is some(wider)
      and wider.from <= max(stretch.from, from)
      and min(stretch.to, to) <= wider.to {
    wider.includes(length, part, whole)
  }
}
