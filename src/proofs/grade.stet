// How a pipe's level at one place bounds its level elsewhere, or at another depth.
part of grade

// What the lowest raised pipe can't get under, no higher one can.
proof fn stops_every_start(span: Span, grade: Grade, limit: Limit, lowest: Grade) {
  require limit.at <= span.length and lowest.end == grade.end + 1
  require scaled_level(grade.start, grade.end, span.length, limit.at) <= limit.ceiling * span.length
  require scaled_level(lowest.start, lowest.end, span.length, limit.at)
    > limit.ceiling * span.length
  require every start: Int {
    if start - lowest.end >= span.min_fall and span.passes_over_all_of(grade, start, lowest.end) {
      start >= lowest.start
    }
  }

  claim span.is_held_by(grade, limit)

  // Raising the start raises the pipe all along.
  prove every raised: Grade {
    if raised.start >= lowest.start and raised.end == lowest.end {
      scaled_level(raised.start, raised.end, span.length, limit.at) > limit.ceiling * span.length
    }
  }
}

// A falling pipe that's under a level stays under it further on.
pub proof fn stays_under(crown: Grade, length: Int, at: Int, level: Int, part: Int, whole: Int) {
  require crown.start > crown.end and length > 0 and whole > 0 and at * whole <= length * part
  claim if scaled_level(crown.start, crown.end, length, at) <= level * length {
    scaled_level(crown.start, crown.end, whole, part) <= level * whole
  }

  mul_monotonic(at * whole, length * part, crown.start - crown.end)
  scaling_keeps_order(scaled_level(crown.start, crown.end, length, at), level * length, whole)
}

pub proof fn was_over(crown: Grade, length: Int, at: Int, level: Int, part: Int, whole: Int) {
  require crown.start > crown.end and length > 0 and whole > 0 and length * part <= at * whole
  claim if scaled_level(crown.start, crown.end, length, at) >= level * length {
    scaled_level(crown.start, crown.end, whole, part) >= level * whole
  }

  mul_monotonic(length * part, at * whole, crown.start - crown.end)
  scaling_keeps_order(scaled_level(crown.start, crown.end, length, at), level * length, whole)
}
