// Why a limit holds a grade down.
part of grade

// What the lowest raised pipe can't get under, no higher one can.
proof fn stops_every_start(span: Span, grade: Grade, limit: Limit, lowest: Grade) {
  require limit.at <= span.length and lowest.end == grade.end + 1
  require scaled_level(grade.start, grade.end, span.length, limit.at) <= limit.ceiling * span.length
  require scaled_level(lowest.start, lowest.end, span.length, limit.at)
    > limit.ceiling * span.length
  require every start: Int {
    if start - lowest.end >= span.min_fall and span.stays_over(grade, start, lowest.end) {
      start >= lowest.start
    }
  }

  claim span.is_held_by(grade, limit)

  unfold span.is_held_by(grade, limit)
  prove every raised: Grade {
    if raised.start >= lowest.start and raised.end == lowest.end {
      scaled_level(raised.start, raised.end, span.length, limit.at) > limit.ceiling * span.length
    }
  } by {
    mul_monotonic(lowest.start, raised.start, span.length - limit.at)
  }
}
