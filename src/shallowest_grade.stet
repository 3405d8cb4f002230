// Finds the grade that takes the least digging, which is the one whose start and end add up
// highest. That sum is called its total.
part of grade

// Of two grades with the same total, the one that ends higher is better for the pipes below.
pub spec fn Grade.digs_no_more_than(self, other: Grade) -> Bool {
  @start + @end > other.start + other.end
    or (@start + @end == other.start + other.end and @end >= other.end)
}

pub fn Span.shallowest_grade(self) -> Grade {
  claim @allows(result.start, result.end)
  claim every other: Grade {
    if @allows(other.start, other.end) { result.digs_no_more_than(other) }
  }

  // A main can block some totals and not lower ones, so this can't bisect. It rules out a band of
  // totals at a time, from the top down, and widens the band for as long as that works.
  var most = 2 * @top - @min_fall, width = 1
  loop {
    // Every higher total has been ruled out.
    invariant every other: Grade {
      if @allows(other.start, other.end) { other.start + other.end <= most }
    }

    match @highest_end_in_band(most - width + 1, most) {
      some(end) if width == 1 => return Grade { start: most - end, end }
      some(_) => width /= 2
      none => (most, width) = (most - width, 2 * width)
    }
  }
}

// Returns a level that no grade with a total from `least` to `most` ends above, or none if there's
// surely no such grade. It's exact for a band of one total.
fn Span.highest_end_in_band(self, least: Int, most: Int) -> Int? {
  claim if least == most and result is some(end) { @allows(most - end, end) }
  claim every other: Grade {
    if @allows(other.start, other.end) and least <= other.start + other.end <= most {
      result is some(end) and other.end <= end
    }
  }

  var end = (most - @min_fall).floor_div(2)
  loop {
    invariant most - 2 * end >= @min_fall

    // Every higher end has been ruled out.
    invariant every other: Grade {
      if @allows(other.start, other.end) and least <= other.start + other.end <= most {
        other.end <= end
      }
    }

    // Of the grades that end here, these have the best chance of passing under, and over.
    (low, high) = (Grade { start: least - end, end }, Grade { start: most - end, end })
    if low.start > @top or (@max_fall is some(fall) and low.fall() > fall) { return none }

    broken = @limits.find_where(limit => not @may_be_clear(low, high, limit)) else return end
    end -= try @tilt_past(@limits[broken], low, high)
  }
}

fn Span.may_be_clear(self, low: Grade, high: Grade, limit: Limit) -> Bool {
  @is_under(low, limit) or (limit.way_over is some(floor) and @is_over(high, floor))
}

// A grade is tilted by lowering its end and raising its start as much, which keeps its total. That
// lowers the far half of the pipe, and raises the near half. Returns the least tilt that takes
// `low` under the limit or `high` over it.
fn Span.tilt_past(self, limit: Limit, low: Grade, high: Grade) -> Int? {
  proved require limit.is_within(@length) and low.end == high.end
  proved require not @may_be_clear(low, high, limit)
  claim if result is some(tilt) { tilt > 0 }
  claim every other: Grade {
    if other.end <= low.end
        and low.start + low.end <= other.start + other.end <= high.start + high.end
        and keeps_to(limit, @length, other.start, other.end) {
      result is some(tilt) and other.end <= low.end - tilt
    }
  }

  under = @tilt_under(limit, low)
  over = @tilt_over(limit.way_over else return under, high)
  if under is some(one) and over is some(other) { min(one, other) } else { under else over }
}

fn Span.tilt_under(self, limit: Limit, grade: Grade) -> Int? {
  proved require limit.at <= @length
  proved require scaled_level(grade.start, grade.end, @length, limit.at) > limit.ceiling * @length
  claim if result is some(tilt) { tilt > 0 }
  claim every other: Grade {
    if other.end <= grade.end
        and other.start + other.end >= grade.start + grade.end
        and scaled_level(other.start, other.end, @length, limit.at) <= limit.ceiling * @length {
      result is some(tilt) and other.end <= grade.end - tilt
    }
  }

  leverage = 2 * limit.at - @length
  if leverage <= 0 { return none }
  @height_above(grade, limit.at, limit.ceiling).ceil_div(leverage)
}

fn Span.tilt_over(self, floor: Floor, grade: Grade) -> Int? {
  proved require floor.at <= @length
  proved require scaled_level(grade.start, grade.end, @length, floor.at) < floor.level * @length
  claim if result is some(tilt) { tilt > 0 }
  claim every other: Grade {
    if other.end <= grade.end
        and other.start + other.end <= grade.start + grade.end
        and scaled_level(other.start, other.end, @length, floor.at) >= floor.level * @length {
      result is some(tilt) and other.end <= grade.end - tilt
    }
  }

  leverage = @length - 2 * floor.at
  if leverage <= 0 { return none }
  (-@height_above(grade, floor.at, floor.level)).ceil_div(leverage)
}

// This is times the length, so that nothing is rounded.
fn Span.height_above(self, grade: Grade, at: Size, level: Int) -> Int {
  claim result == scaled_level(grade.start, grade.end, @length, at) - level * @length

  (grade.end - level) * @length + grade.fall() * (@length - at)
}
