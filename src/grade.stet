// Lays one straight pipe as high as it can go. All lengths and levels here are in millimetres, and
// the levels are those of the pipe's crown, which is its top.
part shallowest_grade, proofs/grade

// A place where the pipe has to be at or below `ceiling`, unless it can pass over what's there.
pub data Limit { at: Size, ceiling: Int, way_over: Floor? = none }

// To pass over something, the pipe has to be at or above `level` here.
pub data Floor { at: Size, level: Int }

fn Limit.is_within(self, length: Size) -> Bool {
  @at <= length and (@way_over?.at else 0) <= length
}

// The route of a pipe. It can't start above `top`, and has to drop by at least `min_fall`, and by
// no more than any `max_fall`.
pub data Span {
  length: Size,
  min_fall: Size,
  max_fall: Size? = none,
  top: Int,
  limits: List<Limit>,
}
  where length > 0
    and min_fall <= (max_fall else min_fall)
    and limits.all(limit => limit.is_within(length))

// The levels at a pipe's two ends.
pub data Grade { start: Int, end: Int }

pub fn Grade.fall(self) -> Int { @start - @end }

// The level at a distance along the pipe, times its length, so that nothing is rounded.
pub spec fn scaled_level(start: Int, end: Int, length: Int, at: Int) -> Int {
  start * (length - at) + end * at
}

pub spec fn keeps_to(limit: Limit, length: Int, start: Int, end: Int) -> Bool {
  scaled_level(start, end, length, limit.at) <= limit.ceiling * length
    or (limit.way_over is some(floor)
      and scaled_level(start, end, length, floor.at) >= floor.level * length)
}

pub spec fn Span.allows(self, start: Int, end: Int) -> Bool {
  start <= @top
    and start - end >= @min_fall
    and start - end <= (@max_fall else (start - end))
    and every limit in @limits { keeps_to(limit, @length, start, end) }
}

// Returns the grade that ends highest, and of those, the one that starts highest. A higher end is
// never worse for the pipes below, since water can drop in a manhole.
pub fn Span.highest_grade(self) -> Grade {
  claim @allows(result.start, result.end)
  claim every start: Int {
    every end: Int {
      if @allows(start, end) { end <= result.end }
    }
  }

  // A steeper pipe may get over one main and under the next, so no end can be skipped. This search
  // goes no deeper than the mains that are in the way are thick.
  var end = @highest_end_without_mains()
  loop {
    // Every higher end has been ruled out.
    invariant every start: Int {
      every other: Int {
        if @allows(start, other) { other <= end }
      }
    }

    if @highest_start(end) is some(start) { return Grade { start, end } }
    end -= 1
  }
}

fn Span.highest_end_without_mains(self) -> Int {
  claim every start: Int {
    every end: Int {
      if @allows(start, end) { end <= result }
    }
  }

  var highest = @top - @min_fall
  for limit in @limits {
    // No limit takes this bound below an end that's allowed.
    invariant every start: Int {
      every end: Int {
        if @allows(start, end) { end <= highest }
      }
    }

    if limit.way_over is none { highest = min(highest, @highest_end_under(limit)) }
  }

  highest
}

fn Span.highest_end_under(self, limit: Limit) -> Int {
  require limit.at <= @length and limit.way_over is none
  claim every start: Int {
    every end: Int {
      if start - end >= @min_fall and keeps_to(limit, @length, start, end) { end <= result }
    }
  }

  limit.ceiling - (@min_fall * (@length - limit.at)).ceil_div(@length)
}

fn Span.highest_start(self, end: Int) -> Int? {
  claim if result is some(start) { @allows(start, end) }
  claim every other: Int {
    if @allows(other, end) { result is some(start) and other <= start }
  }

  var start = if @max_fall is some(fall) { min(@top, end + fall) } else { @top }
  while start - end >= @min_fall {
    invariant start <= @top and start - end <= (@max_fall else (start - end))

    // Every higher start has been ruled out.
    invariant every other: Int {
      if @allows(other, end) { other <= start }
    }

    broken = @first_broken(Grade { start, end }) else return start
    start = try @start_under(@limits[broken], Grade { start, end })
  }

  none
}

// Lowers the start of a grade that breaks a limit, just far enough to pass under it.
fn Span.start_under(self, limit: Limit, broken: Grade) -> Int? {
  require limit.is_within(@length)
  proved require not keeps_to(limit, @length, broken.start, broken.end)
  claim every other: Int {
    if other <= broken.start and keeps_to(limit, @length, other, broken.end) {
      result is some(start) and other <= start
    }
  }

  if limit.at == @length { return none }
  broken.end + ((limit.ceiling - broken.end) * @length).floor_div(@length - limit.at)
}

fn Span.first_broken(self, grade: Grade) -> Size? {
  @limits.find_where(limit => not @is_clear(grade, limit))
}

fn Span.is_clear(self, grade: Grade, limit: Limit) -> Bool {
  claim result == keeps_to(limit, @length, grade.start, grade.end)

  @is_under(grade, limit) or (limit.way_over is some(floor) and @is_over(grade, floor))
}

fn Span.is_under(self, grade: Grade, limit: Limit) -> Bool {
  claim result
    == (scaled_level(grade.start, grade.end, @length, limit.at) <= limit.ceiling * @length)

  grade.end + (grade.fall() * (@length - limit.at)).ceil_div(@length) <= limit.ceiling
}

fn Span.is_over(self, grade: Grade, floor: Floor) -> Bool {
  claim result == (scaled_level(grade.start, grade.end, @length, floor.at) >= floor.level * @length)

  grade.end + (grade.fall() * (@length - floor.at)).floor_div(@length) >= floor.level
}

// The grade passes under this limit, and no pipe that ended a millimetre higher could, while it
// fell enough and passed over all that the grade does.
pub spec fn Span.is_held_by(self, grade: Grade, limit: Limit) -> Bool {
  opaque
  scaled_level(grade.start, grade.end, @length, limit.at) <= limit.ceiling * @length
    and every raised: Grade {
      if raised.end == grade.end + 1
          and raised.start - raised.end >= @min_fall
          and @passes_over_all_of(grade, raised.start, raised.end) {
        scaled_level(raised.start, raised.end, @length, limit.at) > limit.ceiling * @length
      }
    }
}

pub spec fn Span.passes_over_all_of(self, grade: Grade, start: Int, end: Int) -> Bool {
  every limit in @limits {
    if passes_over(limit, @length, grade.start, grade.end) {
      passes_over(limit, @length, start, end)
    }
  }
}

pub spec fn passes_over(limit: Limit, length: Int, start: Int, end: Int) -> Bool {
  limit.way_over is some(floor)
    and scaled_level(start, end, length, floor.at) >= floor.level * length
}

// Returns the position of the limit that keeps the highest grade from ending any higher, or none
// if it's `top` that does. It's always one that the pipe passes under, and it's a main only when
// nothing else is in the way.
pub fn Span.holding_down(self, highest: Grade) -> Size? {
  proved require @allows(highest.start, highest.end)
  claim if result is some(index) {
    index < @limits.size and @is_held_by(highest, @limits[index])
  }

  claim if result is none {
    highest.start == @top and highest.start - highest.end == @min_fall and every limit in @limits {
      if limit.at == 0 and limit.way_over is none { @top < limit.ceiling }
    }
  }

  raised = Grade { start: highest.end + 1 + @min_fall, end: highest.end + 1 }
  ground = @limits.find_where(limit => limit.way_over is none and not @is_under(raised, limit))
  proof {
    if ground is some(index) { stops_every_start(self, highest, @limits[index], raised) }
  }

  if ground is not none or raised.start > @top { return ground }

  main = @limits.find_where(limit => @is_under(highest, limit) and not @is_under(raised, limit))
  proof {
    if main is some(index) { stops_every_start(self, highest, @limits[index], raised) }
  }

  if main is not none { return main }

  // The pipe dives from over a main to get under something else. It may graze a limit on its way to
  // that main too, so it's the furthest one along that counts.
  diving = Grade { start: @lowest_start_over(highest, raised.end), end: raised.end }
  dived_under = @limits.filter(limit => not @is_clear(diving, limit)).max_by(limit => limit.at)
    else panic("the highest grade can't be raised")
  proof stops_every_start(self, highest, dived_under, diving)
  @limits.find(dived_under)
}

// The lowest start from which a pipe can fall to this end, and pass over all that `grade` does.
fn Span.lowest_start_over(self, grade: Grade, end: Int) -> Int {
  require end >= grade.end
  claim every other: Int {
    (other >= result) == (other - end >= @min_fall and @passes_over_all_of(grade, other, end))
  }

  var start = end + @min_fall
  for index, limit in @limits {
    // The starts from here up are just those that stay over the limits so far.
    invariant every other: Int {
      (other >= start)
        == (other - end >= @min_fall and every i in 0..index {
          if passes_over(@limits[i], @length, grade.start, grade.end) {
            passes_over(@limits[i], @length, other, end)
          }
        })
    }

    if limit.way_over is some(floor) and floor.at < @length and @is_over(grade, floor) {
      start = max(start, @start_over(floor, end))
    }
  }

  start
}

fn Span.start_over(self, floor: Floor, end: Int) -> Int {
  require floor.at < @length
  claim every start: Int {
    (start >= result) == (scaled_level(start, end, @length, floor.at) >= floor.level * @length)
  }

  end + ((floor.level - end) * @length).ceil_div(@length - floor.at)
}
