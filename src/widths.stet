// Which part of a segment is inside a shape that has a width. A shape's edge is outside it.
part of geometry

// In millimetres. It's wide enough for any two diameters and two clearances.
pub type Width = Int where 0 <= it <= 240_000

// A place that's a metre from the middle of a shape is on its edge if it's this wide.
const width_per_metre = 2000

// Returns the part of this segment that's in a band around the other, which has round ends.
pub fn Segment.within(self, other: Segment, width: Width) -> Stretch? {
  require @from != @to
  claim @has_all_within(result, other, width)

  proof boxes_miss_nothing(self, other, width)
  if not @may_be_within(other, width) { return none }

  first = @in_circle(other.from, width)
  between = @alongside(other, width)
  last = @in_circle(other.to, width)
  found = spanning(spanning(first, between), last)
  prove every part: Int {
    every other_part: Int {
      every whole: Int {
        if @is_within_at(other, width, part, other_part, whole) { @has_found(found, part, whole) }
      }
    }
  } by {
    is_in_part_of_band(self, other, width, part, other_part, whole)
    spanning_loses_nothing(self, first, between, part, whole)

    // So the place is kept, whichever of the three parts it's in.
    spanning_loses_nothing(self, spanning(first, between), last, part, whole)
  }

  found
}

fn spanning(one: Stretch?, other: Stretch?) -> Stretch? {
  (some(first), some(second)) = (one, other) else return one else other
  Stretch { from: min(first.from, second.from), to: max(first.to, second.to) }
}

// A quick test, of the boxes around the two segments.
pub fn Segment.may_be_within(self, other: Segment, width: Width) -> Bool {
  width_per_metre * gap(@from.east, @to.east, other.from.east, other.to.east) < width
    and width_per_metre * gap(@from.north, @to.north, other.from.north, other.to.north) < width
}

fn gap(from: Coordinate, to: Coordinate, other_from: Coordinate, other_to: Coordinate) -> Int {
  max(min(from, to) - max(other_from, other_to), min(other_from, other_to) - max(from, to))
}

pub fn Segment.overlaps_circle(self, centre: Point, width: Width) -> Bool {
  claim if @enters_circle(centre, width) { result }

  if @from != @to { return @in_circle(centre, width) is not none }
  offset = @from.offset_to(centre)
  offset.dot(offset) * width_per_metre * width_per_metre < width * width
}

// Only the ends of the stretch are rounded, and not whether there is one.
pub fn Segment.in_circle(self, centre: Point, width: Width) -> Stretch? {
  require @from != @to
  claim every part: Int {
    every whole: Int {
      if @is_in_circle_at(centre, width, part, whole) { @has_found(result, part, whole) }
    }
  }

  // By Pythagoras, this is the square of half the chord that the segment's line cuts.
  aside = i128(@side_of(centre) * width_per_metre)
  squared = i128(width) * width * @progress(@to) - aside * aside
  half_chord = if squared > 0 { root_up(squared) } else { 0 }

  (middle, all) = (@progress(centre) * width_per_metre, @progress(@to) * width_per_metre)
  prove every part: Int {
    every whole: Int {
      if @is_in_circle_at(centre, width, part, whole) {
        is_between(0, all, middle - half_chord, middle + half_chord, part, whole)
      }
    }
  } by {
    lies_on_chord(self, centre, width, half_chord, part, whole)
  }

  @where_between(0, all, middle - half_chord, middle + half_chord)
}

// The part that's in a band around the other segment, which has square ends.
fn Segment.alongside(self, other: Segment, width: Width) -> Stretch? {
  claim every part: Int {
    every whole: Int {
      if @is_alongside_at(other, width, part, whole) { @has_found(result, part, whole) }
    }
  }

  all = other.progress(other.to)
  edge = root_up(i128(width) * width * all)
  (start, end) = (other.side_of(@from) * width_per_metre, other.side_of(@to) * width_per_metre)
  between_sides = @where_between(start, end, -edge, edge)
  between_ends = @where_between(other.progress(@from), other.progress(@to), 0, all)
  found = common_part(between_sides, between_ends)
  prove every part: Int {
    every whole: Int {
      if @is_alongside_at(other, width, part, whole) { @has_found(found, part, whole) }
    }
  } by {
    is_between_edges(start, end, square(width) * all, edge, part, whole)
  }

  found
}

fn common_part(one: Stretch?, other: Stretch?) -> Stretch? {
  (first, second) = (try one, try other)
  (from, to) = (max(first.from, second.from), min(first.to, second.to))
  if from <= to { Stretch { from, to } } else { none }
}

// Where something that changes evenly along the segment, from `start` to `end`, is above `low` and
// below `high`.
fn Segment.where_between(self, start: Int, end: Int, low: Int, high: Int) -> Stretch? {
  claim every part: Int {
    every whole: Int {
      if is_between(start, end, low, high, part, whole) { @has_found(result, part, whole) }
    }
  }

  (first, last, all) = if start < end {
    (low - start, high - start, end - start)
  } else if end < start {
    (start - high, start - low, start - end)
  } else {
    (0, if low < start < high { 1 } else { 0 }, 1)
  }

  (from, to) = (max(first, 0), min(last, all))
  found = if from < to { some(@stretch(from, to, all)) } else { none }
  prove every part: Int {
    every whole: Int {
      if is_between(start, end, low, high, part, whole) { @has_found(found, part, whole) }
    }
  } by {
    if start == end {
      rounds_outward(@length(), 0, 1, 1, part, whole)
    } else {
      is_in_stretch(@length(), first, last, all, part, whole)
    }
  }

  found
}
