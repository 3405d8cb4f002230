// Which part of a segment is inside a shape that has a width. A shape's edge is outside it.
part of geometry

// In millimetres. It's wide enough for any two diameters and two clearances.
pub type Width = Int where 0 <= it <= 240_000

// A place that's a metre from the middle of a shape is on its edge if it's this wide.
const width_per_metre = 2000

pub fn Segment.overlaps_circle(self, centre: Point, width: Width) -> Bool {
  claim if @enters_circle(centre, width) { result } by { point_in_circle(self, centre, width) }

  if @from != @to { return @in_circle(centre, width) is not none }
  offset = @from.offset_to(centre)
  offset.dot(offset) * width_per_metre * width_per_metre < width * width
}

// Only the ends of the stretch are rounded, and not whether there is one.
pub fn Segment.in_circle(self, centre: Point, width: Width) -> Stretch? {
  require @from != @to
  claim every part: Int {
    every whole: Int {
      if @is_in_circle_at(centre, width, part, whole) { @has_found(result, part, whole) }
    }
  }

  // By Pythagoras, this is the square of half the chord that the segment's line cuts.
  aside = i128(@side_of(centre) * width_per_metre)
  squared = i128(width) * width * @progress(@to) - aside * aside
  half_chord = if squared > 0 { root_up(squared) } else { 0 }

  (middle, all) = (@progress(centre) * width_per_metre, @progress(@to) * width_per_metre)
  (from, to) = (max(middle - half_chord, 0), min(middle + half_chord, all))
  found = if from < to { some(@stretch(from, to, all)) } else { none }
  prove every part: Int {
    every whole: Int {
      if @is_in_circle_at(centre, width, part, whole) { @has_found(found, part, whole) }
    }
  } by {
    lies_on_chord(self, centre, width, half_chord, part, whole)
    is_in_stretch(@length(), middle - half_chord, middle + half_chord, all, part, whole)
  }

  found
}

// The square root, rounded up, of a number that may be too large for `isqrt`.
fn root_up(squared: i128) -> Size {
  require squared >= 0
  claim square(result) >= squared

  var root = F64(squared).sqrt().to_int() else panic("the root fits in an Int")
  while i128(root) * root < squared { root += 1 }
  root
}
