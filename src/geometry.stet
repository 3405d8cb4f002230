// Places on the street plan, which are in whole metres, and distances along lines, which are in
// millimetres.
part widths, proofs/geometry, proofs/widths

import ./roots { root_up }

pub const max_coordinate = 100_000

pub type Coordinate = Int where -max_coordinate <= it <= max_coordinate

// How far to one side of a line something counts, in metres.
pub type Reach = Int where 0 <= it <= max_coordinate

pub data Point { east: Coordinate, north: Coordinate }
pub data Segment { from: Point, to: Point }

// A part of a segment, given by its distances from the segment's start.
pub data Stretch { from: Size, to: Size }

// It stops at the edge of the plan.
pub fn Point.moved(self, east: Int, north: Int) -> Point {
  Point {
    east: (@east + east).clamp(-max_coordinate, max_coordinate),
    north: (@north + north).clamp(-max_coordinate, max_coordinate),
  }
}

data Offset { east: Int, north: Int }

fn Point.offset_to(self, other: Point) -> Offset {
  Offset { east: other.east - @east, north: other.north - @north }
}

fn Offset.dot(self, other: Offset) -> Int { @east * other.east + @north * other.north }
fn Offset.cross(self, other: Offset) -> Int { @east * other.north - @north * other.east }

spec fn square(number: Int) -> Int { number * number }

// This rounds up, so that a pipe's true slope is never less than its stated one.
pub fn Point.distance_to(self, other: Point) -> Size {
  spec exact = (square(other.east - @east) + square(other.north - @north)) * 1_000_000
  claim square(result) >= exact and (result == 0 or square(result - 1) < exact)

  offset = @offset_to(other)
  squared = offset.dot(offset) * 1_000_000
  root = squared.isqrt()
  if root * root < squared { root + 1 } else { root }
}

pub fn Segment.length(self) -> Size { @from.distance_to(@to) }

fn Segment.direction(self) -> Offset { @from.offset_to(@to) }

// This is positive to the left of the segment's line, negative to its right and 0 on it.
fn Segment.side_of(self, point: Point) -> Int { @direction().cross(@from.offset_to(point)) }

// How far along the segment a point lies, from 0 at its start to `progress(to)` at its end.
fn Segment.progress(self, point: Point) -> Int { @direction().dot(@from.offset_to(point)) }

// The stretch between two fractions of the length, rounded outward.
fn Segment.stretch(self, from: Int, to: Int, whole: Int) -> Stretch {
  require 0 <= from <= to <= whole and whole > 0
  claim result.from == (@length() * from).floor_div(whole)
  claim result.to == (@length() * to).ceil_div(whole)

  Stretch {
    from: @length().mul_div(from, whole, :down) else panic("a part is no longer than the whole"),
    to: @length().mul_div(to, whole, :up) else panic("a part is no longer than the whole"),
  }
}

pub fn Segment.contains(self, point: Point) -> Bool {
  @meeting(Segment { from: point, to: point }) is not none
}

// Returns the part of this segment that the other one crosses, touches or runs along.
pub fn Segment.meeting(self, other: Segment) -> Stretch? {
  require @from != @to
  claim never panics

  (from, to, whole) = try @exact_meeting(other)
  @stretch(from, to, whole)
}

// Returns the part of this segment's line that's within `reach` millimetres of their meeting,
// rounded inward.
pub fn Segment.around_meeting(self, other: Segment, reach: Size) -> Stretch? {
  require @from != @to
  claim @is_near_meeting(result, other, reach)

  (from, to, all) = try @exact_meeting(other)
  (first, last) = (@stretch(from, from, all).to, @stretch(to, to, all).from)
  found = Stretch { from: max(first - reach, 0), to: last + reach }
  prove every part: Int {
    every whole: Int {
      if whole > 0 and found.includes(@length(), part, whole) {
        @meets_near(other, reach, part, whole)
      }
    }
  } by {
    they_meet_at_each_end(self, other, from, all, first, reach, part, whole)
    they_meet_at_each_end(self, other, to, all, last, reach, part, whole)
  }

  found
}

// Returns `(from, to, whole)`, where they meet from `from / whole` to `to / whole` of the way
// along.
fn Segment.exact_meeting(self, other: Segment) -> (Int, Int, Int)? {
  (first_side, last_side) = (@side_of(other.from), @side_of(other.to))
  if first_side == 0 and last_side == 0 { return @overlap(other) }

  (start_side, end_side) = (other.side_of(@from), other.side_of(@to))
  if first_side.sign() == last_side.sign() or start_side.sign() == end_side.sign() { return none }
  (start_side.abs(), start_side.abs(), start_side.abs() + end_side.abs())
}

// The other segment has to lie on this one's line.
fn Segment.overlap(self, other: Segment) -> (Int, Int, Int)? {
  whole = @progress(@to)
  from = max(min(@progress(other.from), @progress(other.to)), 0)
  to = min(max(@progress(other.from), @progress(other.to)), whole)
  if from <= to { (from, to, whole) } else { none }
}

// Returns the place on the segment that's nearest to a point, if that's within `reach` metres.
pub fn Segment.passing(self, point: Point, reach: Reach) -> Stretch? {
  require @from != @to
  claim never panics

  (progress, whole) = (@progress(point), @progress(@to))
  nearest = progress.clamp(0, whole)
  is_near = if progress == nearest {
    @side_of(point).abs() * 1000 <= reach * @length()
  } else {
    @distance_to(point) <= reach * 1000
  }

  if is_near { @stretch(nearest, nearest, whole) } else { none }
}

pub fn Segment.stops_short_of(self, point: Point) -> Bool { @progress(point) > @progress(@to) }

// The distance from a point to the nearest part of the segment.
pub fn Segment.distance_to(self, point: Point) -> Int {
  if @progress(point) <= 0 { return @from.distance_to(point) }
  if @progress(point) >= @progress(@to) { return @to.distance_to(point) }
  @side_of(point).abs() * 1_000_000 / @length()
}

// The place on the segment that's nearest to a point, rounded to whole metres.
pub fn Segment.nearest_to(self, point: Point) -> Point {
  if @from == @to { return @from }

  whole = @progress(@to)
  @part_way(@progress(point).clamp(0, whole), whole)
}

// The point that's nearest to a distance along the segment.
pub fn Segment.point_at(self, along: Size) -> Point {
  require along <= @length() and @from != @to

  @part_way(along, @length())
}

pub fn Segment.middle(self) -> Point { @part_way(1, 2) }

fn Segment.part_way(self, part: Int, whole: Int) -> Point {
  Point {
    east: @from.east + share(@direction().east, part, whole),
    north: @from.north + share(@direction().north, part, whole),
  }
}

fn share(distance: Int, part: Int, whole: Int) -> Int {
  distance.mul_div(part, whole, :half_up) else panic("a part is no longer than the whole")
}
