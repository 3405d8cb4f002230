// Short ways to draw a plan in a test.
import ./geometry { Point, Segment }
import ./network { Structure }
import ./plan { Main, Spot }
import ./units { Flow, Level }

pub fn point(east: Int, north: Int = 0) -> Point { Point { east, north } }

pub fn inlet(name: Str, at: Point, ground: Level, inflow: Flow, drains_to: Str?) -> Structure {
  Structure { name, kind: :inlet(inflow), at, ground, drains_to }
}

pub fn manhole(name: Str, at: Point, ground: Level, drains_to: Str?) -> Structure {
  Structure { name, kind: :manhole, at, ground, drains_to }
}

pub fn outlet(name: Str, at: Point, ground: Level, invert: Level) -> Structure {
  Structure { name, kind: :outlet(invert), at, ground }
}

// A main of 200 mm that runs from south to north.
pub fn main_at(name: Str, east: Int, top: Level) -> Main {
  Main { name, route: Segment { from: point(east, -10), to: point(east, 10) }, top, diameter: 200 }
}

pub fn spot_at(name: Str, east: Int, ground: Level) -> Spot {
  Spot { name, at: point(east), ground }
}
