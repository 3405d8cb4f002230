// Short ways to draw a plan in a test.
import ./geometry { Point, Segment }
import ./network { Structure }
import ./plan { Main, Plan, Spot }
import ./size_table { PipeSize, SizeTable }
import ./units { Diameter, Flow, Level, Slope }
import ./viewport { Viewport }

pub fn point(east: Int, north: Int = 0) -> Point { Point { east, north } }

pub fn inlet(name: Str, at: Point, ground: Level, inflow: Flow, drains_to: Str?) -> Structure {
  Structure { name, kind: :inlet(inflow), at, ground, drains_to }
}

pub fn manhole(name: Str, at: Point, ground: Level, drains_to: Str?) -> Structure {
  Structure { name, kind: :manhole, at, ground, drains_to }
}

pub fn outlet(name: Str, at: Point, ground: Level, invert: Level) -> Structure {
  Structure { name, kind: :outlet(invert), at, ground }
}

// A main of 200 mm that runs from south to north.
pub fn main_at(name: Str, east: Int, top: Level) -> Main {
  Main { name, route: Segment { from: point(east, -10), to: point(east, 10) }, top, diameter: 200 }
}

pub fn main_between(from: Point, to: Point, top: Level, diameter: Diameter) -> Main {
  Main { name: "W1", route: Segment { from, to }, top, diameter }
}

pub fn spot_at(name: Str, east: Int, ground: Level) -> Spot {
  Spot { name, at: point(east), ground }
}

// Sets the size of the pipe that leaves a structure.
pub fn with_size(take plan: Plan, from: Str, diameter: Diameter) -> Plan {
  index = plan.structures.find_where(each => each.name == from) else panic("it's on the plan")
  plan.structures[index].pipe_size = diameter
  plan
}

// Two pipes in a line. The drain arrives 0.12 m above its outlet.
pub fn straight() -> Plan {
  Plan {
    ..Plan.new(),
    structures: [
      inlet("I1", point(0), 100, 50, "M1"),
      manhole("M1", point(100), 100, "O1"),
      outlet("O1", point(200), 100, 97.7),
    ],
  }
}

// One pipe, from I1, whose ground is at 100 m, to O1, which has this ground and invert.
pub fn one_pipe(
  inflow: Flow,
  ground: Level,
  invert: Level,
  end: Point = point(100),
  sizes: SizeTable = sample_table(),
) -> Plan {
  Plan {
    ..Plan.new(),
    sizes,
    structures: [inlet("I1", point(0), 100, inflow, "O1"), outlet("O1", end, ground, invert)],
  }
}

// One pipe of 1200 mm, whose crown falls from 99 m to 98.93 m. It arrives 0.73 m above its outlet.
pub fn trunk() -> Plan {
  one_pipe(1000, ground: 100, invert: 97, sizes: SizeTable.standard())
}

// A table of just these sizes.
pub fn table_of(rows: [PipeSize]) -> SizeTable {
  var sizes = SizeTable.standard()
  for _ in 1..sizes.rows.size { sizes.remove(1) }
  sizes.change(0, rows[0])
  for row in rows[1..] { sizes.add(row) }
  sizes
}

// The sample table, with a greatest slope for 300 mm at most.
pub fn sample_table(max_slope: Slope? = none) -> SizeTable {
  var sizes = SizeTable.standard()
  for row, size in SizeTable.standard().rows {
    sizes.change(row, PipeSize { ..size, max_slope: if row == 0 { max_slope } else { none } })
  }

  sizes
}

// A street that falls at 8%, and is then level.
pub fn hill(inflow: Flow = 50, max_slope: Slope? = none) -> Plan {
  Plan {
    ..Plan.new(),
    sizes: sample_table(max_slope),
    structures: [
      inlet("I1", point(0), 100, inflow, "M1"),
      manhole("M1", point(80), 93.6, "O1"),
      outlet("O1", point(180), 93.6, 90),
    ],
  }
}

// One pipe, under a street that falls at 2%.
pub fn incline(inflow: Flow = 120) -> Plan { one_pipe(inflow, ground: 98, invert: 96) }

// Two pipes under a level street. On auto, the drain arrives 0.22 m below its outlet.
pub fn flat() -> Plan {
  Plan {
    ..Plan.new(),
    sizes: sample_table(),
    structures: [
      inlet("I1", point(0), 100, 50, "M1"),
      manhole("M1", point(150), 100, "O1"),
      outlet("O1", point(300), 100, 97.6),
    ],
  }
}

// Two inlets that join at a manhole. The drain arrives at 97.85 m, which is 0.35 m above its
// outlet.
pub fn fork() -> Plan {
  Plan {
    ..Plan.new(),
    structures: [
      outlet("O1", point(200), 100, 97.5),
      manhole("M1", point(100), 100, "O1"),
      inlet("I1", point(0), 100, 50, "M1"),
      inlet("I2", point(100, 50), 101, 70, "M1"),
    ],
  }
}

// The view that's so many zooms further out, or further in if that's negative.
pub fn zoomed(take viewport: Viewport, steps: Int) -> Viewport {
  for _ in 0..steps.abs() {
    viewport = if steps < 0 { viewport.zoomed_in() } else { viewport.zoomed_out() }
  }

  viewport
}

pub fn with_fall(plan: Plan) -> Plan { Plan { ..plan, uses_fall: true } }

// It falls at 2%, is level, and falls again.
pub fn terrace(inflow: Flow = 120) -> Plan {
  Plan {
    ..Plan.new(),
    sizes: sample_table(),
    structures: [
      inlet("I1", point(0), 100, inflow, "M1"),
      manhole("M1", point(100), 98, "M2"),
      manhole("M2", point(200), 98, "O1"),
      outlet("O1", point(300), 96, 94),
    ],
  }
}

pub fn hill_with_main(east: Int, top: Level) -> Plan {
  Plan { ..hill(), mains: [main_at("W1", east, top)] }
}
