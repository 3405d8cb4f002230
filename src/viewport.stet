// The cursor, and the part of the plan that's on the screen. The plan is drawn in squares that are
// two columns wide and one row tall.
import ./geometry { Coordinate, Point, max_coordinate }

// The metres in a square, at each zoom.
const scales = [1, 2, 5, 10, 20, 50, 100, 500, 2000]

type Zoom = Int where 0 <= it < scales.size

// The columns and rows that the plan has on the screen.
pub data Area { columns: Int, rows: Int }

pub type Viewport { pub cursor: Point, centre: Point, zoom: Zoom = 2 }

pub fn Viewport.at(point: Point) -> Viewport { Viewport { cursor: point, centre: point } }

// Zooms out until it shows all of these points, and puts the cursor on the first.
pub fn Viewport.fitting(points: [Point], area: Area) -> Viewport {
  centre = Point {
    east: middle(points.map(point => point.east)),
    north: middle(points.map(point => point.north)),
  }

  var viewport = Viewport { cursor: points.first() else centre, centre }
  while viewport.zoom < scales.size - 1 and not points.all(point => viewport.shows(point, area)) {
    viewport.zoom += 1
  }

  viewport
}

fn middle(values: [Coordinate]) -> Coordinate {
  if values.min() is some(least) and values.max() is some(most) { (least + most) / 2 } else { 0 }
}

pub fn Viewport.scale(self) -> Int { scales[@zoom] }

// How near the cursor has to be to pick something, in millimetres. It reaches a square's corners.
pub fn Viewport.reach(self) -> Int { @scale() * 710 }

// Whether the cursor is drawn on a point, and reaches it.
pub fn Viewport.is_on(self, point: Point) -> Bool {
  @square(point.east) == @square(@cursor.east)
    and @square(point.north) == @square(@cursor.north)
    and @cursor.distance_to(point) <= @reach()
}

pub fn Viewport.zoomed_in(self) -> Viewport { Viewport { ..self, zoom: max(@zoom - 1, 0) } }

pub fn Viewport.zoomed_out(self) -> Viewport {
  Viewport { ..self, zoom: min(@zoom + 1, scales.size - 1) }
}

fn Viewport.square(self, coordinate: Int) -> Int {
  (2 * coordinate + @scale()).floor_div(2 * @scale())
}

// The cursor lands on the grid of squares, and stops at the edge of the plan.
pub fn Viewport.step(edit self, east: Int, north: Int) {
  @cursor = Point { east: @stepped(@cursor.east, east), north: @stepped(@cursor.north, north) }
}

fn Viewport.stepped(self, coordinate: Coordinate, squares: Int) -> Coordinate {
  if squares == 0 { return coordinate }
  ((@square(coordinate) + squares) * @scale()).clamp(-max_coordinate, max_coordinate)
}

// The column and row of a point, which may be outside the area.
pub fn Viewport.cell(self, point: Point, area: Area) -> (Int, Int) {
  (
    area.columns / 2 + 2 * (@square(point.east) - @square(@centre.east)),
    area.rows / 2 - (@square(point.north) - @square(@centre.north)),
  )
}

// This leaves room for a name to the right.
fn Viewport.shows(self, point: Point, area: Area) -> Bool {
  (column, row) = @cell(point, area)
  0 <= column < area.columns - 3 and 0 <= row < area.rows
}

// Scrolls just far enough to keep the cursor away from the edges.
pub fn Viewport.follow_cursor(edit self, area: Area) {
  across = max(area.columns / 4 - 3, 0) * @scale()
  along = max((area.rows - 1) / 2 - 1, 0) * @scale()
  @centre = Point {
    east: @centre.east.clamp(@cursor.east - across, @cursor.east + across),
    north: @centre.north.clamp(@cursor.north - along, @cursor.north + along),
  }
}
