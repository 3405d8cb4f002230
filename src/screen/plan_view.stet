// The street plan, seen from above.
import extra/tui { Frame, Style }
import /src/document { Design }
import /src/geometry { Point, Segment }
import /src/network { Kind }
import /src/plan { Street }
import /src/viewport { Area, Viewport }
import ./dots { Dot, Dots }
import ./styles

// From a street's centre line to its kerb, in metres.
const half_street = 7.0

// By the direction of the flow, from north-west to south-east.
const arrows = [["↖", "↑", "↗"], ["←", "·", "→"], ["↙", "↓", "↘"]]

table symbol(kind: Kind) -> Str {
  :inlet(_)  => "▣"
  :manhole   => "●"
  :outlet(_) => "▽"
}

// Places the plan's points on a frame.
data Camera { viewport: Viewport, area: Area }

fn Camera.cell(self, point: Point) -> (Int, Int) { @viewport.cell(point, @area) }

fn Camera.dot(self, point: Point) -> Dot {
  (column, row) = @cell(point)
  Dot { x: 2 * column, y: 4 * row + 1 }
}

fn Camera.put(self, edit frame: Frame, point: Point, text: Str, style: Style) {
  (column, row) = @cell(point)
  frame.put(column, row, text, style)
}

fn Camera.line(self, edit dots: Dots, route: Segment, style: Style) {
  dots.line(@dot(route.from), @dot(route.to), style)
}

// `run` has the positions of the pipes to pick out, and `anchor` is where the line that's being
// drawn starts.
pub fn draw(edit frame: Frame, design: Design, viewport: Viewport, run: [Size], anchor: Point?) {
  camera = Camera { viewport, area: Area { columns: frame.columns, rows: frame.rows } }
  plan = design.drain.plan

  var kerbs = Dots.new(frame.columns, frame.rows)
  draw_kerbs(edit kerbs, camera, plan.streets)
  kerbs.paint(edit frame)
  for street in plan.streets {
    (column, row) = camera.cell(street.route.from)
    frame.put(column, row + 1, street.name, styles.faint)
  }

  var lines = Dots.new(frame.columns, frame.rows)
  draw_pipes(edit lines, camera, design, Set.of(run))
  for main in plan.mains { camera.line(edit lines, main.route, styles.water_main) }
  if anchor is some(from) {
    camera.line(edit lines, Segment { from, to: viewport.cursor }, styles.structure)
  }

  lines.paint(edit frame)
  draw_marks(edit frame, camera, design)
  frame.cursor = camera.cell(viewport.cursor)
}

// A street's centre line, in dots.
data Lane { from: Dot, to: Dot }

fn Lane.length(self) -> F64 { F64(@to.x - @from.x).hypot(F64(@to.y - @from.y)) }

fn Lane.covers(self, dot: Dot, half_width: F64) -> Bool {
  (x, y, dx, dy) = (dot.x - @from.x, dot.y - @from.y, @to.x - @from.x, @to.y - @from.y)
  0 <= x * dx + y * dy <= dx * dx + dy * dy
    and F64((x * dy - y * dx).abs()) < half_width * @length()
}

fn Lane.shifted(self, distance: F64) -> Lane {
  x = nearest_whole(F64(@from.y - @to.y) * distance / @length())
  y = nearest_whole(F64(@to.x - @from.x) * distance / @length())
  Lane { from: @from.moved(x, y), to: @to.moved(x, y) }
}

fn nearest_whole(dots: F64) -> Int { dots.round().to_int() else panic("a lane has a length") }

// A kerb is left open where another street joins.
fn draw_kerbs(edit dots: Dots, camera: Camera, streets: [Street]) {
  // Any narrower, and the kerbs would share their cells with a pipe between them.
  half_width = max(4.0 * half_street / F64(camera.viewport.scale()), 3.0)
  lanes = streets
    .map(street => Lane { from: camera.dot(street.route.from), to: camera.dot(street.route.to) })
    .filter(lane => lane.from != lane.to)
  for lane in lanes {
    for kerb in [lane.shifted(half_width), lane.shifted(-half_width)] {
      for dot in dots.along(kerb.from, kerb.to) {
        if not lanes.any(other => other.covers(dot, half_width - 1.2)) {
          dots.put(dot, styles.faint)
        }
      }
    }
  }
}

// The run is drawn thicker, so that it stands out without colour too.
fn draw_pipes(edit dots: Dots, camera: Camera, design: Design, run: Set<Size>) {
  for position, laid in design.drain.pipes {
    pipe = laid else continue
    (from, to) = (camera.dot(pipe.from.at), camera.dot(pipe.to.at))
    dots.line(from, to, if run.has(position) { styles.selected } else { styles.pipe })
    if run.has(position) {
      (x, y) = if (to.x - from.x).abs() >= (to.y - from.y).abs() { (0, 1) } else { (1, 0) }
      dots.line(from.moved(x, y), to.moved(x, y), styles.selected)
    }
  }
}

fn draw_arrow(edit frame: Frame, camera: Camera, route: Segment) {
  (from, to) = (camera.cell(route.from), camera.cell(route.to))
  (across, down) = ((to.0 - from.0) / 2, to.1 - from.1)
  if max(across.abs(), down.abs()) < 3 { return }

  column = if 2 * across.abs() < down.abs() { 1 } else { 1 + across.sign() }
  row = if 2 * down.abs() < across.abs() { 1 } else { 1 + down.sign() }
  frame.put(to.0 - 2 * across / 3, to.1 - down / 3, arrows[row][column], styles.pipe)
}

// Names go down first, so that none hides a structure.
fn draw_marks(edit frame: Frame, camera: Camera, design: Design) {
  plan = design.drain.plan
  for laid in design.drain.pipes {
    if laid is some(pipe) { draw_arrow(edit frame, camera, pipe.route()) }
  }

  for main in plan.mains {
    camera.put(edit frame, main.route.to, main.name, styles.water_main)
  }

  for spot in plan.spots {
    camera.put(edit frame, spot.at, "×{spot.name}", styles.ground)
  }

  for each in plan.structures {
    camera.put(edit frame, each.at, " {each.name}", styles.plain)
  }

  for each in plan.structures {
    camera.put(edit frame, each.at, symbol(each.kind), styles.structure)
  }

  for problem in design.problems {
    if problem.culprit is not none { camera.put(edit frame, problem.at, "!", styles.culprit) }
  }
}
