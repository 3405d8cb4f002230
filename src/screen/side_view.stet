// A run of pipes seen from the side, with the water flowing to the right. Distances and levels are
// in millimetres.
import extra/tui { Frame, Style }
import /src/document { Design }
import /src/drain { Drain }
import /src/network { Structure }
import /src/pipe { Pipe }
import /src/units { metres }
import ./caption { Caption, Label }
import ./dots { Dot, Dots }
import ./styles

// The columns for the scale of levels, and those left for the last structure's labels.
const left_margin = 9
const right_margin = 8

// A long run is shown a part at a time, so that each pipe gets about this many columns.
const columns_per_pipe = 8

// A pipe, its position in the drain, and how far along the view it starts.
data Leg { pipe: Pipe, position: Size, start: Int }

fn Leg.end(self) -> Int { @start + @pipe.length }

// Places distances across a frame.
data Ruler { columns: Int, length: Int }

fn Ruler.x(self, distance: Int) -> Int { 2 * left_margin + distance * (2 * @columns - 1) / @length }

fn Ruler.column(self, distance: Int) -> Int { @x(distance) / 2 }

// Places distances and levels in the drawing.
data Axes { ruler: Ruler, rows: Int, lowest: Int, highest: Int }

fn Axes.column(self, distance: Int) -> Int { @ruler.column(distance) }
fn Axes.row(self, level: Int) -> Int { @dot(0, level).y / 4 }

fn Axes.dot(self, distance: Int, level: Int) -> Dot {
  Dot { x: @ruler.x(distance), y: (@highest - level) * (4 * @rows - 1) / (@highest - @lowest) }
}

// `run` has the positions of its pipes, and `selected` is the position of a structure on it.
pub fn draw(edit frame: Frame, design: Design, run: [Size], selected: Size, has_figures: Bool) {
  columns = frame.columns - left_margin - right_margin
  if run.is_empty() or columns < columns_per_pipe { return }

  shown = part_around(run, selected, columns / columns_per_pipe)
  var legs = List<Leg>(), length = 0
  for position in shown {
    pipe = design.drain.pipe_from(position)
    legs.push(Leg { pipe, position, start: length })
    length += pipe.length
  }

  // The captions are laid out first, and the drawing gets the rows that they leave.
  ruler = Ruler { columns, length }
  captions = if has_figures {
    names_and_figures(ruler, legs, design.drain, selected)
  } else {
    [names(ruler, legs, none)]
  }

  rows = frame.rows - captions.size
  if rows < 1 { return }

  levels = legs.flat_map(leg => levels_of(leg.pipe)).sorted()
  axes = Axes { ruler, rows, lowest: levels[0], highest: levels[levels.size - 1] }
  var dots = Dots.new(frame.columns, rows)
  for leg in legs { draw_ground(edit dots, axes, leg) }
  for leg in legs { draw_pipe(edit dots, axes, leg, leg.position == selected) }
  dots.paint(edit frame)

  for level in [axes.lowest, axes.highest] {
    frame.put(0, axes.row(level), "{metres(level)}".pad_start(left_margin - 1), styles.faint)
  }

  for leg in legs { draw_marks(edit frame, axes, leg) }
  for leg in legs { draw_culprits(edit frame, axes, leg, design) }
  for line, caption in captions { caption.draw(edit frame, rows + line) }
  if shown.first() != run.first() { frame.put(0, rows, "◂ more", styles.faint) }
  if shown.last() != run.last() {
    frame.put(frame.columns - 6, rows - 1, "more ▸", styles.faint)
  }
}

fn part_around(run: [Size], selected: Size, count: Size) -> [Size] {
  middle = run.find(selected) else run.size
  first = (middle - count / 2).clamp(0, max(run.size - count, 0))
  run[first..].first_items(count)
}

// Every level that's drawn for a pipe.
fn levels_of(pipe: Pipe) -> List<Int> {
  var levels: List<Int> = [pipe.from.ground.units, pipe.to.ground.units, pipe.end_invert()]
  if pipe.to.kind is :outlet(invert) { levels.push(invert.units) }
  for passed in pipe.spots { levels.push(passed.spot.ground.units) }
  for crossing in pipe.crossings { levels.push(crossing.main.centre()) }
  levels
}

// This includes the shafts, and a dotted line at the level of the outlet.
fn draw_ground(edit dots: Dots, axes: Axes, leg: Leg) {
  pipe = leg.pipe
  if pipe.to.kind is :outlet(invert) {
    for dot in dots.along(axes.dot(0, invert.units), axes.dot(leg.end(), invert.units)) {
      if dot.x % 4 == 0 { dots.put(dot, styles.faint) }
    }
  }

  first = axes.dot(leg.start, pipe.from.ground.units)
  last = axes.dot(leg.end(), pipe.to.ground.units)
  between =
    pipe.spots.map(passed => axes.dot(leg.start + passed.along.from, passed.spot.ground.units))
  surface = [first] + between + [last]
  for index in 1..surface.size { dots.line(surface[index - 1], surface[index], styles.ground) }
  dots.line(first, axes.dot(leg.start, pipe.start_invert()), styles.plain)
  dots.line(last, axes.dot(leg.end(), pipe.end_invert()), styles.plain)
}

fn draw_pipe(edit dots: Dots, axes: Axes, leg: Leg, is_selected: Bool) {
  pipe = leg.pipe
  thickness = axes.dot(0, axes.highest - pipe.size.diameter).y
  style = if is_selected { styles.selected } else { styles.pipe }
  for dot in dots.along(
    axes.dot(leg.start, pipe.crown.start),
    axes.dot(leg.end(), pipe.crown.end),
  ) {
    dots.line(dot, dot.moved(0, thickness), style)
  }
}

fn Axes.put(self, edit frame: Frame, distance: Int, level: Int, text: Str, style: Style) {
  frame.put(@column(distance), @row(level), text, style)
}

fn draw_marks(edit frame: Frame, axes: Axes, leg: Leg) {
  for passed in leg.pipe.spots {
    spot = passed.spot
    axes.put(
      edit frame,
      leg.start + passed.along.from,
      spot.ground.units,
      "×{spot.name}",
      styles.ground,
    )
  }

  for crossing in leg.pipe.crossings {
    main = crossing.main
    axes.put(
      edit frame,
      leg.start + crossing.along.from,
      main.centre(),
      "○{main.name}",
      styles.water_main,
    )
  }

  if leg.pipe.to.kind is :outlet(invert) {
    frame.put(axes.column(leg.end()) + 1, axes.row(invert.units), "◂outlet", styles.structure)
  }
}

// A culprit's label takes the place of its usual mark.
fn draw_culprits(edit frame: Frame, axes: Axes, leg: Leg, design: Design) {
  for problem in design.problems {
    if problem.culprit is some(culprit) and culprit.position == leg.position {
      hold = culprit.hold
      axes.put(
        edit frame,
        leg.start + hold.along,
        hold.level,
        "!{hold.obstacle.label()}",
        styles.culprit,
      )
    }
  }
}

// The invert of the structure at a leg's end. At an outlet, it's the level that the drain arrives
// at.
fn invert_below(drain: Drain, leg: Leg) -> Int {
  if leg.pipe.to.kind is :outlet(_) { return leg.pipe.end_invert() }
  below = drain.network.next[leg.position] else panic("a pipe leads somewhere")
  drain.invert(below) else panic("a pipe arrives there")
}

fn shaft_columns(ruler: Ruler, legs: [Leg]) -> List<Int> {
  legs.map(leg => ruler.column(leg.start)) + [ruler.column(ruler.length)]
}

fn structures_of(legs: [Leg]) -> List<Structure> {
  legs.map(leg => leg.pipe.from) + [legs[legs.size - 1].pipe.to]
}

// `chosen` is the structure to pick out, counted from the first that's in view.
fn names(ruler: Ruler, legs: [Leg], chosen: Size?) -> Caption {
  (shafts, structures) = (shaft_columns(ruler, legs), structures_of(legs))
  labels = List.filled_by(shafts.size, index => Label.at(shafts[index], structures[index].name))
  Caption.new("", labels, chosen)
}

fn names_and_figures(ruler: Ruler, legs: [Leg], drain: Drain, selected: Size) -> List<Caption> {
  (shafts, structures) = (shaft_columns(ruler, legs), structures_of(legs))
  chosen = structures.find(drain.structure(selected))
  inverts = legs.map(leg => leg.pipe.start_invert()) + [invert_below(drain, legs[legs.size - 1])]
  lines: List<(Str, List<Label>)> = [
    ("Ground", below_shafts(shafts, structures.map(structure => "{structure.ground}"))),
    ("Invert", below_shafts(shafts, inverts.map(invert => "{metres(invert)}"))),
    ("Size", below_pipes(shafts, legs.map(leg => "{leg.pipe.size.diameter} mm"))),
    ("Slope", below_pipes(shafts, legs.map(leg => "{leg.pipe.slope()}%"))),
  ]
  var figures = lines.map(((title, labels)) => Caption.new(title, labels, chosen))
  if not figures.all(each => each.is_complete) {
    figures.push(Caption.new("Some figures don't fit", [], none))
  }

  [names(ruler, legs, chosen)] + figures
}

// A figure moves left if it would be cut off at the end of the margin.
fn below_shafts(shafts: [Int], figures: [Text]) -> List<Label> {
  edge = shafts[shafts.size - 1] + 1 + right_margin
  List.filled_by(figures.size, index => {
    Label.at(min(shafts[index], edge - figures[index].size), figures[index])
  })
}

// A pipe's figure may slide along it, but not as far as the next pipe.
fn below_pipes(shafts: [Int], figures: [Text]) -> List<Label> {
  var labels = below_shafts(shafts, figures)
  for index, edit label in labels {
    end = shafts[index + 1]
    overhang = if index == figures.size - 1 { right_margin } else { 0 }
    label.last_start = min(end, end + 1 + overhang - label.text.size)
  }

  labels
}
