// The state of the interface, and what the engineer can do to it.
part drawing

import ./document { Document }
import ./drain { Drain }
import ./editing { Item, SizeInUse }
import ./focus { Focus, Snap }
import ./form { Form, Question }
import ./geometry { Point, Segment }
import ./network { Kind }
import ./plan { Plan }
import ./size_table { TableError }
import ./viewport { Area, Viewport }

pub table Page | title: Str {
  plan         | "Plan"
  side_view    | "Side view"
  pipes        | "Pipes"
  manholes     | "Manholes"
  crossings    | "Crossings"
  sizes        | "Sizes"
}

pub data App {
  document: Document,
  focus: Focus,
  page: Page = :plan,
  // The selected row, on a page that's a table.
  row: Size = 0,
  line: Line? = none,
  form: Form? = none,
  // This is shown until the next key.
  notice: Text = "",
  // Why the latest changes aren't in the file. This is shown until they are.
  save_error: Text? = none,
  shows_help: Bool = false,
  wants_export: Bool = false,
  problems_visited: Int = 0,
}

pub fn App.new(take drain: Drain) -> App {
  start = drain.plan.points().first() else Point { east: 0, north: 0 }
  var app = App { focus: Focus.new(drain, Viewport.at(start)), document: Document.new(drain) }
  app.go_to_next_problem()
  app.notice.clear()
  app
}

pub fn App.plan(self) -> read Plan { @document.plan() }
pub fn App.drain(self) -> read Drain { @document.drain() }

pub fn App.selected_position(self) -> Size? { @focus.selected_position(@drain()) }
pub fn App.selected_run(self) -> List<Size> { @focus.run(@drain()) }

fn App.pick(edit self, item: Item?) { @focus.pick(@document.drain(), item) }

pub fn App.pick_next(edit self) {
  items = @focus.items(@drain())
  current = @focus.item(@drain()) else return @say("There's nothing here to pick.")
  next = ((items.find(current) else panic("it's under the cursor")) + 1) % items.size
  @pick(items[next])
  @say("Picked {editing.description(@plan(), items[next])}, {next + 1} of {items.size} here.")
}

pub fn App.go_to(edit self, point: Point) { @focus.go_to(@document.drain(), point) }
pub fn App.step(edit self, east: Int, north: Int) { @focus.step(@document.drain(), east, north) }

pub fn App.fit(edit self, area: Area) {
  @change_view(Viewport.fitting([@focus.cursor()] + @plan().points(), area), :same_structure)
}

pub fn App.zoom_in(edit self) { @change_view(@focus.viewport.zoomed_in(), :any_structure) }
pub fn App.zoom_out(edit self) { @change_view(@focus.viewport.zoomed_out(), :any_structure) }

// While a main or a street is being drawn, the cursor is its end, and mustn't be moved.
fn App.change_view(edit self, viewport: Viewport, snap: Snap) {
  is_line_end = @line is some(:main(_) | :street(_))
  @focus.change_view(@document.drain(), viewport, if is_line_end { :nothing } else { snap })
}

// Goes through the structures in the order that they were placed.
pub fn App.go_to_next_structure(edit self, direction: Int) {
  structures = @plan().structures
  if structures.is_empty() { return }
  next = structures.find_where(each => @focus.selected == each.name).map(index => index + direction)
  @go_to(structures[(next else 0).floor_mod(structures.size)].at)
}

pub fn App.go_downstream(edit self) {
  below = @drain().network.next[@selected_position() else return] else return
  @go_to(@drain().structure(below).at)
}

pub fn App.go_upstream(edit self) {
  above = @drain().deepest_feeder(@selected_position() else return) else return
  @go_to(@drain().structure(above).at)
}

pub fn App.turn_to(edit self, page: Page) {
  @page = page
  @row = 0
  @line = none
}

// This is none on a page that isn't a table.
pub fn App.row_count(self) -> Size? {
  match @page {
    :plan | :side_view => none
    :pipes => @document.design.pipes.rows.size
    :manholes => @document.design.structures.rows.size
    :crossings => @document.design.crossings.rows.size
    :sizes => @plan().sizes.rows.size
  }
}

pub fn App.go_to_next_problem(edit self) {
  count = @document.design.problems.size
  if count == 0 { return @say("There are no problems.") }

  index = @problems_visited % count
  problem = @document.design.problems[index]
  @problems_visited += 1
  @focus.go_to_problem(@document.drain(), problem)
  @say("{index + 1} of {count}: {problem.message}")
}

pub fn App.say(edit self, notice: Str) { @notice = notice }
