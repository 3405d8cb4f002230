// The state of the interface, and what the engineer can do to it.
part drawing

import ./document { Document }
import ./drain { Drain }
import ./editing { Item, SizeInUse }
import ./form { Form, Question }
import ./geometry { Point, Segment }
import ./network { Kind }
import ./pipe { Pipe }
import ./plan { Plan }
import ./sizes { TableError }
import ./viewport { Area, Viewport }

pub table Page | title: Str {
  plan         | "Plan"
  side_view    | "Side view"
  pipes        | "Pipes"
  manholes     | "Manholes"
  crossings    | "Crossings"
  sizes        | "Sizes"
}

pub data App {
  document: Document,
  viewport: Viewport,
  page: Page = :plan,
  // The name of the structure whose run is in the side view. It stays when the cursor moves off.
  selected: Text? = none,
  // Which of the things under the cursor was chosen, if it's not simply the first.
  picked: Item? = none,
  // The selected row, on a page that's a table.
  row: Size = 0,
  line: Line? = none,
  form: Form? = none,
  // This is shown until the next key.
  notice: Text = "",
  // Why the latest changes aren't in the file. This is shown until they are.
  save_error: Text? = none,
  shows_help: Bool = false,
  wants_export: Bool = false,
  problems_visited: Int = 0,
}

pub fn App.new(take drain: Drain) -> App {
  start = drain.plan.points().first() else Point { east: 0, north: 0 }
  var app = App { viewport: Viewport.at(start), document: Document.new(drain) }
  app.select_at_cursor()
  app.go_to_next_problem()
  app.notice.clear()
  app
}

pub fn App.plan(self) -> read Plan { @document.plan() }
pub fn App.drain(self) -> read Drain { @document.drain() }

fn App.items_at_cursor(self) -> List<Item> {
  editing.items_at(@plan(), @viewport.cursor, @viewport.reach())
}

pub fn App.item_at_cursor(self) -> Item? {
  items = @items_at_cursor()
  if @picked is some(item) and items.has(item) { item } else { items.first() }
}

// Pipes are drawn to a structure even while something else that's there is picked. If that's a
// pipe, its own ends come first.
fn App.structure_at_cursor(self) -> Size? {
  item = try @item_at_cursor()
  if item is :structure(index) { return index }

  here = @items_at_cursor().filter_map(each => if each is :structure(index) { index } else { none })
  :pipe(from) = item else return here.first()
  structures = @plan().structures
  here.min_by(index => (index != from, structures[from].drains_to != structures[index].name))
}

fn App.pick(edit self, item: Item?) {
  @picked = item
  @select_at_cursor()
}

pub fn App.pick_next(edit self) {
  items = @items_at_cursor()
  current = @item_at_cursor() else return @say("There's nothing here to pick.")
  next = ((items.find(current) else panic("it's under the cursor")) + 1) % items.size
  @pick(items[next])
  @say("Picked {editing.description(@plan(), items[next])}, {next + 1} of {items.size} here.")
}

pub fn App.selected_position(self) -> Size? { @drain().position_of(try @selected) }

pub fn App.selected_run(self) -> List<Size> {
  @drain().run_through(@selected_position() else return [])
}

// Of the pipes under the cursor, this is one that the details show. If they show several or none,
// a choice lasts until the cursor moves, and then it's the nearest.
fn App.pipe_at_cursor(self) -> (Size, Segment)? {
  item = try @item_at_cursor()
  var shown = Set<Text>()
  for laid in @drain().pipes {
    if laid is some(pipe) and @is_in_details(pipe, item) { shown.add(pipe.from.name) }
  }

  editing.pipes_at(@plan(), @viewport.cursor, @viewport.reach()).min_by(((index, _)) => {
    name = @plan().structures[index].name
    (not shown.has(name), @picked is none or @selected != name)
  })
}

fn App.is_in_details(self, pipe: Pipe, item: Item) -> Bool {
  match item {
    :structure(index) | :pipe(index) => {
      structure = @plan().structures[index]
      structure.at == if structure.drains_to is none { pipe.to.at } else { pipe.from.at }
    }
    :spot(index) => pipe.spots.any(passed => passed.spot == @plan().spots[index])
    :main(index) => pipe.crossings.any(crossing => crossing.main == @plan().mains[index])
    :street(_) => false
  }
}

fn App.select_at_cursor(edit self) {
  if @item_at_cursor() is some(:structure(index) | :pipe(index)) {
    @selected = @plan().structures[index].name
  } else if @pipe_at_cursor() is some((index, _)) {
    @selected = @plan().structures[index].name
  }
}

fn App.go_to(edit self, point: Point) {
  @viewport.cursor = point
  @pick(none)
}

pub fn App.step(edit self, east: Int, north: Int) {
  @viewport.step(east, north)
  @pick(none)
}

pub fn App.fit(edit self, area: Area) {
  @change_view(Viewport.fitting([@viewport.cursor] + @plan().points(), area))
}

pub fn App.zoom_in(edit self) { @zoom_to(@viewport.zoomed_in()) }
pub fn App.zoom_out(edit self) { @zoom_to(@viewport.zoomed_out()) }

fn App.zoom_to(edit self, viewport: Viewport) {
  @change_view(viewport)

  // A structure that has just come within reach may be drawn in the next square.
  if @item_at_cursor() is some(:structure(index)) { @stay_on(index) }
}

// How far the cursor reaches depends on the zoom.
fn App.change_view(edit self, viewport: Viewport) {
  before = @item_at_cursor()
  @viewport = viewport
  if before is some(:structure(index)) { @stay_on(index) }
  if @item_at_cursor() != before { @select_at_cursor() }
}

fn App.stay_on(edit self, index: Size) {
  if @line is some(:main(_) | :street(_)) { return }  // The cursor is that line's end.

  at = @plan().structures[index].at
  if not @viewport.is_on(at) { @viewport.cursor = at }
  @picked = :structure(index)
}

// Goes through the structures in the order that they were placed.
pub fn App.go_to_next_structure(edit self, direction: Int) {
  structures = @plan().structures
  if structures.is_empty() { return }
  next = structures.find_where(each => @selected == each.name).map(index => index + direction)
  @go_to(structures[(next else 0).floor_mod(structures.size)].at)
}

pub fn App.go_downstream(edit self) {
  below = @drain().network.next[@selected_position() else return] else return
  @go_to(@drain().structure(below).at)
}

pub fn App.go_upstream(edit self) {
  above = @drain().deepest_feeder(@selected_position() else return) else return
  @go_to(@drain().structure(above).at)
}

pub fn App.turn_to(edit self, page: Page) {
  @page = page
  @row = 0
  @line = none
}

pub fn App.go_to_next_problem(edit self) {
  count = @document.design.problems.size
  if count == 0 { return @say("There are no problems.") }

  index = @problems_visited % count
  problem = @document.design.problems[index]
  @problems_visited += 1

  // A spot level may be to one side of the place where it holds its pipe down.
  @go_to(if problem.mark is some(:spot(spot)) { @plan().spots[spot].at } else { problem.at })
  @picked = problem.mark

  // The side view has to show the culprit. A structure that's blamed may be on another run too.
  if problem.culprit is some(culprit)
      and (problem.mark is not none or not @selected_run().has(culprit.position)) {
    @selected = @drain().structure(culprit.position).name
  }

  @say("{index + 1} of {count}: {problem.message}")
}

pub fn App.say(edit self, notice: Str) { @notice = notice }
