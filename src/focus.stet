// What the cursor is on, and so what each key will act on. Only this module can change that.
//
//   Enter and x    change or remove `item`, and Tab goes on to the next of `items`.
//   p              starts or ends a pipe at `structure`, and i, m and o are refused there.
//   w, g, i and m  mark or split `pipe`.
//
// The details show `details`, and the side view shows `run`.
import ./drain { Drain }
import ./editing { Item }
import ./geometry { Point, Segment }
import ./plan { Crossing, Main, PassedSpot, Spot, Street }
import ./problems { Problem }
import ./viewport { Area, Viewport }

pub type Focus {
  pub readonly viewport: Viewport,
  // The name of the structure whose run is in the side view. It stays when the cursor moves off.
  pub readonly selected: Text? = none,
  // Which of the things under the cursor was chosen, if it's not simply the first.
  picked: Item? = none,
}

// A pipe under the cursor. `from` is the index in the plan of the structure that it leaves.
pub data NearPipe { from: Size, route: Segment }

// What the details show. A structure's are also those of the pipe that leaves it. A mark's list
// each pipe that it counts for. Structures and pipes go by their positions in the drain.
pub type Details =
  | structure(Size)
  | main(Main, List<(Size, Crossing)>)
  | spot(Spot, List<(Size, PassedSpot)>)
  | street(Street)

// A structure that no pipe leaves stands for those that arrive.
fn Details.pipes(self, drain: Drain) -> List<Size> {
  match self {
    :structure(position) if drain.pipes[position] is none => drain.feeders(position)
    :structure(position) => [position]
    :main(_, crossings) => crossings.map(((position, _)) => position)
    :spot(_, passes) => passes.map(((position, _)) => position)
    :street(_) => []
  }
}

pub fn Focus.new(drain: Drain, viewport: Viewport) -> Focus {
  var focus = Focus { viewport }
  focus.pick(drain, none)
  focus
}

pub fn Focus.cursor(self) -> Point { @viewport.cursor }

pub fn Focus.items(self, drain: Drain) -> List<Item> {
  editing.items_at(drain.plan, @cursor(), @viewport.reach())
}

pub fn Focus.item(self, drain: Drain) -> Item? {
  items = @items(drain)
  if @picked is some(item) and items.has(item) { item } else { items.first() }
}

// Pipes are drawn to a structure even while something else that's there is picked. If that's a
// pipe, it's the pipe's start, or else its end, or else the nearest.
pub fn Focus.structure(self, drain: Drain) -> Size? {
  item = try @item(drain)
  if item is :structure(index) { return index }

  here = @items(drain).filter_map(each => if each is :structure(index) { index } else { none })
  :pipe(from) = item else return here.first()
  if here.has(from) { return from }

  structures = drain.plan.structures
  here.first_where(index => structures[from].drains_to == structures[index].name) else here.first()
}

// Of the pipes under the cursor, it's one that the details show, if there is one. Where that leaves
// a choice, it's the one that was last picked here, or else the nearest.
pub fn Focus.pipe(self, drain: Drain) -> NearPipe? {
  near = editing.pipes_at(drain.plan, @cursor(), @viewport.reach())
    .map(((from, route)) => NearPipe { from, route })
  if near.is_empty() { return none }

  details = @details(drain) else panic("there's a pipe under the cursor")
  starts = Set.of(details.pipes(drain).map(position => drain.structure(position).at))
  shown = near.filter(pipe => starts.has(pipe.route.from))
  choices = if shown.is_empty() { near } else { shown }
  if @picked is none { return choices.first() }
  choices.first_where(pipe => @selected == drain.plan.structures[pipe.from].name)
    else choices.first()
}

// With nothing under the cursor, or just a street that wasn't picked, they stay on the selected
// structure.
pub fn Focus.details(self, drain: Drain) -> Details? {
  plan = drain.plan
  match @item(drain) {
    some(:structure(index) | :pipe(index)) =>
      :structure(drain.position_of(plan.structures[index].name) else panic("it's in the drain"))
    some(:main(index)) => :main(plan.mains[index], drain.crossings_of(plan.mains[index]))
    some(:spot(index)) => :spot(plan.spots[index], drain.passes_of(plan.spots[index]))
    some(:street(index)) if @picked == :street(index) => :street(plan.streets[index])
    some(:street(_)) | none => :structure(try @selected_position(drain))
  }
}

pub fn Focus.selected_position(self, drain: Drain) -> Size? { drain.position_of(try @selected) }

pub fn Focus.run(self, drain: Drain) -> List<Size> {
  drain.run_through(@selected_position(drain) else return [])
}

// Picks an item, or with none the first that's here, and turns the side view to it.
pub fn Focus.pick(edit self, drain: Drain, item: Item?) {
  @picked = item
  @refresh(drain)
}

// Picks an item, and leaves the side view as it is unless that item is out of reach.
pub fn Focus.pick_on_same_run(edit self, drain: Drain, item: Item) {
  @picked = item
  if @item(drain) != item { @refresh(drain) }
}

// Turns the side view to what's now under the cursor. If that's on no run, it stays as it is.
pub fn Focus.refresh(edit self, drain: Drain) {
  index = match @item(drain) else return {
    :structure(index) | :pipe(index) => index
    :spot(_) | :main(_) | :street(_) => @pipe(drain)?.from else return
  }

  @selected = drain.plan.structures[index].name
}

// If the details show a structure that isn't an end of this pipe, they turn to the pipe.
pub fn Focus.turn_to_pipe(edit self, drain: Drain, pipe: NearPipe) {
  if @item(drain) is some(:structure(index))
      and not [pipe.route.from, pipe.route.to].has(drain.plan.structures[index].at) {
    @pick(drain, :pipe(pipe.from))
  }
}

pub fn Focus.go_to(edit self, drain: Drain, point: Point) {
  @viewport.cursor = point
  @pick(drain, none)
}

pub fn Focus.step(edit self, drain: Drain, east: Int, north: Int) {
  @viewport.step(east, north)
  @pick(drain, none)
}

pub fn Focus.go_to_problem(edit self, drain: Drain, problem: Problem) {
  // A spot level may be to one side of the place where it holds its pipe down.
  place = if problem.mark is some(:spot(index)) { drain.plan.spots[index].at } else { problem.at }
  @go_to(drain, place)
  if problem.mark is some(mark) { @pick_on_same_run(drain, mark) }

  // The side view has to show the culprit. A structure that's blamed may be on another run too.
  if problem.culprit is some(culprit)
      and (problem.mark is not none or not @run(drain).has(culprit.position)) {
    @selected = drain.structure(culprit.position).name
  }
}

// How far the cursor reaches depends on the zoom, so a change of view may move it onto a structure.
// That's the one that it was on, or with `any_structure` also one that has just come within reach.
pub type Snap = nothing | same_structure | any_structure

pub fn Focus.change_view(edit self, drain: Drain, viewport: Viewport, snap: Snap) {
  before = @item(drain)
  @viewport = viewport
  if before is some(:structure(index)) and snap is not :nothing { return @stay_on(drain, index) }

  after = @item(drain)
  if after != before { @refresh(drain) }
  if after is some(:structure(index)) and snap is :any_structure { @stay_on(drain, index) }
}

fn Focus.stay_on(edit self, drain: Drain, index: Size) {
  at = drain.plan.structures[index].at
  if not @viewport.is_on(at) { @viewport.cursor = at }
  @pick_on_same_run(drain, :structure(index))
}

pub fn Focus.scroll_to_cursor(edit self, area: Area) { @viewport.follow_cursor(area) }
