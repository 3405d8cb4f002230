// The actions that change the plan.
part of app

// The line that's being drawn. A pipe starts at a structure's index in the plan.
pub type Line = pipe(Size) | main(Point) | street(Point)

pub fn App.line_start(self) -> Point? {
  match try @line {
    :pipe(index) => @plan().structures[index].at
    :main(start) | :street(start) => start
  }
}

// A structure splits a pipe that it's put on, and ends the one that's being drawn.
pub fn App.place_structure(edit self, kind: Kind) {
  if @structure_at_cursor() is some(index) {
    @pick(:structure(index))
    return @say("{@plan().structures[index].name} is already here. Enter changes it.")
  }

  var plan = copy @plan()
  splitting = @pipe_at_cursor().map(((index, _)) => index)
  item = editing.add_structure(edit plan, kind, @viewport.cursor, splitting)
  if @line is some(:pipe(from)) { editing.connect(edit plan, from, plan.structures.size - 1) }
  @form = Form.for_item(plan, item, is_new: true)
}

// If the details show a structure that has no pipe of its own, they turn to the one that's marked.
fn App.pipe_to_mark(edit self) -> Segment? {
  (from, route) = try @pipe_at_cursor()
  if @item_at_cursor() is some(:structure(index))
      and not [route.from, route.to].has(@plan().structures[index].at) {
    @pick(:pipe(from))
  }

  route
}

// From far out, a cursor that looks to be on a pipe can be too far from it for a spot to count. So
// the spot goes on the pipe itself.
pub fn App.place_spot(edit self) {
  cursor = @viewport.cursor
  at = @pipe_to_mark().map(route => route.nearest_to(cursor)) else cursor
  var plan = copy @plan()
  item = editing.add_spot(edit plan, at)
  @form = Form.for_item(plan, item, is_new: true)
}

pub fn App.start_pipe(edit self) {
  index = @structure_at_cursor() else return @say("A pipe starts at an inlet or a manhole.")
  if @plan().structures[index].kind is :outlet(_) { return @say("Draw pipes toward the outlet.") }
  @pick(:structure(index))
  @line = :pipe(index)
}

pub fn App.finish_line(edit self) {
  var plan = copy @plan()
  item = match @line else return {
    :pipe(from) => return @finish_pipe(from)
    // A main that ends where it starts marks a crossing of the pipe that's there.
    :main(start) if start == @viewport.cursor => {
      route = @pipe_to_mark() else return @say("Move to the main's other end.")
      editing.add_crossing(edit plan, route, start)
    }
    :main(start) => editing.add_main(edit plan, Segment { from: start, to: @viewport.cursor })
    :street(start) if start == @viewport.cursor => return @say("Move to the street's other end.")
    :street(start) => editing.add_street(edit plan, Segment { from: start, to: @viewport.cursor })
  }

  @line = none
  @form = Form.for_item(plan, item, is_new: true)
}

fn App.finish_pipe(edit self, from: Size) {
  to = @structure_at_cursor()
    else return @say("A pipe ends at a structure. Press m to put a manhole here.")
  if to == from {
    @line = none
    return
  }

  var plan = copy @plan()
  editing.connect(edit plan, from, to)
  @document.change_to(plan) catch tangle { return @say(tangle.message()) }
  @pick(:structure(to))
  @continue_pipe_from(to)
}

// Drawing goes on downstream until the water has somewhere to go.
fn App.continue_pipe_from(edit self, index: Size) {
  @line = if @plan().structures[index].is_dead_end() { :pipe(index) } else { none }
}

pub fn App.open_item(edit self) {
  item = @item_at_cursor() else return @say("There's nothing here to change.")
  @form = Form.for_item(@plan(), item)
}

pub fn App.remove_item(edit self) {
  item = @item_at_cursor() else return @say("There's nothing here to remove.")
  var plan = copy @plan()
  @say("Removed {editing.description(plan, item)}. Press u to bring it back.")
  editing.remove(edit plan, item)
  @document.change_to(plan) catch _ { panic("a removal can't tangle the drain") }
  @pick(none)
}

pub fn App.remove_size(edit self) {
  var plan = copy @plan()
  editing.remove_size(edit plan, @row) catch e {
    match e {
      TableError(error) => return @say(error.message)
      SizeInUse(error) => return @say(error.message)
    }
  }

  @row = min(@row, plan.sizes.rows.size - 1)
  @document.change_to(plan) catch _ { panic("a size can't tangle the drain") }
}

// Closes the form if its answers will do. Otherwise it may return the question to go back to.
pub fn App.submit_form(edit self) -> Question? {
  edit form = @form else return none
  form.apply_to(edit @document) catch refusal {
    form.error = refusal.message
    return refusal.question
  }

  if @form.take()?.subject is some(:item(item)) { @go_on_from(item) }
  none
}

// The cursor stays with an item whose form was accepted, and so does a pipe that's being drawn.
fn App.go_on_from(edit self, item: Item) {
  @picked = item
  if item is :structure(index) | :pipe(index) {
    @go_to(@plan().structures[index].at)
    if @line is some(:pipe(_)) { @continue_pipe_from(index) }
  } else if @item_at_cursor() != item {
    @select_at_cursor()
  }
}

pub fn App.undo(edit self) {
  @line = none
  if not @document.undo() { @say("There's nothing to undo.") }
  @select_at_cursor()
}

pub fn App.redo(edit self) {
  @line = none
  if not @document.redo() { @say("There's nothing to redo.") }
  @select_at_cursor()
}
