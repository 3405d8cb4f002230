// The actions that change the plan.
part of app

// The line that's being drawn. A pipe starts at a structure's index in the plan.
pub type Line = pipe(Size) | main(Point) | street(Point)

pub fn App.line_start(self) -> Point? {
  match try @line {
    :pipe(index) => @plan().structures[index].at
    :main(start) | :street(start) => start
  }
}

// A structure splits a pipe that it's put on, and ends the one that's being drawn.
pub fn App.place_structure(edit self, kind: Kind) {
  if @focus.structure(@drain()) is some(index) {
    @pick(:structure(index))
    return @say("{@plan().structures[index].name} is already here. Enter changes it.")
  }

  var plan = copy @plan()
  splitting = @focus.pipe(@drain())?.from
  item = editing.add_structure(edit plan, kind, @focus.cursor(), splitting)
  if @line is some(:pipe(from)) { editing.connect(edit plan, from, plan.structures.size - 1) }
  @form = Form.for_item(plan, item, is_new: true)
}

// From far out, a cursor that looks to be on a pipe can be too far from it for a spot to count. So
// the spot goes on the pipe itself.
pub fn App.place_spot(edit self) {
  var at = @focus.cursor()
  if @focus.pipe(@drain()) is some(pipe) {
    @focus.turn_to_pipe(@document.drain(), pipe)
    at = pipe.route.nearest_to(at)
  }

  var plan = copy @plan()
  item = editing.add_spot(edit plan, at)
  @form = Form.for_item(plan, item, is_new: true)
}

pub fn App.start_pipe(edit self) {
  index = @focus.structure(@drain()) else return @say("A pipe starts at an inlet or a manhole.")
  if @plan().structures[index].kind is :outlet(_) { return @say("Draw pipes toward the outlet.") }
  @pick(:structure(index))
  @line = :pipe(index)
}

pub fn App.finish_line(edit self) {
  var plan = copy @plan()
  end = @focus.cursor()
  item = match @line else return {
    :pipe(from) => return @finish_pipe(from)
    // A main that ends where it starts marks a crossing of the pipe that's there.
    :main(start) if start == end => {
      pipe = @focus.pipe(@drain()) else return @say("Move to the main's other end.")
      @focus.turn_to_pipe(@document.drain(), pipe)
      editing.add_crossing(edit plan, pipe.route, start)
    }
    :main(start) => editing.add_main(edit plan, Segment { from: start, to: end })
    :street(start) if start == end => return @say("Move to the street's other end.")
    :street(start) => editing.add_street(edit plan, Segment { from: start, to: end })
  }

  @line = none
  @form = Form.for_item(plan, item, is_new: true)
}

fn App.finish_pipe(edit self, from: Size) {
  to = @focus.structure(@drain())
    else return @say("A pipe ends at a structure. Press m to put a manhole here.")
  if to == from {
    @line = none
    return
  }

  var plan = copy @plan()
  editing.connect(edit plan, from, to)
  @document.change_to(plan) catch error { return @say(error.message()) }
  @pick(:structure(to))
  @continue_pipe_from(to)
}

// Drawing goes on downstream until the water has somewhere to go.
fn App.continue_pipe_from(edit self, index: Size) {
  @line = if @plan().structures[index].is_dead_end() { :pipe(index) } else { none }
}

pub fn App.open_item(edit self) {
  item = @focus.item(@drain()) else return @say("There's nothing here to change.")
  @form = Form.for_item(@plan(), item)
}

pub fn App.remove_item(edit self) {
  item = @focus.item(@drain()) else return @say("There's nothing here to remove.")
  var plan = copy @plan()
  @say("Removed {editing.description(plan, item)}. Press u to bring it back.")
  editing.remove(edit plan, item)
  @document.change_to(plan) catch _ { panic("a removal leaves no pipe or set size behind") }
  @pick(none)
}

pub fn App.remove_size(edit self) {
  var plan = copy @plan()
  editing.remove_size(edit plan, @row) catch e {
    match e {
      TableError(error) => return @say(error.message)
      SizeInUse(error) => return @say(error.message)
    }
  }

  @row = min(@row, plan.sizes.rows.size - 1)
  @document.change_to(plan) catch _ { panic("no pipe is set to the size that was removed") }
}

// Closes the form if its answers will do. Otherwise it may return the question to go back to.
pub fn App.submit_form(edit self) -> Question? {
  edit form = @form else return none
  form.apply_to(edit @document) catch refusal {
    form.error = refusal.message
    return refusal.question
  }

  if @form.take()?.subject is some(:item(item)) { @go_on_from(item) }
  none
}

// The cursor stays with an item whose form was accepted, and so does a pipe that's being drawn.
fn App.go_on_from(edit self, item: Item) {
  if item is :structure(index) | :pipe(index) {
    @go_to(@plan().structures[index].at)
    if @line is some(:pipe(_)) { @continue_pipe_from(index) }
  } else {
    @focus.pick_on_same_run(@document.drain(), item)
  }
}

pub fn App.undo(edit self) {
  @line = none
  if not @document.undo() { @say("There's nothing to undo.") }
  @focus.refresh(@document.drain())
}

pub fn App.redo(edit self) {
  @line = none
  if not @document.redo() { @say("There's nothing to redo.") }
  @focus.refresh(@document.drain())
}
