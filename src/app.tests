import json
import ./plan_file
import ./sketch { inlet, outlet, point, straight, with_size, zoomed }

// Types these answers into the form's first fields, and accepts it.
fn App.answer(edit self, answers: [Str]) {
  edit form = @form else panic("a form is open")
  for index, answer in answers { form.fields[index].typed = answer }
  _ = @submit_form()
}

type ZoomSteps = Int where -2 <= it <= 6

// One pipe at any slant and zoom. Its ends are given in thirds of a square.
data Scene { zoom: ZoomSteps, from: (i8, i8), to: (i8, i8) }

// A place on a pipe, in 255ths of its length, and how far the cursor is off it, in 256ths of a
// square.
data Aim { along: u8, east: i8, north: i8 }

fn Scene.opened(self) -> (App, Segment)? {
  viewport = zoomed(Viewport.at(point(0)), @zoom)
  ends = [@from, @to].map(
    ((east, north)) => point(viewport.scale() * east / 3, viewport.scale() * north / 3)
  )
  if ends[0] == ends[1] { return none }

  plan = Plan {
    ..Plan.new(),
    structures: [inlet("I1", ends[0], 100, 50, "O1"), outlet("O1", ends[1], 100, 90)],
  }

  drain = Drain.of(plan)
  app = App { focus: Focus.new(drain, viewport), document: Document.new(drain) }
  (app, Segment { from: ends[0], to: ends[1] })
}

// Returns false if the cursor then misses the pipe, or picks one of its ends.
fn App.aim_at(edit self, pipe: Segment, aim: Aim) -> Bool {
  scale = @focus.viewport.scale()
  target = pipe.point_at(pipe.length() * aim.along / 255)
  @go_to(target.moved(scale * aim.east / 256, scale * aim.north / 256))
  @focus.pipe(@drain()) is not none and @focus.item(@drain()) is not some(:structure(_))
}

test "a structure that splits a pipe goes at the nearest place on it" (scene: Scene, aim: Aim) {
  (opened, pipe) = scene.opened() else return
  var app = opened
  if not app.aim_at(pipe, aim) { return }

  cursor = app.focus.cursor()
  (east, north) = (F64(pipe.to.east - pipe.from.east), F64(pipe.to.north - pipe.from.north))
  share = (F64(cursor.east - pipe.from.east) * east + F64(cursor.north - pipe.from.north) * north)
    / (east * east + north * north)

  app.place_structure(each(:manhole, :inlet(0)))
  offered = (app.form else panic("a form is open")).draft.structures[2].at
  half_metre = 0.5 + 1e-9  // This allows for floating point.
  expect (F64(offered.east - pipe.from.east) - share * east).abs() <= half_metre
  expect (F64(offered.north - pipe.from.north) - share * north).abs() <= half_metre
}

test "splitting a pipe loses no mark on it" (scene: Scene, mark: Aim, split: Aim) {
  (opened, pipe) = scene.opened() else return
  var app = opened
  if not app.aim_at(pipe, mark) { return }

  app.place_spot()
  app.answer(["99.1"])
  app.line = :main(app.focus.cursor())
  app.finish_line()
  app.answer(["98.6", "200"])
  if not app.aim_at(pipe, split) { return }

  app.place_structure(:manhole)
  app.answer(["100"])
  pipes = app.drain().pipes.filter_map(laid => laid)
  expect pipes.size == 2 or (app.form is some(form) and form.error.contains("the same place"))
  expect pipes.any(laid => laid.crossings.size == 1) and pipes.any(laid => laid.spots.size == 1)
}

test "a mark counts for the pipe under the cursor, even at its ends" (scene: Scene, aim: Aim) {
  (opened, pipe) = scene.opened() else return
  var app = opened
  _ = app.aim_at(pipe, Aim { ..aim, along: each(0, aim.along, 255) })
  if app.focus.pipe(app.drain()) is none { return }

  app.place_spot()
  app.answer(["99.1"])
  expect app.drain().pipe_from(0).spots is [passed] and passed.spot.needs_pipe

  app.line = :main(app.focus.cursor())
  app.finish_line()
  app.answer(["98.6", "200"])
  expect app.drain().pipe_from(0).crossings is [crossing] and crossing.main.needs_pipe
}

type Sideways = Int where -8 <= it <= 8

// A u8 picks one of the structures.
type Edit =
  | move(u8, north: Sideways)
  | split(east: u8, north: Sideways)
  | connect(u8, u8)
  | remove_pipe(u8)
  | remove_structure(u8)
  | change_crossing(to_north: Sideways)
  | change_spot(north: Sideways)
  | undo
  | redo
  | reopen

fn App.change(edit self, item: Item, answers: [Str]) {
  @form = Form.for_item(@plan(), item)
  @answer(answers)
}

fn App.make(edit self, change: Edit) {
  var plan = copy @plan()
  count = plan.structures.size
  match change {
    :move(_, _) | :connect(_, _) | :remove_pipe(_) | :remove_structure(_) if count == 0 => return
    :move(pick, north) => plan.structures[pick % count].at.north = north
    :connect(from, to) => editing.connect(edit plan, from % count, to % count)
    :remove_pipe(pick) => editing.remove(edit plan, :pipe(pick % count))
    :remove_structure(pick) => editing.remove(edit plan, :structure(pick % count))
    :split(east, north) => {
      @form = none
      @go_to(point(east))
      @place_structure(:manhole)
      if @form is not none { @answer(["100", "", "", "{north}"]) }
      return
    }
    :change_crossing(to_north) =>
      return @change(:main(0), ["90", "", "Elm", "", "", "", "{to_north}"])
    :change_spot(north) => return @change(:spot(0), ["101", "Ditch", "", "{north}"])
    :undo => return @undo()
    :redo => return @redo()
    :reopen => {
      self = App.new(Drain.of(json.decode_saved<Plan>(plan_file.contents(plan))))
      return
    }
  }

  @document.change_to(plan) catch _ {}  // A refusal leaves the plan as it was.
}

test "after any edits, a mark on a pipe either counts or is a problem" (edits: List<Edit>) {
  var app = App.new(Drain.of(straight()))
  app.go_to(point(80))
  app.line = :main(point(80))
  app.finish_line()
  app.answer(["98.6", "200"])
  app.go_to(point(120))
  app.place_spot()
  app.answer(["99.1"])
  app.make(:reopen)  // Now undo can't take the marks away.

  for change in edits {
    app.make(change)
    pipes = app.drain().pipes.filter_map(laid => laid)
    messages = app.document.design.problems.map(problem => problem.message)
    expect messages.has("Crossing {app.plan().mains[0].name} is no longer on any pipe.")
      == pipes.all(pipe => pipe.crossings.is_empty())
    expect messages.has("Spot level {app.plan().spots[0].name} is no longer on any pipe.")
      == pipes.all(pipe => pipe.spots.is_empty())
  }
}

test "any edit that would work on auto works with sizes set" (edits: List<Edit>) {
  var auto = App.new(Drain.of(straight()))
  var sized = App.new(Drain.of(with_size(with_size(straight(), "I1", 600), "M1", each(450, 750))))
  for change in edits {
    if change is :change_crossing(_) | :change_spot(_) { continue }  // These plans have no marks.
    auto.make(change)
    sized.make(change)
    expect sized.plan().structures.map(each => network.Structure { ..each, pipe_size: none })
      == auto.plan().structures
  }
}
