// What each key does, but for those that a dialog or a table's list takes first. Each function
// returns false for a key that it has no use for.
import extra/term_ui as ui
import extra/tui { Event, Key }
import /src/app { App, Page }
import /src/form { Form }
import /src/viewport { Area }

// The squares that the cursor moves with Shift.
const long_step = 5

pub fn handle(edit app: App, event: Event, area: Area) -> Bool {
  :key(key, mods) = event else return false
  if mods is not :plain | :shift { return false }
  if mods is :plain and in_table(edit app, key) { return true }

  app.notice.clear()
  is_used = on_any_page(edit app, key) or match app.page {
    :plan => moving(edit app, key, mods.has_shift, area) or drawing(edit app, key)
    :side_view => along_run(edit app, key)
    :sizes => in_size_table(edit app, key)
    :pipes | :manholes | :crossings => false
  }

  app.focus.scroll_to_cursor(area)
  is_used
}

// These do just what the list does with the arrows, so they leave the notice up.
fn in_table(edit app: App, key: Key) -> Bool {
  count = app.row_count() else return false
  match key {
    :char('j') => if app.row + 1 < count { app.row += 1 }
    :char('k') => if app.row > 0 { app.row -= 1 }
    else => return false
  }

  true
}

fn on_any_page(edit app: App, key: Key) -> Bool {
  if key is :char(digit) and digit.to_digit(10) is some(number) {
    app.turn_to(Page.all.get(Int(number) - 1) else return false)
    return true
  }

  match key {
    :char('n') => app.go_to_next_structure(1)
    :char('N') => app.go_to_next_structure(-1)
    :char(']') => app.go_downstream()
    :char('[') => app.go_upstream()
    :char('!') => app.go_to_next_problem()
    :char('u') => app.undo()
    :char('r') => app.redo()
    :char('e') => app.wants_export = true
    :char('?') => app.shows_help = true
    :char('q') => ui.quit()
    else => return false
  }

  true
}

// In squares to the east and to the north.
fn direction(key: Key) -> (Int, Int)? {
  match key {
    :left | :char('h' | 'H') => (-1, 0)
    :down | :char('j' | 'J') => (0, -1)
    :up | :char('k' | 'K') => (0, 1)
    :right | :char('l' | 'L') => (1, 0)
    else => none
  }
}

fn moving(edit app: App, key: Key, has_shift: Bool, area: Area) -> Bool {
  if direction(key) is some((east, north)) {
    squares = if has_shift or key is :char('A'..='Z') { long_step } else { 1 }
    app.step(east * squares, north * squares)
    return true
  }

  match key {
    :char('+' | '=') => app.zoom_in()
    :char('-') => app.zoom_out()
    :char('f') => app.fit(area)
    else => return false
  }

  true
}

fn drawing(edit app: App, key: Key) -> Bool {
  is_drawing = app.line is not none
  match key {
    :char('i') => app.place_structure(:inlet(0))
    :char('m') => app.place_structure(:manhole)
    :char('o') => app.place_structure(:outlet(0))
    :char('g') => app.place_spot()
    :tab => app.pick_next()
    :escape => app.line = none
    :enter | :char('p' | 'w' | 's') if is_drawing => app.finish_line()
    :char('p') => app.start_pipe()
    :char('w') => app.line = :main(app.focus.cursor())
    :char('s') => app.line = :street(app.focus.cursor())
    :enter => app.open_item()
    :delete | :char('x') if not is_drawing => app.remove_item()
    else => return false
  }

  true
}

fn along_run(edit app: App, key: Key) -> Bool {
  match direction(key) {
    some((-1, _)) => app.go_upstream()
    some((1, _)) => app.go_downstream()
    else => return false
  }

  true
}

fn in_size_table(edit app: App, key: Key) -> Bool {
  match key {
    :enter => app.form = Form.for_size(app.plan(), app.row)
    :char('a') => app.form = Form.for_size(app.plan(), none)
    :char('c') => app.form = Form.for_rules(app.plan())
    :delete | :char('x') => app.remove_size()
    else => return false
  }

  true
}
