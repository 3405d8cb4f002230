import /src/editing { Item }
import /src/plan { Plan }
import /src/sketch { flat, fork, inlet, main_at, main_between, manhole, outlet, point }
import ./desk { Desk }
import ./details

test "on an empty plan, each key says what it's missing" {
  (keys, notice) = each(
    ("\r", "There's nothing here to change."),
    ("x", "There's nothing here to remove."),
    ("\t", "There's nothing here to pick."),
    ("!", "There are no problems."),
    ("u", "There's nothing to undo."),
    ("r", "There's nothing to redo."),
    ("p", "A pipe starts at an inlet or a manhole."),
    ("w\r", "Move to the main's other end."),
    ("s\r", "Move to the street's other end."),
  )
  var desk = Desk.new(Plan.new())
  screen = desk.press("")
  expect screen.contains("No pipes are drawn yet.") and screen.contains("Nothing is selected.")
  expect desk.press(keys).contains(notice) and desk.app.plan() == Plan.new()
}

test "= zooms in" {
  var desk = Desk.new(flat())
  expect desk.press("").contains("steps of 20 m") and desk.press("=").contains("steps of 10 m")
}

test "any key closes the help, and does nothing else" {
  var desk = Desk.new(fork())
  expect desk.press("?").contains("export the schedule")
  expect not desk.press("x").contains("export the schedule") and desk.app.plan() == fork()
}

test "j and k move the row of a table" {
  (keys, removed) = each(("6jjx", 450), ("6jjkx", 375))
  var desk = Desk.new(flat())
  _ = desk.press(keys)
  expect desk.app.plan().sizes.rows == flat().sizes.rows.filter(row => row.diameter != removed)
  _ = desk.press("6\rj\x1b?j")
  expect desk.app.row == 0
  _ = desk.press("3j")
  expect desk.app.row == 1
}

test "a table's row moves without clearing the last notice" {
  var desk = Desk.new(flat())
  expect desk.press("6u{each("j", "k", "\x1b[B")}").contains("There's nothing to undo.")
}

const letters_and_arrows = [
  ("j", "\x1b[B"),
  ("k", "\x1b[A"),
  ("h", "\x1b[D"),
  ("l", "\x1b[C"),
  ("J", "\x1b[1;2B"),
  ("K", "\x1b[1;2A"),
  ("H", "\x1b[1;2D"),
  ("L", "\x1b[1;2C"),
]

test "on every page, the letters do what the arrows do" {
  plan = Plan { ..flat(), mains: each([], [main_at("W1", 50, 90), main_at("W2", 200, 90)]) }
  (letter, arrow) = each(letters_and_arrows)
  start = "]{each(1..=6)}{each("", "\x1b[F")}"  // End goes to a table's last row.
  var by_letter = Desk.new(plan, 60, 16), by_arrow = Desk.new(plan, 60, 16)
  expect by_letter.press(start + letter.repeat(2)) == by_arrow.press(start + arrow.repeat(2))
  expect by_letter.app.row == by_arrow.app.row
    and by_letter.app.focus.selected == by_arrow.app.focus.selected
}

const any_keys = [
  "3", "4", "5", "6", "\x1b[F", "a900\r1\r100\r", "a20000\r1\r100\r", "c0\t0\r",
  "6c\t\tyes\r1", "6c\t\tno\t2\r1", "6\r\t\t\t0.44\r1", "6\r\t\t\tnone\r1",
  "\r\t\t\t\t300\r", "n\r\t\t\t\t600\r", "[\r\t\t\t\t\t900\r", "\r\t\t\t\tauto\r", "6x1",
  "h", "j", "k", "l", "H", "K", "n", "[", "]", "!", "+", "-", "f", "u", "r", "x", "p", "w", "s",
  "\r", "\x1b", "\t", "i", "1", "2", "i100\r90\r", "i-10000\r10000000\r", "m99.5\r", "m10000\r",
  "o99\r97.5\r", "g98\r", "pn\r", "w\r98.5\r300\r", "wK\r98\r100\r", "sH\r\r",
]

test "whatever is typed, undo gets back to the start" (choices: List<u8>) {
  var desk = Desk.new(fork(), 60, 20)
  _ = desk.press(choices.first_items(25).map(choice => any_keys[choice % any_keys.size]).join(""))
  while desk.app.document.undo() {}
  expect desk.app.plan() == fork()
}

// Two drains and a main, near enough to each other that most zooms put several under the cursor.
data Block { shifts: [(u8, u8); 7], has_low_bank: Bool }

fn Block.plan(self) -> Plan {
  at = List.filled_by(7, index => {
    (east, north) = @shifts[index]
    point(index % 3 * 40 + east % 39, index / 3 * 8 + north % 8)
  })

  Plan {
    ..Plan.new(),
    structures: [
      inlet("I1", at[0], 100, 50, "M1"),
      manhole("M1", at[1], 100, "O1"),
      outlet("O1", at[2], if @has_low_bank { 96 } else { 100 }, 96),
      inlet("I2", at[3], 100, 50, "M2"),
      manhole("M2", at[4], 100, "O2"),
      outlet("O2", at[5], 100, 96),
    ],
    mains: [main_between(at[6], at[6].moved(0, -14), 90, 200)],
  }
}

const zooms = ["+", "-", "--", "f"]

const strokes = [
  "h", "j", "k", "l", "l", "L", "n", "[", "]", "!", "\t", "\t\t", "\t\t\t", "x", "u", "r", "p",
  "pn\r", "m", "\r\r", "\r\t\t\t60\r", "g99.9\r",
]

// Leaves no form open, and no line half drawn.
fn Desk.wander(edit self, choice: u8) {
  _ = @press(
    if choice % 4 == 0 {
      zooms[choice / 4 % zooms.size]
    } else {
      strokes[choice / 4 % strokes.size]
    }
  )
  (@app.form, @app.line) = (none, none)
  _ = @press("")
}

// Tries Enter, and returns what it would change.
fn Desk.entered(self) -> Item? {
  var app = copy @app
  app.open_item()
  if app.form?.subject is some(:item(item)) { item } else { none }
}

// Tries these keys, and returns the plan that their form would start from.
fn Desk.offered(self, letters: Str) -> Plan? {
  var app = copy @app
  for letter in letters.chars { _ = drawing(edit app, :char(letter)) }
  (try app.form).draft
}

test "after any keys, Enter and x act on what the details show" (block: Block, choices: [u8; 20]) {
  var desk = Desk.new(block.plan(), 60, 16)
  for choice in choices {
    desk.wander(choice)
    some(:structure(index) | :pipe(index)) = desk.entered() else continue
    name = desk.app.plan().structures[index].name
    expect desk.shown() == name

    var removing = copy desk.app
    removing.remove_item()
    expect removing.notice.contains(" {name}.")
  }
}

test "after any keys, a zoom stays on the same structure" (block: Block, choices: [u8; 20]) {
  var desk = Desk.new(block.plan(), 60, 16)
  for choice in choices {
    desk.wander(choice)
    some(:structure(index)) = desk.entered() else continue
    _ = desk.press(zooms[choice % zooms.size])
    expect desk.entered() == :structure(index)
  }
}

fn Desk.check_marks_and_splits(self) {
  (lines, viewport) = (details.lines(@app), @app.focus.viewport)
  shown = @app.drain().pipes.filter_map(laid => laid).filter(pipe => {
    pipe.route().distance_to(viewport.cursor) <= viewport.reach()
      and (@shown() == pipe.from.name or lines.any(line => line.starts_with(pipe.name())))
  })

  if shown.is_empty() { return }
  places = shown.map(pipe => pipe.route().nearest_to(viewport.cursor))
  expect @offered("g")?.spots.last() is some(spot) and places.has(spot.at)
  expect @offered("ww")?.mains.last() is some(main) and places.has(main.route.middle())
  for key in ["i", "m"] {
    // These are refused where there's a structure already.
    structures = @offered(key)?.structures else continue
    added = structures[structures.size - 1]
    expect structures.first_where(each => each.drains_to == added.name) is some(above)
      and shown.any(pipe => pipe.from.name == above.name)
  }
}

test "after any keys, marks and splits go on a pipe in the details" (
  block: Block,
  choices: [u8; 12],
) {
  var desk = Desk.new(block.plan(), 60, 16)
  for choice in choices {
    desk.wander(choice)
    desk.check_marks_and_splits()
    for _ in 0..choice % 7 {
      desk.app.pick_next()
      desk.check_marks_and_splits()
    }
  }
}
