import /src/editing { Item }
import /src/plan { Plan }
import /src/sketch { flat, inlet, main_at, main_between, manhole, outlet, point, sample_table }
import ./desk { Desk }
import ./details

fn Desk.is_on_symbol(edit self, symbol: Char) -> Bool {
  frame = @frame()
  (column, row) = frame.cursor else return false
  frame.text().lines()[row].char_list()[column] == symbol
}

test "a zoom in keeps the cursor on its structure" {
  var desk = Desk.new(flat())
  expect desk.press(each("Lll+", "Lll++++", "--ll+", "--llf")).contains("Manhole M1")
  expect desk.is_on_symbol('●')
  expect desk.press("\r101\r").contains("Arrives 0.220 m below outlet O1")
  expect desk.app.plan().structures.map(each => each.ground) == [100, 101, 100]
}

test "a zoom out turns the details to the structure that comes under the cursor" {
  var desk = Desk.new(flat())
  expect desk.press("+LLllll").contains("Inlet I1")
  key = each("-", "f")
  expect desk.press(key).contains("Manhole M1")
  expect if key == "-" { desk.is_on_symbol('●') } else { desk.app.focus.cursor() == point(140) }
  expect desk.press("x").contains("Removed M1.")
}

test "a zoom doesn't move the end of a main that's being drawn" {
  var desk = Desk.new(flat())
  _ = desk.press("LllKwJ+\r90\r200\r")
  expect desk.app.plan().mains == [main_between(point(140, 100), point(140), 90, 200)]
}

// Two drains that are drawn as one line when the plan opens.
fn twins() -> Plan {
  Plan {
    ..Plan.new(),
    sizes: sample_table(),
    structures: [
      inlet("I1", point(0), 100, 50, "O1"),
      outlet("O1", point(300), 100, 96),
      inlet("I2", point(0, 8), 100, 50, "O2"),
      outlet("O2", point(300, 8), 100, 97.3),
    ],
  }
}

test "after a removal, the details turn to what's left under the cursor" {
  var desk = Desk.new(twins())
  screen = desk.press("Lx")
  expect screen.contains("Removed the pipe from I1.") and screen.contains("Inlet I2")
  expect desk.press("x").contains("Removed the pipe from I2.")
}

test "the details turn to a structure that's said to be here already" {
  var desk = Desk.new(flat())
  expect desk.press("]\t").contains("Inlet I1")
  screen = desk.press("m")
  expect screen.contains("M1 is already here.") and screen.contains("Manhole M1")
}

test "the details are those of an outlet whose ground is to blame" {
  var plan = flat()
  plan.structures[2].ground = 98
  var desk = Desk.new(plan)
  screen = desk.press(each("", "n!"))
  expect screen.contains("the low spot at O1.") and screen.contains("Outlet O1")
  expect desk.press("[").contains("Manhole M1")
}

test "at an outlet that's to blame, the side view still has the pipe that's too low" {
  var plan = twins()
  plan.structures[1] = outlet("O1", point(300), 98, 97.5)
  plan.structures[2] = inlet("I2", point(300, 80), 100, 120, "O1")
  var desk = Desk.new(plan)
  screens = [desk.press(""), desk.press("!")]
  expect screens.all(screen => screen.contains("Outlet O1"))
  expect ["I1", "I2"].all(name => screens.any(screen => screen.contains("from {name} to O1")))
}

test "a crossing goes on the pipe that Tab picked" {
  (tab, north, verdict) = each(
    ("\t", 8, "Arrives 0.680 m below outlet O2 because of the crossing of main W1."),
    ("", 0, "The drain works"),
  )
  var desk = Desk.new(twins())
  expect desk.press("L{tab}w\r98.3\r200\r").contains(verdict)
  route = desk.app.plan().mains[0].route
  expect route.from == point(100, north - 3) and route.to == point(100, north + 3)
}

test "so does a spot level" {
  (tab, north, verdict) = each(
    ("\t", 8, "Arrives 0.480 m below outlet O2 because of the low spot at G1."),
    ("", 0, "The drain works"),
  )
  var desk = Desk.new(twins())
  expect desk.press("L{tab}g99\r").contains(verdict)
  expect desk.app.plan().spots[0].at == point(100, north)
}

fn Desk.flows(self) -> List<Text> {
  @app.document.design.pipes.rows.map(row => "{row[0]}-{row[1]} {row[4]}").sorted()
}

test "a manhole or an inlet splits the pipe that Tab picked" {
  (keys, north, flows) = each(
    ("L\tm100\r", 8, "I1-O1 50.0, I2-M1 50.0, M1-O2 50.0"),
    ("L\ti100\r10\r", 8, "I1-O1 50.0, I2-I3 50.0, I3-O2 60.0"),
    ("Lm100\r", 0, "I1-M1 50.0, I2-O2 50.0, M1-O1 50.0"),
    ("Li100\r10\r", 0, "I1-I3 50.0, I2-O2 50.0, I3-O1 60.0"),
  )
  var desk = Desk.new(twins())
  _ = desk.press(keys)
  expect desk.flows().join(", ") == flows and desk.app.plan().structures[4].at == point(100, north)
}

test "on a mark, a key takes the pipe that the mark's details list" {
  var desk = Desk.new(twins())
  expect desk.press("L\t{each("w\r90\r200\r", "g100\r")}{each("", "lh")}").contains("│I2-O2 ")
  _ = desk.press("m100\r")
  expect desk.flows().has("I2-M1 50.0")
}

test "a pipe stays chosen under a main that crosses both, until the cursor moves" {
  var desk = Desk.new(Plan { ..twins(), mains: [main_at("W1", 100, 90)] })
  (moves, split) = each(("", "I2-M1 50.0"), ("lh", "I1-M1 50.0"))
  expect desk.press("L\t\t\t{moves}").contains("Water main W1")
  _ = desk.press("m100\r")
  expect desk.flows().has(split)
}

test "the details turn to the structure that a pipe is started from" {
  var desk = Desk.new(flat())
  expect desk.press("]\t").contains("Inlet I1") and desk.press("p").contains("Manhole M1")
}

test "they turn from a structure that has no pipe to the one that's being marked" {
  var plan = twins()
  plan.structures.push(outlet("O3", point(100, -5), 100, 96))
  var desk = Desk.new(plan)
  expect desk.press("L").contains("Outlet O3")
  _ = desk.press(each("g", "w\r"))
  expect desk.shown() == "I1" and desk.app.form is not none
}

test "at an outlet, a mark goes on the pipe that arrives there" {
  var desk = Desk.new(twins())
  expect desk.press("LLL\t").contains("Outlet O2")
  _ = desk.press("g99\r")
  expect desk.app.plan().spots[0].at == point(300, 8)
}

test "a pipe is drawn from or to an end of the pipe that Tab picked" {
  (keys, flows) =
    each(("\t\t\tpLLL\r", "I1-O1 50.0, I2-O1 50.0"), ("pLLL\t\t\t\r", "I1-O2 50.0, I2-O2 50.0"))
  var desk = Desk.new(twins())
  _ = desk.press(keys)
  expect desk.flows().join(", ") == flows
}

// Two drains and a main, near enough to each other that most zooms put several under the cursor.
data Block { shifts: [(u8, u8); 7], has_low_bank: Bool }

fn Block.plan(self) -> Plan {
  at = List.filled_by(7, index => {
    (east, north) = @shifts[index]
    point(index % 3 * 40 + east % 39, index / 3 * 8 + north % 8)
  })

  Plan {
    ..Plan.new(),
    structures: [
      inlet("I1", at[0], 100, 50, "M1"),
      manhole("M1", at[1], 100, "O1"),
      outlet("O1", at[2], if @has_low_bank { 96 } else { 100 }, 96),
      inlet("I2", at[3], 100, 50, "M2"),
      manhole("M2", at[4], 100, "O2"),
      outlet("O2", at[5], 100, 96),
    ],
    mains: [main_between(at[6], at[6].moved(0, -14), 90, 200)],
  }
}

const zooms = ["+", "-", "--", "f"]

const strokes = [
  "h", "j", "k", "l", "l", "L", "n", "[", "]", "!", "\t", "\t\t", "\t\t\t", "x", "u", "r", "p",
  "pn\r", "m", "\r\r", "\r\t\t\t60\r", "g99.9\r",
]

// Leaves no form open, and no line half drawn.
fn Desk.wander(edit self, choice: u8) {
  _ = @press(
    if choice % 4 == 0 {
      zooms[choice / 4 % zooms.size]
    } else {
      strokes[choice / 4 % strokes.size]
    }
  )
  (@app.form, @app.line) = (none, none)
  _ = @press("")
}

// The name of the structure in the details, which are also those of the pipe that leaves it.
fn Desk.shown(self) -> Text? {
  ["Inlet" | "Manhole" | "Outlet", name, ..] =
    details.lines(@app)[0].words().list() else return none
  name.trim_suffix(",")
}

// Tries Enter, and returns what it would change.
fn Desk.entered(self) -> Item? {
  var app = copy @app
  app.open_item()
  if app.form?.subject is some(:item(item)) { item } else { none }
}

// Tries these keys, and returns the plan that their form would start from.
fn Desk.offered(self, letters: Str) -> Plan? {
  var app = copy @app
  for letter in letters.chars { _ = drawing(edit app, :char(letter)) }
  (try app.form).draft
}

test "after any keys, Enter and x act on what the details show" (block: Block, choices: [u8; 20]) {
  var desk = Desk.new(block.plan(), 60, 16)
  for choice in choices {
    desk.wander(choice)
    some(:structure(index) | :pipe(index)) = desk.entered() else continue
    name = desk.app.plan().structures[index].name
    expect desk.shown() == name

    var removing = copy desk.app
    removing.remove_item()
    expect removing.notice.contains(" {name}.")
  }
}

test "after any keys, a zoom stays on the same structure" (block: Block, choices: [u8; 20]) {
  var desk = Desk.new(block.plan(), 60, 16)
  for choice in choices {
    desk.wander(choice)
    some(:structure(index)) = desk.entered() else continue
    _ = desk.press(zooms[choice % zooms.size])
    expect desk.entered() == :structure(index)
  }
}

fn Desk.check_marks_and_splits(self) {
  (lines, viewport) = (details.lines(@app), @app.focus.viewport)
  shown = @app.drain().pipes.filter_map(laid => laid).filter(pipe => {
    pipe.route().distance_to(viewport.cursor) <= viewport.reach()
      and (@shown() == pipe.from.name or lines.any(line => line.starts_with(pipe.name())))
  })

  if shown.is_empty() { return }
  places = shown.map(pipe => pipe.route().nearest_to(viewport.cursor))
  expect @offered("g")?.spots.last() is some(spot) and places.has(spot.at)
  expect @offered("ww")?.mains.last() is some(main) and places.has(main.route.middle())
  for key in ["i", "m"] {
    // These are refused where there's a structure already.
    structures = @offered(key)?.structures else continue
    added = structures[structures.size - 1]
    expect structures.first_where(each => each.drains_to == added.name) is some(above)
      and shown.any(pipe => pipe.from.name == above.name)
  }
}

test "after any keys, marks and splits go on a pipe in the details" (
  block: Block,
  choices: [u8; 12],
) {
  var desk = Desk.new(block.plan(), 60, 16)
  for choice in choices {
    desk.wander(choice)
    desk.check_marks_and_splits()
    for _ in 0..choice % 7 {
      desk.app.pick_next()
      desk.check_marks_and_splits()
    }
  }
}

test "j and k move the row of a table" {
  (keys, removed) = each(("6jjx", 450), ("6jjkx", 375))
  var desk = Desk.new(flat())
  _ = desk.press(keys)
  expect desk.app.plan().sizes.rows == flat().sizes.rows.filter(row => row.diameter != removed)
  _ = desk.press("6\rj\x1b?j")
  expect desk.app.row == 0
  _ = desk.press("3j")
  expect desk.app.row == 1
}

const letters_and_arrows = [
  ("j", "\x1b[B"),
  ("k", "\x1b[A"),
  ("h", "\x1b[D"),
  ("l", "\x1b[C"),
  ("J", "\x1b[1;2B"),
  ("K", "\x1b[1;2A"),
  ("H", "\x1b[1;2D"),
  ("L", "\x1b[1;2C"),
]

test "on every page, the letters do what the arrows do" {
  plan = Plan { ..flat(), mains: each([], [main_at("W1", 50, 90), main_at("W2", 200, 90)]) }
  (letter, arrow) = each(letters_and_arrows)
  start = "]{each(1..=6)}{each("", "\x1b[F")}"  // End goes to a table's last row.
  var by_letter = Desk.new(plan, 60, 16), by_arrow = Desk.new(plan, 60, 16)
  expect by_letter.press(start + letter.repeat(2)) == by_arrow.press(start + arrow.repeat(2))
  expect by_letter.app.row == by_arrow.app.row
    and by_letter.app.focus.selected == by_arrow.app.focus.selected
}

test "on an empty plan, each key says what it's missing" {
  (keys, notice) = each(
    ("\r", "There's nothing here to change."),
    ("x", "There's nothing here to remove."),
    ("\t", "There's nothing here to pick."),
    ("!", "There are no problems."),
    ("u", "There's nothing to undo."),
    ("r", "There's nothing to redo."),
    ("p", "A pipe starts at an inlet or a manhole."),
    ("w\r", "Move to the main's other end."),
    ("s\r", "Move to the street's other end."),
  )
  var desk = Desk.new(Plan.new())
  screen = desk.press("")
  expect screen.contains("No pipes are drawn yet.") and screen.contains("Nothing is selected.")
  expect desk.press(keys).contains(notice) and desk.app.plan() == Plan.new()
}

test "Tab goes round what's under the cursor, and says what it picked" {
  var desk = Desk.new(flat())
  expect desk.press("\t").contains("Picked the pipe from I1, 2 of 2 here.")
  expect desk.press("\t").contains("Picked I1, 1 of 2 here.")
}

test "= zooms in" {
  var desk = Desk.new(flat())
  expect desk.press("").contains("steps of 20 m") and desk.press("=").contains("steps of 10 m")
}

test "a table's row moves without clearing the last notice" {
  var desk = Desk.new(flat())
  expect desk.press("6u{each("j", "k", "\x1b[B")}").contains("There's nothing to undo.")
}
