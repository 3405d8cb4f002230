// What the cursor is on after a zoom, Tab or a removal, and what the keys then act on.
import /src/plan { Plan }
import /src/sketch { flat, inlet, main_at, main_between, outlet, point, sample_table }
import ./desk { Desk }

fn Desk.is_on_symbol(edit self, symbol: Char) -> Bool {
  frame = @frame()
  (column, row) = frame.cursor else return false
  frame.text().lines()[row].char_list()[column] == symbol
}

test "a zoom in keeps the cursor on its structure" {
  var desk = Desk.new(flat())
  expect desk.press(each("Lll+", "Lll++++", "--ll+", "--llf")).contains("Manhole M1")
  expect desk.is_on_symbol('●')
  expect desk.press("\r101\r").contains("Arrives 0.220 m below outlet O1")
  expect desk.app.plan().structures.map(each => each.ground) == [100, 101, 100]
}

test "a zoom out turns the details to the structure that comes under the cursor" {
  var desk = Desk.new(flat())
  expect desk.press("+LLllll").contains("Inlet I1")
  key = each("-", "f")
  expect desk.press(key).contains("Manhole M1")
  expect if key == "-" { desk.is_on_symbol('●') } else { desk.app.focus.cursor() == point(140) }
  expect desk.press("x").contains("Removed M1.")
}

test "a zoom doesn't move the end of a main that's being drawn" {
  var desk = Desk.new(flat())
  _ = desk.press("LllKwJ+\r90\r200\r")
  expect desk.app.plan().mains == [main_between(point(140, 100), point(140), 90, 200)]
}

test "Tab goes round what's under the cursor, and says what it picked" {
  var desk = Desk.new(flat())
  expect desk.press("\t").contains("Picked the pipe from I1, 2 of 2 here.")
  expect desk.press("\t").contains("Picked I1, 1 of 2 here.")
}

// Two drains that are drawn as one line when the plan opens.
fn twins() -> Plan {
  Plan {
    ..Plan.new(),
    sizes: sample_table(),
    structures: [
      inlet("I1", point(0), 100, 50, "O1"),
      outlet("O1", point(300), 100, 96),
      inlet("I2", point(0, 8), 100, 50, "O2"),
      outlet("O2", point(300, 8), 100, 97.3),
    ],
  }
}

test "after a removal, the details turn to what's left under the cursor" {
  var desk = Desk.new(twins())
  screen = desk.press("Lx")
  expect screen.contains("Removed the pipe from I1.") and screen.contains("Inlet I2")
  expect desk.press("x").contains("Removed the pipe from I2.")
}

test "the details turn to a structure that's said to be here already" {
  var desk = Desk.new(flat())
  expect desk.press("]\t").contains("Inlet I1")
  screen = desk.press("m")
  expect screen.contains("M1 is already here.") and screen.contains("Manhole M1")
}

test "the details are those of an outlet whose ground is to blame" {
  var plan = flat()
  plan.structures[2].ground = 98
  var desk = Desk.new(plan)
  screen = desk.press(each("", "n!"))
  expect screen.contains("the low spot at O1.") and screen.contains("Outlet O1")
  expect desk.press("[").contains("Manhole M1")
}

test "at an outlet that's to blame, the side view still has the pipe that's too low" {
  var plan = twins()
  plan.structures[1] = outlet("O1", point(300), 98, 97.5)
  plan.structures[2] = inlet("I2", point(300, 80), 100, 120, "O1")
  var desk = Desk.new(plan)
  screens = [desk.press(""), desk.press("!")]
  expect screens.all(screen => screen.contains("Outlet O1"))
  expect ["I1", "I2"].all(name => screens.any(screen => screen.contains("from {name} to O1")))
}

test "a crossing goes on the pipe that Tab picked" {
  (tab, north, verdict) = each(
    ("\t", 8, "Arrives 0.680 m below outlet O2 because of the crossing of main W1."),
    ("", 0, "The drain works"),
  )
  var desk = Desk.new(twins())
  expect desk.press("L{tab}w\r98.3\r200\r").contains(verdict)
  route = desk.app.plan().mains[0].route
  expect route.from == point(100, north - 3) and route.to == point(100, north + 3)
}

test "a spot level goes on the pipe that Tab picked" {
  (tab, north, verdict) = each(
    ("\t", 8, "Arrives 0.480 m below outlet O2 because of the low spot at G1."),
    ("", 0, "The drain works"),
  )
  var desk = Desk.new(twins())
  expect desk.press("L{tab}g99\r").contains(verdict)
  expect desk.app.plan().spots[0].at == point(100, north)
}

fn Desk.flows(self) -> List<Text> {
  @app.document.design.pipes.rows.map(row => "{row[0]}-{row[1]} {row[4]}").sorted()
}

test "a manhole or an inlet splits the pipe that Tab picked" {
  (keys, north, flows) = each(
    ("L\tm100\r", 8, "I1-O1 50.0, I2-M1 50.0, M1-O2 50.0"),
    ("L\ti100\r10\r", 8, "I1-O1 50.0, I2-I3 50.0, I3-O2 60.0"),
    ("Lm100\r", 0, "I1-M1 50.0, I2-O2 50.0, M1-O1 50.0"),
    ("Li100\r10\r", 0, "I1-I3 50.0, I2-O2 50.0, I3-O1 60.0"),
  )
  var desk = Desk.new(twins())
  _ = desk.press(keys)
  expect desk.flows().join(", ") == flows and desk.app.plan().structures[4].at == point(100, north)
}

test "on a mark, a key takes the pipe that the mark's details list" {
  var desk = Desk.new(twins())
  expect desk.press("L\t{each("w\r90\r200\r", "g100\r")}{each("", "lh")}").contains("│I2-O2 ")
  _ = desk.press("m100\r")
  expect desk.flows().has("I2-M1 50.0")
}

test "a pipe stays chosen under a main that crosses both, until the cursor moves" {
  var desk = Desk.new(Plan { ..twins(), mains: [main_at("W1", 100, 90)] })
  (moves, split) = each(("", "I2-M1 50.0"), ("lh", "I1-M1 50.0"))
  expect desk.press("L\t\t\t{moves}").contains("Water main W1")
  _ = desk.press("m100\r")
  expect desk.flows().has(split)
}

test "the details turn to the structure that a pipe is started from" {
  var desk = Desk.new(flat())
  expect desk.press("]\t").contains("Inlet I1") and desk.press("p").contains("Manhole M1")
}

test "the details turn from a structure that has no pipe to the pipe that's being marked" {
  var plan = twins()
  plan.structures.push(outlet("O3", point(100, -5), 100, 96))
  var desk = Desk.new(plan)
  expect desk.press("L").contains("Outlet O3")
  _ = desk.press(each("g", "w\r"))
  expect desk.shown() == "I1" and desk.app.form is not none
}

test "at an outlet, a mark goes on the pipe that arrives there" {
  var desk = Desk.new(twins())
  expect desk.press("LLL\t").contains("Outlet O2")
  _ = desk.press("g99\r")
  expect desk.app.plan().spots[0].at == point(300, 8)
}

test "a pipe is drawn from or to an end of the pipe that Tab picked" {
  (keys, flows) =
    each(("\t\t\tpLLL\r", "I1-O1 50.0, I2-O1 50.0"), ("pLLL\t\t\t\r", "I1-O2 50.0, I2-O2 50.0"))
  var desk = Desk.new(twins())
  _ = desk.press(keys)
  expect desk.flows().join(", ") == flows
}
