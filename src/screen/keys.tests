import /src/plan { Plan }
import /src/sketch { flat, inlet, outlet, point, sample_table }
import ./desk { Desk }

fn Desk.is_on_symbol(edit self, symbol: Char) -> Bool {
  frame = @frame()
  (column, row) = frame.cursor else return false
  frame.text().lines()[row].char_list()[column] == symbol
}

test "a zoom in keeps the cursor on its structure" {
  var desk = Desk.new(flat())
  expect desk.press(each("Lll+", "Lll++++", "--ll+", "--llf")).contains("Manhole M1")
  expect desk.is_on_symbol('●')
  expect desk.press("\r101\r").contains("Arrives 0.220 m below outlet O1")
  expect desk.app.plan().structures.map(each => each.ground) == [100, 101, 100]
}

test "a zoom out turns the details to the structure that comes under the cursor" {
  var desk = Desk.new(flat())
  expect desk.press("+LLllll").contains("Inlet I1")
  expect desk.press(each("-", "f")).contains("Manhole M1") and desk.is_on_symbol('●')
  expect desk.press("x").contains("Removed M1.")
}

// Two drains that are drawn as one line when the plan opens.
fn twins() -> Plan {
  Plan {
    ..Plan.new(),
    sizes: sample_table(),
    structures: [
      inlet("I1", point(0), 100, 50, "O1"),
      outlet("O1", point(300), 100, 96),
      inlet("I2", point(0, 8), 100, 50, "O2"),
      outlet("O2", point(300, 8), 100, 97.3),
    ],
  }
}

test "after a removal, the details turn to what's left under the cursor" {
  var desk = Desk.new(twins())
  screen = desk.press("Lx")
  expect screen.contains("Removed the pipe from I1.") and screen.contains("Inlet I2")
  expect desk.press("x").contains("Removed the pipe from I2.")
}

test "the details turn to a structure that's said to be here already" {
  var desk = Desk.new(flat())
  expect desk.press("]\t").contains("Inlet I1")
  screen = desk.press("m")
  expect screen.contains("M1 is already here.") and screen.contains("Manhole M1")
}

test "the details are those of an outlet whose ground is to blame" {
  var plan = flat()
  plan.structures[2].ground = 98
  var desk = Desk.new(plan)
  screen = desk.press(each("", "n!"))
  expect screen.contains("the low spot at O1.") and screen.contains("Outlet O1")
  expect desk.press("[").contains("Manhole M1")
}

test "at an outlet that's to blame, the side view still has the pipe that's too low" {
  var plan = twins()
  plan.structures[1] = outlet("O1", point(300), 98, 97.5)
  plan.structures[2] = inlet("I2", point(300, 80), 100, 120, "O1")
  var desk = Desk.new(plan)
  screens = [desk.press(""), desk.press("!")]
  expect screens.all(screen => screen.contains("Outlet O1"))
  expect ["I1", "I2"].all(name => screens.any(screen => screen.contains("from {name} to O1")))
}
