// Marking crossings and spot levels with the keys, and what happens when their pipes move away.
import /src/plan { Spot }
import /src/sketch { fork, point, straight }
import ./desk { Desk }

test "a crossing is marked on a pipe, and undo takes it away" {
  var desk = Desk.new(fork())
  expect desk.press("HHHw\r98.7\r200\r").contains("because of the crossing of main W1.")
  expect desk.press("u").contains("The drain works") and desk.app.plan() == fork()
  expect desk.press("rx").contains("Removed W1.") and desk.app.plan() == fork()
}

test "a low spot is marked, and then corrected" {
  var desk = Desk.new(fork())
  expect desk.press("Hg98\r").contains("because of the low spot at G1.")
  expect desk.press("\r99.8\r").contains("The drain works")
}

test "a spot level counts for a pipe that's between the cursor's steps" {
  var plan = fork()
  plan.structures[1].at = point(100, 10)
  var desk = Desk.new(plan)
  expect desk.press("Hg98\r").contains("because of the low spot at G1.")
}

test "a spot level counts for a pipe that ends just short of the cursor" {
  var plan = straight()
  plan.structures[0].at = point(4)
  var desk = Desk.new(plan)
  expect desk.press("lhg97\r").contains("because of the low spot at G1.")
}

// W1 is marked at east 80, and then M1 is moved 4 m north. The pipe misses W1's end by 0.2 m.
fn Desk.with_crossing_left_behind() -> Desk {
  var desk = Desk.new(straight())
  _ = desk.press("Llllw\r98.6\r200\rll\r\t\t\t4\r")
  desk
}

test "a crossing that its pipe has left is a problem, which follows undo and redo" {
  var desk = Desk.with_crossing_left_behind()
  left_behind: List<Text> = [
    "Main W1 is too close to pipe I1-M1.",
    "Crossing W1 is no longer on any pipe.",
  ]
  expect desk.press("").contains("{left_behind[0]} (+1 more)") and desk.problems() == left_behind
  expect desk.press("u")
    .contains("Arrives 0.428 m below outlet O1 because of the crossing of main W1.")
  expect desk.press("r").contains("{left_behind[0]} (+1 more)") and desk.problems() == left_behind
}

test "a stray crossing is no problem once it's on a pipe again, or is removed" {
  var desk = Desk.with_crossing_left_behind()
  expect desk.press("!!").contains("2 of 2: Crossing W1") and desk.app.focus.cursor() == point(80)
  expect desk.press("x").contains("The drain works, and arrives with 0.118 m to spare.")
  _ = desk.press("u\r\t\t\t\t\t\t10\r")
  expect desk.problems() == ["Arrives 0.430 m below outlet O1 because of the crossing of main W1."]
  expect desk.press("x").contains("The drain works, and arrives with 0.118 m to spare.")
}

test "a stray crossing is still a problem with a new level and name" {
  var desk = Desk.with_crossing_left_behind()
  expect desk.press("!\r90\t\tElm\r").contains("Crossing Elm is no longer on any pipe.")
}

test "a spot level is a problem once its pipe is over 3 m away, whatever its level and name" {
  var desk = Desk.new(straight())
  expect desk.press("Llllg99.1\rll\r\t\t\t3\r")
    .contains("Arrives 0.430 m below outlet O1 because of the low spot at G1.")
  expect desk.press("\r\t\t\t4\r").contains("Spot level G1 is no longer on any pipe.")
  expect desk.press("!\r100\tDitch\r").contains("Spot level Ditch is no longer on any pipe.")
  expect desk.press("x").contains("The drain works")
}

test "a main that's drawn, or a spot level that's placed away from every pipe, is no problem" {
  var desk = Desk.new(straight())
  expect desk.press("Llllkkwk\r98.6\r200\rhhhg99.1\r")
    .contains("The drain works, and arrives with 0.120 m to spare.")
  expect desk.app.plan().mains[0].route.to == point(80, 30)
  expect desk.app.plan().spots[0].at == point(50, 30)
}

test "a new spot level needs a pipe if it counts for one where its form puts it" {
  (keys, needs_pipe) = each(
    ("Llll+++jjjg99.9\r", true),
    ("Llll+++jjjjg99.9\r", false),
    ("Llllkkg99.9\t\t\t0\r", true),
    ("Llllg99.9\t\t\t20\r", false),
  )
  var desk = Desk.new(straight())
  expect desk.press(keys).contains("The drain works") and desk.app.plan().spots.size == 1
  _ = desk.press("]\r\t\t\t4\r")
  expect desk.app.plan().structures[1].at == point(100, 4)
  expect desk.problems()
    == if needs_pipe { ["Spot level G1 is no longer on any pipe."] } else { [] }
}

test "a new spot level just off a pipe's end needs a pipe, unless it's past the outlet" {
  (east, needs_pipe) = each((-4, false), (-3, true), (200, true), (201, false))
  var desk = Desk.new(straight())
  expect desk.press("g100\t\t{east}\r").contains("The drain works")
  expect desk.app.plan().spots == [Spot { name: "G1", at: point(east), ground: 100, needs_pipe }]
}

test "a main that was drawn across a pipe may be left behind" {
  var desk = Desk.new(straight())
  expect desk.press("Lllljwkk\r98.6\r200\r").contains("because of the crossing of main W1.")
  expect desk.press("]\r\t\t\t20\r").contains("The drain works")
}
