// Drawing structures and pipes with the keys.
import /src/plan { Plan }
import /src/size_table { SizeTable }
import /src/sketch { flat, fork, manhole, one_pipe, outlet, point }
import ./desk { Desk }

test "a drain is drawn from its inlet down to its outlet" {
  var desk = Desk.new(Plan.new())
  screen = desk.press("i100\r50\rpLLLLm100\rLLLLo100\r97.5\rHHHHKKi101\r70\rpJJ\r")
  expect screen.contains("The drain works, and arrives with 0.350 m to spare.")
  expect desk.app.plan().structures.all(each => fork().structures.has(each))
  expect desk.app.line is none
}

test "a form stays open until its answers will do, and Esc drops it" {
  var desk = Desk.new(fork())
  expect desk.press("Hmq\r").contains("has to be a level") and not desk.session.has_quit()
  expect desk.press("\x7f100\tM1\r").contains("can't both be called M1")
  expect not desk.press("\x1b").contains("Ground level (m)") and desk.app.plan() == fork()
}

test "a pipe that would close a circle is refused" {
  var desk = Desk.new(fork())
  expect desk.press("npn\r").contains("would run in a circle") and desk.app.plan() == fork()
}

test "a pipe can't start at an outlet" {
  var desk = Desk.new(flat())
  screen = desk.press("Np")
  expect screen.contains("Outlet O1") and screen.contains("Draw pipes toward the outlet.")
  expect desk.app.line is none and desk.app.plan() == flat()
}

test "a pipe can't end away from a structure" {
  var desk = Desk.new(flat())
  expect desk.press("pl\r").contains("A pipe ends at a structure. Press m to put a manhole here.")
  expect desk.app.plan() == flat()
}

test "a pipe's drawing ignores x, and stops at Enter on its start or at another page" {
  (keys, is_drawing) = each(("plx", true), ("p\r", false), ("pl21", false))
  var desk = Desk.new(flat())
  expect desk.press(keys).contains("Move downstream.") == is_drawing and desk.app.plan() == flat()
}

test "Delete removes a manhole and both of its pipes" {
  var desk = Desk.new(flat())
  expect desk.press("Lll\x1b[3~").contains("Removed M1. Press u to bring it back.")
  expect desk.problems() == ["No pipe leads on from I1 toward an outlet."]
}

// One pipe, which runs between the cursor's steps of 10 m.
fn slanting() -> Plan {
  one_pipe(50, ground: 100, invert: 97.6, end: point(160, 30), sizes: SizeTable.standard())
}

test "a crossing still counts once a manhole has split its pipe" {
  var desk = Desk.new(slanting())
  too_low = "Arrives 0.208 m below outlet O1 because of the crossing of main W1."
  expect desk.press("Lllkw\r98.6\r200\r").contains(too_low)
  expect desk.press("lm100\r").contains(too_low)
  expect desk.app.plan().structures[2].at == point(79, 15)
  expect desk.app.document.design.crossings.rows is [["W1", "I1", "M1", _, _, "under", "0.300"]]
}

test "a ditch still counts once a manhole has split its pipe" {
  var desk = Desk.new(slanting())
  expect desk.press("Lllkg99.1\rlm100\r")
    .contains("Arrives 0.208 m below outlet O1 because of the low spot at G1.")
}

test "another place can be typed for a manhole that splits a pipe" {
  var desk = Desk.new(slanting())
  _ = desk.press("Llllkm100\t\t\t10\r")
  expect desk.app.plan().structures[2] == manhole("M1", point(79, 10), 100, "O1")
}

test "an outlet splits no pipe, and stays at the cursor" {
  var desk = Desk.new(slanting())
  _ = desk.press("Llllko100\r97\r")
  expect desk.app.plan().structures
    == slanting().structures + [outlet("O2", point(80, 10), 100, 97)]
}
