import /src/plan { Plan }
import /src/sketch { flat, hill, inlet, main_at, point, straight, with_size }
import ./desk { Desk }

test "a spot level's details give the cover of the pipe that it counts for" {
  var desk = Desk.new(flat())
  expect desk.press("Lg99.5\r")
    .contains("Arrives 0.280 m below outlet O1 because of the low spot at G1.")
  expect lines(desk.app) == ["Spot level G1", "Ground 99.500", "I1-M1 has 1.000 cover"]
}

test "a spot level's details say if no pipe passes it" {
  var desk = Desk.new(flat())
  _ = desk.press("Lkkg99.5\r")
  expect lines(desk.app) == ["Spot level G1", "Ground 99.500", "No pipe passes it."]
}

test "a main's details say if it crosses no pipe" {
  var desk = Desk.new(flat())
  _ = desk.press("Lkwk\r98.6\r200\r")
  expect lines(desk.app) == ["Water main W1, 200 mm", "Top 98.600", "It crosses no pipe."]
}

test "the details say which pipes save height, and what sets the depth only of those" {
  (invert, saves_height) = each((91_113, false), (91_114, true))
  var plan = Plan { ..hill(), uses_fall: true, mains: [main_at("W1", 75, 92.8)] }
  plan.structures[2].kind = :outlet(metres(invert))
  plan.structures.push(inlet("I2", point(180, 100), 95.6, 120, "O1"))
  var desk = Desk.new(plan)
  expect desk.press("").contains("Laid to save height") == saves_height
  expect desk.press("n").contains("Laid to save height") == saves_height
  at_outlet = desk.press("n")
  expect at_outlet.contains("m above") and at_outlet.contains("Depth set by") == saves_height
  expect not desk.press("n").contains("Laid to save height") and desk.app.focus.selected == "I2"
}

test "without the fall, no pipe is said to save height" {
  var desk = Desk.new(hill())
  expect not desk.press("").contains("Laid to") and desk.press("nn").contains("Depth set by M1")
}

test "the details have room for a set size and for saving height, even if a problem wraps" {
  var plan = Plan { ..with_size(hill(), "M1", 375), uses_fall: true }
  (invert, main, verdict) =
    each((91_500, "W1", "0.083 m to spare"), (91_600, "Elm Street trunk main", "0.017 m below"))
  plan.structures[2].kind = :outlet(metres(invert))
  plan.mains = [main_at(main, 75, 92.8)]
  var desk = Desk.new(plan)
  screen = desk.press("n")
  expect screen.contains("Pipe to O1, 375 mm") and screen.contains(verdict)
  expect screen.contains("Laid to save height") and screen.contains("Size set by hand")
}

test "the details are those of a street that's picked, and not of the manhole on it" {
  var desk = Desk.new(straight())
  screen = desk.press("sLL\r\r")
  expect screen.contains("│Street 1") and not screen.contains("Manhole M1")
  expect desk.press("\t").contains("Manhole M1")
}
