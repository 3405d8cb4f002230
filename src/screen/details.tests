import /src/sketch { flat }
import ./desk { Desk }

test "a spot level's details give the cover of the pipe that it counts for" {
  var desk = Desk.new(flat())
  expect desk.press("Lg99.5\r")
    .contains("Arrives 0.280 m below outlet O1 because of the low spot at G1.")
  expect lines(desk.app) == ["Spot level G1", "Ground 99.500", "I1-M1 has 1.000 cover"]
}

test "a spot level's details say if no pipe passes it" {
  var desk = Desk.new(flat())
  _ = desk.press("Lkkg99.5\r")
  expect lines(desk.app) == ["Spot level G1", "Ground 99.500", "No pipe passes it."]
}

test "a main's details say if it crosses no pipe" {
  var desk = Desk.new(flat())
  _ = desk.press("Lkwk\r98.6\r200\r")
  expect lines(desk.app) == ["Water main W1, 200 mm", "Top 98.600", "It crosses no pipe."]
}
