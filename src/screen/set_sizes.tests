// Setting a pipe's size in its form, and what that means for later edits.
import /src/sketch { flat, fork, hill, incline, point, with_size }
import ./desk { Desk }

fn Desk.pipes(self) -> List<Text> {
  @app.document.design.pipes.rows.map(row => "{row[0]}-{row[1]} {row[3]} {row[6]} {row[7]}")
}

test "a drain that's too low is cured by typing larger sizes" {
  var desk = Desk.new(flat())
  expect desk.press("]\r").contains("Pipe size (mm)     auto")
  expect desk.press("\t\t\t\t{each("400", "0", "big")}\r").contains("Pipe size (mm) has to be a")
  expect desk.press("\x7f\x7f\x7f450\r").contains("Arrives 0.100 m below outlet O1")
  expect desk.press("").contains("Size set by hand") and not desk.press("[").contains("by hand")
  expect desk.press("\r\t\t\t\t\t450\r").contains("arrives with 0.170 m to spare.")
}

test "a size is overruled only while a larger pipe feeds it, and the details say so" {
  var desk = Desk.new(with_size(hill(), "M1", 300))
  screen = desk.press("\r\t120\r]")
  expect screen.contains("M1-O1 is set to 300 mm, but a larger pipe feeds it, so it's laid at 450")
  expect screen.contains("Can't be 300 mm as set") and not screen.contains("by hand")
  expect desk.press("\r").contains("Pipe size (mm)     300")
  expect desk.press("\r[\r\t60\r]").contains("Size set by hand") and desk.problems() == []
}

test "a size lasts through a split and a new name, but not once its pipe is removed" {
  var desk = Desk.new(with_size(incline(), "I1", 600))
  desk.app.go_to(point(50))
  expect desk.press("m").contains("Pipe size (mm)     600")
  _ = desk.press("99\r")
  expect desk.pipes() == ["I1-M1 600 98.400 97.400", "M1-O1 600 97.400 96.400"]
  _ = desk.press("]\r\t\tCreek\r")
  expect desk.pipes() == ["I1-M1 600 98.400 97.400", "M1-Creek 600 97.400 96.400"]
  expect desk.app.plan().structures.map(each => each.pipe_size) == [600, none, 600]

  desk.app.go_to(point(25))
  expect desk.press("x").contains("Removed the pipe from I1.")
  expect desk.press("!pN\r[\r").contains("Pipe size (mm)     auto")
  expect desk.pipes() == ["I1-M1 450 98.550 97.550", "M1-Creek 600 97.400 96.400"]
}

test "a size that's set can't be removed or given another diameter, but its slope can change" {
  plan = with_size(with_size(flat(), "M1", 450), "I1", 450)
  var desk = Desk.new(plan)
  expect desk.press("6\x1b[B\x1b[Bx").contains("I1-M1 is set to 450 mm.")
  expect not desk.press("\r").contains("is set to")
  expect desk.press("{each(460, 600)}\r").contains("I1-M1 is set to 450 mm.")
  expect not desk.press("\x1b").contains("is set to") and desk.app.plan() == plan
  expect desk.press("\r\t\t0.3\r").contains("The drain works, and arrives with 0.050 m to spare.")
}

test "refusing to remove a size names the first pipe that's set to it, and other sizes can go" {
  var desk = Desk.new(with_size(with_size(fork(), "M1", 1200), "I2", 1200))
  expect desk.press("6\r310\r").contains("310") and desk.app.form is none
  expect desk.press("xxxxxxxx").contains("I2-M1 is set to 1200 mm.")
  expect desk.app.plan().sizes.rows.size == 1
}

test "a size that's set stays in the table while a larger feeder overrules it" {
  var desk = Desk.new(with_size(fork(), "M1", 300))
  expect desk.press("6x").contains("M1-O1 is set to 300 mm.")
}
