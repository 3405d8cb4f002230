import /src/editing { Item }
import /src/focus { Focus }
import /src/geometry { Point, Segment }
import /src/plan { Main, Plan, Spot, Street }
import /src/schedule
import /src/size_table { SizeTable }
import /src/sketch {
  flat, fork, hill, incline, inlet, main_at, main_between, manhole, one_pipe, outlet, point,
  straight, with_size, zoomed,
}
import /src/units { metres }
import /src/viewport { Viewport }
import ./desk { Desk }

test "the side view follows the cursor from branch to branch" {
  var desk = Desk.new(fork())
  expect desk.press("").contains("Side view from I1 to O1")
  screen = desk.press("HHkk")
  expect screen.contains("Side view from I2 to O1") and screen.contains("Pipe to M1, 375 mm")
}

test "a plan that's too low opens at the crossing that's responsible" {
  var desk = Desk.new(Plan { ..fork(), mains: [main_at("W1", 30, 98.7)] })
  screen = desk.press("")
  expect desk.app.focus.cursor() == point(30)
  expect screen.contains("Arrives 0.318 m below outlet O1 because of the crossing of main W1.")
  expect screen.contains("!W1") and screen.contains("I1-M1 under by 0.300")
}

test "the large side view walks along the run" {
  var desk = Desk.new(fork())
  expect desk.press("2hhh").contains("0.440%") and desk.app.focus.selected == "I1"
  _ = desk.press("l")
  expect desk.app.focus.selected == "M1"
}

// The words in one row of the large side view.
fn figures(screen: Str, title: Str) -> Text {
  row = screen.lines().first_where(line => line.starts_with("│{title}")) else return ""
  row.replace("│", " ").words().list()[1..].join(" ")
}

// A short pipe of 300 mm, and then a long one of 900 mm.
fn short_and_long() -> Plan {
  Plan {
    ..flat(),
    structures: [
      inlet("I1", point(0), 100, 50, "I2"),
      inlet("I2", point(20), 100, 400, "O1"),
      outlet("O1", point(200), 100, 97),
    ],
  }
}

test "the large side view gives the selected figures first, and says that others don't fit" {
  (keys, inverts, sizes, slopes) = each(
    ("2l", "98.012 97.832", "900 mm", "0.100%"),
    ("2", "98.700 97.832", "300 mm 900 mm", "0.440% 0.100%"),
  )
  var desk = Desk.new(short_and_long())
  screen = desk.press(keys)
  expect figures(screen, "Ground") == "100.000 100.000" and figures(screen, "Invert") == inverts
  expect figures(screen, "Size") == sizes and figures(screen, "Slope") == slopes
  expect screen.contains("Some figures don't fit")
}

test "it gives them even if long messages take some of its rows" {
  plan = Plan { ..short_and_long(), mains: [main_at("Elm Street ".repeat(20), 100, 985)] }
  var desk = Desk.new(plan)
  expect figures(desk.press("2!"), "Size") == "900 mm"
}

test "a side view gives figures once it's tall enough, on either page" {
  (page, rows, has_figures) = each((1, 42, false), (1, 43, true), (2, 18, false), (2, 19, true))
  var desk = Desk.new(fork(), 80, rows)
  expect desk.press("{page}").contains("│Slope") == has_figures
}

test "every page can be drawn at any size" (page: Page, columns: u8, rows: u8) {
  var desk = Desk.new(fork(), columns, rows)
  _ = desk.press("{Int(page) + 1}")
}

test "every page shows the first problem, and counts the rest" {
  var plan = Plan { ..fork(), mains: [main_at("W1", 0, 99.6)] }
  plan.structures[3].drains_to = none
  (columns, rows) = each((80, 24), (60, 10), (200, 60))
  var desk = Desk.new(plan, columns, rows)
  desk.app.save_error = each(none, some("the disk is full"))
  screen = desk.press("{each(1..=6)}")
  expect screen.contains("Main W1 doesn't clear the shaft of I1. (+1 more)")
  expect not screen.contains("works")
  expect screen.contains("NOT SAVED") == (desk.app.save_error is not none)
}

test "a drain is drawn from its inlet down to its outlet" {
  var desk = Desk.new(Plan.new())
  screen = desk.press("i100\r50\rpLLLLm100\rLLLLo100\r97.5\rHHHHKKi101\r70\rpJJ\r")
  expect screen.contains("The drain works, and arrives with 0.350 m to spare.")
  expect desk.app.plan().structures.all(each => fork().structures.has(each))
  expect desk.app.line is none
}

test "a crossing is marked on a pipe, and undo takes it away" {
  var desk = Desk.new(fork())
  expect desk.press("HHHw\r98.7\r200\r").contains("because of the crossing of main W1.")
  expect desk.press("u").contains("The drain works") and desk.app.plan() == fork()
  expect desk.press("rx").contains("Removed W1.") and desk.app.plan() == fork()
}

test "a low spot is marked, and then corrected" {
  var desk = Desk.new(fork())
  expect desk.press("Hg98\r").contains("because of the low spot at G1.")
  expect desk.press("\r99.8\r").contains("The drain works")
}

test "a spot level counts for a pipe that's between the cursor's steps" {
  var plan = fork()
  plan.structures[1].at = point(100, 10)
  var desk = Desk.new(plan)
  expect desk.press("Hg98\r").contains("because of the low spot at G1.")
}

test "a spot level counts for a pipe that ends just short of the cursor" {
  var plan = straight()
  plan.structures[0].at = point(4)
  var desk = Desk.new(plan)
  expect desk.press("lhg97\r").contains("because of the low spot at G1.")
}

test "a form stays open until its answers will do, and Esc drops it" {
  var desk = Desk.new(fork())
  expect desk.press("Hmq\r").contains("has to be a level") and not desk.session.has_quit()
  expect desk.press("\x7f100\tM1\r").contains("can't both be called M1")
  expect not desk.press("\x1b").contains("Ground level (m)") and desk.app.plan() == fork()
}

test "a pipe that would close a circle is refused" {
  var desk = Desk.new(fork())
  expect desk.press("npn\r").contains("would run in a circle") and desk.app.plan() == fork()
}

test "the schedule fits on the screen" {
  var desk = Desk.new(Plan { ..fork(), mains: [main_at("W1", 50, 98)] })
  expect desk.press("3")
    .contains("M1 O1 100.000  450 120.0 0.260 98.110 97.850 1.440 1.700    145.0")
  expect desk.press("4").contains("M1 Manhole  100     0 100.000 98.110 1.890        0.515")
  expect desk.press("5").contains("over 0.480")
}

fn straight_with_names(first: Str, second: Str, third: Str) -> Plan {
  Plan {
    ..Plan.new(),
    structures: [
      inlet(first, point(0), 100, 50, second),
      manhole(second, point(100), 100, third),
      outlet(third, point(200), 100, 97.7),
    ],
  }
}

test "long names are shortened to fit the screen, but not in the export" {
  plan = straight_with_names("ELM-STREET-N-CB-0101", "ELM-STREET-N-MH-0102", "ELM-STREET-N-OF-0103")
  figures = "100.000  300 50.0 0.440 98.700 98.260 1.000 1.440     64.0"
  var narrow = Desk.new(plan), wide = Desk.new(plan, 120)
  expect narrow.press("3").contains("ELM…0101 ELM-…0102 {figures}")
  expect wide.press("3").contains("ELM-STREET-N-CB-0101 ELM-STREET-N-MH-0102 {figures}")
  expect schedule.to_csv(narrow.app.drain()).contains("ELM-STREET-N-CB-0101,ELM-STREET-N-MH-0102,")
}

test "a tab in a name is shown as a space, and moves no figure" {
  var desk = Desk.new(straight_with_names("Elm\tSt\tCB\t1", "M1", "O1"), 69)
  expect desk.press("4").contains("Elm St CB 1   Inlet    0     0 100.000 98.700 1.300   50.0")
}

// The figures of these pipes leave just enough room for both ends of each name at 69 columns.
type Columns = Int where 69 <= it <= 160

test "whatever the names, a row shows both ends of each, and all of its figures" (
  middles: [Text; 3],
  repeats: [u8; 3],
  columns: Columns,
) {
  long = List.filled_by(3, index => middles[index].repeat(repeats[index] % 30))
  var plan = straight_with_names("α{long[0]}β", "γ{long[1]}δ", "O1")
  plan.mains = [main_at("ε{long[2]}ζ", 50, 98)]
  (page, ends, figures) = each(
    ("3", "αβγδ", "100.000 300 50.0 0.440 98.700 98.260 1.000 1.440 64.0"),
    ("4", "αβ", "Inlet 0 0 100.000 98.700 1.300 50.0"),
    ("5", "εζαβγδ", "50.000 98.000 over 0.480"),
  )
  var desk = Desk.new(plan, columns, 10)
  expect desk.press(page).lines().any(line => {
    line.words().list().join(" ").contains(figures)
      and ends.char_list().all(end => line.contains("{end}"))
  })
}

test "the drain follows changes to the table and the cover" {
  var desk = Desk.new(fork())
  expect desk.press("6\r\t\t0.5\r").contains("0.290 m to spare")
  expect desk.press("a400\r120\r0.26\r").contains("0.340 m to spare")
  expect desk.press("c1.2\r").contains("0.140 m to spare")
  expect desk.press("\x1b[Fxxxxxxxxx").contains("needs at least one size")
}

test "page 6 shows each greatest slope, and its form refuses one that's below the least" {
  var desk = Desk.new(Plan.new())
  screen = desk.press("6")
  expect screen.contains("64.0 0.440   11.000") and screen.contains("1031.0 0.070    1.750")
  expect desk.press("\r\t\t\t0.439\r").contains("Greatest slope (%) has to be from the least")
  expect desk.press("\x7f".repeat(5) + "none\r").contains("64.0 0.440     none")
  expect desk.press("\r").contains("Greatest slope (%) none")
}

test "a shaft that's too deep is a problem until a manhole splits its pipe" {
  var desk = Desk.new(hill(max_slope: 5))
  expect desk.press("6").contains("Greatest depth: none")
  expect desk.press("c\t\t\t3\r").contains("Greatest depth: 3.000 m")
  too_deep = "I1 is 3.700 m deep, and the limit is 3.000 m."
  expect schedule.to_csv(desk.app.drain()).contains("DO NOT BUILD,\"{too_deep}\"")
  expect desk.press("1]!").contains("1 of 1: {too_deep}") and desk.app.focus.cursor() == point(0)

  expect desk.press("llllm96.8\r").contains("The drain works, and arrives with 1.860 m to spare.")
  screen = desk.press("4")
  expect screen.contains("I1   Inlet    0     0 100.000 97.500 2.500   50.0")
  expect screen.contains("M2 Manhole   40     0  96.800 94.300 2.500        1.200")
}

test "the details say which pipes save height, and what sets the depth only of those" {
  (invert, saves_height) = each((91_113, false), (91_114, true))
  var plan = Plan { ..hill(), uses_fall: true, mains: [main_at("W1", 75, 92.8)] }
  plan.structures[2].kind = :outlet(metres(invert))
  plan.structures.push(inlet("I2", point(180, 100), 95.6, 120, "O1"))
  var desk = Desk.new(plan)
  expect desk.press("").contains("Laid to save height") == saves_height
  expect desk.press("n").contains("Laid to save height") == saves_height
  at_outlet = desk.press("n")
  expect at_outlet.contains("m above") and at_outlet.contains("Depth set by") == saves_height
  expect not desk.press("n").contains("Laid to save height") and desk.app.focus.selected == "I2"
}

test "without the fall, no pipe is said to save height" {
  var desk = Desk.new(hill())
  expect not desk.press("").contains("Laid to") and desk.press("nn").contains("Depth set by M1")
}

fn Desk.pipes(self) -> List<Text> {
  @app.document.design.pipes.rows.map(row => "{row[0]}-{row[1]} {row[3]} {row[6]} {row[7]}")
}

test "a drain that's too low is cured by typing larger sizes" {
  var desk = Desk.new(flat())
  expect desk.press("]\r").contains("Pipe size (mm)     auto")
  expect desk.press("\t\t\t\t{each("400", "0", "big")}\r").contains("Pipe size (mm) has to be a")
  expect desk.press("\x7f\x7f\x7f450\r").contains("Arrives 0.100 m below outlet O1")
  expect desk.press("").contains("Size set by hand") and not desk.press("[").contains("by hand")
  expect desk.press("\r\t\t\t\t\t450\r").contains("arrives with 0.170 m to spare.")
}

test "the details have room for a set size and for saving height, even if a problem wraps" {
  var plan = Plan { ..with_size(hill(), "M1", 375), uses_fall: true }
  (invert, main, verdict) =
    each((91_500, "W1", "0.083 m to spare"), (91_600, "Elm Street trunk main", "0.017 m below"))
  plan.structures[2].kind = :outlet(metres(invert))
  plan.mains = [main_at(main, 75, 92.8)]
  var desk = Desk.new(plan)
  screen = desk.press("n")
  expect screen.contains("Pipe to O1, 375 mm") and screen.contains(verdict)
  expect screen.contains("Laid to save height") and screen.contains("Size set by hand")
}

test "a size is overruled only while a larger pipe feeds it, and the details say so" {
  var desk = Desk.new(with_size(hill(), "M1", 300))
  screen = desk.press("\r\t120\r]")
  expect screen.contains("M1-O1 is set to 300 mm, but a larger pipe feeds it, so it's laid at 450")
  expect screen.contains("Can't be 300 mm as set") and not screen.contains("by hand")
  expect desk.press("\r").contains("Pipe size (mm)     300")
  expect desk.press("\r[\r\t60\r]").contains("Size set by hand") and desk.problems() == []
}

test "a size lasts through a split and a new name, but not once its pipe is removed" {
  var desk = Desk.new(with_size(incline(), "I1", 600))
  desk.app.go_to(point(50))
  expect desk.press("m").contains("Pipe size (mm)     600")
  _ = desk.press("99\r")
  expect desk.pipes() == ["I1-M1 600 98.400 97.400", "M1-O1 600 97.400 96.400"]
  _ = desk.press("]\r\t\tCreek\r")
  expect desk.pipes() == ["I1-M1 600 98.400 97.400", "M1-Creek 600 97.400 96.400"]
  expect desk.app.plan().structures.map(each => each.pipe_size) == [600, none, 600]

  desk.app.go_to(point(25))
  expect desk.press("x").contains("Removed the pipe from I1.")
  expect desk.press("!pN\r[\r").contains("Pipe size (mm)     auto")
  expect desk.pipes() == ["I1-M1 450 98.550 97.550", "M1-Creek 600 97.400 96.400"]
}

test "a size that's set can't be removed or given another diameter, but its slope can change" {
  plan = with_size(with_size(flat(), "M1", 450), "I1", 450)
  var desk = Desk.new(plan)
  expect desk.press("6\x1b[B\x1b[Bx").contains("I1-M1 is set to 450 mm.")
  expect not desk.press("\r").contains("is set to")
  expect desk.press("{each(460, 600)}\r").contains("I1-M1 is set to 450 mm.")
  expect not desk.press("\x1b").contains("is set to") and desk.app.plan() == plan
  expect desk.press("\r\t\t0.3\r").contains("The drain works, and arrives with 0.050 m to spare.")
}

test "that refusal names the first pipe in the schedule, and other sizes can still go" {
  var desk = Desk.new(with_size(with_size(fork(), "M1", 1200), "I2", 1200))
  expect desk.press("6\r310\r").contains("310") and desk.app.form is none
  expect desk.press("xxxxxxxx").contains("I2-M1 is set to 1200 mm.")
  expect desk.app.plan().sizes.rows.size == 1
}

test "a size that's set stays in the table while a larger feeder overrules it" {
  var desk = Desk.new(with_size(fork(), "M1", 300))
  expect desk.press("6x").contains("M1-O1 is set to 300 mm.")
}

test "page 6 has room for the widest settings" {
  var desk = Desk.new(Plan.new())
  screen = desk.press("6c100\t100\tyes\t100\ra20000\t10000000\t100\t100\r")
  expect screen.contains("with 100.000 m of cover and 100.000 m to mains")
  expect screen.contains("Use the fall: yes   Greatest depth: 100.000 m")
  expect screen.contains("20000 10000000.0 100.000  100.000")
}

test "any key closes the help, and does nothing else" {
  var desk = Desk.new(fork())
  expect desk.press("?").contains("export the schedule")
  expect not desk.press("x").contains("export the schedule") and desk.app.plan() == fork()
}

const strokes = [
  "3", "4", "5", "6", "\x1b[F", "a900\r1\r100\r", "a20000\r1\r100\r", "c0\t0\r",
  "6c\t\tyes\r1", "6c\t\tno\t2\r1", "6\r\t\t\t0.44\r1", "6\r\t\t\tnone\r1",
  "\r\t\t\t\t300\r", "n\r\t\t\t\t600\r", "[\r\t\t\t\t\t900\r", "\r\t\t\t\tauto\r", "6x1",
  "h", "j", "k", "l", "H", "K", "n", "[", "]", "!", "+", "-", "f", "u", "r", "x", "p", "w", "s",
  "\r", "\x1b", "\t", "i", "1", "2", "i100\r90\r", "i-10000\r10000000\r", "m99.5\r", "m10000\r",
  "o99\r97.5\r", "g98\r", "pn\r", "w\r98.5\r300\r", "wK\r98\r100\r", "sH\r\r",
]

test "whatever is typed, undo gets back to the start" (choices: List<u8>) {
  var desk = Desk.new(fork(), 60, 20)
  _ = desk.press(choices.first_items(25).map(choice => strokes[choice % strokes.size]).join(""))
  while desk.app.document.undo() {}
  expect desk.app.plan() == fork()
}

// One pipe, which runs between the cursor's steps of 10 m.
fn slanting() -> Plan {
  one_pipe(50, ground: 100, invert: 97.6, end: point(160, 30), sizes: SizeTable.standard())
}

test "a crossing still counts once a manhole has split its pipe" {
  var desk = Desk.new(slanting())
  too_low = "Arrives 0.208 m below outlet O1 because of the crossing of main W1."
  expect desk.press("Lllkw\r98.6\r200\r").contains(too_low)
  expect desk.press("lm100\r").contains(too_low)
  expect desk.app.plan().structures[2].at == point(79, 15)
  expect desk.app.document.design.crossings.rows is [["W1", "I1", "M1", _, _, "under", "0.300"]]
}

test "a ditch still counts once a manhole has split its pipe" {
  var desk = Desk.new(slanting())
  expect desk.press("Lllkg99.1\rlm100\r")
    .contains("Arrives 0.208 m below outlet O1 because of the low spot at G1.")
}

test "another place can be typed for a manhole that splits a pipe" {
  var desk = Desk.new(slanting())
  _ = desk.press("Llllkm100\t\t\t10\r")
  expect desk.app.plan().structures[2] == manhole("M1", point(79, 10), 100, "O1")
}

test "an outlet splits no pipe, and stays at the cursor" {
  var desk = Desk.new(slanting())
  _ = desk.press("Llllko100\r97\r")
  expect desk.app.plan().structures
    == slanting().structures + [outlet("O2", point(80, 10), 100, 97)]
}

// W1 is marked at east 80, and then M1 is moved 4 m north. The pipe misses W1's end by 0.2 m.
fn Desk.with_crossing_left_behind() -> Desk {
  var desk = Desk.new(straight())
  _ = desk.press("Llllw\r98.6\r200\rll\r\t\t\t4\r")
  desk
}

test "a crossing that its pipe has left is a problem, which follows undo and redo" {
  var desk = Desk.with_crossing_left_behind()
  left_behind: List<Text> = [
    "Main W1 is too close to pipe I1-M1.",
    "Crossing W1 is no longer on any pipe.",
  ]
  expect desk.press("").contains("{left_behind[0]} (+1 more)") and desk.problems() == left_behind
  expect desk.press("u")
    .contains("Arrives 0.428 m below outlet O1 because of the crossing of main W1.")
  expect desk.press("r").contains("{left_behind[0]} (+1 more)") and desk.problems() == left_behind
}

test "that problem goes when the crossing is on a pipe again, or is removed" {
  var desk = Desk.with_crossing_left_behind()
  expect desk.press("!!").contains("2 of 2: Crossing W1") and desk.app.focus.cursor() == point(80)
  expect desk.press("x").contains("The drain works, and arrives with 0.118 m to spare.")
  _ = desk.press("u\r\t\t\t\t\t\t10\r")
  expect desk.problems() == ["Arrives 0.430 m below outlet O1 because of the crossing of main W1."]
  expect desk.press("x").contains("The drain works, and arrives with 0.118 m to spare.")
}

test "that problem stays when the crossing gets a new level and name" {
  var desk = Desk.with_crossing_left_behind()
  expect desk.press("!\r90\t\tElm\r").contains("Crossing Elm is no longer on any pipe.")
}

test "a spot level is a problem once its pipe is over 3 m away, whatever its level and name" {
  var desk = Desk.new(straight())
  expect desk.press("Llllg99.1\rll\r\t\t\t3\r")
    .contains("Arrives 0.430 m below outlet O1 because of the low spot at G1.")
  expect desk.press("\r\t\t\t4\r").contains("Spot level G1 is no longer on any pipe.")
  expect desk.press("!\r100\tDitch\r").contains("Spot level Ditch is no longer on any pipe.")
  expect desk.press("x").contains("The drain works")
}

test "a main that's drawn, or a spot level that's placed away from every pipe, is no problem" {
  var desk = Desk.new(straight())
  expect desk.press("Llllkkwk\r98.6\r200\rhhhg99.1\r")
    .contains("The drain works, and arrives with 0.120 m to spare.")
  expect desk.app.plan().mains[0].route.to == point(80, 30)
  expect desk.app.plan().spots[0].at == point(50, 30)
}

test "a new spot level needs a pipe if it counts for one where its form puts it" {
  (keys, needs_pipe) = each(
    ("Llll+++jjjg99.9\r", true),
    ("Llll+++jjjjg99.9\r", false),
    ("Llllkkg99.9\t\t\t0\r", true),
    ("Llllg99.9\t\t\t20\r", false),
  )
  var desk = Desk.new(straight())
  expect desk.press(keys).contains("The drain works") and desk.app.plan().spots.size == 1
  _ = desk.press("]\r\t\t\t4\r")
  expect desk.app.plan().structures[1].at == point(100, 4)
  expect desk.problems()
    == if needs_pipe { ["Spot level G1 is no longer on any pipe."] } else { [] }
}

test "so does one that's off a pipe's end, unless that's its outlet" {
  (east, needs_pipe) = each((-4, false), (-3, true), (200, true), (201, false))
  var desk = Desk.new(straight())
  expect desk.press("g100\t\t{east}\r").contains("The drain works")
  expect desk.app.plan().spots == [Spot { name: "G1", at: point(east), ground: 100, needs_pipe }]
}

test "a main that was drawn across a pipe may be left behind" {
  var desk = Desk.new(straight())
  expect desk.press("Lllljwkk\r98.6\r200\r").contains("because of the crossing of main W1.")
  expect desk.press("]\r\t\t\t20\r").contains("The drain works")
}

test "a low spot can be corrected and removed after an inlet is put on it" {
  var desk = Desk.new(straight())
  expect desk.press("Lg98\ri99.9\r5\r").contains("because of the low spot at G1.")
  structures = copy desk.app.plan().structures
  _ = desk.press("+++!\r98.5\r\r99.9\r")
  expect desk.app.plan().spots[0].ground == 99.9 and desk.app.plan().structures == structures
  expect desk.press("x").contains("Removed G1.")
}

test "the crossing that a plan opens at can be lowered, though a manhole is near" {
  var desk = Desk.new(Plan { ..straight(), mains: [main_at("W1", 95, 98.5)] })
  expect desk.press("\r97\r").contains("The drain works")
  expect desk.app.plan().structures == straight().structures
}

test "a main that just misses a manhole's middle is a problem, and ! picks it to be lowered" {
  main = main_between(point(99, -50), point(101, 51), 99.5, 300)
  var desk = Desk.new(Plan { ..straight(), mains: [main] })
  expect desk.problems() == ["Main W1 doesn't clear the shaft of M1."]
  expect desk.press("!\r97.95\r").contains("The drain works, and arrives with 0.120 m to spare.")
  expect desk.app.plan() == Plan { ..straight(), mains: [Main { ..main, top: 97.95 }] }
}

test "a main that's above the ground is in the export, and ! picks it to be corrected" {
  var desk = Desk.new(Plan { ..straight(), mains: [main_at("W1", each(50, 97), 985)] })
  expect schedule.to_csv(desk.app.drain())
    .contains("DO NOT BUILD,Main W1 is above the ground at pipe I1-M1.")
  expect desk.press("n!\r97\r").contains("The drain works") and desk.app.plan().mains[0].top == 97
}

test "the details are those of a street that's picked, and not of the manhole on it" {
  var desk = Desk.new(straight())
  screen = desk.press("sLL\r\r")
  expect screen.contains("│Street 1") and not screen.contains("Manhole M1")
  expect desk.press("\t").contains("Manhole M1")
}

// Places are within a few metres of M1, so that things lie on each other.
type Nearby = Int where -3 <= it <= 3
type ZoomSteps = Int where -3 <= it <= 5

type ClutterKind = spot | main | street
data Clutter { kind: ClutterKind, east: Nearby, north: Nearby }

fn Clutter.at(self) -> Point { point(100 + @east, @north) }

// None of this is in the drain's way, and all of it has one name.
fn cluttered(clutter: [Clutter]) -> Plan {
  var plan = straight()
  for index, thing in clutter.first_items(4) {
    route = Segment { from: thing.at(), to: point(100, 9 + index) }
    match thing.kind {
      :spot =>
        plan.spots.push(Spot { name: "Elm", at: thing.at(), ground: metres(101_000 + index) })
      :main => plan.mains.push(Main { name: "Elm", route, top: 90, diameter: 200 })
      :street => plan.streets.push(Street { name: "Elm", route })
    }
  }

  plan
}

test "anything can be removed, whatever lies on it" (
  clutter: List<Clutter>,
  pick: u8,
  zoom: ZoomSteps,
) {
  plan = cluttered(clutter)
  var places: List<(Item, Point)> = [(:structure(1), point(100)), (:pipe(1), point(101))]
  for index, spot in plan.spots { places.push((:spot(index), spot.at)) }
  for index, main in plan.mains { places.push((:main(index), main.route.from)) }
  for index, street in plan.streets { places.push((:street(index), street.route.from)) }
  (item, place) = places[pick % places.size]
  var without = copy plan
  editing.remove(edit without, item)

  expect List.filled_by(9, count => "\t".repeat(count)).any(tabs => {
    var desk = Desk.new(plan, 40, 10)
    desk.app.focus = Focus.new(desk.app.drain(), zoomed(Viewport.at(place), zoom))
    _ = desk.press("{tabs}x")
    desk.app.plan() == without
  })
}

test "at a problem, x removes the mark that it names" (
  clutter: List<Clutter>,
  mark: Clutter,
  zoom: ZoomSteps,
) {
  var plan = cluttered(clutter)
  is_stray = each(false, true)
  if is_stray { plan.structures[1].at.north = 9 }
  without = copy plan
  if mark.kind is :spot {
    plan.spots.push(Spot { name: "Elm", at: mark.at(), ground: 98, needs_pipe: true })
  } else {
    route = Segment { from: mark.at().moved(0, -3), to: mark.at().moved(0, 3) }
    plan.mains.push(Main { name: "Elm", route, top: 98.5, diameter: 600, needs_pipe: true })
  }

  var desk = Desk.new(plan, 40, 10)
  desk.zoom(zoom)
  desk.app.problems_visited = 0
  expect desk.problems()[0].contains("Elm")
  _ = desk.press("!x")
  expect desk.app.plan() == without
}

test "at a main that's too close, x removes that main" (
  clutter: List<Clutter>,
  ends: [Clutter; 2],
  zoom: ZoomSteps,
  visited: u8,
) {
  var plan = cluttered(clutter)
  plan.structures[2].kind = :outlet(90)
  without = copy plan
  plan.mains.push(Main { ..main_between(ends[0].at(), ends[1].at(), 99, 3000), name: "Elm" })
  var desk = Desk.new(plan, 40, 10)
  if desk.problems().is_empty() { return }

  desk.zoom(-9)
  desk.zoom(zoom)
  desk.app.problems_visited = visited
  _ = desk.press("!x")
  expect desk.app.plan() == without
}
