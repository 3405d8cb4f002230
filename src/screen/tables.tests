import /src/schedule
import /src/sketch { fork, hill, inlet, main_at, manhole, outlet, point }
import ./desk { Desk }

test "the schedule fits on the screen" {
  var desk = Desk.new(Plan { ..fork(), mains: [main_at("W1", 50, 98)] })
  expect desk.press("3")
    .contains("M1 O1 100.000  450 120.0 0.260 98.110 97.850 1.440 1.700    145.0")
  expect desk.press("4").contains("M1 Manhole  100     0 100.000 98.110 1.890        0.515")
  expect desk.press("5").contains("over 0.480")
}

fn straight_with_names(first: Str, second: Str, third: Str) -> Plan {
  Plan {
    ..Plan.new(),
    structures: [
      inlet(first, point(0), 100, 50, second),
      manhole(second, point(100), 100, third),
      outlet(third, point(200), 100, 97.7),
    ],
  }
}

test "long names are shortened to fit the screen, but not in the export" {
  plan = straight_with_names("ELM-STREET-N-CB-0101", "ELM-STREET-N-MH-0102", "ELM-STREET-N-OF-0103")
  figures = "100.000  300 50.0 0.440 98.700 98.260 1.000 1.440     64.0"
  var narrow = Desk.new(plan), wide = Desk.new(plan, 120)
  expect narrow.press("3").contains("ELM…0101 ELM-…0102 {figures}")
  expect wide.press("3").contains("ELM-STREET-N-CB-0101 ELM-STREET-N-MH-0102 {figures}")
  expect schedule.to_csv(narrow.app.drain()).contains("ELM-STREET-N-CB-0101,ELM-STREET-N-MH-0102,")
}

test "a tab in a name is shown as a space, and moves no figure" {
  var desk = Desk.new(straight_with_names("Elm\tSt\tCB\t1", "M1", "O1"), 69)
  expect desk.press("4").contains("Elm St CB 1   Inlet    0     0 100.000 98.700 1.300   50.0")
}

// The figures of these pipes leave just enough room for both ends of each name at 69 columns.
type Columns = Int where 69 <= it <= 160

test "whatever the names, a row shows both ends of each, and all of its figures" (
  middles: [Text; 3],
  repeats: [u8; 3],
  columns: Columns,
) {
  long = List.filled_by(3, index => middles[index].repeat(repeats[index] % 30))
  var plan = straight_with_names("α{long[0]}β", "γ{long[1]}δ", "O1")
  plan.mains = [main_at("ε{long[2]}ζ", 50, 98)]
  (page, ends, figures) = each(
    ("3", "αβγδ", "100.000 300 50.0 0.440 98.700 98.260 1.000 1.440 64.0"),
    ("4", "αβ", "Inlet 0 0 100.000 98.700 1.300 50.0"),
    ("5", "εζαβγδ", "50.000 98.000 over 0.480"),
  )
  var desk = Desk.new(plan, columns, 10)
  expect desk.press(page).lines().any(line => {
    line.words().list().join(" ").contains(figures)
      and ends.char_list().all(end => line.contains("{end}"))
  })
}

test "the drain follows changes to the table and the cover" {
  var desk = Desk.new(fork())
  expect desk.press("6\r\t\t0.5\r").contains("0.290 m to spare")
  expect desk.press("a400\r120\r0.26\r").contains("0.340 m to spare")
  expect desk.press("c1.2\r").contains("0.140 m to spare")
  expect desk.press("\x1b[Fxxxxxxxxx").contains("needs at least one size")
}

test "page 6 shows each greatest slope, and its form refuses one that's below the least" {
  var desk = Desk.new(Plan.new())
  screen = desk.press("6")
  expect screen.contains("64.0 0.440   11.000") and screen.contains("1031.0 0.070    1.750")
  expect desk.press("\r\t\t\t0.439\r").contains("Greatest slope (%) has to be from the least")
  expect desk.press("\x7f".repeat(5) + "none\r").contains("64.0 0.440     none")
  expect desk.press("\r").contains("Greatest slope (%) none")
}

test "a shaft that's too deep is a problem until a manhole splits its pipe" {
  var desk = Desk.new(hill(max_slope: 5))
  expect desk.press("6").contains("Greatest depth: none")
  expect desk.press("c\t\t\t3\r").contains("Greatest depth: 3.000 m")
  too_deep = "I1 is 3.700 m deep, and the limit is 3.000 m."
  expect schedule.to_csv(desk.app.drain()).contains("DO NOT BUILD,\"{too_deep}\"")
  expect desk.press("1]!").contains("1 of 1: {too_deep}") and desk.app.focus.cursor() == point(0)

  expect desk.press("llllm96.8\r").contains("The drain works, and arrives with 1.860 m to spare.")
  screen = desk.press("4")
  expect screen.contains("I1   Inlet    0     0 100.000 97.500 2.500   50.0")
  expect screen.contains("M2 Manhole   40     0  96.800 94.300 2.500        1.200")
}

test "page 6 has room for the widest settings" {
  var desk = Desk.new(Plan.new())
  screen = desk.press("6c100\t100\tyes\t100\ra20000\t10000000\t100\t100\r")
  expect screen.contains("with 100.000 m of cover and 100.000 m to mains")
  expect screen.contains("Use the fall: yes   Greatest depth: 100.000 m")
  expect screen.contains("20000 10000000.0 100.000  100.000")
}
