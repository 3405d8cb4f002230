import /src/document { Document }
import /src/plan { Plan, Street }
import /src/sketch { flat, fork, inlet, main_at, manhole, outlet, point, sample_table, spot_at }
import ./desk { Desk }

fn drawn(plan: Plan, size: (Int, Int), has_figures: Bool = true) -> Text {
  var frame = Frame.new(size)
  draw(edit frame, Document.new(Drain.of(plan)).design, [0, 2], 0, has_figures)
  frame.text()
}

test "the side view shows a crossing that takes the drain below its outlet" {
  plan = Plan { ..fork(), mains: [main_at("W1", 30, 98.7)], spots: [spot_at("G1", 150, 99.4)] }
  expect drawn(plan, (60, 14)) == """
     100.000 ⡏⠉⠉⠉⠉⠉⠉⠉⠉⠉⠉⠉⠉⠉⠉⠉⠉⠉⠉⠉⠉⡏⠒⠢⠤⣀⡀          ⢀⣀⠤⠔⠒⢹
             ⡇                    ⡇    ⠈⠉⠒⠢⠤×G1⠒⠊⠉⠁    ⢸
             ⡇                    ⡇                    ⢸
             ⡇                    ⡇                    ⢸
             ⡇     !W1            ⡇                    ⢸
             ⣿⣿⣶⣶⣶⣦⣤⣤⣤⣀⣀⣀⡀        ⡇                    ⢸
             ⠁ ⠉⠉⠉⠙⠛⠛⠛⠿⠿⠿⢿⣿⣿⣿⣶⣶⣶⣦⣤⣧⣤⣤⣤⣀⣀⣀⣀⣀⣀⣀          ⢸
              ⡀ ⡀ ⡀ ⡀ ⡀ ⡀ ⡀ ⡀⠉⡉⠉⡙⠛⣿⣿⣿⣿⣿⣿⣿⣿⣿⣿⣿⣿⣿⣿⣿⣿⣿⣿⣶⣶⣶⣾◂outlet
      97.182                          ⠉⠉⠉⠉⠉⠉⠉⠛⠛⠛⠛⠛⠛⠛⠿⠿⠿⢿
             I1                   M1                   O1
    Ground   100.000              100.000              100.000
    Invert   98.032               97.442               97.182
    Size     300 mm               450 mm
    Slope    0.440%               0.260%
    """
}

test "the manhole where the view is cut off has its own invert" {
  plan = Plan { ..fork(), spots: [spot_at("G1", 105, 96)] }
  expect drawn(plan, (30, 14)).contains("Invert   98.700      94.563")
}

test "a figure that's wider than the margin isn't cut off" {
  var plan = fork()
  plan.structures[0].ground = -10_000
  screen = drawn(plan, (78, 19))
  expect screen.contains("-10000.000") and screen.contains("-10001.450")
}

// Each adds a manhole above one of the earlier ones. Its ground is in steps of 10 mm.
data Branch { ground: u8, joins: u8 }

test "each invert in the side view is the schedule's" (
  branches: List<Branch>,
  pick: u8,
  width: u8,
) {
  var plan = Plan { ..Plan.new(), structures: [manhole("M0", point(0), 90, none)] }
  for index, branch in branches.first_items(9) {
    below = plan.structures[max(index - branch.joins % 2, 0)]
    at = point(below.at.east + 100, index)
    ground = metres(89_000 + 10 * Int(branch.ground))
    plan.structures.push(manhole("M{index + 1}", at, ground, below.name))
  }

  design = Document.new(Drain.of(plan)).design
  selected = pick % plan.structures.size
  run = design.drain.run_through(selected)
  if run.is_empty() { return }

  var frame = Frame.new((26 + width % 60, 14))
  draw(edit frame, design, run, selected, has_figures: true)
  lines = frame.text().lines().map(line => line.words().map(word => copy word))
  shown = lines[frame.rows - 5].filter(word => word.starts_with("M"))
  inverts = shown.map(name => {
    (design.structures.rows.first_where(row => row[0] == name) else panic("it's listed"))[5]
  })

  expect shown.size >= 2 and lines[frame.rows - 3][1..] == inverts
}

// Up to seven pipes, which all fit in 80 columns. No two have a figure in common.
fn stairs(lengths: [Int], top: Int) -> Plan {
  var plan = Plan { ..Plan.new(), sizes: sample_table() }, east = 0, ground = top
  for index, length in lengths {
    var from = manhole("M{index}", point(east), metres(ground), "M{index + 1}")
    from.pipe_size = plan.sizes.rows[index].diameter
    plan.structures.push(from)
    east += length
    ground -= 10 * (index + 1) * length
  }

  plan.structures.push(manhole("M{lengths.size}", point(east), metres(ground), none))
  plan
}

test "a figure is given if it's selected or has room, and otherwise that's said" (
  picks: [u8; 7],
  count: u8,
  pick: u8,
  width: u8,
) {
  lengths = picks[..1 + count % 7].map(each => 1 + Int(each % 16) * (each % 16))
  design = Document.new(Drain.of(stairs(lengths, each(100_000, -9_000_000)))).design
  (run, selected) = (design.drain.run_through(0), pick % (lengths.size + 1))
  var frame = Frame.new((78 + width % 60, 19))
  draw(edit frame, design, run, selected, has_figures: true)

  (structures, pipes) = (design.structures.rows, design.pipes.rows)
  shafts = design.drain.plan.structures.map(each => {
    left_margin
      + each.at.east * (2 * (frame.columns - left_margin - right_margin) - 1) / lengths.sum() / 2
  })

  var is_complete = true
  for (title, figures) in [
    ("Ground", structures.map(row => row[4])),
    ("Invert", structures.map(row => row[5])),
    ("Size", pipes.map(row => "{row[3]} mm")),
    ("Slope", pipes.map(row => "{row[5]}%")),
  ] {
    text = frame.text()
    line =
      (text.lines().first_where(each => each.starts_with(title)) else "").pad_end(frame.columns)
    for index, figure in figures {
      found = line.find_bytes(" {figure}").map(space => space + 1)
      if found is none { is_complete = false }
      if index == selected {
        expect found == shafts[index]
      } else if figures.size == structures.size {
        expect found is none or found == shafts[index]
      } else if found is some(column) {
        // It's beneath its own pipe, and no other.
        expect shafts[index] <= column <= shafts[index + 1]
        expect index == pipes.size - 1 or column + figure.size - 1 <= shafts[index + 1]
      } else {
        expect not line[shafts[index] - 1..shafts[index + 1] + 2].contains(
          " ".repeat(figure.size + 2)
        )
      }
    }
  }

  expect frame.text().contains("Some figures don't fit") == not is_complete
}

test "a long run is shown around the selected structure" {
  run: List<Size> = [10, 11, 12, 13, 14, 15]
  expect part_around(run, 10, 3) == [10, 11, 12]
  expect part_around(run, 13, 3) == [12, 13, 14]
  expect part_around(run, 16, 3) == [13, 14, 15]
  expect drawn(fork(), (30, 6), has_figures: false).contains("more ▸")
}

test "the side view follows the cursor from branch to branch" {
  var desk = Desk.new(fork())
  expect desk.press("").contains("Side view from I1 to O1")
  screen = desk.press("HHkk")
  expect screen.contains("Side view from I2 to O1") and screen.contains("Pipe to M1, 375 mm")
}

test "the large side view walks along the run" {
  var desk = Desk.new(fork())
  expect desk.press("2hhh").contains("0.440%") and desk.app.focus.selected == "I1"
  _ = desk.press("l")
  expect desk.app.focus.selected == "M1"
}

// The words after a title in one row of the large side view.
fn figures(screen: Str, title: Str) -> Text {
  row = screen.lines().filter_map(line => line.strip_prefix("│{title}")).first() else return ""
  row.replace("│", " ").words().list().join(" ")
}

// A short pipe of 300 mm, and then a long one of 900 mm.
fn short_and_long() -> Plan {
  Plan {
    ..flat(),
    structures: [
      inlet("I1", point(0), 100, 50, "I2"),
      inlet("I2", point(20), 100, 400, "O1"),
      outlet("O1", point(200), 100, 97),
    ],
  }
}

test "the large side view gives the selected figures first, and says that others don't fit" {
  (keys, inverts, sizes, slopes) = each(
    ("2l", "98.012 97.832", "900 mm", "0.100%"),
    ("2", "98.700 97.832", "300 mm 900 mm", "0.440% 0.100%"),
  )
  var desk = Desk.new(short_and_long())
  screen = desk.press(keys)
  expect figures(screen, "Ground") == "100.000 100.000" and figures(screen, "Invert") == inverts
  expect figures(screen, "Size") == sizes and figures(screen, "Slope") == slopes
  expect screen.contains("Some figures don't fit")
}

test "the large side view gives figures even if long messages take some of its rows" {
  plan = Plan { ..short_and_long(), mains: [main_at("Elm Street ".repeat(20), 100, 985)] }
  var desk = Desk.new(plan)
  expect figures(desk.press("2!"), "Size") == "900 mm"
}

test "the large side view shows the middle of a long run, and that there's more each way" {
  var plan = Plan { ..Plan.new(), sizes: sample_table() }
  for number in 1..=12 {
    below = if number == 12 { "O1" } else { "I{number + 1}" }
    plan.structures.push(inlet("I{number}", point(20 * number - 20), 100, 1, below))
  }

  plan.structures.push(outlet("O1", point(240), 100, 96))
  var desk = Desk.new(plan)
  screen = desk.press("2lllll")
  expect screen.contains("The drain works, and arrives with 1.644 m to spare.")
  expect figures(screen, "◂ more") == "I3 I4 I5 I6 I7 I8 I9 I10" and screen.contains("more ▸")
  expect figures(screen, "Invert") == "98.524 98.436 98.348 98.260 98.172 98.084 97.996 97.908"
}
