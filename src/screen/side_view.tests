import /src/document { Document }
import /src/drain { Drain }
import /src/plan { Plan }
import /src/sketch { fork, main_at, spot_at }

fn drawn(plan: Plan, size: (Int, Int)) -> Text {
  var frame = Frame.new(size)
  draw(edit frame, Document.new(Drain.of(plan)).design, [0, 2], 0)
  frame.text()
}

test "the side view shows a crossing that takes the drain below its outlet" {
  plan = Plan { ..fork(), mains: [main_at("W1", 30, 98.7)], spots: [spot_at("G1", 150, 99.4)] }
  expect drawn(plan, (60, 14)) == """
     100.000 ⡏⠉⠉⠉⠉⠉⠉⠉⠉⠉⠉⠉⠉⠉⠉⠉⠉⠉⠉⠉⠉⡏⠒⠢⠤⣀⡀          ⢀⣀⠤⠔⠒⢹
             ⡇                    ⡇    ⠈⠉⠒⠢⠤×G1⠒⠊⠉⠁    ⢸
             ⡇                    ⡇                    ⢸
             ⡇                    ⡇                    ⢸
             ⡇     !W1            ⡇                    ⢸
             ⣿⣿⣶⣶⣶⣦⣤⣤⣤⣀⣀⣀⡀        ⡇                    ⢸
             ⠁ ⠉⠉⠉⠙⠛⠛⠛⠿⠿⠿⢿⣿⣿⣿⣶⣶⣶⣦⣤⣧⣤⣤⣤⣀⣀⣀⣀⣀⣀⣀          ⢸
              ⡀ ⡀ ⡀ ⡀ ⡀ ⡀ ⡀ ⡀⠉⡉⠉⡙⠛⣿⣿⣿⣿⣿⣿⣿⣿⣿⣿⣿⣿⣿⣿⣿⣿⣿⣿⣶⣶⣶⣾◂outlet
      97.182                          ⠉⠉⠉⠉⠉⠉⠉⠛⠛⠛⠛⠛⠛⠛⠿⠿⠿⢿
             I1                   M1                   O1
    Ground   100.000              100.000              100.000
    Invert   98.032               97.442               97.182
    Size     300 mm               450 mm
    Slope    0.440%               0.260%
    """
}

test "the manhole where the view is cut off has its own invert" {
  plan = Plan { ..fork(), spots: [spot_at("G1", 105, 96)] }
  expect drawn(plan, (30, 14)).contains("Invert   98.700      94.563")
}

test "a long run is shown around the selected structure" {
  run: List<Size> = [10, 11, 12, 13, 14, 15]
  expect part_around(run, 10, 3) == [10, 11, 12]
  expect part_around(run, 13, 3) == [12, 13, 14]
  expect part_around(run, 16, 3) == [13, 14, 15]
  expect drawn(fork(), (30, 6)).contains("more ▸")
}
