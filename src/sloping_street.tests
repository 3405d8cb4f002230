// Drains on a sloping street, worked by hand and read from the schedule.
import ./drain { Drain }
import ./plan { Plan }
import ./reading { pipes, verdict, works_with }
import ./schedule
import ./sketch { hill, hill_with_main, inlet, one_pipe, outlet, point, terrace, with_fall }
import ./units { Flow, Level, LitresPerSecond }

fn column(plan: Plan, heading: Str) -> List<Text> {
  section = schedule.structures(Drain.of(plan))
  index = section.headings.find_where(each => each == heading) else panic("it's in the schedule")
  section.rows.map(row => row[index])
}

test "a steep pipe may be smaller, but not one below a level stretch" {
  expect pipes(terrace()).all(pipe => pipe.contains(" 450 ") and pipe.ends_with(" 145.0"))
  plan = with_fall(terrace())
  expect pipes(plan) == [
    "I1-M1 300 98.700 96.700 136.4",
    "M1-M2 450 96.550 96.290 145.0",
    "M2-O1 450 96.290 94.550 375.1",
  ]
  expect verdict(plan) == works_with("0.550")
  expect column(plan, "Drop m") == ["", "0.150", "0.000", "0.550"]
}

test "a steep pipe is used right up to its capacity" {
  expect pipes(with_fall(terrace(136.4)))[0] == "I1-M1 300 98.700 96.700 136.4"
  expect verdict(with_fall(terrace(136.4))) == works_with("0.550")
  expect pipes(with_fall(terrace(136.5)))[0] == "I1-M1 375 98.625 96.625 247.5"
}

test "a main just above a manhole needs no deep shaft if the fall is used" {
  plan = hill_with_main(75, 92.8)
  expect pipes(plan)[0] == "I1-M1 300 92.330 91.978 64.0" and verdict(plan) == works_with("1.538")
  expect column(plan, "Depth m")[0] == "7.670"
  expect pipes(with_fall(plan))[0] == "I1-M1 300 98.700 91.553 288.3"
  expect column(with_fall(plan), "Depth m")[1] == "2.047"
  expect verdict(with_fall(plan)) == works_with("1.113")
}

test "a main near a pipe's start lowers the start, and so does one in the middle" {
  expect pipes(with_fall(hill_with_main(5, 98.4)))[0].starts_with("I1-M1 300 97.953 92.300")
  expect pipes(with_fall(hill_with_main(40, 95.6)))[0].starts_with("I1-M1 300 97.300 92.300")
}

fn two_hills(invert: Level) -> Plan {
  var plan = with_fall(hill_with_main(75, 92.8))
  plan.structures[2].kind = :outlet(invert)
  plan.structures.push(inlet("I2", point(180, 100), 95.6, 120, "O1"))
  plan
}

test "a branch that would arrive too low is laid to save height, and no other is" {
  other = "I2-O1 300 94.300 92.300 136.4"
  expect pipes(two_hills(91.113))
    == ["I1-M1 300 98.700 91.553 288.3", "M1-O1 300 91.553 91.113 64.0", other]
  expect verdict(two_hills(91.113)) == works_with("0.000")

  saving: List<Text> = ["I1-M1 300 92.330 91.978 64.0", "M1-O1 300 91.978 91.538 64.0", other]
  expect pipes(two_hills(91.114)) == saving and verdict(two_hills(91.114)) == works_with("0.424")
  expect pipes(two_hills(91.6)) == saving
  expect verdict(two_hills(91.6))
    == ["Arrives 0.062 m below outlet O1 because of the crossing of main W1."]
}

test "a greatest slope starts a pipe deeper, and limits its capacity" {
  expect pipes(hill(max_slope: 5))[0] == "I1-M1 300 96.300 92.300 64.0"
  expect verdict(hill(max_slope: 5)) == works_with("1.860")
  full = pipes(with_fall(hill(215.7, max_slope: 5)))
  expect full[0] == "I1-M1 300 96.300 92.300 215.7" and full[1].starts_with("M1-O1 600")
  expect pipes(with_fall(hill(215.8, max_slope: 5)))[0].starts_with("I1-M1 375 98.625 92.225")
}

fn flood(inflow: Flow, invert: Level = 97) -> Plan {
  one_pipe(inflow, ground: 99.8, invert: invert)
}

fn overload(flow: LitresPerSecond) -> Text {
  "No size in the table carries the {flow} L/s in I1-O1."
}

test "the fall can carry more than the table does, but a pipe isn't steepened for it" {
  expect verdict(flood(1500)) == [overload(1500)]
  expect pipes(with_fall(flood(each(1500, 1800)))) == ["I1-O1 1200 97.800 97.600 1742.7"]
  expect verdict(with_fall(flood(1500))) == works_with("0.600")
  expect verdict(with_fall(flood(1800))) == [overload(1800)]
}

test "a pipe that's laid to save height loses the credit for its slope" {
  plan = flood(1500, invert: 97.601)
  expect pipes(with_fall(plan)) == pipes(plan) and verdict(with_fall(plan)) == verdict(plan)
  expect verdict(plan).last() == overload(1500)
}

test "clashes are checked at the depths that the fall gives" {
  var plan = hill_with_main(75, 92.8)
  plan.structures.append([
    inlet("I2", point(20, -10), 98.3, 1, "O2"),
    outlet("O2", point(20, 10), 98.3, 90),
  ])
  expect verdict(plan) == works_with("1.538")
  expect verdict(with_fall(plan)) == ["Pipes I1-M1 and I2-O2 run into each other."]
}
