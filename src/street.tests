// Drains on a sloping street, worked by hand and read from the schedule.
import ./drain { Drain }
import ./plan { Plan }
import ./problems
import ./reading { pipes, verdict, works_with }
import ./schedule
import ./size_table { PipeSize }
import ./sketch {
  flat, fork, hill, incline, inlet, main_at, manhole, one_pipe, outlet, point, sample_table,
  table_of, with_size,
}
import ./units { Flow, Level, LitresPerSecond }

fn column(plan: Plan, heading: Str) -> List<Text> {
  section = schedule.structures(Drain.of(plan))
  index = section.headings.find_where(each => each == heading) else panic("it's in the schedule")
  section.rows.map(row => row[index])
}

fn with_fall(plan: Plan) -> Plan { Plan { ..plan, uses_fall: true } }

// It falls at 2%, is level, and falls again.
fn terrace(inflow: Flow = 120) -> Plan {
  Plan {
    ..Plan.new(),
    sizes: sample_table(),
    structures: [
      inlet("I1", point(0), 100, inflow, "M1"),
      manhole("M1", point(100), 98, "M2"),
      manhole("M2", point(200), 98, "O1"),
      outlet("O1", point(300), 96, 94),
    ],
  }
}

fn hill_with_main(east: Int, top: Level) -> Plan {
  Plan { ..hill(), mains: [main_at("W1", east, top)] }
}

test "a steep pipe may be smaller, but not one below a level stretch" {
  expect pipes(terrace()).all(pipe => pipe.contains(" 450 ") and pipe.ends_with(" 145.0"))
  plan = with_fall(terrace())
  expect pipes(plan) == [
    "I1-M1 300 98.700 96.700 136.4",
    "M1-M2 450 96.550 96.290 145.0",
    "M2-O1 450 96.290 94.550 375.1",
  ]
  expect verdict(plan) == works_with("0.550")
  expect column(plan, "Drop m") == ["", "0.150", "0.000", "0.550"]
}

test "a steep pipe is used right up to its capacity" {
  expect pipes(with_fall(terrace(136.4)))[0] == "I1-M1 300 98.700 96.700 136.4"
  expect verdict(with_fall(terrace(136.4))) == works_with("0.550")
  expect pipes(with_fall(terrace(136.5)))[0] == "I1-M1 375 98.625 96.625 247.5"
}

test "a main just above a manhole needs no deep shaft if the fall is used" {
  plan = hill_with_main(75, 92.8)
  expect pipes(plan)[0] == "I1-M1 300 92.330 91.978 64.0" and verdict(plan) == works_with("1.538")
  expect column(plan, "Depth m")[0] == "7.670"
  expect pipes(with_fall(plan))[0] == "I1-M1 300 98.700 91.553 288.3"
  expect column(with_fall(plan), "Depth m")[1] == "2.047"
  expect verdict(with_fall(plan)) == works_with("1.113")
}

test "a main near a pipe's start lowers the start, and so does one in the middle" {
  expect pipes(with_fall(hill_with_main(5, 98.4)))[0].starts_with("I1-M1 300 97.953 92.300")
  expect pipes(with_fall(hill_with_main(40, 95.6)))[0].starts_with("I1-M1 300 97.300 92.300")
}

fn two_hills(invert: Level) -> Plan {
  var plan = with_fall(hill_with_main(75, 92.8))
  plan.structures[2].kind = :outlet(invert)
  plan.structures.push(inlet("I2", point(180, 100), 95.6, 120, "O1"))
  plan
}

test "a branch that would arrive too low is laid to save height, and no other is" {
  other = "I2-O1 300 94.300 92.300 136.4"
  expect pipes(two_hills(91.113))
    == ["I1-M1 300 98.700 91.553 288.3", "M1-O1 300 91.553 91.113 64.0", other]
  expect verdict(two_hills(91.113)) == works_with("0.000")

  saving: List<Text> = ["I1-M1 300 92.330 91.978 64.0", "M1-O1 300 91.978 91.538 64.0", other]
  expect pipes(two_hills(91.114)) == saving and verdict(two_hills(91.114)) == works_with("0.424")
  expect pipes(two_hills(91.6)) == saving
  expect verdict(two_hills(91.6))
    == ["Arrives 0.062 m below outlet O1 because of the crossing of main W1."]
}

test "a greatest slope starts a pipe deeper, and limits its capacity" {
  expect pipes(hill(max_slope: 5))[0] == "I1-M1 300 96.300 92.300 64.0"
  expect verdict(hill(max_slope: 5)) == works_with("1.860")
  full = pipes(with_fall(hill(215.7, max_slope: 5)))
  expect full[0] == "I1-M1 300 96.300 92.300 215.7" and full[1].starts_with("M1-O1 600")
  expect pipes(with_fall(hill(215.8, max_slope: 5)))[0].starts_with("I1-M1 375 98.625 92.225")
}

fn flood(inflow: Flow, invert: Level = 97) -> Plan {
  one_pipe(inflow, ground: 99.8, invert: invert)
}

fn overload(flow: LitresPerSecond) -> Text {
  "No size in the table carries the {flow} L/s in I1-O1."
}

test "the fall can carry more than the table does, but a pipe isn't steepened for it" {
  expect verdict(flood(1500)) == [overload(1500)]
  expect pipes(with_fall(flood(each(1500, 1800)))) == ["I1-O1 1200 97.800 97.600 1742.7"]
  expect verdict(with_fall(flood(1500))) == works_with("0.600")
  expect verdict(with_fall(flood(1800))) == [overload(1800)]
}

test "a pipe that's laid to save height loses the credit for its slope" {
  plan = flood(1500, invert: 97.601)
  expect pipes(with_fall(plan)) == pipes(plan) and verdict(with_fall(plan)) == verdict(plan)
  expect verdict(plan).last() == overload(1500)
}

test "clashes are checked at the depths that the fall gives" {
  var plan = hill_with_main(75, 92.8)
  plan.structures.append([
    inlet("I2", point(20, -10), 98.3, 1, "O2"),
    outlet("O2", point(20, 10), 98.3, 90),
  ])
  expect verdict(plan) == works_with("1.538")
  expect verdict(with_fall(plan)) == ["Pipes I1-M1 and I2-O2 run into each other."]
}

test "larger pipes that are set by hand lie flatter, and bring a flat street in high enough" {
  expect verdict(flat()) == ["Arrives 0.220 m below outlet O1 because of the low spot at I1."]
  lower = with_size(flat(), "M1", 450)
  expect pipes(lower) == ["I1-M1 300 98.700 98.040 64.0", "M1-O1 450 97.890 97.500 145.0"]
  expect verdict(lower) == ["Arrives 0.100 m below outlet O1 because of the low spot at I1."]
  both = with_size(lower, "I1", 450)
  expect pipes(both) == ["I1-M1 450 98.550 98.160 145.0", "M1-O1 450 98.160 97.770 145.0"]
  expect verdict(both) == works_with("0.170")
}

test "a pipe on auto is no smaller than a set one that feeds it" {
  plan = Plan { ..with_size(flat(), "I1", 450), uses_fall: each(false, true) }
  expect pipes(plan)[1] == "M1-O1 450 98.160 97.770 145.0" and verdict(plan) == works_with("0.170")
}

test "it still has to carry its flow, in a table whose capacities don't rise" {
  var plan = Plan { ..with_size(flat(), "I1", 450), uses_fall: each(false, true) }
  plan.structures[1].kind = :inlet(10)
  plan.sizes.change(2, PipeSize { ..plan.sizes.rows[2], capacity: 55 })
  expect pipes(plan)[1].starts_with("M1-O1 525") and verdict(plan) == works_with("0.170")
}

test "a size that's set is kept even if it doesn't carry the flow as it's laid" {
  plan = with_size(incline(), "I1", 300)
  expect pipes(plan) == ["I1-O1 300 98.700 96.700 64.0"]
  too_small = "I1-O1 is set to 300 mm, which doesn't carry its 120.0 L/s."
  expect verdict(plan) == [too_small]
  expect schedule.to_csv(Drain.of(plan)).starts_with("\u{feff}DO NOT BUILD,\"{too_small}\"")

  expect pipes(with_fall(plan)) == ["I1-O1 300 98.700 96.700 136.4"]
  expect verdict(with_fall(plan)) == works_with("0.700")
  flooded = with_fall(with_size(incline(136.5), "I1", 300))
  expect pipes(flooded) == pipes(with_fall(plan))
  expect verdict(flooded) == ["I1-O1 is set to 300 mm, which doesn't carry its 136.5 L/s."]
}

test "the size that's set decides whether a pipe fits over a main" {
  plan = Plan { ..with_fall(incline()), mains: [main_at("W1", 50, 97.3)] }
  (over, under) = (with_size(plan, "I1", 375), with_size(plan, "I1", 450))
  expect pipes(over)[0].starts_with("I1-O1 375 98.625 96.625")
  expect schedule.crossings(Drain.of(over)).rows is [[.., "over", "0.325"]]
  expect pipes(under)[0].starts_with("I1-O1 450 96.480 96.220")
  expect schedule.crossings(Drain.of(under)).rows is [[.., "under", "0.300"]]
  expect verdict(under) == works_with("0.220")
}

test "a size that's set is kept when its pipe is laid to save height" {
  var plan = with_size(with_fall(hill_with_main(75, 92.8)), "M1", 375)
  expect pipes(plan)[1] == "M1-O1 375 91.478 91.158 99.0" and verdict(plan) == works_with("1.158")
  plan.structures[2].kind = :outlet(91.5)
  expect pipes(plan)[1] == "M1-O1 375 91.903 91.583 99.0" and verdict(plan) == works_with("0.083")
}

test "a pipe that's set smaller than its feeder is sized as on auto, and that's a problem" {
  auto = Plan { ..terrace(), uses_fall: each(false, true) }
  plan = with_size(auto, "M2", 375)
  expect pipes(plan) == pipes(auto)
  expect verdict(plan)
    == ["M2-O1 is set to 375 mm, but a larger pipe feeds it, so it's laid at 450 mm."]
  expect problems.find(Drain.of(plan))[0].at == point(200)
  expect verdict(with_size(auto, "M2", 450)) == verdict(auto)
}

test "a feeder that grows to save height can overrule a size" {
  var plan = with_size(with_fall(hill(90)), "M1", 300)
  expect verdict(plan) == ["M1-O1 is set to 300 mm, which doesn't carry its 90.0 L/s."]
  plan.structures[2].kind = :outlet(91.9)
  expect verdict(plan)
    == ["M1-O1 is set to 300 mm, but a larger pipe feeds it, so it's laid at 375 mm."]
}

test "overruled sizes come before overloads, which keep the schedule's order" {
  plan = with_size(with_size(terrace(1500), "I1", 300), "M2", 900)
  expect verdict(plan) == [
    "Arrives 0.200 m below outlet O1 because of the low spot at O1.",
    "M2-O1 is set to 900 mm, but a larger pipe feeds it, so it's laid at 1200 mm.",
    "I1-M1 is set to 300 mm, which doesn't carry its 1500.0 L/s.",
    "No size in the table carries the 1500.0 L/s in M1-M2.",
    "No size in the table carries the 1500.0 L/s in M2-O1.",
  ]
}

test "an overload says if a feeder rules out a size that would carry it" {
  var plan = with_size(flat(), "I1", 450)
  plan.sizes = table_of([
    PipeSize { diameter: 300, capacity: 100, min_slope: 1 },
    PipeSize { diameter: 450, capacity: 40, min_slope: 0.02 },
  ])
  expect verdict(plan) == [
    "I1-M1 is set to 450 mm, which doesn't carry its 50.0 L/s.",
    "No size of 450 mm or more carries the 50.0 L/s in M1-O1.",
  ]

  plan = flat()
  plan.structures[0].kind = :inlet(2000)
  expect verdict(plan).last() == "No size in the table carries the 2000.0 L/s in M1-O1."
}

test "whatever the table, an overload says truly which sizes don't carry it" (
  capacities: [u8; 4],
  set_rows: [u8; 2],
  uses_fall: Bool,
) {
  var plan = Plan { ..fork(), uses_fall }
  plan.sizes = table_of(plan.sizes.rows.last_items(capacities.size))
  for row, capacity in capacities {
    listed = LitresPerSecond.units(1197 + Int(capacity % 5))
    plan.sizes.change(row, PipeSize { ..plan.sizes.rows[row], capacity: listed })
  }

  feeders = set_rows.map(row => plan.sizes.rows[row % capacities.size].diameter)
  largest = max(feeders[0], feeders[1])
  said = verdict(with_size(with_size(plan, "I1", feeders[0]), "I2", feeders[1]))
  carrying = plan.sizes.rows.filter(size => size.capacity >= 120)
  expect said.has("No size in the table carries the 120.0 L/s in M1-O1.") == carrying.is_empty()
  expect said.has("No size of {largest} mm or more carries the 120.0 L/s in M1-O1.")
    == (carrying.last() is some(size) and size.diameter < largest)
}
