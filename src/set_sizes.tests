// Drains with sizes that are set by hand, read from the schedule.
import ./drain { Drain }
import ./plan { Plan }
import ./problems
import ./reading { pipes, verdict, works_with }
import ./schedule
import ./size_table { PipeSize }
import ./sketch {
  flat, hill, hill_with_main, incline, main_at, point, terrace, with_fall, with_size,
}

test "larger pipes that are set by hand lie flatter, and bring a flat street in high enough" {
  expect verdict(flat()) == ["Arrives 0.220 m below outlet O1 because of the low spot at I1."]
  lower = with_size(flat(), "M1", 450)
  expect pipes(lower) == ["I1-M1 300 98.700 98.040 64.0", "M1-O1 450 97.890 97.500 145.0"]
  expect verdict(lower) == ["Arrives 0.100 m below outlet O1 because of the low spot at I1."]
  both = with_size(lower, "I1", 450)
  expect pipes(both) == ["I1-M1 450 98.550 98.160 145.0", "M1-O1 450 98.160 97.770 145.0"]
  expect verdict(both) == works_with("0.170")
}

test "a pipe on auto is no smaller than a set one that feeds it" {
  plan = Plan { ..with_size(flat(), "I1", 450), uses_fall: each(false, true) }
  expect pipes(plan)[1] == "M1-O1 450 98.160 97.770 145.0" and verdict(plan) == works_with("0.170")
}

test "a pipe on auto below a set one still carries its flow, if capacities don't rise" {
  var plan = Plan { ..with_size(flat(), "I1", 450), uses_fall: each(false, true) }
  plan.structures[1].kind = :inlet(10)
  plan.sizes.change(2, PipeSize { ..plan.sizes.rows[2], capacity: 55 })
  expect pipes(plan)[1].starts_with("M1-O1 525") and verdict(plan) == works_with("0.170")
}

test "a size that's set is kept even if it doesn't carry the flow as it's laid" {
  plan = with_size(incline(), "I1", 300)
  expect pipes(plan) == ["I1-O1 300 98.700 96.700 64.0"]
  too_small = "I1-O1 is set to 300 mm, which doesn't carry its 120.0 L/s."
  expect verdict(plan) == [too_small]
  expect schedule.to_csv(Drain.of(plan)).starts_with("\u{feff}DO NOT BUILD,\"{too_small}\"")

  expect pipes(with_fall(plan)) == ["I1-O1 300 98.700 96.700 136.4"]
  expect verdict(with_fall(plan)) == works_with("0.700")
  flooded = with_fall(with_size(incline(136.5), "I1", 300))
  expect pipes(flooded) == pipes(with_fall(plan))
  expect verdict(flooded) == ["I1-O1 is set to 300 mm, which doesn't carry its 136.5 L/s."]
}

test "the size that's set decides whether a pipe fits over a main" {
  plan = Plan { ..with_fall(incline()), mains: [main_at("W1", 50, 97.3)] }
  (over, under) = (with_size(plan, "I1", 375), with_size(plan, "I1", 450))
  expect pipes(over)[0].starts_with("I1-O1 375 98.625 96.625")
  expect schedule.crossings(Drain.of(over)).rows is [[.., "over", "0.325"]]
  expect pipes(under)[0].starts_with("I1-O1 450 96.480 96.220")
  expect schedule.crossings(Drain.of(under)).rows is [[.., "under", "0.300"]]
  expect verdict(under) == works_with("0.220")
}

test "a size that's set is kept when its pipe is laid to save height" {
  var plan = with_size(with_fall(hill_with_main(75, 92.8)), "M1", 375)
  expect pipes(plan)[1] == "M1-O1 375 91.478 91.158 99.0" and verdict(plan) == works_with("1.158")
  plan.structures[2].kind = :outlet(91.5)
  expect pipes(plan)[1] == "M1-O1 375 91.903 91.583 99.0" and verdict(plan) == works_with("0.083")
}

test "a pipe that's set smaller than its feeder is sized as on auto, and that's a problem" {
  auto = Plan { ..terrace(), uses_fall: each(false, true) }
  plan = with_size(auto, "M2", 375)
  expect pipes(plan) == pipes(auto)
  expect verdict(plan)
    == ["M2-O1 is set to 375 mm, but a larger pipe feeds it, so it's laid at 450 mm."]
  expect problems.find(Drain.of(plan))[0].at == point(200)
  expect verdict(with_size(auto, "M2", 450)) == verdict(auto)
}

test "a feeder that grows to save height can overrule a size" {
  var plan = with_size(with_fall(hill(90)), "M1", 300)
  expect verdict(plan) == ["M1-O1 is set to 300 mm, which doesn't carry its 90.0 L/s."]
  plan.structures[2].kind = :outlet(91.9)
  expect verdict(plan)
    == ["M1-O1 is set to 300 mm, but a larger pipe feeds it, so it's laid at 375 mm."]
}
