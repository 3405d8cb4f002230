import ./geometry { Segment }
import ./pipe { Obstacle }
import ./sketch { fork, inlet, main_at, outlet, point, spot_at }
import ./units { metres }

fn Drain.at(self, name: Str) -> Size { @position_of(name) else panic("it's on the plan") }

fn Drain.summary(self, name: Str) -> (LitresPerSecond, Int, Int, Int) {
  pipe = @pipe_from(@at(name))
  (@flows[@at(name)], pipe.size.diameter, pipe.start_invert(), pipe.end_invert())
}

fn Drain.blamed(self) -> Obstacle {
  @culprit(@deepest_feeder(@at("O1")) else panic("a pipe arrives")).hold.obstacle
}

test "a fork matches the working by hand" {
  drain = Drain.of(fork())
  expect drain.summary("I1") == (50, 300, 98_700, 98_260)
  expect drain.summary("I2") == (70, 375, 99_625, 98_625)
  expect drain.summary("M1") == (120, 450, 98_110, 97_850)
  expect drain.lowest_invert(drain.at("O1")) == 97_850
}

test "the run through a structure takes its deepest branch" {
  drain = Drain.of(fork())
  expect drain.run_through(drain.at("O1")) == [drain.at("I1"), drain.at("M1")]
  expect drain.run_through(drain.at("I2")) == [drain.at("I2"), drain.at("M1")]
}

test "the culprit is found however far upstream it is" {
  expect Drain.of(fork()).blamed() == :low_spot("I1")
  expect Drain.of(Plan { ..fork(), mains: [main_at("W1", 30, 98.7)] }).blamed() == :crossing("W1")

  var plan = fork()
  plan.structures[3].ground = 99
  expect Drain.of(plan).blamed() == :low_spot("I2")
}

test "a crossing isn't blamed if the drain has to go deeper still below it" {
  plan = Plan { ..fork(), mains: [main_at("W1", 30, 98.7)], spots: [spot_at("G1", 150, 98)] }
  expect Drain.of(plan).blamed() == :low_spot("G1")
}

// Levels are in steps of 10 mm. A spot has its level, and its place in 255ths of the pipe.
data Branch { ground: u8, inflow: u8, joins: u8, north: u8, main_top: u8?, spot: (u8, u8)? }

fn drawn(branches: [Branch]) -> Plan {
  var plan = Plan { ..Plan.new(), structures: [outlet("O1", point(0), 100, 97)] }
  for index, branch in branches {
    at = point(20 * index + 20, Int(branch.north % 10))
    below = plan.structures[branch.joins % plan.structures.size]
    ground = metres(99_000 + 10 * Int(branch.ground))
    plan.structures.push(
      inlet("I{index}", at, ground, LitresPerSecond.units(branch.inflow * 7), below.name)
    )
    if branch.main_top is some(top) {
      plan.mains.push(main_at("W{index}", 20 * index + 7, metres(97_000 + 10 * Int(top))))
    }

    if branch.spot is some((level, along)) {
      route = Segment { from: at, to: below.at }
      plan.spots.push(Spot {
        name: "G{index}",
        at: route.point_at(route.length() * along / 255),
        ground: metres(98_000 + 10 * Int(level)),
      })
    }
  }

  plan
}

// Where the drain arrives if the room under an obstacle is raised by so many millimetres.
fn arrival_with(take plan: Plan, obstacle: Obstacle, raised_by: Int) -> Int {
  match obstacle {
    :low_spot(name) => {
      for edit structure in plan.structures {
        if structure.name == name { structure.ground += metres(raised_by) }
      }

      for edit spot in plan.spots {
        if spot.name == name { spot.ground += metres(raised_by) }
      }
    }
    :crossing(name) => for edit main in plan.mains {
      if main.name == name { main.diameter -= raised_by }
    }
  }

  drain = Drain.of(plan)
  drain.lowest_invert(drain.at("O1")) else panic("a pipe arrives")
}

// It's moved both ways, because a tie with something else can hide either one.
test "moving the culprit moves the drain at its outlet" (first: Branch, rest: List<Branch>) {
  plan = drawn([first] + rest.first_items(12))
  culprit = Drain.of(plan).blamed()
  expect arrival_with(plan, culprit, -1) < arrival_with(plan, culprit, 1)
}

test "the main that a pipe dives under is blamed, and not the one that it clears" {
  plan = Plan {
    ..Plan.new(),
    structures: [inlet("I1", point(60), 99, 0, "O1"), outlet("O1", point(0), 100, 97)],
    mains: [main_at("over", 47, 97), main_at("under", 27, 97.55)],
  }

  expect Drain.of(plan).blamed() == :crossing("under")
}

test "a spot level that a diving pipe only grazes isn't blamed" {
  plan = Plan {
    ..Plan.new(),
    structures: [inlet("I1", point(0), 101, 0, "O1"), outlet("O1", point(100), 101, 97.9)],
    mains: [
      Main { ..main_at("over", 20, 98.9), diameter: 300 },
      Main { ..main_at("under", 99, 98.919), diameter: 600 },
    ],
    spots: [spot_at("G1", 10, 100.71)],
  }

  expect Drain.of(plan).summary("I1") == (0, 300, 99_600, 97_700)
  expect arrival_with(plan, :low_spot("G1"), 100) == 97_700
  expect arrival_with(plan, :crossing("under"), 100) > 97_700
  expect Drain.of(plan).blamed() == :crossing("under")
}
