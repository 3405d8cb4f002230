import ./pipe { Obstacle }
import ./random_drain { Branch, grown }
import ./sketch { fork, inlet, main_at, outlet, point, spot_at }
import ./units { metres }

fn Drain.at(self, name: Str) -> Size { @position_of(name) else panic("it's on the plan") }

fn Drain.summary(self, name: Str) -> (LitresPerSecond, Int, Int, Int) {
  pipe = @pipe_from(@at(name))
  (@flows[@at(name)], pipe.size.diameter, pipe.start_invert(), pipe.end_invert())
}

fn Drain.outlet_culprit(self) -> Culprit {
  @culprit(@deepest_feeder(@at("O1")) else panic("a pipe arrives"))
}

fn Drain.blamed(self) -> Obstacle { @outlet_culprit().hold.obstacle }

test "a fork matches the working by hand" {
  drain = Drain.of(fork())
  expect drain.summary("I1") == (50, 300, 98_700, 98_260)
  expect drain.summary("I2") == (70, 375, 99_625, 98_625)
  expect drain.summary("M1") == (120, 450, 98_110, 97_850)
  expect drain.lowest_invert(drain.at("O1")) == 97_850
}

test "the run through a structure takes its deepest branch" {
  drain = Drain.of(fork())
  expect drain.run_through(drain.at("O1")) == [drain.at("I1"), drain.at("M1")]
  expect drain.run_through(drain.at("I2")) == [drain.at("I2"), drain.at("M1")]
}

test "the culprit is found however far upstream it is" {
  expect Drain.of(fork()).blamed() == :low_spot("I1")
  expect Drain.of(Plan { ..fork(), mains: [main_at("W1", 30, 98.7)] }).blamed() == :crossing("W1")

  var plan = fork()
  plan.structures[3].ground = 99
  expect Drain.of(plan).blamed() == :low_spot("I2")
}

test "a crossing isn't blamed if the drain has to go deeper still below it" {
  plan = Plan { ..fork(), mains: [main_at("W1", 30, 98.7)], spots: [spot_at("G1", 150, 98)] }
  expect Drain.of(plan).blamed() == :low_spot("G1")
}

// The drain if the room under an obstacle is raised by so many millimetres.
fn drain_with(take plan: Plan, obstacle: Obstacle, raised_by: Int) -> Drain {
  match obstacle {
    :low_spot(name) => {
      for edit structure in plan.structures {
        if structure.name == name { structure.ground += metres(raised_by) }
      }

      for edit spot in plan.spots {
        if spot.name == name { spot.ground += metres(raised_by) }
      }
    }
    :crossing(name) => for edit main in plan.mains {
      if main.name == name { main.diameter -= raised_by }
    }
  }

  Drain.of(plan)
}

fn arrival_with(plan: Plan, obstacle: Obstacle, raised_by: Int) -> Int {
  drain = drain_with(plan, obstacle, raised_by)
  drain.lowest_invert(drain.at("O1")) else panic("a pipe arrives")
}

// Whether another pipe ends just as deep as this one, or as one that's below it.
fn Drain.is_tied(self, position: Size) -> Bool {
  below = @network.next[position] else return false
  (pipe, is_end) = (@pipe_from(position), @pipes[below] is none)
  @is_tied(below) or @feeders(below).any(above => {
    other = @pipe_from(above)
    above != position
      and if is_end {
        other.end_invert() == pipe.end_invert()
      } else {
        other.crown.end == pipe.crown.end
      }
  })
}

// It's moved both ways, because a tie with something else can hide either one.
fn moves_with_its_culprit(plan: Plan) -> Bool {
  drain = Drain.of(plan)
  (position, obstacle) = (drain.outlet_culprit().position, drain.blamed())
  (low, high) = (arrival_with(plan, obstacle, -1), arrival_with(plan, obstacle, 1))
  if low != high or not drain.is_tied(position) { return low < high }

  // A tie hides both if the culprit's pipe can get a little lower there and still end as high.
  (lowered, raised) = (drain_with(plan, obstacle, -1), drain_with(plan, obstacle, 1))
  lowered.pipe_from(position).crown.end < raised.pipe_from(position).crown.end
}

test "moving the culprit moves the drain at its outlet, or in a tie its own pipe" (
  first: Branch,
  rest: List<Branch>,
) {
  expect moves_with_its_culprit(grown(:plain, 97, [first] + rest.first_items(12)))
}

test "of two branches that tie, the one that's blamed is held by its culprit" {
  plain = Branch { ground: 0, inflow: 0, joins: 0, north: 0, main: none, spot: none }
  plan = grown(:plain, 97, [
    Branch { ..plain, north: 6 },
    Branch { ..plain, north: 9 },
    Branch { ..plain, north: 3, spot: some((107, 3)) },
    plain,
    Branch { ..plain, ground: 4, joins: 3, north: 9, main: some((0, 16)) },
    Branch { ..plain, inflow: 92, joins: 1 },
    plain,
    plain,
    Branch { ..plain, joins: 7 },
  ])
  expect Drain.of(plan).blamed() == :low_spot("G2")
  expect arrival_with(plan, :low_spot("G2"), -1) == arrival_with(plan, :low_spot("G2"), 1)
  expect moves_with_its_culprit(plan)
}

test "the main that a pipe dives under is blamed, and not the one that it clears" {
  plan = Plan {
    ..Plan.new(),
    structures: [inlet("I1", point(60), 99, 0, "O1"), outlet("O1", point(0), 100, 97)],
    mains: [main_at("over", 47, 97), main_at("under", 27, 97.55)],
  }

  expect Drain.of(plan).blamed() == :crossing("under")
}

test "a spot level that a diving pipe only grazes isn't blamed" {
  plan = Plan {
    ..Plan.new(),
    structures: [inlet("I1", point(0), 101, 0, "O1"), outlet("O1", point(100), 101, 97.9)],
    mains: [
      Main { ..main_at("over", 20, 98.9), diameter: 300 },
      Main { ..main_at("under", 99, 98.919), diameter: 600 },
    ],
    spots: [spot_at("G1", 10, 100.71)],
  }

  expect Drain.of(plan).summary("I1") == (0, 300, 99_600, 97_700)
  expect arrival_with(plan, :low_spot("G1"), 100) == 97_700
  expect arrival_with(plan, :crossing("under"), 100) > 97_700
  expect Drain.of(plan).blamed() == :crossing("under")
}
