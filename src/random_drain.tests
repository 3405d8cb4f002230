// Grows a branching drain from a test's generated inputs.
import ./geometry { Segment }
import ./plan { Plan, Spot }
import ./sketch { inlet, main_at, outlet, point }
import ./units { Level, LitresPerSecond, metres }

// An inlet and its pipe. A main and a spot level each have a place and a level, and the spot
// level's place is in 255ths of the pipe.
pub data Branch { ground: u8, inflow: u8, joins: u8, north: u8, main: (u8, u8)?, spot: (u8, u8)? }

// On a plain, each level is chosen by itself. On a hillside, the ground mostly rises from the
// structure below, and a mark goes by the ground of its inlet. Levels are in steps of 10 mm.
pub type Terrain = plain | hillside

fn Terrain.ground(self, below: Level, steps: Int) -> Level {
  if self is :plain {
    metres(99_000 + 10 * steps)
  } else {
    below + metres(10 * (steps % 200) - 300)
  }
}

// Returns how far west of its inlet a main is, and its top.
fn Terrain.main(self, ground: Level, west: Int, steps: Int) -> (Int, Level) {
  match self {
    :plain => (13, metres(97_000 + 10 * steps))
    :hillside => (west % 21, ground - metres(500 + 10 * steps))
  }
}

fn Terrain.spot_level(self, ground: Level, steps: Int) -> Level {
  if self is :plain { metres(98_000 + 10 * steps) } else { ground - metres(10 * steps) }
}

// The outlet, O1, comes first, and each inlet drains to an earlier structure.
pub fn grown(terrain: Terrain, invert: Level, branches: [Branch]) -> Plan {
  var plan = Plan { ..Plan.new(), structures: [outlet("O1", point(0), 100, invert)] }
  for index, branch in branches {
    at = point(20 * index + 20, Int(branch.north % 10))
    below = plan.structures[plan.structures.size - 1 - branch.joins % plan.structures.size]
    ground = terrain.ground(below.ground, branch.ground)
    inflow = LitresPerSecond.units(Int(branch.inflow) * 7)
    plan.structures.push(inlet("I{index}", at, ground, inflow, below.name))
    if branch.main is some((place, level)) {
      (west, top) = terrain.main(ground, place, level)
      plan.mains.push(main_at("W{index}", at.east - west, top))
    }

    if branch.spot is some((along, level)) {
      route = Segment { from: at, to: below.at }
      plan.spots.push(Spot {
        name: "G{index}",
        at: route.point_at(route.length() * along / 255),
        ground: terrain.spot_level(ground, level),
      })
    }
  }

  plan
}
