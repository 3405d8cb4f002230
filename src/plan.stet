// All that the engineer has drawn and entered. Nothing here is worked out.
import json { Json }
import ./geometry { Point, Segment, Stretch }
import ./network { Kind, Name, Structure }
import ./size_table { SizeTable }
import ./units { Diameter, Gap, Level }
import ./plan_error { PlanError }

// A spot level counts for each pipe that comes within this many metres of it.
pub const spot_reach = 3

// A straight, level length of water main.
pub data Main {
  name: Name,
  route: Segment,
  top: Level,
  diameter: Diameter,
  // It was marked as the crossing of a pipe, so it's a problem whenever it meets none.
  needs_pipe: Bool = false,
}

// The level of its middle, in millimetres.
pub fn Main.centre(self) -> Int { @top.units - @diameter / 2 }

// A ground level between structures, such as the bottom of a ditch.
pub data Spot {
  name: Name,
  at: Point,
  ground: Level,
  // It was placed on a pipe, so it's a problem whenever it counts for none.
  needs_pipe: Bool = false,
}

// Returns where a spot level counts on a pipe's route, which ends at a structure of the kind `end`.
// What's past an outlet is the stream bed.
pub fn place_of_spot(at: Point, route: Segment, end: Kind) -> Stretch? {
  require route.from != route.to

  if end is :outlet(_) and route.stops_short_of(at) { none } else { route.passing(at, spot_reach) }
}

// Streets are only a backdrop to draw on.
pub data Street { name: Name, route: Segment }

pub data Plan {
  structures: List<Structure> = [],
  mains: List<Main> = [],
  spots: List<Spot> = [],
  streets: List<Street> = [],
  sizes: SizeTable,
  cover: Gap,
  clearance: Gap,
  // Pipes are laid for the least digging, and get credit for being steep.
  uses_fall: Bool = false,
  // Of an inlet or a manhole. One that's deeper is a problem, and isn't raised.
  max_depth: Gap? = none,
}

pub Plan is Json { is_saved = true }

pub fn Plan.new() -> Plan {
  Plan { sizes: SizeTable.standard(), cover: 1, clearance: 0.3 }
}

pub fn Plan.check_set_sizes(self) {
  for structure in @structures {
    if structure.pipe_size is some(diameter) and @sizes.with_diameter(diameter) is none {
      fail PlanError.unknown_size(structure.name, diameter)
    }
  }
}

// The places of all that's drawn, beginning with the structures.
pub fn Plan.points(self) -> List<Point> {
  routes = @mains.map(main => main.route) + @streets.map(street => street.route)
  @structures.map(structure => structure.at)
    + @spots.map(spot => spot.at)
    + routes.map(route => route.from)
    + routes.map(route => route.to)
}

pub data Crossing { main: Main, along: Stretch }
pub data PassedSpot { spot: Spot, along: Stretch }

// Whether these are all of the mains that the route meets, and no others.
pub spec fn Plan.has_crossings(self, route: Segment, found: [Crossing]) -> Bool {
  route.from != route.to
    and every main in @mains {
      if route.meeting(main.route) is some(along) { found.has(Crossing { main, along }) }
    }
    and every crossing in found {
      @mains.has(crossing.main) and route.meeting(crossing.main.route) == crossing.along
    }
}

pub spec fn Plan.has_spots_along(self, route: Segment, end: Kind, found: [PassedSpot]) -> Bool {
  route.from != route.to
    and every spot in @spots {
      if place_of_spot(spot.at, route, end) is some(along) { found.has(PassedSpot { spot, along }) }
    }
    and every passed in found {
      @spots.has(passed.spot) and place_of_spot(passed.spot.at, route, end) == passed.along
    }
}

// Returns the mains that a pipe on this route would meet, from its start to its end.
pub fn Plan.crossings(self, route: Segment) -> List<Crossing> {
  require route.from != route.to
  claim @has_crossings(route, result)

  @mains
    .filter_map(main => route.meeting(main.route).map(along => Crossing { main, along }))
    .sorted_by(crossing => crossing.along.from)
}

pub fn Plan.spots_along(self, route: Segment, end: Kind) -> List<PassedSpot> {
  require route.from != route.to
  claim @has_spots_along(route, end, result)

  @spots
    .filter_map(spot => place_of_spot(spot.at, route, end).map(along => PassedSpot { spot, along }))
    .sorted_by(passed => passed.along.from)
}
