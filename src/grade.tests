// A pipe of 100 m, which can start at 10 m and has to fall half a metre.
fn span(take limits: List<Limit>) -> Span {
  Span { length: 100_000, min_fall: 500, top: 10_000, limits }
}

fn main_at(at: Size, under: Int, over: Int) -> Limit {
  Limit { at, ceiling: under, way_over: Floor { at, level: over } }
}

fn laid(take limits: List<Limit>) -> (Int, Int, Size?) {
  route = span(limits)
  grade = route.highest_grade()
  (grade.start, grade.end, route.holding_down(grade))
}

test "under level ground a pipe has its least slope" {
  expect laid([Limit { at: 100_000, ceiling: 10_000 }]) == (10_000, 9500, none)
}

test "a pipe follows steep ground down" {
  expect laid([Limit { at: 100_000, ceiling: 7000 }]) == (10_000, 7000, 0)
}

test "a dip lowers the start, so that no more height is lost than has to be" {
  expect laid([Limit { at: 20_000, ceiling: 9000 }]) == (9100, 8600, 0)
}

test "a pipe goes over a main if it just can, and otherwise under" {
  expect laid([main_at(50_000, 8500, 9750)]) == (10_000, 9500, none)
  expect laid([main_at(50_000, 8500, 9751)]) == (8750, 8250, 0)
}

test "going under one main can force a pipe under the next" {
  expect laid([main_at(80_000, 7500, 8700), main_at(20_000, 8900, 10_100)]) == (7900, 7400, 0)
}

test "a steeper pipe gets over one main and under the next" {
  expect laid([main_at(0, 7000, 10_000), main_at(80_000, 8800, 9900)]) == (10_000, 8500, 1)
}

test "a pipe that dives is held down by the main that it goes under" {
  expect laid([main_at(0, 8900, 10_000), main_at(80_000, 8800, 9900)]) == (10_000, 8500, 1)
}

test "a pipe that dives isn't held down by ground that it grazes, even if it grazes a main too" {
  grazed = Limit { at: 10_000, ceiling: 9710 }
  over = main_at(20_000, 8300, each(9500, 9520))
  expect laid([grazed, over, main_at(99_000, 8019, 9519)]) == (9900, 8000, 2)
}

test "a pipe that can't be as steep as the ground starts deeper" {
  route = Span { ..span([Limit { at: 100_000, ceiling: 7000 }]), max_fall: 1000 }
  expect route.highest_grade() == Grade { start: 8000, end: 7000 }
}

test "a pipe that can't dive steeply enough goes under both mains" {
  route = span([main_at(0, 7000, 10_000), main_at(80_000, 8800, 9900)])
  expect Span { ..route, max_fall: 1500 }.highest_grade() == Grade { start: 10_000, end: 8500 }
  gentler = Span { ..route, max_fall: 1499 }
  expect gentler.highest_grade() == Grade { start: 7000, end: 6500 }
  expect gentler.holding_down(gentler.highest_grade()) == 0
}

type Small = Int where 0 <= it <= 12

test "no grade is higher, when every one is tried" (
  marks: List<(Small, Small, Small?)>,
  min_fall: Small,
  extra_fall: Small?,
) {
  max_fall = extra_fall.map(extra => min_fall + extra)
  limits = marks.first_items(4).map(((at, ceiling, thickness)) => {
    Limit { at, ceiling, way_over: thickness.map(extra => Floor { at, level: ceiling + extra }) }
  })

  var best: Grade? = none
  for end in -12..=12 {
    for start in (end + min_fall)..=12 {
      is_allowed = limits.all(limit => {
        twelfths = 12 * start - (start - end) * limit.at
        twelfths <= 12 * limit.ceiling
          or (limit.way_over is some(floor) and twelfths >= 12 * floor.level)
      })

      if is_allowed and start - end <= (max_fall else 24) { best = Grade { start, end } }
    }
  }

  route = Span { length: 12, min_fall, max_fall, top: 12, limits }
  grade = route.highest_grade()
  expect best == grade
  expect route.holding_down(grade) is not none or grade.end == 12 - min_fall
}

test "the shallowest grade dives under a main near its end, and lies flat under one near its start" {
  expect span([main_at(90_000, 8200, 20_000)]).shallowest_grade()
    == Grade { start: 10_000, end: 8000 }
  expect span([main_at(10_000, 8200, 20_000)]).shallowest_grade()
    == Grade { start: 8250, end: 7750 }
}

test "of the grades that tie under a main in the middle, it's the one that ends highest" {
  expect span([main_at(50_000, 8200, 20_000)]).shallowest_grade()
    == Grade { start: 8450, end: 7950 }
}

test "the shallowest grade is exact, however far down it is" {
  (at, start, end) = each(
    (0, -10_000_000, -10_000_500),
    (49_999, -9_999_750, -10_000_251),
    (50_000, -9_999_750, -10_000_250),
    (50_001, 200, -19_999_800),
    (100_000, 10_000, -10_000_000),
  )
  expect span([Limit { at, ceiling: -10_000_000 }]).shallowest_grade() == Grade { start, end }
}

type Coarse = Int where 0 <= it <= 40

// A mark has its place, its ceiling, and for a main, its thickness and how far it runs along.
test "no grade digs less, when every one is tried" (
  marks: List<(Small, Coarse, (Small, Small)?)>,
  min_fall: Small,
  extra_fall: Coarse?,
) {
  length = each(12, 13)
  max_fall = extra_fall.map(extra => min_fall + extra)
  limits = marks.first_items(5).map(((at, ceiling, main)) => Limit {
    at,
    ceiling,
    way_over: main.map(((thickness, run)) => Floor {
      at: min(at + run / 4, length),
      level: ceiling + thickness,
    }),
  })

  // A grade from 0 to -12 is under every mark, so one that ends below -52 digs more.
  var allowed = List<Grade>()
  for end in -52..=40 {
    for start in (end + min_fall)..=40 {
      is_allowed = start - end <= (max_fall else 92) and limits.all(limit => {
        length * start - (start - end) * limit.at <= length * limit.ceiling
          or (limit.way_over is some(floor)
            and length * start - (start - end) * floor.at >= length * floor.level)
      })

      if is_allowed { allowed.push(Grade { start, end }) }
    }
  }

  expect Span { length, min_fall, max_fall, top: 40, limits }.shallowest_grade()
    == allowed.max_by(grade => (grade.start + grade.end, grade.end))
}
