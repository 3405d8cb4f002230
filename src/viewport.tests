import ./sketch { point, zoomed }

const area = Area { columns: 50, rows: 11 }

test "the view is zoomed out until the drawing fits" {
  expect Viewport.fitting([], area).scale() == 5
  expect Viewport.fitting([point(0), point(200, 50)], area).scale() == 10
}

test "a step lands on the grid, and leaves the other coordinate alone" {
  var viewport = Viewport.fitting([point(11, 3)], area)
  viewport.step(1, 0)
  expect viewport.cursor == point(15, 3)
}

test "the cursor stays in view" (start: Point, moves: List<(i8, i8, i8)>) {
  var viewport = Viewport.fitting([start], area)
  for (east, north, zoom) in moves {
    viewport = zoomed(viewport, zoom)
    viewport.step(east, north)
    viewport.follow_cursor(area)
    expect viewport.shows(viewport.cursor, area)
  }
}
