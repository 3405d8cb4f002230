// Getting at one of several things that lie on each other, with ! or with Tab.
import /src/editing { Item }
import /src/focus { Focus }
import /src/geometry { Point, Segment }
import /src/plan { Main, Plan, Spot, Street }
import /src/schedule
import /src/sketch { fork, main_at, main_between, point, straight, zoomed }
import /src/units { metres }
import /src/viewport { Viewport }
import ./desk { Desk }

test "a plan that's too low opens at the crossing that's responsible" {
  var desk = Desk.new(Plan { ..fork(), mains: [main_at("W1", 30, 98.7)] })
  screen = desk.press("")
  expect desk.app.focus.cursor() == point(30)
  expect screen.contains("Arrives 0.318 m below outlet O1 because of the crossing of main W1.")
  expect screen.contains("!W1") and screen.contains("I1-M1 under by 0.300")
}

test "a low spot can be corrected and removed after an inlet is put on it" {
  var desk = Desk.new(straight())
  expect desk.press("Lg98\ri99.9\r5\r").contains("because of the low spot at G1.")
  structures = copy desk.app.plan().structures
  _ = desk.press("+++!\r98.5\r\r99.9\r")
  expect desk.app.plan().spots[0].ground == 99.9 and desk.app.plan().structures == structures
  expect desk.press("x").contains("Removed G1.")
}

test "the crossing that a plan opens at can be lowered, though a manhole is near" {
  var desk = Desk.new(Plan { ..straight(), mains: [main_at("W1", 95, 98.5)] })
  expect desk.press("\r97\r").contains("The drain works")
  expect desk.app.plan().structures == straight().structures
}

test "a main that just misses a manhole's middle is a problem, and ! picks it to be lowered" {
  main = main_between(point(99, -50), point(101, 51), 99.5, 300)
  var desk = Desk.new(Plan { ..straight(), mains: [main] })
  expect desk.problems() == ["Main W1 doesn't clear the shaft of M1."]
  expect desk.press("!\r97.95\r").contains("The drain works, and arrives with 0.120 m to spare.")
  expect desk.app.plan() == Plan { ..straight(), mains: [Main { ..main, top: 97.95 }] }
}

test "a main that's above the ground is in the export, and ! picks it to be corrected" {
  var desk = Desk.new(Plan { ..straight(), mains: [main_at("W1", each(50, 97), 985)] })
  expect schedule.to_csv(desk.app.drain())
    .contains("DO NOT BUILD,Main W1 is above the ground at pipe I1-M1.")
  expect desk.press("n!\r97\r").contains("The drain works") and desk.app.plan().mains[0].top == 97
}

// Places are within a few metres of M1, so that things lie on each other.
type Nearby = Int where -3 <= it <= 3
type ZoomSteps = Int where -3 <= it <= 5

type ClutterKind = spot | main | street
data Clutter { kind: ClutterKind, east: Nearby, north: Nearby }

fn Clutter.at(self) -> Point { point(100 + @east, @north) }

// None of this is in the drain's way, and all of it has one name.
fn cluttered(clutter: [Clutter]) -> Plan {
  var plan = straight()
  for index, thing in clutter.first_items(4) {
    route = Segment { from: thing.at(), to: point(100, 9 + index) }
    match thing.kind {
      :spot =>
        plan.spots.push(Spot { name: "Elm", at: thing.at(), ground: metres(101_000 + index) })
      :main => plan.mains.push(Main { name: "Elm", route, top: 90, diameter: 200 })
      :street => plan.streets.push(Street { name: "Elm", route })
    }
  }

  plan
}

test "anything can be removed, whatever lies on it" (
  clutter: List<Clutter>,
  pick: u8,
  zoom: ZoomSteps,
) {
  plan = cluttered(clutter)
  var places: List<(Item, Point)> = [(:structure(1), point(100)), (:pipe(1), point(101))]
  for index, spot in plan.spots { places.push((:spot(index), spot.at)) }
  for index, main in plan.mains { places.push((:main(index), main.route.from)) }
  for index, street in plan.streets { places.push((:street(index), street.route.from)) }
  (item, place) = places[pick % places.size]
  var without = copy plan
  editing.remove(edit without, item)

  expect List.filled_by(9, count => "\t".repeat(count)).any(tabs => {
    var desk = Desk.new(plan, 40, 10)
    desk.app.focus = Focus.new(desk.app.drain(), zoomed(Viewport.at(place), zoom))
    _ = desk.press("{tabs}x")
    desk.app.plan() == without
  })
}

test "at a problem, x removes the mark that it names" (
  clutter: List<Clutter>,
  mark: Clutter,
  zoom: ZoomSteps,
) {
  var plan = cluttered(clutter)
  is_stray = each(false, true)
  if is_stray { plan.structures[1].at.north = 9 }
  without = copy plan
  if mark.kind is :spot {
    plan.spots.push(Spot { name: "Elm", at: mark.at(), ground: 98, needs_pipe: true })
  } else {
    route = Segment { from: mark.at().moved(0, -3), to: mark.at().moved(0, 3) }
    plan.mains.push(Main { name: "Elm", route, top: 98.5, diameter: 600, needs_pipe: true })
  }

  var desk = Desk.new(plan, 40, 10)
  desk.zoom(zoom)
  desk.app.problems_visited = 0
  expect desk.problems()[0].contains("Elm")
  _ = desk.press("!x")
  expect desk.app.plan() == without
}

test "at a main that's too close, x removes that main" (
  clutter: List<Clutter>,
  ends: [Clutter; 2],
  zoom: ZoomSteps,
  visited: u8,
) {
  var plan = cluttered(clutter)
  plan.structures[2].kind = :outlet(90)
  without = copy plan
  plan.mains.push(Main { ..main_between(ends[0].at(), ends[1].at(), 99, 3000), name: "Elm" })
  var desk = Desk.new(plan, 40, 10)
  if desk.problems().is_empty() { return }

  desk.zoom(-9)
  desk.zoom(zoom)
  desk.app.problems_visited = visited
  _ = desk.press("!x")
  expect desk.app.plan() == without
}
