import /src/drain { Drain }
import /src/plan { Plan }
import /src/sketch { fork, main_at, point }

type Desk { app: App, session: ui.Session }

fn Desk.new(plan: Plan, columns: Int = 80, rows: Int = 24) -> Desk {
  var app = App.new(Drain.of(plan))
  app.fit(plan_area(columns, rows))
  Desk { app, session: ui.Session.new((columns, rows)) }
}

// Returns the text on the screen after these keys.
fn Desk.press(edit self, typed: Str) -> Text {
  @session.send_keys(typed, uses_alt: false)
  @session.render((edit provider) => with ui.View = edit provider { show(edit @app) }).text()
}

test "the side view follows the cursor from branch to branch" {
  var desk = Desk.new(fork())
  expect desk.press("").contains("Side view from I1 to O1")
  screen = desk.press("HHkk")
  expect screen.contains("Side view from I2 to O1") and screen.contains("Pipe to M1, 375 mm")
}

test "a plan that's too low opens at the crossing that's responsible" {
  var desk = Desk.new(Plan { ..fork(), mains: [main_at("W1", 30, 98.7)] })
  screen = desk.press("")
  expect desk.app.viewport.cursor == point(30)
  expect screen.contains("Arrives 0.318 m below outlet O1 because of the crossing of main W1.")
  expect screen.contains("!W1") and screen.contains("I1-M1 under by 0.300")
}

test "the large side view walks along the run" {
  var desk = Desk.new(fork())
  expect desk.press("2hhh").contains("0.440%") and desk.app.selected == "I1"
  _ = desk.press("l")
  expect desk.app.selected == "M1"
}

test "every page can be drawn at any size" (page: Page, columns: u8, rows: u8) {
  var desk = Desk.new(fork(), columns, rows)
  _ = desk.press("{Int(page) + 1}")
}
