// The program on a screen, for tests to type at.
import extra/term_ui as ui
import extra/tui { Frame }
import /src/app { App }
import /src/drain { Drain }
import /src/plan { Plan }
import ./details
import ./view

pub data Desk { app: App, session: ui.Session }

pub fn Desk.new(plan: Plan, columns: Int = 80, rows: Int = 24) -> Desk {
  var app = App.new(Drain.of(plan))
  app.fit(view.plan_area(columns, rows))
  Desk { app, session: ui.Session.new((columns, rows)) }
}

pub fn Desk.frame(edit self) -> Frame {
  @session.render((edit provider) => with ui.View = edit provider { view.show(edit @app) })
}

// Returns the text on the screen after these keys.
pub fn Desk.press(edit self, typed: Str) -> Text {
  @session.send_keys(typed, uses_alt: false)
  @frame().text()
}

pub fn Desk.problems(self) -> List<Text> { @app.document.design.problems.map(each => each.message) }

// Zooms out so many times, or in if that's negative.
pub fn Desk.zoom(edit self, steps: Int) {
  _ = @press((if steps < 0 { "+" } else { "-" }).repeat(steps.abs()))
}

// The name of the structure in the details, which are also those of the pipe that leaves it.
pub fn Desk.shown(self) -> Text? {
  ["Inlet" | "Manhole" | "Outlet", name, ..] =
    details.lines(@app)[0].words().list() else return none
  name.trim_suffix(",")
}
