// The layout of the screen.
import extra/term_ui as ui
import extra/tui { Run, Style }
import /src/app { App, Page }
import /src/problems
import /src/viewport { Area }
import ./details
import ./dialogs
import ./keys
import ./plan_view
import ./side_view
import ./styles
import ./tables

// The rows for the page titles, the verdict and the hints.
const bar_rows = 3
const details_columns = 28
const borders = 2
const rows_for_figures = 14
const usual_screen_rows = 24

fn side_view_rows(screen_rows: Int) -> Size { max(screen_rows - bar_rows, 0) * 2 / 5 }

// Any side view that's tall enough gives figures. On a screen of the usual height, the large one
// gives them even while long messages take its rows, and it's the drawing that gives way.
fn side_view_has_figures(page: Page, frame_rows: Int, screen_rows: Int) -> Bool {
  frame_rows >= rows_for_figures or (page is :side_view and screen_rows >= usual_screen_rows)
}

// The room that the plan has on a screen of this size.
pub fn plan_area(columns: Int, rows: Int) -> Area {
  Area {
    columns: columns - details_columns - borders,
    rows: rows - bar_rows - side_view_rows(rows) - borders,
  }
}

pub fn show(edit app: App) {
  ui.with_size((columns, rows) => {
    // Every page has the verdict.
    claim verdict called

    page_titles(app.page)
    match app.page {
      :plan => {
        ui.row(height: :fill, () => plan_panels(app))
        side_panel(app, :fixed(side_view_rows(rows)), rows)
      }
      :side_view => side_panel(app, :fill, rows)
      :pipes => app.row = tables.show(app.document.design.pipes, app.row, columns)
      :manholes => app.row = tables.show(app.document.design.structures, app.row, columns)
      :crossings => app.row = tables.show(app.document.design.crossings, app.row, columns)
      :sizes => app.row = tables.show(tables.sizes(app.plan()), app.row, columns)
    }

    if app.save_error is some(error) { ui.text("NOT SAVED: {error}", style: styles.culprit) }
    verdict(app)
    hints(app)
    ui.on_event(event => keys.handle(edit app, event, plan_area(columns, rows)))
  })

  dialogs.form(edit app)
  if app.shows_help { dialogs.help(edit app) }
}

fn page_titles(current: Page) {
  titles = Page.all.map(page => {
    Run { text: " {Int(page) + 1} {page.title} ", style: Style { reverse: page == current } }
  })

  ui.styled_text(titles, wraps: false)
}

fn plan_panels(app: App) {
  cursor = app.focus.cursor()
  title = "East {cursor.east}, north {cursor.north}, in steps of {app.focus.viewport.scale()} m"
  ui.panel(title, width: :fill, () => ui.canvas((edit frame) => {
    // The screen may have shrunk since the last key.
    var viewport = copy app.focus.viewport
    viewport.follow_cursor(Area { columns: frame.columns, rows: frame.rows })
    plan_view.draw(edit frame, app.document.design, viewport, app.selected_run(), app.line_start())
  }))

  ui.panel("Details", width: :fixed(details_columns), () => {
    for line in details.lines(app) { ui.label(line) }
  })
}

fn side_panel(app: App, height: ui.Length, screen_rows: Int) {
  run = app.selected_run()
  if run.is_empty() {
    return ui.panel("Side view", height: height, () => {
      ui.label("Move the cursor onto a pipe to see its run.", style: styles.faint)
    })
  }

  selected = app.selected_position() else panic("a run goes through the selected structure")
  head = app.drain().pipe_from(run[0]).from
  end = app.drain().pipe_from(run[run.size - 1]).to
  ui.panel("Side view from {head.name} to {end.name}", height: height, () => {
    ui.canvas((edit frame) => {
      has_figures = side_view_has_figures(app.page, frame.rows, screen_rows)
      side_view.draw(edit frame, app.document.design, run, selected, has_figures)
    })
  })
}

fn verdict(app: App) {
  claim if app.document.design.problems.first() is some(problem) {
    any ui.text(content: line) returned _ { line.starts_with(problem.message) }
  }

  found = app.document.design.problems
  first = found.first() else return ui.label(problems.all_clear(app.drain()), style: styles.good)
  others = if found.size > 1 { " (+{found.size - 1} more)" } else { "" }
  ui.text(first.message + others, style: styles.bad)
}

fn hints(app: App) {
  if not app.notice.is_empty() { return ui.text(app.notice, style: styles.selected) }
  ui.label(hint(app), style: styles.faint)
}

fn hint(app: App) -> Text {
  match app.page {
    :plan => match app.line {
      none => "i inlet  m manhole  o outlet  p pipe  w main  Enter change  ? all keys  q quit"
      some(:pipe(_)) =>
        "Move downstream. Enter joins a structure, i m o place a new one, Esc stops."
      some(:main(_)) =>
        "Enter marks a crossing here, or move to the main's other end first. Esc stops."
      some(:street(_)) => "Move to the street's other end, and press Enter. Esc stops."
    }
    :side_view => "← upstream  → downstream  n next structure  ! next problem  q quit"
    :pipes | :manholes | :crossings => "↑ ↓ scroll  e export  q quit"
    :sizes => "Enter change  a add a size  x remove  c cover and clearance  q quit"
  }
}
