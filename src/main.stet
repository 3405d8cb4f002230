// storm-drain PLAN
//
// Lays out a storm drain on a street plan.
import cli
import io
import json
import screen_io { ScreenIo }
import system
import terminal
import extra/term_ui as ui
import ./app { App }
import ./drain { Drain }
import ./plan_file { PlanFile }
import ./schedule
import ./screen/view
import ./size_table { TableError }
import ./plan_error { PlanError }

// Lays out a storm drain on the street plan in the file PLAN, which needn't exist yet. Each change
// is saved as it's made.
data Options { plan: cli.File }

Options is cli.Cli { plan as "PLAN" }

// How long the program has to finish after a signal such as SIGTERM.
const time_to_stop = 5s

const retry_interval = 2s

// Only the export writes without first seeing that the file is as it was left.
claim never uses files except [files.read, PlanFile.save, export]

type Failure { message: LogLine }

// `saved_revision` is the document's revision that the file holds.
type State { app: App, file: PlanFile, saved_revision: Int = 0 }

fn open(path: Path) -> (PlanFile, Drain) {
  plan_file.open(path) catch e {
    reason: LogLine = match e {
      io.Error(error) => "{error}"
      json.Error(error) => "{error}"
      TableError(error) => "{system.unquoted_line(error.message)}"
      PlanError(error) => "{system.unquoted_line(error.message())}"
    }

    fail Failure { message: "can't open the plan: {reason}" }
  }
}

fn save_changes(edit state: State, path: Path) {
  // A change counts as saved only once the plan that has it has been written.
  claim if fails { state.saved_revision == old state.saved_revision }
  claim if succeeds and old state.saved_revision != old state.app.document.revision {
    any PlanFile.save(_, to, plan) returned _ { to == path and plan == state.app.plan() }
  }

  if state.app.document.revision == state.saved_revision { return }

  state.file.save(path, state.app.plan())
  state.saved_revision = state.app.document.revision
  state.app.save_error = none
}

// Work can go on after a failure, and the save is tried again.
fn autosave(edit state: State, path: Path) {
  claim if save_changes failed _ { state.app.save_error is not none }

  if state.app.save_error is none or ui.every("save", retry_interval) {
    save_changes(edit state, path) catch e { state.app.save_error = "{e}" }
  }
}

// Something else may have replaced the file since the last save.
fn finish_saving(edit state: State, path: Path) {
  claim if succeeds { save_changes returned _ }
  claim if succeeds and state.app.document.revision > 0 { PlanFile.check returned _ }

  save_changes(edit state, path)
  if state.app.document.revision > 0 { state.file.check(path) }
}

fn export(edit app: App, stem: Str) {
  claim before io.save(_, bytes, _) { bytes == schedule.to_csv((old app).drain()) }

  app.wants_export = false
  io.save("./{stem}-schedule.csv", schedule.to_csv(app.drain())) catch e {
    return app.say("Not exported: {e}")
  }

  warning = if app.document.design.problems.is_empty() { "" } else { ", marked DO NOT BUILD" }
  app.say("Exported {stem}-schedule.csv{warning}.")
}

fn run(path: Path, stem: Str) -> ui.Ending {
  // However the screen closes, a plan that was changed is then found in the file, or printed.
  claim after ui.run(_, _, _) returned _ { finish_saving returned _ or Console.print called }

  (file, drain) = open(path)
  var state = State { app: App.new(drain), file }
  (ending, received) = terminal.full_screen(time_to_stop, screen => with ScreenIo = screen.io() {
    (columns, rows) = screen.size()
    state.app.fit(view.plan_area(columns, rows))
    options = ui.Options { uses_mouse: false, uses_alt: false }
    ui.run(edit state, options, (edit draft, edit provider) => with ui.View = edit provider {
      view.show(edit draft.app)
      autosave(edit draft, path)
      if draft.app.wants_export { export(edit draft.app, stem) }
    })
  }) catch e {
    fail Failure { message: "can't use the terminal: {e}" }
  }

  // If a signal stopped the program, it exits by that signal once main has returned.
  if received is some(signal) { Signals.exit_with_signal(signal) }

  finish_saving(edit state, path) catch e {
    Console.print(plan_file.contents(state.app.plan()))
    fail Failure { message: "can't save the plan, so it's printed above: {e}" }
  }

  ending
}

fn main() -> u8 {
  options = cli.read<Options>("storm-drain") catch e { return cli.report(e) }
  ending = run(options.plan.path(), plan_file.stem(options.plan.text())) catch failure {
    return io.report(1, "storm-drain: {failure.message}")
  }

  match ending {
    :quit => 0
    :interrupted => 130  // as a shell reports Ctrl-C
  }
}
