// These tests run the real main on a fake terminal. Time is simulated, so waiting takes no time.
import file_changes
import sockets { FakeSignals }
import system { FakeDisk, FakeEnv, FakeLog, FakeStdin, FakeStdout }
import tasks
import unix { FakeTerminal }
import ./plan { Plan }
import ./sketch { flat, straight }

with Env = FakeEnv { vars: Map(), arguments: ["elm.json"] },
  Fs, Disk, FileInfo, FileControl = FakeDisk.new(),
  Log = FakeLog.new(),
  Signals = FakeSignals.new(),
  Stdin = FakeStdin { input: [], stays_open: true },
  Stdout, Console = FakeStdout.new(),
  Terminal = FakeTerminal.new()

test "q quits, and the terminal is put back" {
  // If the q were lost, the program would rightly keep running.
  run_as_written()
  Stdin.after(1s, "+")
  Stdin.after(2s, "q")
  expect main() == 0 and Terminal.mode is :normal
  expect Stdout.out.contains("Details")
}

test "Ctrl-C isn't a success" {
  run_as_written()
  Stdin.after(1s, "\x03")
  expect main() == 130
}

test "the terminal is put back after SIGTERM" {
  run_as_written()  // If the signal were lost, the program would rightly keep running.
  Signals.after(1s, :term)
  _ = main()
  expect Terminal.mode is :normal and Signals.exit_signal == :term
}

test "the program says so if there's no terminal" {
  Terminal.attached = false
  expect main() == 1 and Log.lines.any(line => line.contains("can't use the terminal"))
}

test "a file that isn't a plan is left alone" {
  Fs.files["elm.json"] = copy "shopping list".bytes
  Stdin.after(1s, "q")
  expect main() == 1 and Fs.files["elm.json"] == "shopping list"
}

const inlet_to_outlet = "i100\r50\rpLLo100\r98\r"

fn saved_names() -> List<Text> { open("elm.json").1.plan.structures.map(each => each.name) }

test "a drawing is saved as it's made, and opened again by the next run" {
  run_as_written()
  Stdin.after(1s, inlet_to_outlet)
  Signals.after(2s, :term)
  _ = main()
  expect saved_names() == ["I1", "O1"]

  Stdin.after(1s, "Lm100\rq")
  expect main() == 0 and saved_names() == ["I1", "O1", "M1"]
}

test "looking at a plan doesn't write it" {
  run_as_written()
  Stdin.after(1s, "lk2q")
  expect main() == 0 and Fs.files.is_empty()
}

test "a plan that can't be saved is printed at the end" {
  run_as_written()
  Fs.free_bytes = 0
  Stdin.after(1s, inlet_to_outlet)
  Stdin.after(9s, "q")
  expect main() == 1
  expect Stdout.out.contains("NOT SAVED") and Stdout.out.contains(`"drains_to": "O1"`)
}

test "a save that failed is tried again, with no key pressed" {
  run_as_written()
  Disk.write_at.answer_next(:failed(:full))
  Stdin.after(1s, "i100\r50\r")
  Stdin.after(9s, "q")
  _ = tasks.all(
    () => main(),
    () => {
      _ = tasks.sleep(2s)
      expect Stdout.out.contains("NOT SAVED") and saved_names() == []
      _ = tasks.sleep(3s)
      expect saved_names() == ["I1"]
    },
  )
}

test "whatever fails, the file is whole, and a change is saved or printed" {
  io.save("elm.json", plan_file.contents(straight()))
  changed = Plan { ..straight(), cover: 1.1 }
  Stdin.after(1s, "6c1.1\r")
  Stdin.after(each(1s, 9s), "q")
  code = simulate(only: [:error], () => main())
  saved = open("elm.json").1.plan
  if code == 0 {
    expect saved == changed
  } else if Stdout.out.is_empty() {
    // It stopped before it showed anything, so no change was made.
    expect code == 1 and saved == straight() and Log.lines.size == 1
  } else {
    expect code == 1 and Stdout.out.contains(plan_file.contents(changed))
    expect saved == changed or saved == straight()
  }
}

test "quitting says so if the old plan was put back after the last save" {
  run_as_written()
  io.save("elm.json", plan_file.contents(straight()))
  Stdin.after(1s, "g100\r")
  Stdin.after(3s, "q")
  (code, _) = tasks.all(
    () => main(),
    () => {
      _ = tasks.sleep(2s)
      io.save("elm.json", plan_file.contents(straight()))
    },
  )
  expect code == 1 and Stdout.out.contains(`"name": "G1"`)
  expect Log.lines.any(line => line.contains("has changed"))
  expect Fs.files["elm.json"] == plan_file.contents(straight())
}

type Meddling = nothing | replace | empty | delete
type Closing = quit | interrupt | terminate | hang_up | end_of_input

// Types these keys, meddles with the file, and then closes the screen. Returns the exit code, and
// what the meddling left in the file.
fn run_with(keys: Str, meddling: Meddling, closing: Closing) -> (u8, List<u8>?) {
  Stdin.after(1s, keys)
  match closing {
    :quit => Stdin.after(3s, "q")
    :interrupt => Stdin.after(3s, "\x03")
    :terminate => Signals.after(3s, :term)
    :hang_up => Signals.after(3s, :hup)
    :end_of_input => {
      Stdin.after(3s, "l")
      Stdin.stays_open = false
    }
  }

  tasks.all(
    () => main(),
    () => {
      _ = tasks.sleep(2s)
      match meddling {
        :nothing => {}
        :replace => io.save("elm.json", plan_file.contents(Plan.new()))
        :empty => io.save("elm.json", "")
        :delete => io.remove("elm.json")
      }

      file_changes.snapshot("elm.json").bytes
    },
  )
}

test "however the screen closes, a plan that was changed is in the file or else is printed" {
  run_as_written()
  io.save("elm.json", plan_file.contents(straight()))
  (keys, plan) = each(("6c1.1\r", Plan { ..straight(), cover: 1.1 }), ("xu", straight()))
  (meddling, closing) = (each(Meddling.all), each(Closing.all))
  (code, left) = run_with(keys, meddling, closing)
  expect file_changes.snapshot("elm.json").bytes == left
  expect Stdout.out.contains(plan_file.contents(plan)) == (meddling is not :nothing)
  if meddling is :nothing {
    expect open("elm.json").1.plan == plan and Log.lines.is_empty()
    expect code == if closing is :quit { 0 } else { 130 }
  } else {
    expect code == 1 and Log.lines is [line] and line.contains("has changed")
  }
}

test "after only looking, the program quits quietly whatever became of the file" {
  run_as_written()
  io.save("elm.json", plan_file.contents(straight()))
  (code, left) = run_with("\r\rl3e", each(Meddling.all), :quit)
  expect code == 0 and Log.lines.is_empty() and not Stdout.out.contains(`"structures"`)
  expect file_changes.snapshot("elm.json").bytes == left
}

test "e exports the schedule" {
  run_as_written()
  Stdin.after(1s, "{inlet_to_outlet}eq")
  expect main() == 0
  expect Fs.files["elm-schedule.csv"].contains("I1,O1,50.000,300,50.0,0.440,98.700,98.480")
}

test "the export of a drain that doesn't work is said to be marked" {
  run_as_written()
  io.save("elm.json", plan_file.contents(flat()))
  Stdin.after(1s, "e")
  Stdin.after(2s, "q")
  expect main() == 0 and Stdout.out.contains("Exported elm-schedule.csv, marked DO NOT BUILD.")
}

test "an export that fails says so" {
  run_as_written()
  Fs.free_bytes = 0
  Stdin.after(1s, "e")
  Stdin.after(2s, "q")
  expect main() == 0 and Stdout.out.contains("Not exported")
}

test "a crossing that its pipe has left is still a problem in the next run, and in the export" {
  run_as_written()
  io.save("elm.json", plan_file.contents(straight()))
  Stdin.after(1s, "Llllw\r98.6\r200\rll\r\t\t\t4\rq")
  expect main() == 0

  Stdin.after(1s, "eq")
  expect main() == 0
  expect Fs.files["elm-schedule.csv"].starts_with(
    "\u{feff}DO NOT BUILD,Main W1 is too close to pipe I1-M1.\r\n"
      + "DO NOT BUILD,Crossing W1 is no longer on any pipe."
  )
}
