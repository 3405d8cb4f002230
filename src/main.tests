// These tests run the real main on a fake terminal. Time is simulated, so waiting takes no time.
import sockets { FakeSignals }
import system { FakeDisk, FakeEnv, FakeLog, FakeStdin, FakeStdout }
import tasks
import unix { FakeTerminal }
import ./plan { Plan }
import ./sketch { straight }

with Env = FakeEnv { vars: Map(), arguments: ["elm.json"] },
  Fs, Disk, FileInfo, FileControl = FakeDisk.new(),
  Log = FakeLog.new(),
  Signals = FakeSignals.new(),
  Stdin = FakeStdin { input: [], stays_open: true },
  Stdout, Console = FakeStdout.new(),
  Terminal = FakeTerminal.new()

test "q quits, and the terminal is put back" {
  // If the q were lost, the program would rightly keep running.
  run_as_written()
  Stdin.after(1s, "+")
  Stdin.after(2s, "q")
  expect main() == 0 and Terminal.mode is :normal
  expect Stdout.out.contains("Details")
}

test "Ctrl-C isn't a success" {
  run_as_written()
  Stdin.after(1s, "\x03")
  expect main() == 130
}

test "the terminal is put back after SIGTERM" {
  run_as_written()  // If the signal were lost, the program would rightly keep running.
  Signals.after(1s, :term)
  _ = main()
  expect Terminal.mode is :normal and Signals.exit_signal == :term
}

test "it says so if there's no terminal" {
  Terminal.attached = false
  expect main() == 1 and Log.lines.any(line => line.contains("can't use the terminal"))
}

test "a file that isn't a plan is left alone" {
  Fs.files["elm.json"] = copy "shopping list".bytes
  Stdin.after(1s, "q")
  expect main() == 1 and Fs.files["elm.json"] == "shopping list"
}

const inlet_to_outlet = "i100\r50\rpLLo100\r98\r"

fn saved_names() -> List<Text> { open("elm.json").1.plan.structures.map(each => each.name) }

test "a drawing is saved as it's made, and opened again by the next run" {
  run_as_written()
  Stdin.after(1s, inlet_to_outlet)
  Signals.after(2s, :term)
  _ = main()
  expect saved_names() == ["I1", "O1"]

  Stdin.after(1s, "Lm100\rq")
  expect main() == 0 and saved_names() == ["I1", "O1", "M1"]
}

test "looking at a plan doesn't write it" {
  run_as_written()
  Stdin.after(1s, "lk2q")
  expect main() == 0 and Fs.files.is_empty()
}

test "a plan that can't be saved is printed at the end" {
  run_as_written()
  Fs.free_bytes = 0
  Stdin.after(1s, inlet_to_outlet)
  Stdin.after(9s, "q")
  expect main() == 1
  expect Stdout.out.contains("NOT SAVED") and Stdout.out.contains(`"drains_to": "O1"`)
}

test "a save that failed is tried again, with no key pressed" {
  run_as_written()
  Disk.write_at.answer_next(:failed(:full))
  Stdin.after(1s, "i100\r50\r")
  Stdin.after(9s, "q")
  _ = tasks.all(
    () => main(),
    () => {
      _ = tasks.sleep(2s)
      expect Stdout.out.contains("NOT SAVED") and saved_names() == []
      _ = tasks.sleep(3s)
      expect saved_names() == ["I1"]
    },
  )
}

test "whatever fails, the file is whole, and a change is saved or printed" {
  io.save("elm.json", plan_file.contents(straight()))
  changed = Plan { ..straight(), cover: 1.1 }
  Stdin.after(1s, "6c1.1\r")
  Stdin.after(each(1s, 9s), "q")
  code = simulate(only: [:error], () => main())
  saved = open("elm.json").1.plan
  if code == 0 {
    expect saved == changed
  } else if Stdout.out.is_empty() {
    // It stopped before it showed anything, so no change was made.
    expect code == 1 and saved == straight() and Log.lines.size == 1
  } else {
    expect code == 1 and Stdout.out.contains(plan_file.contents(changed))
    expect saved == changed or saved == straight()
  }
}

test "quitting says so if the old plan was put back after the last save" {
  run_as_written()
  io.save("elm.json", plan_file.contents(straight()))
  Stdin.after(1s, "g100\r")
  Stdin.after(3s, "q")
  (code, _) = tasks.all(
    () => main(),
    () => {
      _ = tasks.sleep(2s)
      io.save("elm.json", plan_file.contents(straight()))
    },
  )
  expect code == 1 and Stdout.out.contains(`"name": "G1"`)
  expect Log.lines.any(line => line.contains("has changed"))
  expect Fs.files["elm.json"] == plan_file.contents(straight())
}

test "e exports the schedule" {
  run_as_written()
  Stdin.after(1s, "{inlet_to_outlet}eq")
  expect main() == 0
  expect Fs.files["elm-schedule.csv"].contains("I1,O1,50.000,300,50.0,0.440,98.700,98.480")
}

test "an export that fails says so" {
  run_as_written()
  Fs.free_bytes = 0
  Stdin.after(1s, "e")
  Stdin.after(2s, "q")
  expect main() == 0 and Stdout.out.contains("Not exported")
}

test "a crossing that its pipe has left is still a problem in the next run, and in the export" {
  run_as_written()
  io.save("elm.json", plan_file.contents(straight()))
  Stdin.after(1s, "Llllw\r98.6\r200\rll\r\t\t\t4\rq")
  expect main() == 0

  Stdin.after(1s, "eq")
  expect main() == 0
  expect Fs.files["elm-schedule.csv"].starts_with(
    "\u{feff}DO NOT BUILD,Main W1 is too close to pipe I1-M1.\r\n"
      + "DO NOT BUILD,Crossing W1 is no longer on any pipe."
  )
}
