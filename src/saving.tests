// These tests run whole copies of the program on one simulated machine.
import extra/tui
import server/scenarios { HostProcess, becomes_true, read_file, start_command }
import ./main

fn screen(app: HostProcess) -> Text {
  var pane = tui.Pane.new(80, 24, 0)
  _ = pane.push(app.terminal_output().bytes)
  pane.frame(0).text()
}

fn press(app: HostProcess, keys: Str, expected: Str) {
  app.type_text(keys)
  expect becomes_true(1s, () => screen(app).contains(expected))
}

test "a second copy doesn't overwrite the first one's work, and a kill loses none" with scenarios {
  scenarios.run(main.main, autostart: false, () => {
    first = start_command("elm.json", has_terminal: true)
    second = start_command("elm.json", has_terminal: true)
    press(second, "l", "East 5")
    press(first, "i100\r50\r", "Inlet I1")
    press(second, "m99\r", "NOT SAVED")
    first.signal(:kill)
    second.type_text("q")
    expect second.wait_for_exit(1s) == 1
    expect read_file("elm.json") is some(saved)
      and saved.contains("I1")
      and not saved.contains("M1")
  })
}
