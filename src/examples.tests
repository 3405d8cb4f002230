// Runs README.md's examples on a simulated machine.
import server/scenarios { read_file, start_command, write_file }
import ./main
import ./typing { press, quit }

const readme: [u8] = embed "../README.md"
const elm_street: [u8] = embed "../examples/elm-street.json"

test "a first drain is drawn and exported just as README.md shows" with scenarios {
  scenarios.run(main.main, autostart: false, () => {
    works = "The drain works, and arrives with 0.120 m to spare."
    too_low = "Arrives 0.560 m below outlet O1 because of the crossing of main W1."
    app = start_command("oak.json", has_terminal: true)
    press(app, "i100\t50\r", "Inlet I1, 50.0 L/s")
    press(app, "pLLLLm100\r", "Manhole M1")
    press(app, "LLLLo100\t97.7\r", works)
    press(app, "HHHHHHw\r98.6\t200\r", too_low)
    press(app, "\r98\r", works)
    press(app, "e", "Exported oak-schedule.csv.")
    quit(app)

    exported = read_file("oak-schedule.csv") else panic("it was exported")
    shown = exported.trim_prefix("\u{feff}").lines().join("\n")
    expect readme.contains("```text\n{shown}\n```") and readme.contains(too_low)
  })
}

test "lowering main W2 brings the example in high enough" with scenarios {
  scenarios.run(main.main, autostart: false, () => {
    write_file("elm.json", elm_street)
    press(start_command("elm.json", has_terminal: true), "\r98.2\r", "0.312 m to spare")
  })
}

test "the example's export has just its one problem" with scenarios {
  scenarios.run(main.main, autostart: false, () => {
    write_file("elm.json", elm_street)
    press(start_command("elm.json", has_terminal: true), "e", "Exported")
    exported = read_file("elm-schedule.csv") else panic("it was exported")
    expect exported.count("DO NOT BUILD") == 1
    expect exported.contains("Arrives 0.179 m below outlet O1 because of the crossing of main W2.")
  })
}
