// Runs README.md's examples on a simulated machine.
import server/scenarios { read_file, start_command, write_file }
import ./main
import ./typing { press }

const elm_street: [u8] = embed "../examples/elm-street.json"

test "the example's export has just its one problem" with scenarios {
  scenarios.run(main.main, autostart: false, () => {
    write_file("elm.json", elm_street)
    press(start_command("elm.json", has_terminal: true), "e", "Exported")
    exported = read_file("elm-schedule.csv") else panic("it was exported")
    expect exported.count("DO NOT BUILD") == 1
    expect exported.contains("Arrives 0.179 m below outlet O1 because of the crossing of main W2.")
  })
}
