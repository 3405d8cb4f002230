// What's saved and opened again, by whole copies of the program on one simulated machine.
import json
import server/scenarios { read_file, run_command, start_command, write_file }
import ./main
import ./plan { Plan }
import ./sketch { flat }
import ./typing { press, quit, screen }

test "a second copy doesn't overwrite the first one's work, and a kill loses none" with scenarios {
  scenarios.run(main.main, autostart: false, () => {
    first = start_command("elm.json", has_terminal: true)
    second = start_command("elm.json", has_terminal: true)
    press(second, "l", "East 5")
    press(first, "i100\r50\r", "Inlet I1")
    press(second, "m99\r", "NOT SAVED")
    first.signal(:kill)
    second.type_text("q")
    expect second.wait_for_exit(1s) == 1
    expect read_file("elm.json") is some(saved)
      and saved.contains("I1")
      and not saved.contains("M1")
  })
}

// It was saved before there were limits, or any use of the fall.
const elm_street: [u8] = embed "../examples/elm-street.json"

test "an older plan's answers stand, and the new settings are saved and undone" with scenarios {
  scenarios.run(main.main, autostart: false, () => {
    write_file("elm.json", elm_street)
    first = start_command("elm.json", has_terminal: true)
    press(first, "6", "Use the fall: no   Greatest depth: none")
    expect screen(first).contains("Arrives 0.179 m below") and screen(first).count("none") == 6
    press(first, "c\t\tyes\t4\r\r\t\t\t5\r", "64.0 0.440    5.000")
    quit(first)

    second = start_command("elm.json", has_terminal: true)
    press(second, "6", "Use the fall: yes   Greatest depth: 4.000 m")
    expect screen(second).contains("64.0 0.440    5.000")
    press(second, "c\t\t\tnone\r", "Greatest depth: none")
    press(second, "u", "Greatest depth: 4.000 m")
    press(second, "c\t\tmaybe\r", "Use the fall has to be yes or no.")
  })
}

test "an older plan opens with every pipe on auto" with scenarios {
  scenarios.run(main.main, autostart: false, () => {
    write_file("elm.json", elm_street)
    app = start_command("elm.json", has_terminal: true)
    press(app, "]]", "Outlet O1")
    for name in ["I1", "I2", "M1", "I3", "I4", "M2"] {
      press(app, "n\r", "Name               {name}")
      expect screen(app).contains("Pipe size (mm)     auto")
      press(app, "\r", "Arrives 0.179 m below")
    }

    press(app, "n\r", "Outlet invert (m)")
    expect not screen(app).contains("Pipe size")
  })
}

test "sizes are saved and undone, and a file that has lost one is left alone" with scenarios {
  scenarios.run(main.main, autostart: false, () => {
    write_file("elm.json", json.encode(flat()))
    first = start_command("elm.json", has_terminal: true)
    press(first, "\r\t\t\t\t\t450\r]\r\t\t\t\t450\r", "0.170 m to spare")
    quit(first)

    second = start_command("elm.json", has_terminal: true)
    press(second, "]\r", "Pipe size (mm)     450")
    press(second, "\r[\r", "Inflow (L/s)")
    expect screen(second).contains("Pipe size (mm)     450")
    press(second, "\t\t\t\t\tAUTO\r", "Arrives 0.100 m below")
    press(second, "u", "0.170 m to spare")
    quit(second)

    var plan = json.decode_saved<Plan>(read_file("elm.json") else panic("it was saved"))
    plan.sizes.remove(2)
    write_file("elm.json", json.encode(plan))
    refusal = run_command("elm.json")
    expect refusal.exit_code == 1 and read_file("elm.json") == json.encode(plan)
    expect refusal.stderr.contains("The pipe from I1 is set to 450 mm, which isn't in the table.")
  })
}
