import ./plan { Plan }
import ./sketch { fork, main_at }

fn exported(plan: Plan) -> Text {
  to_csv(Drain.of(plan)).trim_prefix("\u{feff}").lines().join("\n")
}

test "the schedule of a fork matches the working by hand" {
  expect exported(Plan { ..fork(), mains: [main_at("W1", 50, 98)] }) == """
    "The drain works, and arrives with 0.350 m to spare."
    ,
    Pipes
    From,To,Length m,Size mm,Flow L/s,Slope %,Start invert m,End invert m,Start cover m,End cover m,Capacity L/s
    I1,M1,100.000,300,50.0,0.440,98.700,98.260,1.000,1.440,64.0
    I2,M1,50.000,375,70.0,2.000,99.625,98.625,1.000,1.000,99.0
    M1,O1,100.000,450,120.0,0.260,98.110,97.850,1.440,1.700,145.0
    ,
    "Manholes, inlets and outlets"
    Name,Kind,East m,North m,Ground m,Invert m,Depth m,Inflow L/s,Drop m
    I1,Inlet,0,0,100.000,98.700,1.300,50.0,
    I2,Inlet,100,50,101.000,99.625,1.375,70.0,
    M1,Manhole,100,0,100.000,98.110,1.890,,0.515
    O1,Outlet,200,0,100.000,97.500,2.500,,0.350
    ,
    Crossings
    Main,From,To,Distance m,Top of main m,Drain goes,Gap m
    W1,I1,M1,50.000,98.000,over,0.480
    """
}

fn drops(plan: Plan) -> List<Text> {
  structures(Drain.of(plan)).rows.map(row => "{row[0]} {row[row.size - 1]}")
}

test "a drop is negative at an outlet that's too high, and is given at a dead end" {
  var plan = fork()
  plan.structures[0].kind = :outlet(98)
  expect drops(plan) == ["I1 ", "I2 ", "M1 0.515", "O1 -0.150"]
  plan.structures[1].drains_to = none
  expect drops(plan) == ["I1 ", "I2 ", "O1 ", "M1 0.365"]
}

test "a drain that doesn't work says so on the first line" {
  text = exported(Plan { ..fork(), mains: [main_at("W1", 30, 98.7)] })
  expect text.starts_with("DO NOT BUILD,Arrives 0.318 m below") and not text.contains("works")
}

test "each problem has its own line at the top, whatever the names in it" (name: Text) {
  var plan = Plan { ..fork(), mains: [main_at("W{name}", 30, 98.7), main_at("W2", 0, 99.6)] }
  plan.structures[3].drains_to = none
  expected = problems.find(Drain.of(plan)).map(problem => problem.message)
  rows = csv.rows(to_csv(Drain.of(plan)).trim_prefix("\u{feff}"), ',')
  expect expected.size == 3 and rows[3] == ["", ""]
  for index, message in expected {
    // The writer puts a ' before whatever a spreadsheet would run.
    expect rows[index].map(cell => cell.replace("'", ""))
      == ["DO NOT BUILD", message.replace("'", "")]
  }
}

test "a level below the datum stays a number, and a name can't be a formula" {
  var plan = fork()
  plan.structures[0].kind = :outlet(-2.5)
  plan.structures[2].name = "=1+1"
  cells = csv.rows(exported(plan), ',').flat_map(row => row)
  expect cells.has("-2.500") and cells.has("'=1+1")
}
