import ./sketch { fork, main_at, point, with_size }

fn pipe_names(plan: Plan) -> List<Text> {
  plan.structures.filter_map(from => from.drains_to.map(to => "{from.name}-{to}"))
}

test "a structure is picked before a main, and a main before a pipe or a street" {
  var plan = Plan { ..fork(), mains: [main_at("W1", 30, 98), main_at("W2", 100, 90)] }
  _ = add_street(edit plan, Segment { from: point(-50), to: point(50) })
  expect items_at(plan, point(100, 1), 2000)
    == [:structure(1), :main(1), :pipe(3), :pipe(1), :pipe(2)]
  expect items_at(plan, point(31), 2000) == [:main(0), :pipe(2), :street(0)]
  expect items_at(plan, point(40), 2000) == [:pipe(2), :street(0)]
  expect items_at(plan, point(-20), 2000) == [:street(0)]
  expect items_at(plan, point(60, 3), 2000) == []
}

test "a manhole that's put on a pipe splits it" {
  var plan = fork()
  expect add_structure(edit plan, :manhole, point(50), 2) == :structure(4)
  expect pipe_names(plan) == ["M1-O1", "I1-M2", "I2-M1", "M2-M1"]
}

test "a renamed structure keeps its pipes" {
  var plan = fork()
  replace_structure(edit plan, 1, Structure { ..plan.structures[1], name: "Elm" })
  expect pipe_names(plan) == ["Elm-O1", "I1-Elm", "I2-Elm"]
}

test "a removed structure takes its pipes with it" {
  var plan = fork()
  remove(edit plan, :pipe(2))
  expect pipe_names(plan) == ["M1-O1", "I2-M1"]
  remove(edit plan, :structure(1))
  expect pipe_names(plan) == [] and plan.structures.size == 3
}

fn sized_fork() -> Plan { with_size(with_size(fork(), "I1", 450), "M1", 600) }

fn set_sizes(plan: Plan) -> List<Text> {
  plan.structures.filter_map(from => from.pipe_size.map(size => "{from.name} {size}"))
}

test "both halves of a split pipe have its size" {
  var plan = sized_fork()
  _ = add_structure(edit plan, :outlet(0), point(20), 2)
  _ = add_structure(edit plan, :manhole, point(50), 2)
  _ = add_structure(edit plan, :inlet(0), point(150), 1)
  expect set_sizes(plan) == ["M1 600", "I1 450", "M2 450", "I3 600"]
}

test "a size stays when either end is moved or renamed" {
  var plan = sized_fork()
  replace_structure(edit plan, 1, Structure { ..plan.structures[1], name: "Elm", at: point(90) })
  expect set_sizes(plan) == ["Elm 600", "I1 450"]
}

test "a size goes with its pipe, or with either end" {
  var plan = sized_fork()
  remove(edit plan, each(:pipe(2), :structure(2)))
  expect set_sizes(plan) == ["M1 600"]
  remove(edit plan, :structure(0))
  expect set_sizes(plan) == []
}

test "a pipe that's drawn again keeps its size only if it leads to the same structure" {
  var plan = sized_fork()
  connect(edit plan, 2, 1)
  expect plan == sized_fork()
  connect(edit plan, 2, 3)
  expect set_sizes(plan) == ["M1 600"] and pipe_names(plan).has("I1-I2")
}
