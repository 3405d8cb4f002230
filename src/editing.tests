import ./sketch { fork, main_at, point }

fn pipe_names(plan: Plan) -> List<Text> {
  plan.structures.filter_map(from => from.drains_to.map(to => "{from.name}-{to}"))
}

test "a structure is picked before a main, and a main before a pipe or a street" {
  var plan = Plan { ..fork(), mains: [main_at("W1", 30, 98), main_at("W2", 100, 90)] }
  _ = add_street(edit plan, Segment { from: point(-50), to: point(50) })
  expect items_at(plan, point(100, 1), 2000)
    == [:structure(1), :main(1), :pipe(3), :pipe(1), :pipe(2)]
  expect items_at(plan, point(31), 2000) == [:main(0), :pipe(2), :street(0)]
  expect items_at(plan, point(40), 2000) == [:pipe(2), :street(0)]
  expect items_at(plan, point(-20), 2000) == [:street(0)]
  expect items_at(plan, point(60, 3), 2000) == []
}

test "a manhole that's put on a pipe splits it" {
  var plan = fork()
  expect add_structure(edit plan, :manhole, point(50), 2) == :structure(4)
  expect pipe_names(plan) == ["M1-O1", "I1-M2", "I2-M1", "M2-M1"]
}

test "a renamed structure keeps its pipes" {
  var plan = fork()
  replace_structure(edit plan, 1, Structure { ..plan.structures[1], name: "Elm" })
  expect pipe_names(plan) == ["Elm-O1", "I1-Elm", "I2-Elm"]
}

test "a removed structure takes its pipes with it" {
  var plan = fork()
  remove(edit plan, :pipe(2))
  expect pipe_names(plan) == ["M1-O1", "I2-M1"]
  remove(edit plan, :structure(1))
  expect pipe_names(plan) == [] and plan.structures.size == 3
}
