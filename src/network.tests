fn structure(name: Str, kind: Kind, east: Int, drains_to: Str? = none) -> Structure {
  Structure { name, kind, at: Point { east, north: 0 }, ground: 100, drains_to }
}

fn flows_by_name(drawn: [Structure]) -> Map<Text, LitresPerSecond> {
  network = Network.of(drawn)
  var named = Map<Text, LitresPerSecond>()
  for position, flow in network.flows() { named[network.structures[position].name] = flow }
  named
}

test "branches add up, whatever order they were drawn in" {
  flows = flows_by_name([
    structure("O1", :outlet(97), 0),
    structure("I1", :inlet(0.1), 1, "I2"),
    structure("M1", :manhole, 2, "O1"),
    structure("I2", :inlet(0.2), 3, "M1"),
    structure("I3", :inlet(40), 4, "M1"),
    structure("I4", :inlet(7), 5),
  ])
  expect flows["I2"] == 0.3 and flows["M1"] == 40.3 and flows["O1"] == 40.3 and flows["I4"] == 7
}

test "a tangled drawing is refused" {
  manhole = structure("M1", :manhole, 0)
  expect Network.of([manhole, structure("M1", :manhole, 1)]) fails :repeated_name("M1")
  expect Network.of([manhole, structure("M2", :manhole, 0)]) fails :same_place("M1", "M2")
  expect Network.of([structure("M2", :manhole, 1, "M1")]) fails :unknown_name("M1")
  expect Network.of([manhole, structure("O1", :outlet(1), 1, "M1")]) fails :leaves_outlet("O1")
}

test "water can't run in a circle" {
  expect Network.of([structure("M1", :manhole, 0, "M1")]) fails :circle("M1")
  pair = [structure("M1", :manhole, 0, "M2"), structure("M2", :manhole, 1, "M1")]
  expect Network.of(pair) fails :circle("M1")
}

test "any branching drain is accepted, and its outlet gets all of the water" (
  inlets: List<(Flow, u8)>,
) {
  var drawn: List<Structure> = [structure("0", :outlet(90), 0)]
  for (inflow, choice) in inlets {
    drawn.push(structure("{drawn.size}", :inlet(inflow), drawn.size, "{choice % drawn.size}"))
  }

  expect flows_by_name(drawn)["0"].units == inlets.sum(((inflow, _)) => inflow.units)
}
