import ./sketch { fork, main_at, point, spot_at, with_size }

fn answered(take form: Form, answers: [Str]) -> Plan {
  for index, answer in answers { form.fields[index].typed = answer }
  form.filled_in()
}

test "a form that's left alone changes nothing" {
  var plan = Plan { ..fork(), mains: [main_at("W1", 30, 98.7)], spots: [spot_at("G1", 5, -9)] }
  street = editing.add_street(edit plan, Segment { from: point(1, 2), to: point(3, 4) })
  item: Item = each(:structure(0), :structure(1), :pipe(2), :spot(0), :main(0), street)
  expect Form.for_item(plan, item).filled_in() == plan
  expect Form.for_size(plan, 3).filled_in() == plan and Form.for_rules(plan).filled_in() == plan
}

test "a form changes only what's typed" {
  inlet = answered(Form.for_item(fork(), :structure(2)), ["", " 12.5 ", "", "-7"]).structures[2]
  expect inlet == Structure { ..fork().structures[2], kind: :inlet(12.5), at: point(-7) }
}

test "a new inlet needs its ground level and its inflow" {
  form = Form.for_item(fork(), :structure(2), is_new: true)
  expect answered(form, []) fails BadAnswer { field: Field { question: :ground, .. } }
  expect answered(form, ["99"]) fails BadAnswer { field: Field { question: :inflow, .. } }
}

test "a figure is refused, and never rounded or cut down" {
  inflow = each("-1", "0.05", "1,5", "lots", "10000001", "99999999999999999999")
  expect answered(Form.for_item(fork(), :structure(2)), ["", inflow]) fails BadAnswer { .. }
  expect answered(Form.for_size(fork(), 0), ["", "", "0"]) fails BadAnswer { .. }
}

test "a fraction can be typed without its 0" {
  expect answered(Form.for_rules(fork()), [".9"]).cover == 0.9
}

test "a size whose diameter changes moves to its place in the table" {
  row = each(0, 2)
  diameters = answered(Form.for_size(fork(), row), ["400"]).sizes.rows.map(size => size.diameter)
  expect diameters[..3] == if row == 0 { [375, 400, 450] } else { [300, 375, 400] }
  expect answered(Form.for_size(fork(), row), ["375"]) fails :repeated_diameter
}

test "a greatest slope can be set and cleared, but can't be below the least" {
  form = Form.for_size(fork(), 0)
  expect answered(form, ["", "", "", "0.44"]).sizes.rows[0].max_slope == 0.44
  expect answered(form, ["", "", "12", each("none", " None ")]).sizes.rows[0].max_slope is none
  (least, greatest) =
    each(("", "0.439"), ("11.001", ""), ("", "100.001"), ("", "5.0001"), ("", "no"))
  expect answered(form, ["", "", least, greatest]) fails BadAnswer {
    field: Field { question: :max_slope, .. },
  }
}

test "a new size has no greatest slope unless one is typed" {
  added = answered(Form.for_size(fork(), none), ["100", "5", "1"])
  expect added.sizes.rows[0] == PipeSize { diameter: 100, capacity: 5, min_slope: 1 }
  expect Form.for_size(added, 0).filled_in() == added
}

test "the greatest depth has the cover's range, and can be cleared" {
  form = Form.for_rules(Plan { ..fork(), max_depth: 4 })
  expect form.filled_in().max_depth == 4 and answered(form, ["", "", "", "0"]).max_depth == 0
  expect answered(form, ["", "", "", "none"]) == fork()
  expect answered(form, ["", "", "", each("-1", "100.001", "4.0001", "no")]) fails BadAnswer {
    field: Field { question: :max_depth, .. },
  }
}

test "using the fall is a yes or a no" {
  plan = answered(Form.for_rules(fork()), ["", "", each("yes", "Yes")])
  expect plan == Plan { ..fork(), uses_fall: true } and Form.for_rules(plan).filled_in() == plan
  expect answered(Form.for_rules(plan), ["", "", "no"]) == fork()
  expect answered(Form.for_rules(plan), ["", "", each("maybe", "none", "1")]) fails BadAnswer {
    field: Field { question: :uses_fall, .. },
  }
}

test "a pipe's size is a diameter from the table, or auto" {
  plan = answered(Form.for_item(fork(), each(:structure(1), :pipe(1))), ["", "", "", "", " 600"])
  expect plan == with_size(fork(), "M1", 600)

  form = Form.for_item(plan, :structure(1))
  expect form.fields.last() == Field { question: :pipe_size, current: "600" }
  expect form.filled_in() == plan
  expect answered(form, ["", "", "", "", each("auto", "AUTO", " Auto ")]) == fork()
  refused = each("400", "0", "big", "none", "-450", "450.5", "99999999999999999999")
  expect answered(form, ["", "", "", "", refused]) fails BadAnswer {
    field: Field { question: :pipe_size, .. },
  }
}

test "only a structure that a pipe leaves is asked for a size" {
  var plan = fork()
  editing.remove(edit plan, :pipe(1))
  (index, question) = each((0, Question.north), (1, Question.north), (2, Question.pipe_size))
  expect Form.for_item(plan, :structure(index)).fields.last()?.question == question
}
