import ./sketch { fork, main_at }

test "undo and redo bring back the plan and its problems" {
  var document = Document.new(Drain.of(fork()))
  document.change_to(Plan { ..fork(), mains: [main_at("W1", 30, 98.7)] })
  expect document.design.problems.size == 1
  expect document.undo() and document.plan() == fork() and document.design.problems.is_empty()
  expect not document.undo()
  expect document.redo() and document.design.problems.size == 1 and document.revision == 3
}

test "a new change leaves nothing to redo" {
  var document = Document.new(Drain.of(Plan.new()))
  document.change_to(fork())
  expect document.undo()
  document.change_to(Plan { ..fork(), cover: 2 })
  expect not document.redo()
}

test "a change that's refused leaves nothing to undo" {
  var document = Document.new(Drain.of(fork())), circle = fork()
  circle.structures[1].drains_to = "I1"
  expect document.change_to(circle) fails :circle(_)
  expect document.plan() == fork() and not document.undo()
}
