import /src/plan { Plan }
import /src/sketch { fork, main_at }
import ./desk { Desk }

test "a side view gives figures once it's tall enough, on either page" {
  (page, rows, has_figures) = each((1, 42, false), (1, 43, true), (2, 18, false), (2, 19, true))
  var desk = Desk.new(fork(), 80, rows)
  expect desk.press("{page}").contains("│Slope") == has_figures
}

test "every page can be drawn at any size" (page: Page, columns: u8, rows: u8) {
  var desk = Desk.new(fork(), columns, rows)
  _ = desk.press("{Int(page) + 1}")
}

test "every page shows the first problem, and counts the rest" {
  var plan = Plan { ..fork(), mains: [main_at("W1", 0, 99.6)] }
  plan.structures[3].drains_to = none
  (columns, rows) = each((80, 24), (60, 10), (200, 60))
  var desk = Desk.new(plan, columns, rows)
  desk.app.save_error = each(none, some("the disk is full"))
  screen = desk.press("{each(1..=6)}")
  expect screen.contains("Main W1 doesn't clear the shaft of I1. (+1 more)")
  expect not screen.contains("works")
  expect screen.contains("NOT SAVED") == (desk.app.save_error is not none)
}
