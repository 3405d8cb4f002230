// Short ways to read what the program makes of a plan in a test.
import ./drain { Drain }
import ./plan { Plan }
import ./problems
import ./schedule

// Each problem's message, or else the line that says that the drain works.
pub fn verdict(plan: Plan) -> List<Text> {
  drain = Drain.of(plan)
  found = problems.find(drain)
  if found.is_empty() { [problems.all_clear(drain)] } else { found.map(problem => problem.message) }
}

pub fn works_with(spare: Str) -> List<Text> {
  ["The drain works, and arrives with {spare} m to spare."]
}

// Each pipe's name, size, start and end inverts, and capacity.
pub fn pipes(plan: Plan) -> List<Text> {
  schedule.pipes(Drain.of(plan)).rows
    .map(row => "{row[0]}-{row[1]} {row[3]} {row[6]} {row[7]} {row[10]}")
}
