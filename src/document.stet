// The plan that's being worked on, with all that follows from it, and its history.
import ./drain { Drain }
import ./plan { Plan }
import ./problems { Problem }
import ./schedule { Section }

// This is worked out once for each change, since the screen is drawn far more often.
pub type Design {
  pub readonly drain: Drain,
  pub readonly problems: List<Problem>,
  pub readonly pipes: Section,
  pub readonly structures: Section,
  pub readonly crossings: Section,
}
  // The problems on the screen are never those of an earlier drain.
  claim problems.found_in(@drain) == @problems

fn Design.of(take drain: Drain) -> Frozen<Design> {
  Frozen.of(Design {
    problems: problems.find(drain),
    pipes: schedule.pipes(drain),
    structures: schedule.structures(drain),
    crossings: schedule.crossings(drain),
    drain,
  })
}

pub type Document {
  pub readonly design: Frozen<Design>,
  // This goes up with each change, undo and redo.
  pub readonly revision: Int = 0,
  past: List<Frozen<Plan>> = [],
  undone: List<Frozen<Plan>> = [],
}
  // It's a new revision that gets a plan saved.
  claim every method {
    @revision > old @revision or (@revision == old @revision and @plan() == (old self).plan())
  }

pub fn Document.new(take drain: Drain) -> Document { Document { design: Design.of(drain) } }

pub fn Document.drain(self) -> read Drain { @design.drain }
pub fn Document.plan(self) -> read Plan { @design.drain.plan }

pub fn Document.change_to(edit self, take plan: Plan) {
  claim if fails { identical(self, old self) } else { @plan() == old plan }

  if plan == @plan() { return }
  replaced = @show(Drain.of(plan))
  @past.push(replaced)
  @undone.clear()
}

// These return false if there's no step to take.
pub fn Document.undo(edit self) -> Bool {
  replaced = @show_again(@past.pop() else return false)
  @undone.push(replaced)
  true
}

pub fn Document.redo(edit self) -> Bool {
  replaced = @show_again(@undone.pop() else return false)
  @past.push(replaced)
  true
}

fn Document.show_again(edit self, plan: Plan) -> Frozen<Plan> {
  @show(Drain.of(plan) catch _ { panic("this plan has been worked out before") })
}

// Returns the plan that it replaces.
fn Document.show(edit self, take drain: Drain) -> Frozen<Plan> {
  replaced = Frozen.of(@design.drain.plan)
  @design = Design.of(drain)
  @revision += 1
  replaced
}
