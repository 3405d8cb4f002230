// What keeps a drain from working. Each subject's checks are in a part of their own.
part problems/rules, problems/low_arrivals, problems/wrong_sizes, problems/structures
part problems/mains, problems/pipes_in_the_way, problems/stray_marks, proofs/problems

import ./clash {
  apart_if_far, are_apart, are_apart_side_by_side, collision, hits_shaft, is_laid, misses_shafts,
  passes_clear_of, passes_under, shafts_in_the_way, too_close_beside,
}
import ./drain { Culprit, Drain, shaft_suits_the_pipe_that_leaves }
import ./editing { Item }
import ./geometry { Point }
import ./grade { Grade }
import ./network { Structure }
import ./pipe { Pipe, arrives_low, crossed_main, passed_spot }
import ./plan { Main, Plan, Spot }
import ./units { Diameter, LitresPerSecond, metres }

// `at` is the place on the plan to look at. There's a culprit if the drain arrives too low.
// `mark` is the main or the spot level to put right, if it's about one.
pub data Problem { message: Text, at: Point, culprit: Culprit? = none, mark: Item? = none }

// Any problem but a low arrival.
type Fault = Problem where it.culprit is none

// A drain that arrives too low comes first.
pub fn find(drain: Drain) -> List<Problem> {
  // A drain is never passed if water would back up in it.
  claim if result.is_empty() {
    every i in 0..drain.pipes.size {
      not arrives_low(drain.pipes[i]) and not is_overloaded(drain.pipes[i], drain.flows[i])
    }
  }

  claim if result.is_empty() {
    every structure in drain.plan.structures {
      structure.drains_to is not none or structure.kind is :outlet(_)
    }
  }

  // Nor if any size that was set isn't that of a pipe from its structure.
  claim if result.is_empty() {
    every structure in drain.plan.structures { gets_its_size(structure, drain.pipes) }
  }

  // Nor if an inlet or a manhole is too deep. No pipe of a Drain is too steep.
  claim if result.is_empty() {
    every i in 0..drain.pipes.size { is_within_depth(drain, i) }
  }

  // Nor if a main or a pipe doesn't clear a shaft, or two pipes run into each other.
  claim if result.is_empty() { are_all_clear(drain.pipes.filter_map(pipe => pipe)) }
  claim if result.is_empty() {
    every i in 0..drain.pipes.size { mains_clear_shaft(drain, i) }
  }

  claim if result.is_empty() {
    every i in 0..drain.pipes.size { pipes_clear_shaft(drain, i) }
  }

  // Nor if a main is too close beside a pipe.
  claim if result.is_empty() {
    every laid in drain.pipes { passes_mains(laid, drain.plan) }
  }

  // Nor if a main is above all the ground that's given for a pipe that it crosses.
  claim if result.is_empty() {
    every laid in drain.pipes { crosses_only_buried_mains(laid) }
  }

  // Nor is it passed while something that was marked on a pipe counts for no pipe.
  claim if result.is_empty() {
    every main in drain.plan.mains {
      if main.needs_pipe { is_crossed(main, drain.pipes) }
    }
  }

  claim if result.is_empty() {
    every spot in drain.plan.spots {
      if spot.needs_pipe { is_passed(spot, drain.pipes) }
    }
  }

  // One that arrives too low always has something to point at.
  claim if drain.pipes.any(pipe => arrives_low(pipe)) {
    result.first() is some(problem) and problem.culprit is not none
  }

  claim blames_rightly(result, drain)

  // And it's said to be too low only if it would be at any depths that keep the rules.
  claim every crowns: List<Grade> {
    if result.any(problem => problem.culprit is not none) and drain.could_lie_at(crowns) {
      any i in 0..drain.pipes.size {
        drain.pipes[i] is some(pipe) and arrives_low(Pipe { ..pipe, crown: crowns[i] })
      }
    }
  }

  low_arrivals(drain)
    + overruled_sizes(drain)
    + overloads(drain)
    + deep_shafts(drain)
    + mains_at_shafts(drain)
    + mains_beside_pipes(drain)
    + mains_above_ground(drain)
    + pipes_in_the_way(drain)
    + dead_ends(drain)
    + stray_marks(drain)
}

// To a proof this is none if `find` doesn't return, which lets a type's claim or a require use it.
pub fn found_in(drain: Drain) -> List<Problem>? { find(drain) }

// One line on a drain that has no problems.
pub fn all_clear(drain: Drain) -> Text {
  // Nothing can say that a drain works without having found that it does.
  proved require found_in(drain) is some(problems) and problems.is_empty()

  spare = drain.pipes.filter_map(pipe => (try pipe).height_to_spare()).min()
    else return "No pipes are drawn yet."
  "The drain works, and arrives with {metres(spare)} m to spare."
}

fn main_item(drain: Drain, main: Main) -> Item {
  :main(drain.plan.mains.find(main) else panic("the main is on the plan"))
}

fn spot_item(drain: Drain, spot: Spot) -> Item {
  :spot(drain.plan.spots.find(spot) else panic("the spot level is on the plan"))
}
