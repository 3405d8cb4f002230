// Lays a drain again so that it uses the fall of the ground, wherever it has the height for that.
part of drain

spec fn none_uses_fall(pipes: [Pipe?]) -> Bool {
  every laid in pipes {
    if laid is some(pipe) { not pipe.uses_fall }
  }
}

fn Drain.using_the_fall(take self) -> Drain {
  proved require @plan.uses_fall and none_uses_fall(@pipes)
  claim result.plan == (old self).plan and result.pipes.size == (old self).pipes.size

  // No pipe gets larger. One that saves height, as any that's too low does, is just as it was.
  claim every i in 0..result.pipes.size {
    if result.pipes[i] is some(pipe) {
      (old self).pipes[i] is some(before)
        and pipe.size.diameter <= before.size.diameter
        and (pipe == before or (pipe.uses_fall and not arrives_low(pipe)))
    }
  }

  shallow = @pipes_using_the_fall()
  prove every i in 0..shallow.size { is_no_larger(shallow[i], @pipes[i]) } by {
    no_pipe_grows(self, shallow, i)
  }

  saves = saving_height(shallow, @network.next)
  pipes = List.filled_by(saves.size, i => if saves[i] { @pipes[i] } else { shallow[i] })
  prove every i in 0..pipes.size { suits_its_feed(pipes, i, @network.next, @plan, @flows[i]) } by {
    if saves[i] {
      same_feeders_same_choice(@pipes, pipes, i, @network.next, @plan, @flows[i])
    } else {
      same_feeders_same_choice(shallow, pipes, i, @network.next, @plan, @flows[i])
    }
  }

  prove every crowns: List<Grade> {
    if keeps_rules(crowns, pipes, @network.next, @plan) { ends_no_higher(crowns, pipes) }
  } by {
    kept_pipes_end_highest(self, pipes, saves, crowns)
  }

  Drain { ..self, pipes }
}

fn Drain.pipes_using_the_fall(self) -> List<Pipe?> {
  claim result.size == @pipes.size
  claim every laid in result {
    if laid is some(pipe) { pipe.uses_fall and pipe.hold is none }
  }

  claim every i in 0..result.size { is_well_laid(result[i], i, @plan, @network) }
  claim every i in 0..result.size { joins_well(result, i, @network.next[i]) }
  claim every i in 0..result.size { suits_its_feed(result, i, @network.next, @plan, @flows[i]) }

  var pipes = List<Pipe?>()
  var feeds = List.filled(@pipes.size, Feed {})
  for position, next in @network.next {
    invariant pipes.size == position and feeds.size == @pipes.size
    invariant every i in 0..feeds.size { is_feed(feeds[i], i, pipes, @network.next) }

    invariant every i in 0..position {
      if pipes[i] is some(pipe) {
        pipe.uses_fall
          and pipe.hold is none
          and pipe.is_sized_for(@plan, @flows[i], feeds[i])
          and pipe.makes_best_use_of_fall(@plan, @flows[i].units, feeds[i])
          and pipe.size.diameter >= feeds[i].diameter
          and pipe.crown.start <= (feeds[i].crown else pipe.crown.start)
      }
    }

    below = next else {
      pipes.push(none)
      continue
    }

    pipe = @pipe_from(position).using_the_fall(@plan, @flows[position], feeds[position])
    prove is_well_laid(pipe, position, @plan, @network)

    feeds[below] = feeds[below].joined_by(pipe)
    pipes.push(pipe)
  }

  pipes
}

// Marks each pipe that arrives below its outlet, and every pipe above those.
fn saving_height(pipes: [Pipe?], next: [Size?]) -> List<Bool> {
  proved require pipes.size == next.size and leads_onward(next)
  claim result.size == pipes.size
  claim every i in 0..result.size {
    result[i]
      == (pipes[i] is not none
        and next[i] is some(below)
        and (arrives_low(pipes[i]) or result.get(below) == true))
  }

  var saves = List.filled(pipes.size, false)
  for position in reverse 0..pipes.size {
    if pipes[position] is some(pipe) and next[position] is some(below) {
      saves[position] = saves[below] or (pipe.height_to_spare() is some(spare) and spare < 0)
    }
  }

  saves
}
