// Lays a drain again so that it uses the fall of the ground, wherever it has the height for that.
part of drain

spec fn none_uses_fall(pipes: [Pipe?]) -> Bool {
  every laid in pipes {
    if laid is some(pipe) { not pipe.uses_fall }
  }
}

// The pipes that have to save height stay just as they are.
fn Drain.using_the_fall(take self) -> Drain {
  var pipes = @pipes_using_the_fall()
  for position, saves in saving_height(pipes, @network.next) {
    if saves { pipes[position] = @pipes[position] }
  }

  Drain { ..self, pipes }
}

fn Drain.pipes_using_the_fall(self) -> List<Pipe?> {
  var pipes = List<Pipe?>()
  var feeds = List.filled(@pipes.size, Feed {})
  for position, next in @network.next {
    below = next else {
      pipes.push(none)
      continue
    }

    pipe = @pipe_from(position).using_the_fall(@plan, @flows[position], feeds[position])
    feeds[below] = feeds[below].joined_by(pipe)
    pipes.push(pipe)
  }

  pipes
}

// Marks each pipe that arrives below its outlet, and every pipe above those.
fn saving_height(pipes: [Pipe?], next: [Size?]) -> List<Bool> {
  var saves = List.filled(pipes.size, false)
  for position in reverse 0..pipes.size {
    if pipes[position] is some(pipe) and next[position] is some(below) {
      saves[position] = saves[below] or (pipe.height_to_spare() is some(spare) and spare < 0)
    }
  }

  saves
}
