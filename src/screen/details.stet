// The figures for whatever is under the cursor.
import /src/app { App }
import /src/drain { Drain }
import /src/plan { Main, Spot }
import /src/units { metres }

pub fn lines(app: App) -> List<Text> {
  plan = app.plan()
  match app.focus.item(app.drain()) {
    some(:structure(index) | :pipe(index)) => {
      position =
        app.drain().position_of(plan.structures[index].name) else panic("it's in the drain")
      of_structure(app.drain(), position)
    }
    some(:main(index)) => of_main(app.drain(), plan.mains[index])
    some(:spot(index)) => of_spot(app.drain(), plan.spots[index])
    some(:street(index)) if app.focus.picked == :street(index) => [plan.streets[index].name]
    else => if app.selected_position() is some(position) {
      of_structure(app.drain(), position)
    } else {
      ["Nothing is selected."]
    }
  }
}

fn of_structure(drain: Drain, position: Size) -> List<Text> {
  structure = drain.structure(position)
  inflow = if structure.kind is :inlet(flow) { ", {flow} L/s" } else { "" }
  var shown: List<Text> = [
    "{structure.kind.title()} {structure.name}{inflow}",
    "Ground {structure.ground}",
  ]
  if drain.invert(position) is some(invert) {
    shown.push("Invert {metres(invert)}")
    shown.push("Depth  {structure.ground - metres(invert)} m")
  }

  shown.push("Flow   {drain.flows[position]} L/s")

  // The gap gives way to the line for a set size, since 24 rows have none to spare if a problem
  // wraps.
  if structure.pipe_size is none { shown.push("") }
  if drain.pipes[position] is some(pipe) {
    shown.push("Pipe to {pipe.to.name}, {pipe.size.diameter} mm")
    if structure.pipe_size is some(diameter) {
      shown.push(
        if pipe.has_set_size() { "Size set by hand" } else { "Can't be {diameter} mm as set" }
      )
    }

    shown.push("{metres(pipe.length)} m at {pipe.slope()}%")
    shown.push("Ends at {metres(pipe.end_invert())}")
    if drain.plan.uses_fall and not pipe.uses_fall { shown.push("Laid to save height") }
  } else if drain.deepest_feeder(position) is some(last)
      and drain.pipe_from(last).height_to_spare() is some(spare) {
    side = if spare < 0 { "below" } else { "above" }
    shown.push("Arrives {metres(spare.abs())} m {side}")
    if not drain.pipe_from(last).uses_fall {
      shown.push("Depth set by {drain.culprit(last).hold.obstacle.label()}")
    }
  }

  shown
}

fn of_main(drain: Drain, main: Main) -> List<Text> {
  var crossings = List<Text>()
  for laid in drain.pipes {
    pipe = laid else continue
    crossing = pipe.crossings.first_where(each => each.main == main) else continue
    crossings.push("{pipe.name()} {pipe.way_past(crossing)} by {metres(pipe.gap_to(crossing))}")
  }

  if crossings.is_empty() { crossings.push("It crosses no pipe.") }
  ["Water main {main.name}, {main.diameter} mm", "Top {main.top}"] + crossings
}

fn of_spot(drain: Drain, spot: Spot) -> List<Text> {
  var covers = List<Text>()
  for laid in drain.pipes {
    pipe = laid else continue
    passed = pipe.spots.first_where(each => each.spot == spot) else continue
    cover = spot.ground - metres(pipe.crown_at(passed.along.from))
    covers.push("{pipe.name()} has {cover} cover")
  }

  if covers.is_empty() { covers.push("No pipe passes it.") }
  ["Spot level {spot.name}", "Ground {spot.ground}"] + covers
}
