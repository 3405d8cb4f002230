// The lines of the details. It's focus.stet that decides what they're about.
import /src/app { App }
import /src/drain { Drain }
import /src/plan { Crossing, Main, PassedSpot, Spot }
import /src/units { metres }

pub fn lines(app: App) -> List<Text> {
  drain = app.drain()
  match app.focus.details(drain) else return ["Nothing is selected."] {
    :structure(position) => of_structure(drain, position)
    :main(main, crossings) => of_main(drain, main, crossings)
    :spot(spot, passes) => of_spot(drain, spot, passes)
    :street(street) => [street.name]
  }
}

fn of_structure(drain: Drain, position: Size) -> List<Text> {
  structure = drain.structure(position)
  inflow = if structure.kind is :inlet(flow) { ", {flow} L/s" } else { "" }
  var shown: List<Text> = [
    "{structure.kind.title()} {structure.name}{inflow}",
    "Ground {structure.ground}",
  ]
  if drain.invert(position) is some(invert) {
    shown.push("Invert {metres(invert)}")
    shown.push("Depth  {structure.ground - metres(invert)} m")
  }

  shown.push("Flow   {drain.flows[position]} L/s")

  // The gap gives way to the line for a set size, since 24 rows have none to spare if a problem
  // wraps.
  if structure.pipe_size is none { shown.push("") }
  if drain.pipes[position] is some(pipe) {
    shown.push("Pipe to {pipe.to.name}, {pipe.size.diameter} mm")
    if structure.pipe_size is some(diameter) {
      shown.push(
        if pipe.has_set_size() { "Size set by hand" } else { "Can't be {diameter} mm as set" }
      )
    }

    shown.push("{metres(pipe.length)} m at {pipe.slope()}%")
    shown.push("Ends at {metres(pipe.end_invert())}")
    if drain.plan.uses_fall and not pipe.uses_fall { shown.push("Laid to save height") }
  } else if drain.deepest_feeder(position) is some(last)
      and drain.pipe_from(last).height_to_spare() is some(spare) {
    side = if spare < 0 { "below" } else { "above" }
    shown.push("Arrives {metres(spare.abs())} m {side}")
    if not drain.pipe_from(last).uses_fall {
      shown.push("Depth set by {drain.culprit(last).hold.obstacle.label()}")
    }
  }

  shown
}

fn of_main(drain: Drain, main: Main, crossings: [(Size, Crossing)]) -> List<Text> {
  var gaps = crossings.map(((position, crossing)) => {
    pipe = drain.pipe_from(position)
    "{pipe.name()} {pipe.way_past(crossing)} by {metres(pipe.gap_to(crossing))}"
  })

  if gaps.is_empty() { gaps.push("It crosses no pipe.") }
  ["Water main {main.name}, {main.diameter} mm", "Top {main.top}"] + gaps
}

fn of_spot(drain: Drain, spot: Spot, passes: [(Size, PassedSpot)]) -> List<Text> {
  var covers = passes.map(((position, passed)) => {
    pipe = drain.pipe_from(position)
    "{pipe.name()} has {spot.ground - metres(pipe.crown_at(passed.along.from))} cover"
  })

  if covers.is_empty() { covers.push("No pipe passes it.") }
  ["Spot level {spot.name}", "Ground {spot.ground}"] + covers
}
