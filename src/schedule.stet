// The schedule of pipes, manholes and crossings, for the screen and for export.
import csv
import ./drain { Drain }
import ./problems
import ./units { metres }

// The first `name_columns` hold names, which the screen may shorten.
pub data Section {
  title: Text,
  subtitle: Text? = none,
  headings: List<Text>,
  rows: List<List<Text>>,
  name_columns: Size = 0,
}

// The rows are in the order of the flow.
pub fn pipes(drain: Drain) -> Section {
  var rows = List<List<Text>>()
  for position, laid in drain.pipes {
    pipe = laid else continue
    rows.push([
      pipe.from.name,
      pipe.to.name,
      "{metres(pipe.length)}",
      "{pipe.size.diameter}",
      "{drain.flows[position]}",
      "{pipe.slope()}",
      "{metres(pipe.start_invert())}",
      "{metres(pipe.end_invert())}",
      "{pipe.from.ground - metres(pipe.crown.start)}",
      "{pipe.to.ground - metres(pipe.crown.end)}",
      "{pipe.capacity()}",
    ])
  }

  headings: List<Text> = [
    "From", "To", "Length m", "Size mm", "Flow L/s", "Slope %", "Start invert m", "End invert m",
    "Start cover m", "End cover m", "Capacity L/s",
  ]
  Section { title: "Pipes", headings, rows, name_columns: 2 }
}

pub fn structures(drain: Drain) -> Section {
  var rows = List<List<Text>>()
  arrivals = highest_arrivals(drain)
  for position, structure in drain.network.structures {
    invert = drain.invert(position).map(level => metres(level))
    rows.push([
      structure.name,
      structure.kind.title(),
      "{structure.at.east}",
      "{structure.at.north}",
      "{structure.ground}",
      if invert is some(level) { "{level}" } else { "" },
      if invert is some(level) { "{structure.ground - level}" } else { "" },
      if structure.kind is :inlet(inflow) { "{inflow}" } else { "" },
      if invert is some(level) and arrivals[position] is some(arrival) {
        "{metres(arrival) - level}"
      } else {
        ""
      },
    ])
  }

  headings: List<Text> = [
    "Name", "Kind", "East m", "North m", "Ground m", "Invert m", "Depth m", "Inflow L/s", "Drop m",
  ]
  Section { title: "Manholes, inlets and outlets", headings, rows, name_columns: 1 }
}

// Returns the highest invert that arrives at each structure.
fn highest_arrivals(drain: Drain) -> List<Int?> {
  var highest: List<Int?> = List.filled(drain.pipes.size, none)
  for position, next in drain.network.next {
    below = next else continue
    invert = drain.pipe_from(position).end_invert()
    highest[below] = max(invert, highest[below] else invert)
  }

  highest
}

pub fn crossings(drain: Drain) -> Section {
  var rows = List<List<Text>>()
  for laid in drain.pipes {
    pipe = laid else continue
    for crossing in pipe.crossings {
      rows.push([
        crossing.main.name,
        pipe.from.name,
        pipe.to.name,
        "{metres(crossing.along.from)}",
        "{crossing.main.top}",
        pipe.way_past(crossing),
        "{metres(pipe.gap_to(crossing))}",
      ])
    }
  }

  headings: List<Text> = [
    "Main", "From", "To", "Distance m", "Top of main m", "Drain goes", "Gap m",
  ]
  Section { title: "Crossings", headings, rows, name_columns: 3 }
}

spec fn has_warned_of(message: Str) -> Bool {
  any csv.Writer.write_row(_, cells) returned _ {
    cells.size == 2 and cells[0] == "DO NOT BUILD" and cells[1] == message
  }
}

// The verdict comes first, so that nobody builds from a schedule without seeing its problems.
pub fn to_csv(drain: Drain) -> Text {
  claim every problem in problems.find(drain) { has_warned_of(problem.message) }
  claim csv.Writer.take_text.calls.size == 1
  claim last csv.Writer.take_text returned text and result == "\u{feff}{text}"

  var out = csv.Writer.for_people(',')
  found = problems.find(drain)
  if found.is_empty() { out.write_row([problems.all_clear(drain)]) }
  for problem in found { out.write_row(["DO NOT BUILD", problem.message]) }

  for section in [pipes(drain), structures(drain), crossings(drain)] {
    out.write_row(["", ""])
    out.write_row([section.title])
    out.write_row(section.headings)
    for row in section.rows { out.write_row(row) }
  }

  // Excel needs this mark to read accents.
  "\u{feff}{out.take_text()}"
}
