// The pages that list the schedule and the table of sizes.
import extra/term_ui as ui
import extra/tui
import /src/plan { Plan }
import /src/schedule { Section }
import ./styles

pub fn sizes(plan: Plan) -> Section {
  var rows = List<List<Text>>()
  for size in plan.sizes.rows {
    rows.push(["{size.diameter}", "{size.capacity}", "{size.min_slope}"])
  }

  Section {
    title: "Pipe sizes, with {plan.cover} m of cover and {plan.clearance} m to mains",
    headings: ["Diameter mm", "Capacity L/s", "Least slope %"],
    rows,
  }
}

// Returns the selected row. Each word of a heading gets a line, so that all fit in 80 columns.
pub fn show(section: Section, selected: Size) -> Size {
  words = section.headings.map(heading => heading.words().map(word => copy word))
  widths = List.filled_by(words.size, column => {
    max(widest(words[column]), widest(section.rows.map(row => row[column])))
  })

  var chosen = selected
  ui.panel(section.title, height: :fill, () => {
    for line in 0..(words.map(heading => heading.size).max() else 0) {
      ui.label(
        aligned(words.map(heading => copy (heading.get(line) else "")), widths),
        style: styles.structure,
      )
    }

    chosen = ui.list(
      "rows",
      section.rows.size,
      selected,
      row => ui.label(aligned(section.rows[row], widths)),
    )
  })

  chosen
}

fn widest(cells: [Text]) -> Int { cells.map(cell => tui.display_width(cell)).max() else 0 }

fn aligned(cells: [Text], widths: [Int]) -> Text {
  List
    .filled_by(cells.size, column => {
      " ".repeat(widths[column] - tui.display_width(cells[column])) + cells[column]
    })
    .join(" ")
}
