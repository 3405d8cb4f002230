// The pages that list the schedule and the table of sizes.
import unicode
import extra/term_ui as ui
import extra/tui
import /src/plan { Plan }
import /src/schedule { Section }
import /src/wording { or_none, yes_or_no }
import ./styles

// The columns that the panel's borders and the list's scroll bar take.
const margins = 3

// This has room for each end of a name, and the … between them.
const narrowest_name = 3

pub fn sizes(plan: Plan) -> Section {
  var rows = List<List<Text>>()
  for size in plan.sizes.rows {
    rows.push(["{size.diameter}", "{size.capacity}", "{size.min_slope}", or_none(size.max_slope)])
  }

  depth = or_none(plan.max_depth.map(limit => "{limit} m"))
  Section {
    title: "Pipe sizes, with {plan.cover} m of cover and {plan.clearance} m to mains",
    subtitle: "Use the fall: {yes_or_no(plan.uses_fall)}   Greatest depth: {depth}",
    headings: ["Diameter mm", "Capacity L/s", "Least slope %", "Greatest slope %"],
    rows,
  }
}

// Returns the selected row. Each word of a heading gets a line, so that all fit in 80 columns.
pub fn show(section: Section, selected: Size, columns: Size) -> Size {
  words = section.headings.map(heading => heading.words().map(word => copy word))
  var widths = List.filled_by(words.size, column => {
    max(widest(words[column]), widest(section.rows.map(row => row[column])))
  })

  spaces = widths.size - 1
  excess = widths.sum() + spaces + margins - columns
  narrow(edit widths[..section.name_columns], excess)

  var chosen = selected
  ui.panel(section.title, height: :fill, () => {
    if section.subtitle is some(subtitle) { ui.label(subtitle) }
    for line in 0..(words.map(heading => heading.size).max() else 0) {
      ui.label(
        aligned(words.map(heading => copy (heading.get(line) else "")), widths),
        style: styles.structure,
      )
    }

    chosen = ui.list(
      "rows",
      section.rows.size,
      selected,
      row => ui.label(aligned(section.rows[row], widths)),
    )
  })

  chosen
}

fn widest(cells: [Text]) -> Int { cells.map(cell => tui.display_width(cell)).max() else 0 }

// Takes each column of the excess from whichever is widest.
fn narrow(edit widths: [Int], excess: Int) {
  for _ in 0..excess {
    column = widths.find_max_by(width => width) else return
    if widths[column] <= narrowest_name { return }
    widths[column] -= 1
  }
}

fn aligned(cells: [Text], widths: [Int]) -> Text {
  List
    .filled_by(cells.size, column => {
      // A tab's width would depend on where in the row it fell.
      shown = shortened(cells[column].replace("\t", " "), widths[column])
      " ".repeat(widths[column] - tui.display_width(shown)) + shown
    })
    .join(" ")
}

fn shortened(name: Str, width: Int) -> Text {
  if tui.display_width(name) <= width { return name }

  letters = unicode.graphemes(name).list()
  start = letters[..count_that_fit(letters, (width - 1) / 2)].join("") + "…"
  end = letters.last_items(count_that_fit(letters.reversed(), width - tui.display_width(start)))
  start + end.join("")
}

fn count_that_fit(letters: [Str], width: Int) -> Size {
  var used = 0
  for index, letter in letters {
    used += tui.display_width(letter)
    if used > width { return index }
  }

  letters.size
}

expect shortened("Elm Street", 10) == "Elm Street"
expect shortened("Elm Street", 9) == "Elm …reet"
expect shortened("榆树街一号井", 8) == "榆…号井"
expect shortened("e\u{301}te\u{301} e\u{301}te\u{301}", 3) == "e\u{301}…e\u{301}"
