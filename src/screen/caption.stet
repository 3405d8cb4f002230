// A row of labels below the side view. None runs into another, where it could be misread.
import extra/tui { Frame, Style }
import ./styles

// It starts in the first free column from `start` to `last_start`, or else is left out.
pub data Label { text: Text, start: Int, last_start: Int }

pub fn Label.at(column: Int, text: Str) -> Label {
  Label { text, start: column, last_start: column }
}

pub type Caption { title: Text, placed: List<(Int, Text, Style)>, pub readonly is_complete: Bool }

// The selected label is always at its start, and the others get the room that's left. The last
// structure has no pipe, so in a row for pipes, `selected` may be past the end.
pub fn Caption.new(title: Str, labels: [Label], selected: Size?) -> Caption {
  var placed = List<(Int, Text, Style)>(), first_free = 0
  for index, label in labels {
    column = max(label.start, first_free)
    next_free = column + tui.display_width(label.text) + 1
    is_in_the_way =
      selected is some(later) and index < later < labels.size and next_free > labels[later].start
    if index != selected and (column > label.last_start or is_in_the_way) { continue }

    placed.push(
      (column, label.text, if index == selected { styles.selected } else { styles.plain })
    )
    first_free = next_free
  }

  Caption { title, is_complete: placed.size == labels.size, placed }
}

pub fn Caption.draw(self, edit frame: Frame, row: Int) {
  frame.put(0, row, @title, styles.faint)
  for (column, text, style) in @placed { frame.put(column, row, text, style) }
}
