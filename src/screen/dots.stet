// Fine lines on a terminal, drawn with braille. Each cell has two dots across and four down.
import extra/tui { Frame, Style }

const blank_braille = 0x2800
const dot_bits: [[u8; 2]; 4] = [[0x01, 0x08], [0x02, 0x10], [0x04, 0x20], [0x40, 0x80]]

pub data Dot { x: Int, y: Int }

pub fn Dot.moved(self, x: Int, y: Int) -> Dot { Dot { x: @x + x, y: @y + y } }

// A cell has the style of the last dot that was put in it.
data Cell { bits: u8 = 0, style: Style = Style {} }

pub type Dots { columns: Size, rows: Size, cells: List<Cell> }

pub fn Dots.new(columns: Size, rows: Size) -> Dots {
  Dots { columns, rows, cells: List.filled(columns * rows, Cell {}) }
}

pub fn Dots.put(edit self, dot: Dot, style: Style) {
  if 0 <= dot.x < 2 * @columns and 0 <= dot.y < 4 * @rows {
    edit cell = @cells[dot.y / 4 * @columns + dot.x / 2]
    cell = Cell { bits: cell.bits | dot_bits[dot.y % 4][dot.x % 2], style }
  }
}

pub fn Dots.line(edit self, from: Dot, to: Dot, style: Style) {
  for dot in @along(from, to) { @put(dot, style) }
}

// The dots of a line. However long it is, there are no more than would cross the canvas.
pub fn Dots.along(self, from: Dot, to: Dot) -> List<Dot> {
  if from == to { return [from] }

  var dots = List<Dot>()
  if (to.x - from.x).abs() >= (to.y - from.y).abs() {
    for x in max(min(from.x, to.x), 0)..=min(max(from.x, to.x), 2 * @columns) {
      dots.push(Dot { x, y: from.y + rounded((to.y - from.y) * (x - from.x), to.x - from.x) })
    }
  } else {
    for y in max(min(from.y, to.y), 0)..=min(max(from.y, to.y), 4 * @rows) {
      dots.push(Dot { x: from.x + rounded((to.x - from.x) * (y - from.y), to.y - from.y), y })
    }
  }

  dots
}

fn rounded(numerator: Int, denominator: Int) -> Int {
  (2 * numerator * denominator.sign() + denominator.abs()).floor_div(2 * denominator.abs())
}

pub fn Dots.paint(self, edit frame: Frame) {
  for index, cell in @cells {
    if cell.bits == 0 { continue }
    pattern = Char.of(u32(blank_braille + Int(cell.bits))) else panic("braille has 256 patterns")
    frame.put(index % @columns, index / @columns, "{pattern}", cell.style)
  }
}
