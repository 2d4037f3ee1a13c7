// Draws with Braille characters, which give each cell two dots across and four down.
import extra/tui { Frame, Style }

pub const dots_across = 2
pub const dots_down = 4

const blank_braille = 0x2800
const dot_bits: [[u8; 4]; 2] = [[0x01, 0x02, 0x04, 0x40], [0x08, 0x10, 0x20, 0x80]]

// A cell has just one style, which is that of the highest-ranking ink in it.
pub data Ink { style: Style, rank: Int = 0 }

type Cell { dots: u8, ink: Ink }

// `width` and `height` are in dots, which are counted from the top left.
pub type Plot { pub readonly width: Size, pub readonly height: Size, cells: List<Cell?> }

pub fn Plot.new(columns: Size, rows: Size) -> Plot {
  Plot {
    width: columns * dots_across,
    height: rows * dots_down,
    cells: List.filled<Cell?>(columns * rows, none),
  }
}

// Draws an upright line between two heights, inclusive. What's outside the plot is left out.
pub fn Plot.stroke(edit self, x: Int, from_y: Int, to_y: Int, ink: Ink) {
  if x < 0 or x >= @width { return }
  for y in max(min(from_y, to_y), 0)..min(max(from_y, to_y) + 1, @height) {
    at = y / dots_down * (@width / dots_across) + x / dots_across
    cell = @cells[at] else Cell { dots: 0, ink }
    dots = cell.dots | dot_bits[x % dots_across][y % dots_down]
    @cells[at] = Cell { dots, ink: if ink.rank > cell.ink.rank { ink } else { cell.ink } }
  }
}

// Joins two dots, of which `from` isn't to the right of `to`.
pub fn Plot.line(edit self, from: (Int, Int), to: (Int, Int), ink: Ink) {
  width = to.0 - from.0 + 1
  for step in 0..width {
    rise = to.1 - from.1
    @stroke(from.0 + step, from.1 + rise * step / width, from.1 + rise * (step + 1) / width, ink)
  }
}

// Puts the cells that have dots on the frame, with the plot's top left at this column and row.
pub fn Plot.paint(self, edit frame: Frame, column: Int, row: Int) {
  columns = @width / dots_across
  for at, slot in @cells {
    cell = slot else continue
    glyph =
      Char.of(blank_braille + u32(cell.dots)) else panic("every Braille pattern is a character")
    frame.put(column + at % columns, row + at / columns, "{glyph}", cell.ink.style)
  }
}

test "strokes share cells, and are cut off at the edges" {
  var plot = Plot.new(2, 2), frame = Frame.new((2, 2))
  red = Ink { style: Style { color: :red }, rank: 1 }
  plot.stroke(0, 4, -9, Ink { style: Style {} })
  plot.stroke(1, 1, 1, red)
  plot.stroke(3, 7, 99, Ink { style: Style {} })
  plot.stroke(4, 0, 7, red)
  plot.paint(edit frame, 0, 0)
  expect frame.text().lines() == ["⡗", "⠁⢀"] and frame.runs()[0][0].style == red.style
}
