// Reads back what's drawn on a frame that has the plain at its top left.
import extra/tui { Color, Frame, Style }
import ../grid { Cell, Direction }
import ./positions { at }

// A column and a line of the frame.
pub type Spot = (Int, Int)

pub fn spot_of(cell: Cell) -> Spot { (2 + 2 * grid.x_of(cell), 1 + 2 * grid.row_of(cell)) }

// Returns the spot that's halfway from a cell to the next one.
pub fn spot_toward(cell: Cell, direction: Direction) -> Spot {
  (column, line) = spot_of(cell)
  (column + direction.dx, line + direction.dy)
}

// Each character of a frame, with its style.
pub type Glyphs { lines: List<List<(Char, Style)>> }

pub fn Glyphs.new(frame: Frame) -> Glyphs {
  lines = frame.runs().map(runs => {
    runs.flat_map(run => run.text.char_list().map(char => (char, run.style)))
  })

  Glyphs { lines }
}

pub fn Glyphs.drawn_at(self, spot: Spot) -> (Char, Style) {
  (column, line) = spot
  @lines[line].get(column) else (' ', Style {})  // A line's trailing spaces aren't kept.
}

// Returns the cells that show this mark, in this color if there is one.
pub fn Glyphs.showing(self, mark: Char, color: Color? = none) -> List<Cell> {
  grid.all_cells.filter(cell => {
    (char, style) = @drawn_at(spot_of(cell))
    char == mark and (color is none or color == style.color)
  })
}

// Returns the spots that are in reverse video, each with its character.
pub fn Glyphs.highlights(self) -> List<(Spot, Char)> {
  var found = List<(Spot, Char)>()
  for line, glyphs in @lines {
    for column, (char, style) in glyphs {
      if style.reverse { found.push(((column, line), char)) }
    }
  }

  found
}

// Returns the cells that show this mark in reverse video.
pub fn Glyphs.highlighted(self, mark: Str) -> List<Cell> {
  @highlights().filter_map((((column, line), char)) => {
    if "{char}" == mark { at((column - 2) / 2, (line - 1) / 2) } else { none }
  })
}

// Returns the cells at the ends of the fence lines that are in reverse video.
pub fn Glyphs.highlighted_fences(self) -> List<Cell> {
  grid.all_cells.filter(cell => Direction.all.any(direction => {
    (_, style) = @drawn_at(spot_toward(cell, direction))
    style.reverse and style.color == :yellow
  }))
}
