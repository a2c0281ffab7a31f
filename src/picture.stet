// Draws the plain. Cells are four columns and two lines apart, which leaves room for a line between
// any two. A household's fence runs from hut to hut, and a village's outline runs between cells, so
// both show where one is inside the other.
import extra/tui { Color, Frame, Style }
import ./board { Board }
import ./game
import ./grid { Cell, Direction }
import ./pieces { Household, Player, Village }
import ./plans { Plan }

pub const width = 2 * grid.x_count + 3
pub const height = 2 * grid.row_count + 1

pub const household_style = Style { color: :yellow }
pub const village_style = Style { color: :magenta, bold: true }
pub const outnumbered_style = Style { color: :red, dim: true }
pub const held_style = Style { color: player_color(:you), dim: true }

pub const yard_mark = "\""
pub const member_mark = "="  // the yard of a household that's in a village
pub const green_mark = "*"
pub const lane_mark = ":"
pub const outnumbered_mark = "×"
pub const held_mark = "•"   // where the rival is outnumbered
pub const ready_mark = "○"  // a plan's missing hut that can come first
pub const later_mark = "◌"  // one that has to wait

// The huts differ in shape too, for a terminal with no colors.
pub table hut_mark(player: Player) -> Str {
  :you   => "●"
  :rival => "▲"
}

pub table player_color(player: Player) -> Color {
  :you   => :cyan
  :rival => :red
}

pub fn player_style(player: Player) -> Style { Style { color: player_color(player), bold: true } }

pub fn lane_style(owner: Player) -> Style { Style { color: player_color(owner) } }

const rising_line = "\u{2571}"
const falling_line = "\u{2572}"

// The line that joins a cell to the next one in this direction.
table link(direction: Direction) -> Str {
  :east or :west             => "───"
  :south_east or :north_west => falling_line
  :south_west or :north_east => rising_line
}

// The line that parts a cell from the next one in this direction.
table border(direction: Direction) -> Str {
  :east or :west             => "│"
  :south_east or :north_west => rising_line
  :south_west or :north_east => falling_line
}

// Centers `text` on a cell, after a shift of `dx` columns and `dy` lines.
fn put(edit frame: Frame, cell: Cell, text: Str, style: Style, dx: Int = 0, dy: Int = 0) {
  column = 2 + 2 * grid.x_of(cell) + dx - text.char_count() / 2
  frame.put(column, 1 + 2 * grid.row_of(cell) + dy, text, style)
}

fn yard_look(board: Board, cell: Cell) -> (Str, Style) {
  if board.has_village_member(cell) { return (member_mark, village_style) }
  (yard_mark, household_style)
}

fn ground_look(board: Board, cell: Cell) -> (Str, Style) {
  match board.ground[cell] {
    :hut(owner) | :fence(owner) => (hut_mark(owner), player_style(owner))
    :yard(_) => yard_look(board, cell)
    :green(_) => (green_mark, village_style)
    :open if game.is_outnumbered(board, :you, cell) => (outnumbered_mark, outnumbered_style)
    :open if game.is_outnumbered(board, :rival, cell) => (held_mark, held_style)
    :open => ("·", Style {})
  }
}

pub fn draw_board(edit frame: Frame, board: Board) {
  for cell in grid.all_cells {
    (mark, style) = ground_look(board, cell)
    put(edit frame, cell, mark, style)
  }

  draw_lanes(edit frame, board, :rival)
  draw_lanes(edit frame, board, :you)  // Yours show where both run.

  // Fences come last, so that an outline gives way where it falls on one.
  for village in board.villages { draw_village(edit frame, village) }
  for household in board.households { draw_household(edit frame, board, household) }
}

// Flanks the cells between neighboring households that could still join a village.
fn draw_lanes(edit frame: Frame, board: Board, owner: Player) {
  for at, household in board.households {
    if not board.has_loose_household(owner, at) { continue }
    for earlier, other in board.households[..at] {
      if board.has_loose_household(owner, earlier) and household.is_neighbor_of(other) {
        for cell in household.lane_to(other) {
          draw_brackets(edit frame, cell, lane_mark, lane_mark, lane_style(owner))
        }
      }
    }
  }
}

// Highlights what a household is a neighbor of.
pub fn draw_reach(edit frame: Frame, board: Board, household: Household) {
  for cell in grid.all_cells {
    if household.reaches(cell) and not household.covers(cell) {
      (mark, style) = ground_look(board, cell)
      put(edit frame, cell, mark, Style { ..style, reverse: true })
    }
  }
}

pub fn draw_household(
  edit frame: Frame,
  board: Board,
  household: Household,
  is_highlighted: Bool = false,
) {
  for cell in household.yard {
    (mark, yard_style) = yard_look(board, cell)
    put(edit frame, cell, mark, Style { ..yard_style, reverse: is_highlighted })
  }

  style = Style { ..household_style, reverse: is_highlighted }
  for hut in household.huts() {
    for direction in Direction.all {
      if grid.step(hut, direction) is some(next) and household.huts().has(next) {
        put(edit frame, hut, link(direction), style, direction.dx, direction.dy)
      }
    }
  }
}

// Its households are highlighted too, since one that stays loose may stand inside the outline.
pub fn highlight_village(edit frame: Frame, board: Board, village: Village) {
  for member in village.members {
    draw_household(edit frame, board, board.households[member], is_highlighted: true)
  }

  draw_village(edit frame, village, is_highlighted: true)
}

// Highlights the ring and its yard, with the village that it would close.
pub fn highlight_plan(edit frame: Frame, board: Board, plan: Plan) {
  proved require board.has_room_for(plan.household)

  if plan.outcome.village is some(village) {
    highlight_village(edit frame, board.with_finished(plan.household), village)
  } else {
    draw_household(edit frame, board, plan.household, is_highlighted: true)
  }

  draw_missing_huts(edit frame, board, plan)
}

pub fn draw_missing_huts(edit frame: Frame, board: Board, plan: Plan) {
  style = player_style(plan.household.owner)
  for cell in plan.missing {
    // The rival may have just built here, and still be choosing its ring.
    if not board.is_open(cell) { continue }
    put(edit frame, cell, if plan.ready.has(cell) { ready_mark } else { later_mark }, style)
  }
}

fn draw_village(edit frame: Frame, village: Village, is_highlighted: Bool = false) {
  style = Style { ..village_style, reverse: is_highlighted }
  for cell in village.green { put(edit frame, cell, green_mark, style) }
  for cell in village.boundary.wall {
    for direction in Direction.all {
      if village.boundary.leads_out(cell, direction) {
        put(edit frame, cell, border(direction), style, direction.dx, direction.dy)
      }
    }
  }
}

pub fn draw_brackets(edit frame: Frame, cell: Cell, left: Str, right: Str, style: Style) {
  put(edit frame, cell, left, style, dx: -1)
  put(edit frame, cell, right, style, dx: 1)
}
