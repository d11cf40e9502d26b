// Draws a pancake.
import extra/tui { Color, Frame, Style }
import ./pancake { Cell, Column, Pancake }

const batter: Color = :numbered(179)

// Each kind of cell has its own mark, so that the game can be played without color.
pub table mark(cell: Cell) -> Str {
  :plain  => "·"
  :berry  => "●"
  :butter => "■"
  :burnt  => "▒"
}

pub table cell_style(cell: Cell) -> Style {
  :plain  => Style { color: :numbered(173), background: batter }
  :berry  => Style { color: :numbered(54), background: batter }
  :butter => Style { color: :numbered(230), background: :numbered(227) }
  :burnt  => Style { color: :numbered(233), background: :numbered(94) }
}

pub fn draw(edit frame: Frame, left: Int, top: Int, cake: Pancake) {
  for x, column in cake.columns { draw_column(edit frame, left + x, top, column) }
}

fn draw_column(edit frame: Frame, x: Int, top: Int, column: Column) {
  for at, cell in column {
    frame.put(x, top + pancake.top_row(column) + at, mark(cell), cell_style(cell))
  }
}
