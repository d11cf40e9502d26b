// Draws a pancake, with the knife and the pieces that have been cut.
import extra/tui { Color, Frame, Run, Style }
import ./game { Serving }
import ./paint
import ./pancake { Cell, Column, Pancake, height, width }
import ./round { Piece, Round }

// Where the uncut pancake is on the screen. The knife's handle is above it, and labels are below.
const left = 12
const top = 2
const label_row = top + height

const gap_at_cut = 2

const batter: Color = :numbered(179)

// This is just pale enough to come out as white where there are 16 colors or 8. Any darker, and it
// would be yellow there, as both the batter and butter's own mark are.
const cream: Color = :rgb(255, 255, 232)

// Each kind of cell has its own mark, so that the game can be played without color.
pub table mark(cell: Cell) -> Str {
  :plain  => "·"
  :berry  => "●"
  :butter => "■"
  :burnt  => "▒"
}

pub table cell_name(cell: Cell) -> Str {
  :plain  => "plain"
  :berry  => "berries"
  :butter => "butter"
  :burnt  => "burnt"
}

table cell_style(cell: Cell) -> Style {
  :plain  => Style { color: :numbered(173), background: batter }
  :berry  => Style { color: :numbered(54), background: batter }
  :butter => Style { color: :numbered(136), background: cream }
  :burnt  => Style { color: :numbered(233), background: :numbered(94) }
}

// A topping's color in a line of text, with no batter behind it.
table ink(cell: Cell) -> Color {
  :plain  => batter
  :berry  => :numbered(135)
  :butter => :numbered(220)
  :burnt  => :numbered(137)
}

// A cell as it looks on the pancake, for use in a line of text.
pub fn swatch(cell: Cell) -> Run { paint.run(mark(cell), cell_style(cell)) }

// A cell's mark, and then its name.
pub fn legend(cell: Cell) -> List<Run> { [swatch(cell), paint.run(" {cell_name(cell)}")] }

// How much of each topping a piece has.
pub fn topping_counts(cake: Pancake, piece: Piece) -> List<Run> {
  var runs = List<Run>()
  for at, topping in pancake.toppings {
    if at > 0 { runs.push(paint.run(" ")) }
    count = pancake.count(cake.columns[piece.from..piece.to], topping)
    style = Style { color: ink(topping), dim: count == 0 }
    runs.push(paint.run(mark(topping) + "{count}".pad_end(2), style))
  }

  runs
}

pub fn draw(edit frame: Frame, serving: Serving) {
  round = serving.round
  for x, column in serving.cake.columns { draw_column(edit frame, screen_column(round, x), column) }
  for piece in round.pieces {
    draw_label(edit frame, round, piece.from, piece.to, paint.name(piece.owner))
  }

  if not round.is_over() {
    draw_knife(edit frame, screen_column(round, round.blade) - 1)
  }
}

// Writes a label under these columns, in a bracket if there's room for one.
pub fn draw_label(edit frame: Frame, round: Round, from: Int, to: Int, label: Run) {
  if from == to { return }
  spare = to - from - label.text.size - 4
  text = if spare >= 0 {
    "└{"─".repeat(spare / 2)} {label.text} {"─".repeat(spare - spare / 2)}┘"
  } else {
    // It may reach into the gap after the piece, but not as far as the next label.
    Text(label.text.first_bytes(to - from + gap_at_cut - 1))
  }

  frame.put(screen_column(round, from), label_row, text, label.style)
}

// Marks the columns of a piece that might have been cut.
pub fn mark_above(edit frame: Frame, round: Round, piece: Piece) {
  for x in piece.from..piece.to { put_above(edit frame, round, x, paint.run("▾", paint.faint)) }
}

pub fn put_above(edit frame: Frame, round: Round, x: Int, label: Run) {
  frame.put(screen_column(round, x), top - 1, label.text, label.style)
}

// What's behind the blade or a cut slides to the left, so that the knife never hides a cell.
fn screen_column(round: Round, x: Int) -> Int {
  cuts_ahead = round.pieces.count(piece => x < piece.to < width)
  knife_ahead = if not round.is_over() and x < round.blade { 1 } else { 0 }
  left + x - gap_at_cut * cuts_ahead - knife_ahead
}

fn draw_column(edit frame: Frame, x: Int, column: Column) {
  for at, cell in column {
    frame.put(x, top + pancake.top_row(column) + at, mark(cell), cell_style(cell))
  }
}

fn draw_knife(edit frame: Frame, x: Int) {
  frame.put(x, top - 1, "█", Style { color: :numbered(130) })
  for row in top..top + height { frame.put(x, row, "┃", paint.strong) }
}
