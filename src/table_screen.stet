// The screen after a pancake, which shows what every piece was worth to every diner.
import extra/tui { Frame, Run }
import ./diner { Diner }
import ./game { Game, Number, Serving }
import ./paint { faint, run, strong }
import ./plate
import ./round { Piece }

const header_row = 15
const first_diner_row = header_row + 2
const first_piece_end = 26
const piece_width = 15
const hindsight_row = 22

pub fn draw(edit frame: Frame, current: Game, number: Number) {
  serving = current.servings[number]
  frame.put(1, 0, "Pancake {number + 1} of {current.length}", strong)
  paint.put_right(edit frame, paint.columns - 1, 0, [run("What every piece was worth", faint)])
  plate.draw(edit frame, serving)

  frame.put(1, header_row + 1, "Worth to", faint)
  paint.put_right(edit frame, paint.columns - 1, header_row + 1, [run("Score", faint)])
  for at, who in Diner.all {
    row = first_diner_row + at
    frame.put_row(1, row, [paint.name(who)])
    paint.put_right(edit frame, paint.columns - 1, row, [run("{current.score(who)}", strong)])
  }

  // The table's columns are in the same order as the pieces above them.
  for at, piece in serving.round.pieces {
    draw_piece(edit frame, first_piece_end + at * piece_width, current, serving, piece)
  }

  draw_hindsight(edit frame, current, number)
}

// Compares the player's piece with the best that they could have had.
fn draw_hindsight(edit frame: Frame, current: Game, number: Number) {
  serving = current.servings[number]
  yours = serving.round.piece_of(:you) else panic("the pancake has been shared out")
  best = current.best_piece(number)
  best_points = current.points(:you, serving.cake, best)
  if current.points(:you, serving.cake, yours) == best_points {
    praise = run("Perfect timing! You couldn't have done better.", paint.diner_style(:you))
    return paint.put_centered(edit frame, hindsight_row, [praise])
  }

  plate.mark_above(edit frame, serving.round, best)
  how = if best.callers.is_empty() { "Keeping quiet" } else { "The best call" }
  advice = run("{how} would have won you {best_points}, for the part marked ▾▾▾.")
  paint.put_centered(edit frame, hindsight_row, [advice])
}

fn draw_piece(edit frame: Frame, end: Int, current: Game, serving: Serving, piece: Piece) {
  title = if piece.owner == :you { "Your piece" } else { "{piece.owner.title}'s piece" }
  paint.put_right(edit frame, end, header_row, [run(title, paint.diner_style(piece.owner))])
  paint.put_right(edit frame, end, header_row + 1, plate.topping_counts(serving.cake, piece))
  for at, judge in Diner.all {
    points = current.points(judge, serving.cake, piece)
    paint.put_right(edit frame, end, first_diner_row + at, [points_cell(judge, piece, points)])
  }
}

// The brackets mark what a diner scored.
fn points_cell(judge: Diner, piece: Piece, points: Int) -> Run {
  if judge == piece.owner { run("[{points}]", paint.diner_style(judge)) } else { run("{points} ") }
}
