// The screen on which a pancake is cut.
import extra/tui { Frame, Run }
import ./app { App }
import ./cards
import ./game { Game, Serving }
import ./notebook { Notebook }
import ./paint { faint, run, strong }
import ./pancake { width }
import ./plate
import ./round { Piece, Round }

const message_row = 14

pub fn draw(edit frame: Frame, state: App) {
  serving = state.game.serving()
  round = serving.round
  frame.put(1, 0, "Pancake {state.game.number + 1} of {state.game.length}", strong)
  if not round.is_over() {
    order = [run("Ties go to: ", faint)] + paint.names(round.waiting, " > ")
    paint.put_right(edit frame, paint.columns - 1, 0, order)
  }

  plate.draw(edit frame, serving)
  draw_marks(edit frame, state.notebook, serving)
  if state.are_you_in() {
    label = run("{offered_points(state.game)}", strong)
    plate.draw_label(edit frame, round, round.last_cut, round.blade, label)
  }

  paint.put_centered(edit frame, message_row, message(state))
  cards.draw(edit frame, state.game, state.notebook)
}

// Where marks share a column, the rival who's first in the order for ties is drawn last, on top.
fn draw_marks(edit frame: Frame, book: Notebook, serving: Serving) {
  for _, who in reverse serving.round.waiting {
    blade = book.mark(who, serving) else continue
    initial = run(who.title.first_bytes(1), paint.diner_style(who))
    plate.put_above(edit frame, serving.round, blade - 1, initial)
  }
}

// What the piece behind the blade is worth to the player.
fn offered_points(current: Game) -> Int {
  serving = current.serving()
  current.your_taste.points(serving.cake, serving.round.last_cut, serving.round.blade)
}

fn message(state: App) -> List<Run> {
  round = state.game.serving().round
  if state.is_paused { return [run("Paused.", strong)] }
  if state.phase == :ready {
    return [run("Look it over, then press Enter to start the knife.")]
  }

  if state.phase != :gliding { return cut_message(round) }
  if state.is_calling { return [run("WHEN!", paint.diner_style(:you))] }
  if not state.are_you_in() {
    return [run("You have your piece. Watch how the others choose.")]
  }

  remaining = state.game.your_taste.points(state.game.serving().cake, round.last_cut, width)
  [
    run("Behind the blade: "),
    run("{offered_points(state.game)}".pad_end(3), strong),
    run("   On the plate: {remaining} for {round.waiting.size} diners, ", faint),
    run("or {remaining / round.waiting.size} each", faint),
  ]
}

// Says who called for the latest cut, and who got any leftovers.
fn cut_message(round: Round) -> List<Run> {
  piece = round.latest_call() else panic("there was a cut")
  var runs = paint.names(piece.callers, ", ")
  if piece.callers.size == 1 {
    runs.push(run(" called first."))
  } else {
    runs += [run(" called at once. "), paint.name(piece.owner), run(" had priority.")]
  }

  if round.pieces.last() is some(rest) and rest.callers.is_empty() {
    runs += [run(" "), paint.name(rest.owner), run(" got the rest.")]
  }

  runs
}
