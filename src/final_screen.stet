// The screen at the end of a game: who won, what everyone's tastes were, and what the player
// guessed.
import extra/tui { Frame, Run }
import ./diner { Diner }
import ./game { Game, Length }
import ./guess { Entry }
import ./notebook { Notebook }
import ./paint { faint, run, strong }
import ./plate
import ./shorthand

const scores_row = 5
const tastes_row = 13
const tally_row = 19

// Both tables start with the diners' names.
const name_column = 12

// The scores are placed by their right ends.
const first_score_end = 24
const widest_score_spacing = 5
const total_width = 9

// Each of three toppings gets this much room, and then so does the margin.
const taste_width = 12
const taste_column = 22
const margin_column = taste_column + 3 * taste_width
const guess_column = margin_column + taste_width

pub fn draw(edit frame: Frame, current: Game, book: Notebook) {
  paint.put_centered(edit frame, 2, verdict(current.leaders()))

  frame.put(name_column, scores_row, "Pancake", faint)
  for number in 0..current.length {
    heading = run("#{number + 1}", faint)
    paint.put_right(edit frame, score_end(current.length, number), scores_row, [heading])
  }

  paint.put_right(edit frame, total_end(current.length), scores_row, [run("Score", faint)])
  headings = ["Loves", "Likes", "Loathes"].map(title => title.pad_end(taste_width))
  frame.put(taste_column, tastes_row, headings.join(""), faint)
  frame.put(margin_column, tastes_row, "Waits for", faint)
  frame.put(guess_column, tastes_row, "Your guess", faint)
  for place, who in Diner.all.sorted_by(each => -current.score(each)) {
    draw_scores(edit frame, scores_row + 1 + place, current, who)
    draw_tastes(edit frame, tastes_row + 1 + place, current, book, who)
  }

  right = current.rivals.sum(rival => book.about(rival.who).right_entries(rival))
  tally = "You guessed {right} of {current.rivals.size * Entry.all.size}"
  paint.put_centered(edit frame, tally_row, [run(tally, strong)])
}

fn verdict(leaders: [Diner]) -> List<Run> {
  ending = match leaders {
    [:you] => " ate best. Well called!"
    [_] => " ate best."
    else => " ate equally well."
  }

  paint.names(leaders, " and ") + [run(ending, strong)]
}

// The columns close up if the total would otherwise be pushed past the right edge.
fn score_end(length: Length, number: Int) -> Int {
  room = paint.columns - 1 - total_width - first_score_end
  first_score_end + number * min(widest_score_spacing, room / (length - 1))
}

fn total_end(length: Length) -> Int { score_end(length, length - 1) + total_width }

fn draw_scores(edit frame: Frame, row: Int, current: Game, who: Diner) {
  frame.put_row(name_column, row, [paint.name(who)])
  for number, serving in current.servings {
    piece = serving.round.piece_of(who) else panic("every pancake has been shared out")
    points = current.points(who, serving.cake, piece)
    paint.put_right(edit frame, score_end(current.length, number), row, [run("{points}")])
  }

  paint.put_right(edit frame, total_end(current.length), row, [run("{current.score(who)}", strong)])
}

fn draw_tastes(edit frame: Frame, row: Int, current: Game, book: Notebook, who: Diner) {
  frame.put_row(name_column, row, [paint.name(who)])
  taste = current.taste_of(who)
  for at, cell in [taste.loves, taste.likes, taste.loathes()] {
    frame.put_row(taste_column + at * taste_width, row, plate.legend(cell))
  }

  if current.rivals.first_where(rival => rival.who == who) is some(rival) {
    frame.put_row(margin_column, row, shorthand.margin_line(rival.margin))
    frame.put_row(guess_column, row, shorthand.guess_line(book.about(who)))
  }
}
