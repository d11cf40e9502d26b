// The screen on which the player writes down their guesses and checks them. It isn't given the
// Game, so that it can't give away anyone's real tastes.
import extra/tui { Frame, Run, Style }
import ./diner { RivalName, rival_index, rival_names }
import ./game { Serving }
import ./guess { Entry, Guess }
import ./notebook { Cursor, Notebook }
import ./paint { faint, run, strong }
import ./plate
import ./shorthand

const column_spacing = 27
const heading_row = 2
const checks_row = 7

const explanation = """
  Beside each piece is the width that your guess would have marked. A piece that
  ends at the far rim isn't counted. A wrong guess can match too.
  """

pub fn draw(edit frame: Frame, book: Notebook, cursor: Cursor, servings: [Serving]) {
  frame.put(1, 0, "Notebook", strong)
  paint.put_right(edit frame, paint.columns - 1, 0, [run("Guess your rivals' tastes", faint)])
  length = servings.size
  for who in rival_names {
    left = 1 + rival_index(who) * column_spacing
    frame.put(left, heading_row, "─".repeat(column_width(length)), faint)
    frame.put(left, heading_row, "{who.title} ", paint.diner_style(who))
    for at, entry in Entry.all {
      is_chosen = cursor == Cursor { who, entry }
      line = [entry_title(entry, is_chosen), run(" ")] + entry_value(book.about(who), entry)
      frame.put_row(left, heading_row + 1 + at, line)
    }

    draw_checks(edit frame, left, book, who, servings)
  }

  for at, line in explanation.lines() { frame.put(1, explanation_row(length) + at, line, faint) }
}

fn column_width(length: Int) -> Int { 23 + shorthand.digits(length) }

// The explanation can go no lower than this and still fit.
const lowest_explanation_row = paint.rows - explanation.lines().size

// The last pancake's pieces are never listed, so the list is followed by a blank row and then the
// count. That row is given up if the count would otherwise touch the explanation.
fn count_row(length: Int) -> Int { min(checks_row + length + 1, lowest_explanation_row - 2) }

fn explanation_row(length: Int) -> Int { min(count_row(length) + 3, lowest_explanation_row) }

fn entry_title(entry: Entry, is_chosen: Bool) -> Run {
  run("{if is_chosen { ">" } else { " " }} {entry.title.pad_end(7)}", Style { reverse: is_chosen })
}

fn entry_value(guessed: Guess, entry: Entry) -> List<Run> {
  value = match entry {
    :loves => guessed.loves.map(topping => plate.legend(topping))
    :likes => guessed.likes.map(topping => plate.legend(topping))
    :margin => guessed.margin.map(margin => shorthand.margin_line(margin))
  }

  value else [run("?", faint)]
}

// This rival's pieces of the finished pancakes, newest first, and how many the guess accounts for.
fn draw_checks(edit frame: Frame, left: Int, book: Notebook, who: RivalName, servings: [Serving]) {
  length = servings.size
  width_column = column_width(length) - "Guess".size
  frame.put(left, checks_row, "Pieces taken", faint)
  frame.put(left + width_column, checks_row, "Guess", faint)
  var row = checks_row, counted = 0, matching = 0
  for number, serving in reverse servings {
    if not serving.round.is_over() { continue }
    place = serving.round.pieces.find_where(piece => piece.owner == who)
      else panic("every diner gets a piece")
    piece = serving.round.pieces[place]
    row += 1
    frame.put_row(left, row, shorthand.choice_line(number, length, serving.cake, piece))

    width = book.marked_width(serving, place) else continue
    is_match = width == piece.to - piece.from
    frame.put(left + width_column, row, "↔{width}", paint.usual)
    counted += 1
    if is_match {
      frame.put(left + column_width(length) - 1, row, "✓", strong)
      matching += 1
    }
  }

  if counted > 0 {
    frame.put(left, count_row(length), "{matching} of {counted} match", strong)
  }
}
