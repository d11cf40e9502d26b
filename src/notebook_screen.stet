// The screen on which the player writes down their guesses. It isn't given the Game, so that it
// can't give away anyone's real tastes.
import extra/tui { Frame, Run, Style }
import ./guess { Entry, Guess }
import ./notebook { Cursor, Notebook }
import ./paint { faint, run, strong }
import ./plate

const column_width = 24
const gap = 3
const heading_row = 2

pub fn draw(edit frame: Frame, book: Notebook, cursor: Cursor) {
  frame.put(1, 0, "Notebook", strong)
  paint.put_right(edit frame, paint.columns - 1, 0, [run("Guess your rivals' tastes", faint)])
  for seat, who in notebook.rivals {
    left = 1 + seat * (column_width + gap)
    frame.put(left, heading_row, "─".repeat(column_width), faint)
    frame.put(left, heading_row, "{who.title} ", paint.diner_style(who))
    for at, entry in Entry.all {
      is_chosen = cursor.seat == seat and cursor.entry == entry
      line = [entry_title(entry, is_chosen), run(" ")] + entry_value(book.about(who), entry)
      frame.put_row(left, heading_row + 1 + at, line)
    }
  }
}

fn entry_title(entry: Entry, is_chosen: Bool) -> Run {
  run("{if is_chosen { ">" } else { " " }} {entry.title.pad_end(7)}", Style { reverse: is_chosen })
}

fn entry_value(guessed: Guess, entry: Entry) -> List<Run> {
  value = match entry {
    :loves => guessed.loves.map(topping => plate.legend(topping))
    :likes => guessed.likes.map(topping => plate.legend(topping))
    :margin => guessed.hunger.map(hunger => List.filled(1, run("share +{hunger - 100}%")))
  }

  value else [run("?", faint)]
}
