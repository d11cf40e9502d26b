// The colors and the small drawing helpers that the screens share.
import extra/tui { Frame, Run, Style }
import ./diner { Diner }

// Every screen is drawn at this size. The list of keys goes on one more row below it.
pub const columns = 80
pub const rows = 23

pub const usual = Style {}
pub const faint = Style { dim: true }
pub const strong = Style { bold: true }

pub table diner_style(who: Diner) -> Style {
  :you   => Style { color: :numbered(77), bold: true }
  :mabel => Style { color: :numbered(211), bold: true }
  :otto  => Style { color: :numbered(75), bold: true }
  :pip   => Style { color: :numbered(208), bold: true }
}

pub fn run(text: Str, style: Style = usual) -> Run { Run { text, style } }

pub fn name(who: Diner) -> Run { run(who.title, diner_style(who)) }

pub fn names(diners: [Diner], separator: Str) -> List<Run> {
  var runs = List<Run>()
  for at, who in diners {
    if at > 0 { runs.push(run(separator)) }
    runs.push(name(who))
  }

  runs
}

pub fn put_centered(edit frame: Frame, row: Int, runs: [Run]) {
  frame.put_row((columns - tui.row_width(runs)) / 2, row, runs)
}

// Draws these runs so that they stop just before the column `end`.
pub fn put_right(edit frame: Frame, end: Int, row: Int, runs: [Run]) {
  frame.put_row(end - tui.row_width(runs), row, runs)
}
