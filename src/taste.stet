// What a piece of pancake is worth to a diner.
import random { Rng }
import ./pancake { Cell, Column, Pancake, Position, width }

// Every diner's whole pancake is worth this much, so that scores can be compared.
pub const whole_points = 100

pub type CellWorth = Int where 0 <= it <= 8

// The third topping is the one that the diner loathes.
pub data Taste { loves: Cell, likes: Cell }
  where loves != :plain and likes != :plain and loves != likes

pub fn Taste.loathes(self) -> Cell {
  claim result != :plain and result != @loves and result != @likes

  if @loves != :berry and @likes != :berry { return :berry }
  if @loves != :butter and @likes != :butter { :butter } else { :burnt }
}

pub fn Taste.cell_worth(self, cell: Cell) -> CellWorth {
  if cell == @loves { 8 } else if cell == @likes { 3 } else if cell == :plain { 1 } else { 0 }
}

pub fn Taste.worth(self, columns: [Column]) -> Int {
  columns.sum(column => column.sum(cell => @cell_worth(cell)))
}

// All six tastes, in a random order. Dealing from these gives each diner a different one.
pub fn shuffled(edit rng: Rng) -> List<Taste> {
  var tastes = List<Taste>()
  for loves in pancake.toppings {
    for likes in pancake.toppings {
      if likes != loves { tastes.push(Taste { loves, likes }) }
    }
  }

  rng.shuffle(edit tastes)
  tastes
}

// The points for the columns from `from` to `to`. It's the cuts that are rounded and not the
// pieces, so that a pancake's pieces always add up to `whole_points`.
pub fn Taste.points(self, cake: Pancake, from: Position, to: Position) -> Int {
  require from <= to
  require @worth(cake.columns) > 0

  // It's less than one point from the piece's exact share of the pancake's worth.
  claim (result * @worth(cake.columns) - whole_points * @worth(cake.columns[from..to])).abs()
    < @worth(cake.columns)
  claim 0 <= result <= whole_points

  @points_before(cake, to) - @points_before(cake, from)
}

// To the nearest whole point, with an exact half going up.
fn Taste.points_before(self, cake: Pancake, cut: Position) -> Int {
  whole = @worth(cake.columns)
  (2 * whole_points * @worth(cake.columns[..cut]) + whole) / (2 * whole)
}

// Rounding favors neither side of a cut. All that's before it gets the nearest whole point to its
// exact share, with a half going up, and a piece gets the difference between its two cuts.
pub proof fn cuts_are_fair(taste: Taste, cake: Pancake, from: Position, to: Position) {
  require from <= to and taste.worth(cake.columns) > 0

  spec whole = taste.worth(cake.columns)
  spec excess = taste.points(cake, 0, to) * whole - whole_points * taste.worth(cake.columns[..to])
  claim -whole < 2 * excess <= whole
  claim taste.points(cake, from, to) == taste.points(cake, 0, to) - taste.points(cake, 0, from)
}

// Wherever the three cuts fall, rounding neither loses a point nor makes one up.
pub proof fn pieces_add_up(taste: Taste, cake: Pancake, a: Position, b: Position, c: Position) {
  require a <= b <= c and taste.worth(cake.columns) > 0
  claim taste.points(cake, 0, a)
      + taste.points(cake, a, b)
      + taste.points(cake, b, c)
      + taste.points(cake, c, width)
    == whole_points
}
