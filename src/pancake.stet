// A pancake, and how its toppings are scattered.
import random { Rng }

pub const width = 60
pub const height = 11

// The number of a column, or of the gap to its left. `width` is the far rim.
pub type Position = Int where 0 <= it <= width

pub type Cell = plain | berry | butter | burnt

pub const toppings = [Cell.berry, :butter, :burnt]

// A column's cells, from the top. It's centered on the pancake's middle row.
pub type Column = List<Cell> where it.size <= height

pub data Pancake { columns: List<Column> } where columns.size == width

// How a topping lands: in oval patches, which reach this far from their centers and cover this
// much of what's inside them.
data Scatter { topping: Cell, patches: Int, across: F64, down: F64, density: F64 }

// Later toppings land on earlier ones.
const scatters = [
  Scatter { topping: :burnt, patches: 2, across: 5.5, down: 2.0, density: 0.9 },
  Scatter { topping: :butter, patches: 3, across: 3.2, down: 1.6, density: 1.0 },
  Scatter { topping: :berry, patches: 2, across: 6.5, down: 3.2, density: 0.45 },
]

pub fn bake(edit rng: Rng) -> Pancake {
  // Plain pancake is worth something to everyone, so there's always a whole to take a share of.
  claim every column in result.columns { column.first() == :plain }

  var columns = List.filled_by(width, x => plain_column(x))
  for scatter in scatters {
    for _ in 0..scatter.patches { add_patch(edit columns, scatter, edit rng) }
  }

  Pancake { columns }
}

// The row that a column's first cell is in.
pub fn top_row(column: [Cell]) -> Int { (height - column.size) / 2 }

// How many cells of this kind there are in these columns.
pub fn count(columns: [Column], kind: Cell) -> Int {
  columns.sum(column => column.count(cell => cell == kind))
}

// The columns' heights follow an ellipse.
fn plain_column(x: Int) -> Column {
  claim result.first() == :plain

  from_center = F64(2 * x + 1 - width) / F64(width)
  reach = (1.0 - from_center * from_center).sqrt() * F64(height) / 2.0
  List.filled(2 * reach.to_int_clamped(0, height / 2) + 1, Cell.plain)
}

fn add_patch(edit columns: [Column], scatter: Scatter, edit rng: Rng) {
  claim every x, column in columns { column.first() == (old columns)[x].first() }

  center_x = rng.between(4, width - 5)
  center_y = top_row(columns[center_x]) + rng.between(1, columns[center_x].size - 2)
  for x in 0..columns.size {
    edit column = columns[x]

    // The rim stays plain, so that every pancake is worth something to every diner.
    for at in 1..column.size - 1 {
      dx = F64(x - center_x) / scatter.across
      dy = F64(top_row(column) + at - center_y) / scatter.down
      if dx * dx + dy * dy <= 1.0 and rng.chance(scatter.density) { column[at] = scatter.topping }
    }
  }
}
