fn baked(seed: Int) -> Pancake {
  var rng = random.new(seed)
  bake(edit rng)
}

test "a pancake is round, with a plain rim" (seed: Int) {
  columns = baked(seed).columns
  expect columns[width / 2].size == height
  for x, column in columns {
    expect column.size == columns[width - 1 - x].size
    expect column.first() == :plain and column.last() == :plain
  }
}

test "a pancake has some of every topping" {
  expect count(baked(each(0..200)).columns, each(Cell.all)) > 0
}

test "a seed always bakes the same pancake, and another bakes another" {
  expect baked(1) == baked(1) and baked(1) != baked(2)
}
