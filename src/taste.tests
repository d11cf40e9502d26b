import ./samples { striped }

const berry_lover = Taste { loves: :berry, likes: :butter }
const stripes = striped([:berry, :butter, :burnt, :plain, :plain, :plain])

expect berry_lover.worth(stripes.columns) == 80 + 30 + 0 + 30

test "the topping that a diner loathes is worth nothing to them" {
  var rng = random.new(0)
  expect shuffled(edit rng).all(taste => taste.cell_worth(taste.loathes()) == 0)
}

test "the same piece is worth different points to different diners" {
  expect berry_lover.points(stripes, 0, 10) == 57
  expect Taste { loves: :burnt, likes: :berry }.points(stripes, 0, 10) == 21
  expect Taste { loves: :butter, likes: :burnt }.points(stripes, 0, 10) == 0
}

test "no two of the tastes that are dealt are alike" (seed: Int) {
  var rng = random.new(seed)
  tastes = shuffled(edit rng)
  expect tastes.size == 6 and tastes.all(taste => tastes.count(other => other == taste) == 1)
}

test "a whole pancake is 100 points to everyone, and nothing is 0" (seed: Int, cut: Position) {
  var rng = random.new(seed)
  cake = pancake.bake(edit rng)
  for taste in shuffled(edit rng) {
    expect taste.points(cake, 0, width) == 100 and taste.points(cake, cut, cut) == 0
  }
}
