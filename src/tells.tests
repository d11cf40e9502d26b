import random
import ./pancake { Cell, width }
import ./taste { Taste }

fn berry_lover(who: Diner) -> Rival {
  Rival { who, taste: Taste { loves: :berry, likes: :butter }, hunger: 115 }
}

fn covered_in(cell: Cell) -> Pancake {
  Pancake { columns: List.filled(width, List.filled(5, cell)) }
}

fn knife_at(blade: Int) -> Round {
  var round = Round.new(0)
  for _ in 0..blade { round.tick([]) }
  round
}

test "a rival starts relaxed, only gets tenser, and is on edge when they call" (seed: Int) {
  var rng = random.new(seed)
  cake = pancake.bake(edit rng)
  for who in [Diner.mabel, :otto, :pip] {
    rival = berry_lover(who)
    var round = Round.new(0), latest = mood(rival, cake, round)
    expect latest == :relaxed
    while not rival.is_calling(cake, round) {
      round.tick([])
      expect Int(mood(rival, cake, round)) >= Int(latest)
      latest = mood(rival, cake, round)
    }

    expect latest == :on_edge
  }
}

test "the same temptation shows more on Pip than on Mabel, and least on Otto" {
  moods =
    [Diner.pip, :mabel, :otto].map(who => mood(berry_lover(who), covered_in(:plain), knife_at(13)))
  expect moods == [:on_edge, :restless, :watchful]
}

test "a rival reacts only to what they love or loathe, once the knife has passed it" {
  otto = berry_lover(:otto)
  expect reaction(otto, covered_in(:berry), knife_at(3)) == :delight
  expect reaction(otto, covered_in(:burnt), knife_at(3)) == :disgust
  expect reaction(otto, covered_in(each(:butter, :plain)), knife_at(3)) is none
  expect reaction(otto, covered_in(:berry), knife_at(0)) is none
}
