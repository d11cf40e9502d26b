import random
import ./diner { Diner, rival_names }
import ./pancake { Cell, width }
import ./samples { after_cut, knife_at }
import ./taste { Taste }

fn berry_lover(who: RivalName) -> Rival {
  Rival { who, taste: Taste { loves: :berry, likes: :butter }, margin: 15 }
}

fn covered_in(cell: Cell) -> Pancake {
  Pancake { columns: List.filled(width, List.filled(5, cell)) }
}

test "a rival starts relaxed, only gets tenser, and is on edge when they call" (seed: Int) {
  var rng = random.new(seed)
  cake = pancake.bake(edit rng)
  for who in rival_names {
    rival = berry_lover(who)
    var round = Round.new(0), latest = mood(rival, cake, round)
    expect latest == :relaxed
    while not rival.is_calling(cake, round) {
      round.tick([])
      expect Int(mood(rival, cake, round)) >= Int(latest)
      latest = mood(rival, cake, round)
    }

    expect latest == :on_edge
  }
}

test "the same temptation shows more on Pip than on Mabel, and least on Otto" {
  moods =
    [Diner.pip, :mabel, :otto].map(who => mood(berry_lover(who), covered_in(:plain), knife_at(13)))
  expect moods == [:on_edge, :restless, :watchful]
}

// On a plain pancake, a rival who wants 125% of a quarter is 5⅓% nearer to calling with each
// column.
test "fidgeting is never a bluff, since each mood waits until the call is that near" {
  (who, starts) =
    each((Diner.pip, [5, 9, 14]), (Diner.mabel, [9, 13, 17]), (Diner.otto, [12, 16, 18]))
  rival = Rival { ..berry_lover(who), margin: 25 }
  for blade in 0..=19 {
    shown = mood(rival, covered_in(:plain), knife_at(blade))
    expect Int(shown) == starts.count(start => start <= blade)
    expect rival.is_calling(covered_in(:plain), knife_at(blade)) == (blade == 19)
  }
}

test "a rival reacts only to what they love or loathe, once the knife has passed it" {
  otto = berry_lover(:otto)
  expect reaction(otto, covered_in(:berry), knife_at(3)) == :delight
  expect reaction(otto, covered_in(:burnt), knife_at(3)) == :disgust
  expect reaction(otto, covered_in(each(:butter, :plain)), knife_at(3)) is none
  expect reaction(otto, covered_in(:berry), knife_at(0)) is none
}

test "a reaction fades after two columns, or at a cut" {
  otto = berry_lover(:otto)
  var cake = covered_in(:plain)
  cake.columns[4] = List.filled(3, Cell.berry)
  expect [4, 5, 6, 7].filter(blade => reaction(otto, cake, knife_at(blade)) is not none) == [5, 6]

  expect reaction(otto, cake, after_cut(5, :you)) is none
}

test "with some of both, a rival reacts to what there's more of" {
  (berries, burnt, expected) =
    each((4, 3, Reaction.delight), (3, 4, Reaction.disgust), (3, 3, Reaction.delight))
  var cake = covered_in(:plain)
  cake.columns[0] = List.filled(berries, Cell.berry) + List.filled(burnt, Cell.burnt)
  expect reaction(berry_lover(:otto), cake, knife_at(1)) == expected
}
