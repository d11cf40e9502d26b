import ./pancake { Cell }
import ./samples { after_cut, striped }

const otto = Rival { who: :otto, taste: Taste { loves: :berry, likes: :butter }, margin: 0 }

// Where the blade is when this rival calls, if nobody else does.
fn call_position(rival: Rival, cake: Pancake, take round: Round) -> Int {
  while not rival.is_calling(cake, round) { round.tick([]) }
  round.blade
}

test "a rival calls at an even share, and one with a margin waits longer" {
  cake = striped([Cell.plain; 6])
  expect call_position(otto, cake, Round.new(0)) == 15
  expect call_position(Rival { ..otto, margin: 40 }, cake, Round.new(0)) == 21
}

test "a rival calls sooner on what they love, and waits through what they loathe" {
  var kinds = [Cell.plain; 6]
  kinds[0] = :berry
  expect call_position(otto, striped(kinds), Round.new(0)) == 5
  kinds[0] = :burnt
  expect call_position(otto, striped(kinds), Round.new(0)) == 23
}

test "after a cut, a rival goes by what remains and how many share it" {
  expect call_position(otto, striped([Cell.plain; 6]), after_cut(30, :you)) == 40
}

test "a rival who loathes all that remains takes the first sliver" {
  var kinds = [Cell.burnt; 6]
  kinds[0] = :plain
  expect call_position(otto, striped(kinds), after_cut(10, :you)) == 11
}

test "a rival who has a piece doesn't call again" {
  var round = after_cut(10, :otto)
  while not round.is_over() {
    expect not otto.is_calling(striped([Cell.plain; 6]), round)
    round.tick([])
  }
}

test "where a rival will call can be worked out beforehand" (
  kinds: [Cell; 6],
  taste: Taste,
  margin: Margin,
) {
  rival = Rival { ..otto, taste, margin }
  cake = striped(kinds)
  for round in [Round.new(0), after_cut(10, :you), after_cut(45, :you), after_cut(59, :you)] {
    expect rival.first_call(cake, round.last_cut, round.waiting.size)
      == call_position(rival, cake, round)
  }
}
