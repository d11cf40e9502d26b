fn Round.wait(edit self, ticks: Int) {
  for _ in 0..ticks { @tick([]) }
}

fn Round.shares(self) -> List<(Diner, Int, Int)> {
  @pieces.map(piece => (piece.owner, Int(piece.from), Int(piece.to)))
}

test "each caller takes what's behind the blade, and the last diner gets the rest" {
  var round = Round.new(0)
  round.wait(10)
  round.tick([:otto])
  round.wait(5)
  round.tick([:you])
  round.wait(20)
  round.tick([:pip])
  expect round.is_over()
  expect round.shares() == [(:otto, 0, 10), (:you, 10, 15), (:pip, 15, 35), (:mabel, 35, 60)]
}

test "a tie goes by priority, and the loser plays on" {
  var round = Round.new(2)
  round.wait(10)
  round.tick([:you, :mabel, :pip])
  expect round.pieces == [Piece { owner: :pip, from: 0, to: 10, callers: [:pip, :you, :mabel] }]
  expect round.waiting == [:otto, :you, :mabel]
}

test "priority moves on a seat with each pancake" {
  expect priority(0) == [:you, :mabel, :otto, :pip]
  expect priority(1) == [:mabel, :otto, :pip, :you]
  expect priority(4) == priority(0)
}

test "a call for nothing, or from a diner who has left, isn't heard" {
  var round = Round.new(0)
  round.tick([:you])
  expect round.pieces.is_empty() and round.blade == 1
  round.tick([:you])
  round.wait(3)
  round.tick([:you])
  expect round.shares() == [(:you, 0, 1)] and round.blade == 5
}

test "if nobody calls, the first in priority gets it all at the rim" {
  var round = Round.new(1)
  round.wait(width + 3)
  expect round.is_over()
  expect round.shares() == [(:mabel, 0, 60), (:otto, 60, 60), (:pip, 60, 60), (:you, 60, 60)]
}

test "the pieces cover the pancake, whoever calls when" (
  number: u8,
  turns: List<(u8, List<Diner>)>,
) {
  var round = Round.new(number)
  for (delay, calls) in turns {
    for _ in 0..delay % 32 {
      if not round.is_over() { round.tick([]) }
    }

    if not round.is_over() { round.tick(calls) }
  }

  while not round.is_over() { round.tick([]) }

  expect Diner.all.all(who => round.pieces.count(piece => piece.owner == who) == 1)
  var edge = 0
  for piece in round.pieces {
    expect piece.from == edge
    edge = piece.to
  }

  expect edge == width
}
