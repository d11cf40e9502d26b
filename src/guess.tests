import ./samples { striped }

// The guess after each of this many steps of one entry.
fn steps(take guess: Guess, entry: Entry, count: Int) -> List<Guess> {
  var seen = List<Guess>()
  for _ in 0..count {
    guess.step(entry)
    seen.push(guess)
  }

  seen
}

test "loves goes through berries, butter and burnt, and round to blank" {
  expect steps(Guess {}, :loves, 4)
    == [Guess { loves: :berry }, Guess { loves: :butter }, Guess { loves: :burnt }, Guess {}]
}

test "likes goes through the other two in that order, and round to blank" {
  (loves, first, second) = each(
    (Cell.berry, Cell.butter, Cell.burnt),
    (Cell.butter, Cell.berry, Cell.burnt),
    (Cell.burnt, Cell.berry, Cell.butter),
  )
  guess = Guess { loves, margin: 15 }
  expect steps(guess, :likes, 3)
    == [Guess { ..guess, likes: first }, Guess { ..guess, likes: second }, guess]
}

test "the margin goes through 5, 15 and 25%, and round to blank" {
  guess = each(Guess {}, Guess { loves: :burnt, likes: :berry })
  expect steps(guess, :margin, 4) == [
    Guess { ..guess, margin: 5 },
    Guess { ..guess, margin: 15 },
    Guess { ..guess, margin: 25 },
    guess,
  ]
}

test "changing loves blanks likes and keeps the margin" {
  expect steps(Guess { loves: :berry, likes: :burnt, margin: 15 }, :loves, 1)
    == [Guess { loves: :butter, margin: 15 }]
  expect steps(Guess { loves: :burnt, likes: :berry, margin: 15 }, :loves, 1)
    == [Guess { margin: 15 }]
}

test "likes can't be guessed while loves is blank" {
  expect Entry.all.filter(entry => Guess {}.can_step(entry)) == [:loves, :margin]
}

fn call_on_stripes(guess: Guess, from: Position) -> Position? {
  guess.earliest_call(:otto, striped([:butter, :burnt, :berry, :plain, :plain, :plain]), from, 4)
}

test call_on_stripes {
  Guess { loves: :burnt, likes: :berry, margin: 25 }, 0  => 16
  Guess { loves: :burnt, likes: :berry }, 0              => 15
  Guess { loves: :burnt, likes: :butter, margin: 25 }, 0 => 12
  Guess { loves: :burnt, margin: 25 }, 0                 => 12
  Guess { loves: :burnt }, 0                             => 11
  Guess { loves: :butter, likes: :berry }, 10            => 26
  Guess { loves: :butter }, 10                           => 16
  Guess { loves: :butter }, 59                           => 60
  Guess { margin: 5 }, 0                                 => none
}

fn right_about_otto(guess: Guess) -> Int {
  guess.right_entries(Rival {
    who: :otto,
    taste: Taste { loves: :berry, likes: :burnt },
    margin: 25,
  })
}

test right_about_otto {
  Guess {}                                => 0
  Guess { loves: :burnt, likes: :berry, margin: 15 } => 0
  Guess { loves: :butter, likes: :burnt } => 1
  Guess { loves: :berry, margin: 25 }     => 2
  Guess { loves: :berry, likes: :burnt, margin: 25 } => 3
}
