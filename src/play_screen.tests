// These tests read every screen of whole games, and compare it with the plain model.
import ./diner { Diner }
import ./model { Model }
import ./player { Scene, lengths, play_along, started }

fn titles(diners: [Diner], separator: Str) -> Text { diners.map(who => who.title).join(separator) }

fn expected_heading(plain: Model) -> Text {
  heading = "Pancake {plain.number() + 1} of {plain.length()}"
  if plain.waiting().is_empty() { return heading }
  "{heading} Ties go to: {titles(plain.waiting(), " > ")}"
}

fn expected_offer(plain: Model) -> Text {
  if not plain.waiting().has(:you) { return "You have your piece. Watch how the others choose." }
  behind = plain.points(:you, plain.number(), plain.last_cut(), plain.blade)
  left = plain.points(:you, plain.number(), plain.last_cut(), 60)
  diners = plain.waiting().size
  "Behind the blade: {behind} On the plate: {left} for {diners} diners, or {left / diners} each"
}

fn expected_cut(plain: Model) -> Text {
  pieces = plain.pieces()
  piece = pieces[min(pieces.size, 3) - 1]
  call = if piece.callers.size == 1 {
    "{piece.owner.title} called first."
  } else {
    "{titles(piece.callers, ", ")} called at once. {piece.owner.title} had priority."
  }

  if pieces.size == 4 { "{call} {pieces[3].owner.title} got the rest." } else { call }
}

fn expected_message(scene: Scene, plain: Model) -> Text? {
  match scene {
    :ready => "Look it over, then press Enter to start the knife."
    :gliding => expected_offer(plain)
    :called => "WHEN!"
    :cut => expected_cut(plain)
    :table(_) | :notebook | :final => none
  }
}

test "the order for ties, the points on offer and the news of a cut are always true" {
  play_along(each(0..5), each(lengths), (scene, player, plain) => {
    if expected_message(scene, plain) is some(expected) {
      expect player.text(0) == expected_heading(plain)
      expect player.text(14) == expected
    }
  })
}

test "three columns that are worth 0.999 points are offered for 1" {
  var player = started(1)
  player.wait_ticks(3)
  expect player.text(14).starts_with("Behind the blade: 1 ")
}

test "an exact half goes up" {
  (columns, halves, shown) = each((2, 1, 1), (14, 23, 12))
  var player = started(23)
  player.wait_ticks(columns)
  taste = player.state.game.your_taste
  cake = player.state.game.serving().cake
  expect 200 * taste.worth(cake.columns[..columns]) == halves * taste.worth(cake.columns)
  expect player.text(14).starts_with("Behind the blade: {shown} ")
}
