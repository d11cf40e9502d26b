import ./player { Player, lengths }

test "all of the help fits, and it explains the notebook, the marks and the margin" {
  length = each(lengths)
  var player = Player.new(1, length)
  player.press("?")
  expect rules(length).lines().all(line => player.screen.contains(line))
  expect player.screen.contains("The most points after {length} pancakes wins.")
  expect ["g opens a notebook", "initial above the pancake", `"share +15%" means`].all(
    words => player.screen.contains(words)
  )
}

test "the help names each topping beside its mark" {
  var player = Player.new(1)
  player.press("?")
  expect player.text(1) == "● berries ■ butter ▒ burnt"
}
