import ./player { Player }

test "all of the help fits, and it explains the notebook, the marks and the margin" {
  var player = Player.new(1)
  player.press("?")
  expect rules.lines().all(line => player.screen.contains(line))
  expect ["g opens a notebook", "initial above the pancake", `"share +15%" means`].all(
    words => player.screen.contains(words)
  )
}
