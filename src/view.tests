// A Session runs the view with no terminal.

test "the screen shows the pancake and the keys" {
  var state = App.new(1), session = ui.Session.new((80, 24))
  frame = session.render((edit provider) => with ui.View = edit provider { show(edit state) })
  expect frame.text().contains(each("●", "■", "▒", "quit"))
}
