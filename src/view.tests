// A Session runs the view with no terminal.

// Returns the text on the screen after these keys are typed.
fn screen_after(keys: Str) -> Text {
  var state = App.new(), session = ui.Session.new((80, 24))
  session.send_keys(keys)
  session.render((edit provider) => with ui.View = edit provider { show(edit state) }).text()
}

test "a key moves every caret on the screen" {
  screen = screen_after(each("\t", "\x1b[1;5C", "\x1bf"))
  expect screen.contains("s l e e p y┃· c a t s") and screen.contains("r e d┃· f o x e s")
}

test "typing and deleting reach every caret, and a lock holds" {
  screen = screen_after("\t\x1b[C\x1b[3~b")
  expect screen.contains("s l e e p y · b┃a t s") and screen.contains("r e d · b┃f o x e s")
}
