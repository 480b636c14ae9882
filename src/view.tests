// A Session runs the view with no terminal.

// Returns the text on the screen after these keys are typed.
fn screen_after(keys: Str) -> Text {
  var state = App.new(), session = ui.Session.new((80, 24))
  session.send_keys(keys)
  session.render((edit provider) => with ui.View = edit provider { show(edit state) }).text()
}

test "a key moves every caret on the screen" {
  screen = screen_after(each("\t", "\x1b[1;5C", "\x1bf"))
  expect screen.contains("s l e e p y y┃· c a t s") and screen.contains("r e d d┃· f o x e s")
}

test "typing and deleting reach every caret, and a lock holds" {
  screen = screen_after("\t\x1b[C\x1b[3~b")
  expect screen.contains("s l e e p y y · b┃a t s") and screen.contains("r e d d · b┃f o x e s")
}

test "each line is shown above its goal, and is ticked once it matches" {
  expect screen_after("").contains("goal   r e d · f o x e s")
    and not screen_after("").contains("✓")
  screen = screen_after("\t\x7f")
  expect screen.count("✓") == 2 and screen.contains("Solved!")
}

test "Ctrl-Z undoes a key, and Ctrl-R undoes them all" {
  expect screen_after("\t\x1b[A\x1a") == screen_after("\t")
  expect screen_after("\tab\x12") == screen_after("")
}

test "a line that outgrows the screen keeps its caret in view" {
  expect screen_after("x".repeat(100)).contains("x x┃s l e")
}

test "the screen explains a key that treated the carets differently" {
  expect screen_after("\x1b[A").contains("Carets met, and merged.")
  expect not screen_after("\x1b[A\x1a").contains("merged")
}
