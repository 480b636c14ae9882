import ./player { keys_named }
import ./samples { board, written }

// It has one line, which the first keys write, and the others are recorded.
fn drafted(typed: Str, recorded: Str) -> Draft {
  var made = Draft.blank()
  for key in keys_named(typed) { made.write(:key(key)) }
  for key in keys_named(recorded) { made.record(key) }
  made
}

test "the goal follows each change to a line, a lock or a caret, and each undo" {
  var made = drafted("a b", "Bksp")
  expect written(made.outcome) == "a|"
  made.write(:toggle_lock)
  expect written(made.outcome) == "aB|"
  made.write(:key(:move(:left)))
  expect written(made.outcome) == "|B"
  made.undo_writing()
  expect written(made.outcome) == "aB|" and made.keys.size == 1
}

test "undo skips the strokes that changed nothing, and goes back to the line that was current" {
  var made = drafted("a", "")
  made.write(:add_line)
  for key in keys_named("b → Del ↑") { made.write(:key(key)) }
  made.undo_writing()
  expect written(made.sheet.board()) == "a|/|" and made.sheet.current == 1
  made.undo_writing()
  expect made == drafted("a", "")
  for _ in 0..2 { made.undo_writing() }
  expect made == Draft.blank()
}

test "taking back keys leaves her writing, and its undo, alone" {
  var made = drafted("a b", "Bksp x")
  made.undo_key()
  expect made == drafted("a b", "Bksp")
  made.clear_keys()
  made.undo_key()
  expect made == drafted("a b", "")
}

test "500 keys are recorded, even if they do nothing, and no more" {
  var made = drafted("", "← ".repeat(500))
  expect made.record(:move(:left)) fails :of_keys
  expect made.keys.size == 500
}

test "the solution is cut off where the text first matches the goal" {
  made = drafted("a b Home", "← Del → x Bksp").to_puzzle()
  expect made == Puzzle.new(board("|ab"), board("b").text(), keys_named("← Del"))
}

test "there's no puzzle with nothing to correct, or with too long a goal" {
  expect drafted("a b", each("", "←", "x Bksp", "Bksp b")).to_puzzle() fails :already_solved
  expect drafted("a ".repeat(200), "x").to_puzzle() fails :line_too_long
  expect drafted("a ".repeat(200), "x Bksp Bksp").to_puzzle().par() == 3
}
