import ./samples { board }

test "a line end is a twist only if it stops some carets and not others" {
  expect of(board("ab|/a|b"), :move(:right)) == [:line_end]
  expect of(board(each("ab|/a|", "|ab/a|b")), :move(:right)).is_empty()
}

test "a word jump is a twist only if the distances differ" {
  expect of(board("|ox/|hen"), :move(:word_right)) == [:spread]
  expect of(board("|ox/h|en"), :move(:word_right)).is_empty()
}

test "a lock is a twist only if a caret tries to delete it" {
  expect of(board("A|b/a|b"), :change(:backspace)) == [:lock]
  expect of(board("A|b/a|b"), :change(each(Edit.delete, Edit.insert('x')))).is_empty()
}

test "Ctrl-W meets a lock only if it's in the stretch to be erased" {
  expect of(board("a Bc |d"), :change(:erase_word)) == [:lock]
  expect of(board("A_bc |D"), :change(:erase_word)).is_empty()
}

test "one key can have several twists" {
  expect of(board("a|b|"), :move(:right)) == [:merge, :line_end]
}
