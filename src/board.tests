import ./notation

// Boards are written with a slash between lines.
fn board(rows: Str) -> Board {
  notation.parse_board(rows.split('/').map(row => copy row)) else panic("that isn't a board")
}

fn moved(rows: Str, moves: [Move]) -> Text {
  var current = board(rows)
  for move in moves { current = current.after_move(move) }
  notation.format_board(current).join("/")
}

test "a line's end stops its caret while the others travel on" {
  expect moved("a|b/a|bcd", [:right, :right]) == "ab|/abc|d"
  expect moved("a|b/abc|d", [:left, :left]) == "|ab/a|bcd"
  expect moved("a|b/|abcd/|", [:end]) == "ab|/abcd|/|"
  expect moved("a|b/abcd|", [:home]) == "|ab/|abcd"
}

test "word jumps spread carets apart" {
  expect moved("|ox pen/|sheep pen", [:word_right]) == "ox| pen/sheep| pen"
  expect moved("ox|  pen/she|ep pen/hen|", [:word_right]) == "ox  pen|/sheep| pen/hen|"
  expect moved("ox  |pen/sheep pe|n/ |hen", [:word_left]) == "|ox  pen/sheep |pen/| hen"
}

test "the top and bottom lines stop carets, and a short line pulls one in" {
  expect moved("|ab/abcd|/abc|", [:up]) == "|ab|/abc|d/abc"
  expect moved("a|b/abcd|/|abc", [:down]) == "ab/a|bcd/|abc|"
}

test "carets that meet merge for good" {
  expect moved("a|b/a|b", [:up]) == "a|b/ab"
  expect moved("a|b/a|b", [:up, :down]) == "ab/a|b"
  expect moved("a|b|c", [:right, :right, :left]) == "ab|c"
  expect moved("a|b|c de", [:word_right]) == "abc| de"
}

test "a caret doesn't merge with one that has just left its spot" {
  expect moved("|a|bc", [:right]) == "a|b|c"
  expect moved("|a/|a/a", [:down]) == "a/|a/|a"
}

test "a caret can't start outside the text" {
  expect Board.of([[]], [each(Caret { row: 1, column: 0 }, Caret { row: 0, column: 1 })]) is none
}
