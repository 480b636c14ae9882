import ./notation
import ./samples { board, written }

fn pressed(rows: Str, keys: [Key]) -> Text { written(board(rows).after_all(keys)) }

fn moved(rows: Str, moves: [Move]) -> Text { pressed(rows, moves.map(move => Key.move(move))) }

fn edited(rows: Str, edits: [Edit]) -> Text {
  pressed(rows, edits.map(change => Key.change(change)))
}

test "a line's end stops its caret while the others travel on" {
  expect moved("a|b/a|bcd", [:right, :right]) == "ab|/abc|d"
  expect moved("a|b/abc|d", [:left, :left]) == "|ab/a|bcd"
  expect moved("a|b/|abcd/|", [:end]) == "ab|/abcd|/|"
  expect moved("a|b/abcd|", [:home]) == "|ab/|abcd"
}

test "word jumps spread carets apart" {
  expect moved("|ox pen/|sheep pen", [:word_right]) == "ox| pen/sheep| pen"
  expect moved("ox|  pen/she|ep pen/hen|", [:word_right]) == "ox  pen|/sheep| pen/hen|"
  expect moved("ox  |pen/sheep pe|n/ |hen", [:word_left]) == "|ox  pen/sheep |pen/| hen"
}

test "the top and bottom lines stop carets, and a short line pulls one in" {
  expect moved("|ab/abcd|/abc|", [:up]) == "|ab|/abc|d/abc"
  expect moved("a|b/abcd|/|abc", [:down]) == "ab/a|bcd/|abc|"
}

test "carets that meet merge for good" {
  expect moved("a|b/a|b", [:up]) == "a|b/ab"
  expect moved("a|b/a|b", [:up, :down]) == "ab/a|b"
  expect moved("a|b|c", [:right, :right, :left]) == "ab|c"
  expect moved("a|b|c de", [:word_right]) == "abc| de"
}

test "a caret doesn't merge with one that has just left its spot" {
  expect moved("|a|bc", [:right]) == "a|b|c"
  expect moved("|a/|a/a", [:down]) == "a/|a/|a"
}

test "a caret can't start outside the text" {
  expect Board.of([[]], [each(Caret { row: 1, column: 0 }, Caret { row: 0, column: 1 })]) is none
}

test "a letter is typed once at every caret" {
  expect edited("|a|b|/|/cd", [:insert('x')]) == "x|ax|bx|/x|/cd"
  expect pressed("a|b/a|b", [:move(:up), :change(:insert('x'))]) == "ax|b/ab"
}

test "deleting never joins lines" {
  expect edited("ab|/|cd", [:backspace]) == "a|/|cd"
  expect edited("ab|/|cd", [:delete]) == "ab|/|d"
}

test "neighbors each delete their own letter, and then merge" {
  expect edited("ab|c|d", [:backspace]) == "a|d"
  expect edited("a|b|cd", [:delete]) == "a|d"
}

test "a locked letter stays, and so does the caret that tried to delete it" {
  expect edited("aB|c/ab|c/a_|c", [:backspace]) == "aB|c/a|c/a_|c"
  expect edited("a|Bc/a|bc", [:delete, :delete]) == "a|Bc/a|"
  expect edited("a|B|c", [:backspace]) == "|B|c"
}

test "Ctrl-W erases back to where Shift-Tab would go" {
  expect edited("big old |cats/a red  |fox/sheep pe|n", [:erase_word])
    == "big |cats/a |fox/sheep |n"
  expect edited("ab|/|cd/|/  |x", [:erase_word]) == "|/|cd/|/|x"
}

test "a letter that two carets would erase goes once, and they merge only if they meet" {
  expect edited("ab|cd|ef gh", [:erase_word]) == "|ef gh"
  expect edited("one| two| three", [:erase_word]) == "| | three"
}

test "Ctrl-W leaves the locks in its reach, and erases what's on both sides of them" {
  expect edited("old caTs|/old_cats_ |x/OX|", [:erase_word]) == "old T|/old__|x/OX|"
  expect edited("a|bC|d|e", [:erase_word]) == "|C|e"
}

// A plain model, which works on the notation and handles one caret at a time. A caret is a bar
// until it has acted, and then a star, which the others pass over. Carets merge at the very end.
fn model(start: [Text], key: Key, is_last_first: Bool) -> List<Text> {
  var rows = start.map(row => copy row.bytes)
  loop {
    found = if is_last_first {
      rows.find_last_where(row => row.has('|'))
    } else {
      rows.find_where(row => row.has('|'))
    }

    row = found else break
    at = (if is_last_first { rows[row].find_last('|') } else { rows[row].find('|') })
      else panic("no bar")
    rows[row].remove(at)
    match key {
      :move(move) => model_move(edit rows, row, at, move)
      :change(change) => model_edit(edit rows[row], at, change, start[row])
    }
  }

  rows.map(row => {
    var text = row.utf8_lossy().replace("#", "")
    while text.contains("**") { text = text.replace("**", "*") }
    text.replace("*", "|")
  })
}

fn is_mark(byte: u8) -> Bool { byte is '|' | '*' }

// A deleted letter leaves a # behind, so that another caret doesn't reach past it. `before` is the
// row as it was before any caret acted.
fn model_edit(edit row: List<u8>, at: Int, change: Edit, before: [u8]) {
  row.insert(at, '*')
  target = match change {
    :insert(glyph) => return row.insert(at, glyph)
    :backspace => row[..at].find_last_where(byte => not is_mark(byte))
    :delete => row[at..].find_where(byte => not is_mark(byte)).map(offset => at + offset)
    :erase_word => return model_erase_word(edit row, at, before)
  }

  if target is some(index) and row[index] is 'a'..='z' | ' ' { row[index] = '#' }
}

// A lone caret tries Shift-Tab on the row as it was, and what it passes is erased.
fn model_erase_word(edit row: List<u8>, at: Int, before: [u8]) {
  passed = List.filled_by(at, index => index).filter(index => not is_mark(row[index]))
  var trial: List<List<u8>> = [before.filter(byte => not is_mark(byte))]
  model_move(edit trial, 0, passed.size, :word_left)
  for index in passed[trial[0].find_or_end('*')..] {
    if row[index] is 'a'..='z' | ' ' { row[index] = '#' }
  }
}

fn model_move(edit rows: List<List<u8>>, row: Int, at: Int, move: Move) {
  text = rows[row].filter(byte => not is_mark(byte)).replace("_", " ")
  column = rows[row][..at].count(byte => not is_mark(byte))
  starts =
    List.filled_by(text.size, i => i).filter(i => text[i] != ' ' and (i == 0 or text[i - 1] == ' '))
  ends = starts.map(start => start + text[start..].find_or_end(' '))
  (new_row, new_column) = match move {
    :left => (row, column - 1)
    :right => (row, column + 1)
    :home => (row, 0)
    :end => (row, text.size)
    :word_left => (row, starts.filter(start => start < column).max() else 0)
    :word_right => (row, ends.filter(end => end > column).min() else text.size)
    :up => (row - 1, column)
    :down => (row + 1, column)
  }

  edit target = rows[new_row.clamp(0, rows.size - 1)]
  var index = 0
  while index < target.size and target[..index].count(byte => not is_mark(byte)) < new_column {
    index += 1
  }

  target.insert(index, '*')
}

fn expect_model_agrees(start: Board, key: Key) {
  rows = notation.format_board(start)
  for is_last_first in [false, true] {
    expect notation.format_board(start.after(key)) == model(rows, key, is_last_first)
  }
}

table Piece    | text: Str {
  letter       | "a"
  locked       | "B"
  space        | " "
  locked_space | "_"
  caret        | "|"
  next_line    | "/"
}

test "any keys do what the model does" (pieces: List<Piece>, keys: List<Key>) {
  var current = board(pieces.map(piece => piece.text).join(""))
  for key in keys {
    expect_model_agrees(current, key)
    current = current.after(key)
  }
}

test "every key does what the model does on every small board" {
  keys = Move.all.map(move => Key.move(move)) + [
    Key.change(:insert('x')),
    Key.change(:backspace),
    Key.change(:delete),
    Key.change(:erase_word),
  ]
  for number in 0..6.pow(5) {
    start = board(List.filled_by(5, place => Piece.all[number / 6.pow(place) % 6].text).join(""))
    for key in keys { expect_model_agrees(start, key) }
  }
}
