// The terms that the board's claims use, and the proof that no caret goes first.
part of board

// The board after these keys are pressed in turn.
pub spec fn played(start: Board, keys: [Key]) -> Board {
  last = keys.last() else return start
  played(start, keys[..keys.size - 1]).after(last)
}

// Whether there's room in memory to play these keys. `played` says nothing useful otherwise.
pub spec fn can_be_played(start: Board, keys: [Key]) -> Bool {
  last = keys.last() else return true
  earlier = keys[..keys.size - 1]
  can_be_played(start, earlier) and played(start, earlier).after(last) returns _
}

spec fn lands_on(before: Board, key: Key, from: Caret, to: Caret) -> Bool {
  match key {
    :move(move) => to == before.destination(from, move)
    :change(change) =>
      to.row == from.row and to.column == edited_up_to(before, change, from.row, from.column).size
  }
}

// Whether a move takes a caret from one column to the other, where `line` is the one that it ends
// on.
spec fn is_column_after(move: Move, from: Int, to: Int, line: [Letter]) -> Bool {
  match move {
    :left => to == if from == 0 { 0 } else { from - 1 }
    :right => to == if from == line.size { from } else { from + 1 }
    :home => to == 0
    :end => to == line.size
    :up | :down => to == if from > line.size { line.size } else { from }
    :word_left => (to == 0 or (to < from and starts_word(line, to)))
      and every passed in to + 1..from { not starts_word(line, passed) }
    :word_right => (to == line.size or (to > from and ends_word(line, to)))
      and every passed in from + 1..to { not ends_word(line, passed) }
  }
}

spec fn is_in_word(line: [Letter], column: Int) -> Bool {
  0 <= column < line.size and line[column].glyph != ' '
}

spec fn starts_word(line: [Letter], column: Int) -> Bool {
  is_in_word(line, column) and not is_in_word(line, column - 1)
}

spec fn ends_word(line: [Letter], column: Int) -> Bool {
  is_in_word(line, column - 1) and not is_in_word(line, column)
}

// Whether these are a line's letters after an edit, and the new column for each of its old ones.
spec fn is_edited(
  before: Board,
  change: Edit,
  row: Size,
  letters: [Letter],
  columns: [Size],
) -> Bool {
  line = before.lines.get(row) else return false
  letters == edited_up_to(before, change, row, line.size)
    and locks(letters) == locks(line)
    and columns.size == line.size + 1
    and every column, moved in columns {
      moved == edited_up_to(before, change, row, column).size and moved <= letters.size
    }
    and shows_typing(before, change, row, letters, columns)
}

// Whether a letter that's typed is just left of each caret's new column.
spec fn shows_typing(
  before: Board,
  change: Edit,
  row: Size,
  letters: [Letter],
  columns: [Size],
) -> Bool {
  :insert(glyph) = change else return true
  every column, moved in columns {
    if before.carets.has(Caret { row, column }) {
      0 < moved <= letters.size and letters[moved - 1] == Letter { glyph }
    }
  }
}

// What an edit makes of the part of a line that's left of this column, with anything typed there.
spec fn edited_up_to(before: Board, change: Edit, row: Size, column: Size) -> [Letter] {
  decreases column

  typed: [Letter] = if change is :insert(glyph) and before.carets.has(Caret { row, column }) {
    [Letter { glyph }]
  } else {
    []
  }

  if column == 0 { return typed }
  edited_up_to(before, change, row, column - 1) + survivor(before, change, row, column - 1) + typed
}

// The letter in this column, unless the edit deletes it.
spec fn survivor(before: Board, change: Edit, row: Size, column: Size) -> [Letter] {
  line = before.lines.get(row) else return []
  letter = line.get(column) else return []
  is_hit = any caret in before.carets { aims_at(before, change, caret, row, column) }
  if is_hit and not letter.is_locked { [] } else { [letter] }
}

// Whether this caret tries to delete the letter in this row and column.
spec fn aims_at(before: Board, change: Edit, caret: Caret, row: Size, column: Int) -> Bool {
  caret.row == row and match change {
    :insert(_) => false
    :backspace => caret.column == column + 1
    :delete => caret.column == column
    :erase_word => before.destination(caret, :word_left).column <= column < caret.column
  }
}

spec fn locks(line: [Letter]) -> [Letter] { line.filter(letter => letter.is_locked) }

// The order in which carets are stored, and so handled, makes no difference.
pub proof fn order_is_ignored(a: Board, b: Board, key: Key) {
  require a.lines == b.lines, a.carets == b.carets

  claim a.after(key).lines == b.after(key).lines
  claim a.after(key).carets == b.after(key).carets

  carets_carry_over(a, b, key, a.after(key).carets, b.after(key).carets)
  carets_carry_over(b, a, key, b.after(key).carets, a.after(key).carets)
}

proof fn carets_carry_over(a: Board, b: Board, key: Key, after_a: Set<Caret>, after_b: Set<Caret>) {
  require a.lines == b.lines, a.carets == b.carets
  require every landed in after_a {
    any caret in a.carets { lands_on(a, key, caret, landed) }
  }

  require every caret in b.carets {
    any landed in after_b { lands_on(b, key, caret, landed) }
  }

  claim every landed in after_a { after_b.has(landed) }

  if key is :change(change) {
    prove every caret in a.carets {
      edited_up_to(a, change, caret.row, caret.column)
        == edited_up_to(b, change, caret.row, caret.column)
    } by {
      edits_agree(a, b, change, caret.row, caret.column)
    }
  }
}

proof fn edits_agree(a: Board, b: Board, change: Edit, row: Size, column: Size) {
  require a.lines == b.lines, a.carets == b.carets

  claim edited_up_to(a, change, row, column) == edited_up_to(b, change, row, column)

  if column > 0 { edits_agree(a, b, change, row, column - 1) }
}

// Nor does it matter over a whole sequence of keys.
pub proof fn order_is_always_ignored(a: Board, b: Board, keys: [Key]) {
  require a == b, can_be_played(a, keys), can_be_played(b, keys)

  claim played(a, keys) == played(b, keys)

  if keys.last() is some(last) {
    earlier = keys[..keys.size - 1]
    order_is_always_ignored(a, b, earlier)
    order_is_ignored(played(a, earlier), played(b, earlier), last)
  }
}

// Ctrl-W costs her nothing that's past a line's last caret. So a line with no caret, or with one at
// its start, stays whole.
pub proof fn erasing_spares_the_rest(before: Board, row: Size, from: Size) {
  require row < before.lines.size and from <= before.lines[row].size
  require every caret in before.carets { caret.row != row or caret.column <= from }

  claim before.after(:change(:erase_word)).lines[row]
    == edited_up_to(before, :erase_word, row, from) + before.lines[row][from..]

  rest_survives(before, row, from, before.lines[row].size)
}

proof fn rest_survives(before: Board, row: Size, from: Size, to: Size) {
  require row < before.lines.size and from <= to <= before.lines[row].size
  require every caret in before.carets { caret.row != row or caret.column <= from }

  claim edited_up_to(before, :erase_word, row, to)
    == edited_up_to(before, :erase_word, row, from) + before.lines[row][from..to]

  if to > from { rest_survives(before, row, from, to - 1) }
}
