// The lines, their carets, and what one key does to them.
part board_spec

// What a line is made of: a lower-case letter or a space.
pub type Glyph = u8 where it is 'a'..='z' | ' '

pub data Letter { glyph: Glyph, is_locked: Bool = false }

// A caret stands between letters. `column` is the number of letters to its left.
pub data Caret { row: Size, column: Size }

pub type Move = left | right | home | end | word_left | word_right | up | down
pub type Edit = insert(Glyph) | backspace | delete | erase_word
pub type Key = move(Move) | change(Edit)

// Carets are a set, so two that land on one spot are one caret from then on.
pub type Board { pub readonly lines: List<List<Letter>>, pub readonly carets: Set<Caret> }
  claim every caret in @carets {
    caret.row < @lines.size and caret.column <= @lines[caret.row].size
  }

// Returns none if a caret is outside the text.
pub fn Board.of(take lines: List<List<Letter>>, carets: [Caret]) -> Board? {
  claim (result is not none) == every caret in carets {
    caret.row < (old lines).size and caret.column <= (old lines)[caret.row].size
  }

  claim if result is some(made) {
    made.lines == old lines and every caret: Caret { made.carets.has(caret) == carets.has(caret) }
  }

  if not carets.all(caret => caret.row < lines.size and caret.column <= lines[caret.row].size) {
    return none
  }

  Board { lines, carets: Set.of(carets) }
}

pub fn Board.has_caret(self, row: Size, column: Size) -> Bool {
  claim result == any caret in @carets { caret.row == row and caret.column == column }

  @carets.has(Caret { row, column })
}

// What the lines say, without their locks and carets.
pub fn Board.text(self) -> List<List<Glyph>> {
  claim result.size == @lines.size
  claim every row, line in @lines {
    result[row].size == line.size
      and every column, letter in line { result[row][column] == letter.glyph }
  }

  @lines.map(line => line.map(letter => letter.glyph))
}

pub fn Board.after_all(self, keys: [Key]) -> Board {
  claim identical(result, played(self, keys)) and can_be_played(self, keys)

  var current = copy self
  for key in keys { current = current.after(key) }
  current
}

// The board after every caret has obeyed this key. They all act on the text as it was before the
// key, so it doesn't matter which is handled first.
pub fn Board.after(self, key: Key) -> Board {
  // Every caret obeys the key, and there's no caret that didn't come from an earlier one.
  claim every caret in @carets {
    any landed in result.carets { lands_on(self, key, caret, landed) }
  }

  claim every landed in result.carets {
    any caret in @carets { lands_on(self, key, caret, landed) }
  }

  // Carets never split, and never all vanish.
  claim result.carets.size <= @carets.size
  claim if @carets.size > 0 { result.carets.size > 0 }

  // A move leaves the text alone, and an edit changes it just where the carets are.
  claim result.lines.size == @lines.size
  claim if key is :move(_) { result.lines == @lines }
  claim if key is :change(change) {
    every row in 0..@lines.size {
      result.lines[row] == edited_up_to(self, change, row, @lines[row].size)
    }
  }

  // Typing leaves the letter just left of every caret.
  claim if key is :change(:insert(glyph)) {
    every caret in result.carets {
      caret.column > 0 and result.lines[caret.row][caret.column - 1] == Letter { glyph }
    }
  }

  // No locked letter is lost, added or reordered.
  claim every row in 0..@lines.size { locks(result.lines[row]) == locks(@lines[row]) }

  match key {
    :move(move) => @after_move(move)
    :change(change) => @after_edit(change)
  }
}

fn Board.after_move(self, move: Move) -> Board {
  var carets = Set<Caret>()
  for caret in @carets { carets.add(@destination(caret, move)) }
  Board { lines: copy @lines, carets }
}

// Where a move takes one caret. It doesn't depend on the other carets.
pub fn Board.destination(self, caret: Caret, move: Move) -> Caret {
  require caret.row < @lines.size and caret.column <= @lines[caret.row].size

  // Only Up and Down change lines, and nothing wraps.
  claim result.row < @lines.size and result.column <= @lines[result.row].size
  claim result.row
    == if move is :up and caret.row > 0 {
      caret.row - 1
    } else if move is :down and caret.row + 1 < @lines.size {
      caret.row + 1
    } else {
      caret.row
    }

  claim is_column_after(move, caret.column, result.column, @lines[result.row])

  line = @lines[caret.row]
  row = match move {
    :up => max(caret.row - 1, 0)
    :down => min(caret.row + 1, @lines.size - 1)
    else => caret.row
  }

  column = match move {
    :left => max(caret.column - 1, 0)
    :right => min(caret.column + 1, line.size)
    :home => 0
    :end => line.size
    :word_left => word_start(line, caret.column)
    :word_right => word_end(line, caret.column)
    :up | :down => min(caret.column, @lines[row].size)
  }

  Caret { row, column }
}

// The start of the word that's left of this column, past any spaces.
fn word_start(line: [Letter], from: Size) -> Size {
  require from <= line.size

  var column = from
  while column > 0 and line[column - 1].glyph == ' ' { column -= 1 }
  while column > 0 and line[column - 1].glyph != ' ' { column -= 1 }
  column
}

// The end of the word that's right of this column, past any spaces.
fn word_end(line: [Letter], from: Size) -> Size {
  require from <= line.size

  var column = from
  while column < line.size and line[column].glyph == ' ' { column += 1 }
  while column < line.size and line[column].glyph != ' ' { column += 1 }
  column
}

fn Board.after_edit(self, change: Edit) -> Board {
  var lines = List<List<Letter>>(), columns = List<List<Size>>()
  for row in 0..@lines.size {
    invariant lines.size == row and columns.size == row
    invariant every done in 0..row { is_edited(self, change, done, lines[done], columns[done]) }

    (letters, new_columns) = @edited_line(row, change)
    lines.push(letters)
    columns.push(new_columns)
  }

  var carets = Set<Caret>()
  for caret in @carets {
    invariant every placed in carets {
      placed.row < lines.size and placed.column <= lines[placed.row].size
    }

    prove is_edited(self, change, caret.row, lines[caret.row], columns[caret.row])
    prove columns[caret.row][caret.column] <= lines[caret.row].size
    carets.add(Caret { row: caret.row, column: columns[caret.row][caret.column] })
  }

  Board { lines, carets }
}

// Returns the line's new letters, and the new column of a caret at each of its old columns.
fn Board.edited_line(self, row: Size, change: Edit) -> (List<Letter>, List<Size>) {
  require row < @lines.size

  claim is_edited(self, change, row, result.0, result.1)

  line = @lines[row]
  is_target = @targets(row, change)
  var letters = List<Letter>(), columns = List<Size>()
  for column in 0..line.size + 1 {
    invariant letters
      == if column == 0 {
        []
      } else {
        edited_up_to(self, change, row, column - 1) + survivor(self, change, row, column - 1)
      }

    invariant locks(letters) == locks(line[..min(column, line.size)])
    invariant columns.size == column
    invariant shows_typing(self, change, row, letters, columns)
    invariant every earlier, moved in columns {
      moved == edited_up_to(self, change, row, earlier).size and moved <= letters.size
    }

    if change is :insert(glyph) and @has_caret(row, column) { letters.push(Letter { glyph }) }
    columns.push(letters.size)
    if line.get(column) is some(letter) and (letter.is_locked or not is_target[column]) {
      letters.push(letter)
    }
  }

  (letters, columns)
}

// For each letter of this line, whether a caret is trying to delete it.
pub fn Board.targets(self, row: Size, change: Edit) -> List<Bool> {
  require row < @lines.size

  claim result.size == @lines[row].size
  claim every column, is_target in result {
    is_target == any caret in @carets { aims_at(self, change, caret, row, column) }
  }

  var is_target = List.filled(@lines[row].size, false)
  for caret in @carets {
    if caret.row != row { continue }
    (from, to) = reach(@lines[row], caret.column, change)
    for column in from..to { is_target[column] = true }
  }

  is_target
}

// The two columns between which a caret at this one tries to delete.
fn reach(line: [Letter], column: Size, change: Edit) -> (Size, Size) {
  require column <= line.size

  match change {
    :insert(_) => (column, column)
    :backspace => (max(column - 1, 0), column)
    :delete => (column, min(column + 1, line.size))
    :erase_word => (word_start(line, column), column)
  }
}
