// The lines, their carets, and what one key does to them.

// What a line is made of: a lower-case letter or a space.
pub type Glyph = u8 where it is 'a'..='z' | ' '

pub data Letter { glyph: Glyph, is_locked: Bool = false }

// A caret stands between letters. `column` is the number of letters to its left.
pub data Caret { row: Size, column: Size }

pub type Move = left | right | home | end | word_left | word_right | up | down
pub type Edit = insert(Glyph) | backspace | delete
pub type Key = move(Move) | change(Edit)

// Carets are a set, so two that land on one spot are one caret from then on.
pub type Board { pub readonly lines: List<List<Letter>>, pub readonly carets: Set<Caret> }
  claim every caret in @carets {
    caret.row < @lines.size and caret.column <= @lines[caret.row].size
  }

// Returns none if a caret is outside the text.
pub fn Board.of(take lines: List<List<Letter>>, carets: [Caret]) -> Board? {
  if not carets.all(caret => caret.row < lines.size and caret.column <= lines[caret.row].size) {
    return none
  }

  Board { lines, carets: Set.of(carets) }
}

pub fn Board.has_caret(self, row: Size, column: Size) -> Bool { @carets.has(Caret { row, column }) }

// What the lines say, without their locks and carets.
pub fn Board.text(self) -> List<List<Glyph>> {
  @lines.map(line => line.map(letter => letter.glyph))
}

pub fn Board.after_all(self, keys: [Key]) -> Board {
  var current = copy self
  for key in keys { current = current.after(key) }
  current
}

// The board after every caret has obeyed this key. They all act on the text as it was before the
// key, so it doesn't matter which is handled first.
pub fn Board.after(self, key: Key) -> Board {
  match key {
    :move(move) => @after_move(move)
    :change(change) => @after_edit(change)
  }
}

fn Board.after_move(self, move: Move) -> Board {
  var carets = Set<Caret>()
  for caret in @carets { carets.add(@destination(caret, move)) }
  Board { lines: copy @lines, carets }
}

// Where a move takes one caret. It doesn't depend on the other carets.
pub fn Board.destination(self, caret: Caret, move: Move) -> Caret {
  require caret.row < @lines.size and caret.column <= @lines[caret.row].size

  line = @lines[caret.row]
  row = match move {
    :up => max(caret.row - 1, 0)
    :down => min(caret.row + 1, @lines.size - 1)
    else => caret.row
  }

  column = match move {
    :left => max(caret.column - 1, 0)
    :right => min(caret.column + 1, line.size)
    :home => 0
    :end => line.size
    :word_left => word_start(line, caret.column)
    :word_right => word_end(line, caret.column)
    :up | :down => min(caret.column, @lines[row].size)
  }

  Caret { row, column }
}

// The start of the word that's left of this column, past any spaces.
fn word_start(line: [Letter], from: Size) -> Size {
  require from <= line.size

  var column = from
  while column > 0 and line[column - 1].glyph == ' ' { column -= 1 }
  while column > 0 and line[column - 1].glyph != ' ' { column -= 1 }
  column
}

// The end of the word that's right of this column, past any spaces.
fn word_end(line: [Letter], from: Size) -> Size {
  require from <= line.size

  var column = from
  while column < line.size and line[column].glyph == ' ' { column += 1 }
  while column < line.size and line[column].glyph != ' ' { column += 1 }
  column
}

fn Board.after_edit(self, change: Edit) -> Board {
  var lines = List<List<Letter>>(), columns = List<List<Size>>()
  for row in 0..@lines.size {
    (letters, new_columns) = @edited_line(row, change)
    lines.push(letters)
    columns.push(new_columns)
  }

  var carets = Set<Caret>()
  for caret in @carets {
    carets.add(Caret { row: caret.row, column: columns[caret.row][caret.column] })
  }

  Board { lines, carets }
}

// Returns the line's new letters, and the new column of a caret at each of its old columns.
fn Board.edited_line(self, row: Size, change: Edit) -> (List<Letter>, List<Size>) {
  require row < @lines.size

  line = @lines[row]
  var letters = List<Letter>(), columns = List<Size>()
  for column in 0..line.size + 1 {
    if change is :insert(glyph) and @has_caret(row, column) { letters.push(Letter { glyph }) }
    columns.push(letters.size)
    if line.get(column) is some(letter)
        and (letter.is_locked or not @is_aimed_at(row, column, change)) {
      letters.push(letter)
    }
  }

  (letters, columns)
}

// Whether a caret is trying to delete the letter in this column.
pub fn Board.is_aimed_at(self, row: Size, column: Size, change: Edit) -> Bool {
  require row < @lines.size and column < @lines[row].size

  match change {
    :insert(_) => false
    :backspace => @has_caret(row, column + 1)
    :delete => @has_caret(row, column)
  }
}
