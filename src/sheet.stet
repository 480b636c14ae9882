// The lines that she writes in the maker, and what one key does to them.
import ./board { Board, Caret, Key, Letter }
import ./puzzle { Full, Puzzle, max_keys, max_line_length, max_lines }

// `caret` is the number of letters to its left.
pub data Line { letters: List<Letter> = [], caret: Size = 0 }
  where caret <= letters.size <= max_line_length

// Undo keeps every earlier sheet, so they share the lines that didn't change.
pub data Sheet { lines: List<Frozen<Line>>, current: Size = 0 }
  where current < lines.size <= max_lines

pub type Stroke = key(Key) | toggle_lock | add_line

pub fn Sheet.blank() -> Sheet { Sheet { lines: [Frozen.of(Line {})] } }

pub fn Sheet.of(opened: Puzzle) -> Sheet {
  claim result.board() == opened.start and result.current == 0

  start = opened.start
  var lines = List<Frozen<Line>>()
  for row, letters in start.lines {
    caret = start.carets.keys().first_where(caret => caret.row == row)
      else panic("each line of a puzzle has a caret")

    lines.push(Frozen.of(Line { letters, caret: caret.column }))
  }

  Sheet { lines }
}

// The lines as a puzzle would start with them.
pub fn Sheet.board(self) -> Board {
  claim result.lines.size == @lines.size
  claim every row, line in @lines { result.lines[row] == line.letters }
  claim every caret: Caret {
    result.carets.has(caret)
      == (caret.row < @lines.size and caret.column == @lines[caret.row].caret)
  }

  carets = List.filled_by(@lines.size, row => Caret { row, column: @lines[row].caret })
  Board.of(@lines.map(line => copy line.letters), carets) else panic("each caret is in its line")
}

pub fn Sheet.after(self, stroke: Stroke) -> Sheet {
  // Only a 21st line or a 201st character is refused.
  claim fails == is_refused(self, stroke)
  claim if succeeds { is_written(self, stroke, result) }

  var lines = copy @lines, current = @current
  line = @lines[@current].value
  match stroke {
    :key(:move(:up)) => current = max(current - 1, 0)
    :key(:move(:down)) => current = min(current + 1, lines.size - 1)
    :key(:change(:backspace)) if line.letters.is_empty() and lines.size > 1 => {
      lines.remove(current)
      current = max(current - 1, 0)
    }
    :key(key) => lines[current] = Frozen.of(line.after(key))
    :toggle_lock => lines[current] = Frozen.of(line.with_lock_toggled())
    :add_line => {
      if lines.size == max_lines { fail Full.of_lines }
      current += 1
      lines.insert(current, Frozen.of(Line {}))
    }
  }

  Sheet { lines, current }
}

// The line is played as a board of its own, so that a key does just what it does in play.
fn Line.after(self, key: Key) -> Line {
  claim fails == (key is :change(:insert(_)) and @letters.size == 200)
  claim if succeeds { is_played(self, key, result) }

  if key is :change(:insert(_)) and @letters.size == max_line_length { fail Full.of_letters }
  moved = @alone().after(key)
  caret = moved.carets.keys().first() else panic("carets never all vanish")
  Line { letters: moved.lines[0], caret: caret.column }
}

fn Line.alone(self) -> Board {
  claim is_alone(self, result)

  Board.of([@letters], [Caret { row: 0, column: @caret }]) else panic("the caret is in the line")
}

fn Line.with_lock_toggled(self) -> Line {
  var letters = copy @letters
  if @caret > 0 {
    letters[@caret - 1].is_locked = not letters[@caret - 1].is_locked
  }

  Line { letters, caret: @caret }
}

pub spec fn is_refused(before: Sheet, stroke: Stroke) -> Bool {
  (stroke is :add_line and before.lines.size == 20)
    or (stroke is :key(:change(:insert(_))) and before.lines[before.current].letters.size == 200)
}

// What each stroke does to a sheet.
pub spec fn is_written(before: Sheet, stroke: Stroke, after: Sheet) -> Bool {
  at = before.current
  line = before.lines[at]
  above = if at == 0 { 0 } else { at - 1 }
  below = if at + 1 == before.lines.size { at } else { at + 1 }
  match stroke {
    :key(:move(:up)) => after.lines == before.lines and after.current == above
    :key(:move(:down)) => after.lines == before.lines and after.current == below
    :key(:change(:backspace)) if line.letters.is_empty() and before.lines.size > 1 =>
      after.lines == before.lines[..at] + before.lines[at + 1..] and after.current == above
    :key(key) =>
      keeps_other_lines(before, after) and is_played(line.value, key, after.lines[at].value)
    :toggle_lock =>
      keeps_other_lines(before, after) and is_toggled(line.value, after.lines[at].value)
    :add_line => after.current == at + 1
      and after.lines[at + 1].letters.is_empty()
      and after.lines[..at + 1] + after.lines[at + 2..] == before.lines
  }
}

// Whether the key does to the line what it would in play, if there were no other line.
spec fn is_played(before: Line, key: Key, after: Line) -> Bool {
  before.alone() returns _
    and before.alone().after(key) returns _
    and is_alone(after, before.alone().after(key))
}

spec fn is_alone(line: Line, shown: Board) -> Bool {
  shown.lines.size == 1 and shown.lines[0] == line.letters and every caret: Caret {
    shown.carets.has(caret) == (caret.row == 0 and caret.column == line.caret)
  }
}

spec fn keeps_other_lines(before: Sheet, after: Sheet) -> Bool {
  after.current == before.current
    and after.lines.size == before.lines.size
    and every row, line in before.lines { row == before.current or after.lines[row] == line }
}

spec fn is_toggled(before: Line, after: Line) -> Bool {
  after.caret == before.caret
    and after.letters.size == before.letters.size
    and every column, letter in before.letters {
      after.letters[column].glyph == letter.glyph
        and (after.letters[column].is_locked != letter.is_locked) == (column + 1 == before.caret)
    }
}
