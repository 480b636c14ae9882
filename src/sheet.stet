// The lines that she writes in the maker, and what one key does to them.
import ./board { Board, Caret, Key, Letter }
import ./puzzle { Puzzle, max_keys, max_line_length, max_lines }

// `caret` is the number of letters to its left.
pub data Line { letters: List<Letter> = [], caret: Size = 0 }
  where caret <= letters.size <= max_line_length

// Undo keeps every earlier sheet, so they share the lines that didn't change.
pub data Sheet { lines: List<Frozen<Line>>, current: Size = 0 }
  where current < lines.size <= max_lines

pub type Stroke = key(Key) | toggle_lock | add_line

pub table Full | message: Text {
  of_lines     | "At most {max_lines} lines fit in a puzzle."
  of_letters   | "At most {max_line_length} characters fit in a line."
  of_keys      | "At most {max_keys} keys fit in a solution."
}

pub fn Sheet.blank() -> Sheet { Sheet { lines: [Frozen.of(Line {})] } }

pub fn Sheet.of(opened: Puzzle) -> Sheet {
  start = opened.start
  var lines = List<Frozen<Line>>()
  for row, letters in start.lines {
    caret = start.carets.keys().first_where(caret => caret.row == row)
      else panic("each line of a puzzle has a caret")

    lines.push(Frozen.of(Line { letters, caret: caret.column }))
  }

  Sheet { lines }
}

// The lines as a puzzle would start with them.
pub fn Sheet.board(self) -> Board {
  carets = List.filled_by(@lines.size, row => Caret { row, column: @lines[row].caret })
  Board.of(@lines.map(line => copy line.letters), carets) else panic("each caret is in its line")
}

pub fn Sheet.after(self, stroke: Stroke) -> Sheet {
  var lines = copy @lines, current = @current
  line = @lines[@current].value
  match stroke {
    :key(:move(:up)) => current = max(current - 1, 0)
    :key(:move(:down)) => current = min(current + 1, lines.size - 1)
    :key(:change(:backspace)) if line.letters.is_empty() and lines.size > 1 => {
      lines.remove(current)
      current = max(current - 1, 0)
    }
    :key(key) => lines[current] = Frozen.of(line.after(key))
    :toggle_lock => lines[current] = Frozen.of(line.with_lock_toggled())
    :add_line => {
      if lines.size == max_lines { fail Full.of_lines }
      current += 1
      lines.insert(current, Frozen.of(Line {}))
    }
  }

  Sheet { lines, current }
}

// The line is played as a board of its own, so that a key does just what it does in play.
fn Line.after(self, key: Key) -> Line {
  if key is :change(:insert(_)) and @letters.size == max_line_length { fail Full.of_letters }
  moved = @alone().after(key)
  caret = moved.carets.keys().first() else panic("carets never all vanish")
  Line { letters: moved.lines[0], caret: caret.column }
}

fn Line.alone(self) -> Board {
  Board.of([@letters], [Caret { row: 0, column: @caret }]) else panic("the caret is in the line")
}

fn Line.with_lock_toggled(self) -> Line {
  var letters = copy @letters
  if @caret > 0 {
    letters[@caret - 1].is_locked = not letters[@caret - 1].is_locked
  }

  Line { letters, caret: @caret }
}
