// Boards and puzzles for tests. They're written with a slash between lines.
import ./board { Board }
import ./notation
import ./puzzle { Puzzle }

pub fn board(rows: Str) -> Board {
  notation.parse_board(rows.split('/').map(row => copy row)) else panic("that isn't a board")
}

pub fn written(shown: Board) -> Text { notation.format_board(shown).join("/") }

// Tab and Backspace solve it.
pub fn small_puzzle() -> Puzzle {
  Puzzle.new(board("|sleepyy cats/|redd Foxes"), board("sleepy cats/red foxes").text(), [
    :move(:word_right),
    :change(:backspace),
  ])
}
