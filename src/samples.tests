// Boards and puzzles for tests. They're written with a slash between lines.
import ./board { Board }
import ./notation
import ./player
import ./puzzle { Puzzle }

pub fn board(rows: Str) -> Board {
  notation.parse_board(rows.split('/').map(row => copy row)) else panic("that isn't a board")
}

pub fn written(shown: Board) -> Text { notation.format_board(shown).join("/") }

// Its solution is the keys with these names, and its goal is what they make of the lines. It fails
// as `Puzzle.new` does, if that's no puzzle.
pub fn solved_by(lines: Str, names: Str) -> Puzzle {
  (start, keys) = (board(lines), player.keys_named(names))
  Puzzle.new(start, start.after_all(keys).text(), keys)
}

// Tab and Backspace solve it. Its goal is written out, so that it doesn't depend on what keys do.
pub fn small_puzzle() -> Puzzle {
  Puzzle.new(board("|sleepyy cats/|redd Foxes"), board("sleepy cats/red foxes").text(), [
    :move(:word_right),
    :change(:backspace),
  ])
}

pub fn friends_puzzle() -> Puzzle { solved_by("|sleepyy cats/|redd foxes", "Tab Bksp") }

// No two keys do the same to this puzzle.
pub fn uneven_puzzle() -> Puzzle { solved_by("ab cde|fg h/i jK|lmn op/q rs|Tu_v", "End x y") }
