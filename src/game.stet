// One player's attempt at a puzzle.
import ./board { Board, Key }
import ./puzzle { Puzzle }

// `keys` has the keys that were pressed and not undone.
pub type Game {
  pub readonly puzzle: Puzzle,
  pub readonly keys: List<Key>,
  pub readonly board: Board,
}

pub fn Game.new(take puzzle: Puzzle) -> Game { Game { board: puzzle.start, puzzle, keys: [] } }

pub fn Game.is_solved(self) -> Bool { @board.text() == @puzzle.goal }

// A solved game takes no more keys, so one too many can't spoil it.
pub fn Game.press(edit self, key: Key) {
  if @is_solved() { return }
  @board = @board.after(key)
  @keys.push(key)
}

// Playing the earlier keys again brings back whatever the last one deleted or merged.
pub fn Game.undo(edit self) {
  if @keys.pop() is not none { @board = @puzzle.start.after_all(@keys) }
}

pub fn Game.restart(edit self) {
  @keys.clear()
  @board = @puzzle.start
}
