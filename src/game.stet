// One player's attempt at a puzzle.
import ./board { Board, Key }
import ./puzzle { Puzzle }
import ./score

// `keys` has the keys that were pressed and not undone. `hints` counts the keys of the recorded
// solution that she has seen, which no undo or restart can take back.
pub type Game {
  pub readonly puzzle: Puzzle,
  pub readonly keys: List<Key>,
  pub readonly board: Board,
  pub readonly hints: Size = 0,
}

pub fn Game.new(take puzzle: Puzzle) -> Game { Game { board: puzzle.start, puzzle, keys: [] } }

pub fn Game.is_solved(self) -> Bool { @board.text() == @puzzle.goal }

// A solved game takes no more keys, so one too many can't spoil it.
pub fn Game.press(edit self, key: Key) {
  if @is_solved() { return }
  @board = @board.after(key)
  @keys.push(key)
}

// Playing the earlier keys again brings back whatever the last one deleted or merged.
pub fn Game.undo(edit self) {
  if @keys.pop() is not none { @board = @puzzle.start.after_all(@keys) }
}

pub fn Game.restart(edit self) {
  @keys.clear()
  @board = @puzzle.start
}

pub fn Game.take_hint(edit self) {
  if not @is_solved() and @hints < @puzzle.par() { @hints += 1 }
}

pub fn Game.hinted_keys(self) -> [Key] { @puzzle.solution[..@hints] }

// Returns none until the puzzle is solved.
pub fn Game.points(self) -> Int? {
  if @is_solved() { score.points(@puzzle.par(), @keys.size, @hints) } else { none }
}

// The puzzle to give a friend. If she has beaten par, her keys become its recorded solution.
pub fn Game.puzzle_to_share(self) -> Puzzle {
  if not (@is_solved() and @keys.size < @puzzle.par()) { return @puzzle }
  Puzzle.new(@puzzle.start, @puzzle.goal, @keys) catch _ { panic("her keys solved it") }
}
