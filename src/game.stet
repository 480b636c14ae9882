// One player's attempt at a puzzle.
import ./board { Board, Key, played }
import ./puzzle { Puzzle, runs_past }
import ./score

// `keys` has the keys that were pressed and not undone. `hints` counts the keys of the recorded
// solution that she has seen, which no undo or restart can take back.
pub type Game {
  pub readonly puzzle: Puzzle,
  pub readonly keys: List<Key>,
  pub readonly board: Board,
  pub readonly hints: Size = 0,
}
  // The board is just what the counted keys make of the start.
  claim identical(@board, played(@puzzle.start, @keys))
  claim not runs_past(@puzzle.start, @puzzle.goal, @keys)
  claim @hints <= @puzzle.solution.size

pub fn Game.new(take puzzle: Puzzle) -> Game {
  claim identical(result.puzzle, old puzzle) and result.keys.is_empty() and result.hints == 0

  Game { board: puzzle.start, puzzle, keys: [] }
}

pub fn Game.is_solved(self) -> Bool {
  claim result == (played(@puzzle.start, @keys).text() == @puzzle.goal)

  @board.text() == @puzzle.goal
}

// A solved game takes no more keys, so one too many can't spoil it.
pub fn Game.press(edit self, key: Key) {
  claim is_press(old self, key, self)

  if @is_solved() { return }
  @board = @board.after(key)
  @keys.push(key)
}

// Playing the earlier keys again brings back whatever the last one deleted or merged.
pub fn Game.undo(edit self) {
  claim is_undo(old self, self)

  if @keys.pop() is not none { @board = @puzzle.start.after_all(@keys) }
}

pub fn Game.restart(edit self) {
  claim is_restart(old self, self)

  @keys.clear()
  @board = @puzzle.start
}

pub fn Game.take_hint(edit self) {
  claim is_hint(old self, self)

  if not @is_solved() and @hints < @puzzle.par() { @hints += 1 }
}

pub fn Game.hinted_keys(self) -> [Key] {
  // She sees just the keys that she pays for.
  claim result.size == @hints and result.is_prefix_of(@puzzle.solution)

  @puzzle.solution[..@hints]
}

// Returns none until the puzzle is solved.
pub fn Game.points(self) -> Int? {
  claim (result is not none) == (played(@puzzle.start, @keys).text() == @puzzle.goal)
  claim if result is some(earned) {
    earned * @keys.size <= 100 * (@puzzle.solution.size - @hints) < (earned + 1) * @keys.size
  }

  claim if result is some(earned) and @hints == 0 {
    (earned >= 100) == (@keys.size <= @puzzle.solution.size)
  }

  if @is_solved() { score.points(@puzzle.par(), @keys.size, @hints) } else { none }
}

// The puzzle to give a friend. If she has beaten par, her keys become its recorded solution.
pub fn Game.puzzle_to_share(self) -> Puzzle {
  claim result.start == @puzzle.start and result.goal == @puzzle.goal
  claim result.solution.size <= @puzzle.solution.size
  claim result.solution
    == if @is_solved() and @keys.size < @puzzle.solution.size { @keys } else { @puzzle.solution }

  if not (@is_solved() and @keys.size < @puzzle.par()) { return @puzzle }
  Puzzle.new(@puzzle.start, @puzzle.goal, @keys) catch _ { panic("her keys solved it") }
}

// What each action does to a game. Code that passes one on makes the same claim.
pub spec fn is_press(before: Game, key: Key, after: Game) -> Bool {
  if before.is_solved() { return identical(after, before) }
  identical(after.board, before.board.after(key))
    and after.keys == before.keys + [key]
    and keeps_puzzle_and_hints(before, after)
}

pub spec fn is_undo(before: Game, after: Game) -> Bool {
  after.keys == before.keys[..max(before.keys.size - 1, 0)]
    and keeps_puzzle_and_hints(before, after)
}

pub spec fn is_restart(before: Game, after: Game) -> Bool {
  identical(after.board, before.puzzle.start)
    and after.keys.is_empty()
    and keeps_puzzle_and_hints(before, after)
}

pub spec fn is_hint(before: Game, after: Game) -> Bool {
  is_given = not before.is_solved() and before.hints < before.puzzle.solution.size
  after.hints == before.hints + if is_given { 1 } else { 0 }
    and identical(after.puzzle, before.puzzle)
    and identical(after.board, before.board)
    and after.keys == before.keys
}

spec fn keeps_puzzle_and_hints(before: Game, after: Game) -> Bool {
  identical(after.puzzle, before.puzzle) and after.hints == before.hints
}

// Undo puts back the whole game as it was before the key: text, locks, carets and count.
pub fn undo_restores(before: Game, key: Key) -> ProofOnly<Bool> {
  require not before.is_solved()

  claim result

  var game = copy before
  game.press(key)
  game.undo()
  proof_only(identical(game, before))
}

// Fewer keys and hints never score less on the same puzzle.
pub proof fn better_never_scores_less(better: Game, worse: Game) {
  require better.is_solved(), worse.is_solved(), better.puzzle == worse.puzzle
  require better.keys.size <= worse.keys.size, better.hints <= worse.hints

  claim better.points() is some(more) and worse.points() is some(fewer) and more >= fewer
}
