// A puzzle, which can't be made without a solution.
import ./board { Board, Glyph, Key, played }

pub type Puzzle {
  pub readonly start: Board,
  pub readonly goal: List<List<Glyph>>,
  pub readonly solution: List<Key>,
}
  // The recorded solution reaches the goal, and the start isn't there already.
  claim played(@start, @solution).text() == @goal
  claim @start.text() != @goal

pub table Flaw     | message: LogLine {
  misplaced_carets | "each line has to start with one caret"
  already_solved   | "there's nothing to correct"
  wrong_solution   | "its recorded solution doesn't reach its goal"
}

pub fn Puzzle.new(
  take start: Board,
  take goal: List<List<Glyph>>,
  take solution: List<Key>,
) -> Puzzle {
  if not has_one_caret_per_line(start) { fail Flaw.misplaced_carets }
  if start.text() == goal { fail Flaw.already_solved }
  if start.after_all(solution).text() != goal { fail Flaw.wrong_solution }
  Puzzle { start, goal, solution }
}

// The number of keys to match or beat. A shorter solution may exist.
pub fn Puzzle.par(self) -> Size { @solution.size }

fn has_one_caret_per_line(start: Board) -> Bool {
  rows = Set.of(start.carets.map(caret => caret.row))
  start.carets.size == start.lines.size and rows.size == start.lines.size
}
