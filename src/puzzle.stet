// A puzzle, which can't be made without a solution.
import ./board { Board, Glyph, Key, can_be_played, order_is_always_ignored, played }

// Making a puzzle plays every key on every line, and these keep that quick.
pub const max_lines = 20
pub const max_line_length = 200
pub const max_keys = 500

// Why the maker refuses a key that would pass one of those limits.
pub table Full | message: Text {
  of_lines     | "At most {max_lines} lines fit in a puzzle."
  of_letters   | "At most {max_line_length} characters fit in a line."
  of_keys      | "At most {max_keys} keys fit in a solution."
}

pub type Puzzle {
  pub readonly start: Board,
  pub readonly goal: List<List<Glyph>>,
  pub readonly solution: List<Key>,
}
  // The recorded solution reaches the goal with its last key, and the start isn't there already.
  claim can_be_played(@start, @solution) and played(@start, @solution).text() == @goal
  claim not runs_past(@start, @goal, @solution)
  claim @start.text() != @goal
  claim is_one_caret_per_line(@start)
  claim is_within_limits(@start, @goal, @solution)

// Whether any of these keys comes after the goal has been reached.
pub spec fn runs_past(start: Board, goal: [List<Glyph>], keys: [Key]) -> Bool {
  any pressed in 0..keys.size { played(start, keys[..pressed]).text() == goal }
}

// The limits that README.md gives.
spec fn is_within_limits(start: Board, goal: [List<Glyph>], solution: [Key]) -> Bool {
  start.lines.size <= 20
    and goal.size <= 20
    and every line in start.lines { line.size <= 200 }
    and every line in goal { line.size <= 200 }
    and solution.size <= 500
}

spec fn is_one_caret_per_line(start: Board) -> Bool {
  none_is_bare = every row in 0..start.lines.size {
    any caret in start.carets { caret.row == row }
  }

  none_is_shared = every caret in start.carets {
    every other in start.carets {
      if other.row == caret.row { other == caret }
    }
  }

  none_is_bare and none_is_shared
}

pub table Flaw     | message: LogLine {
  too_many_lines   | "it has more than {max_lines} lines"
  line_too_long    | "a line or its goal has more than {max_line_length} characters"
  too_many_keys    | "its solution has more than {max_keys} keys"
  misplaced_carets | "each line has to start with one caret"
  already_solved   | "there's nothing to correct"
  wrong_solution   | "its recorded solution doesn't reach its goal"
  runs_past_goal   | "its recorded solution reaches its goal before its last key"
}

pub fn Puzzle.new(
  take start: Board,
  take goal: List<List<Glyph>>,
  take solution: List<Key>,
) -> Puzzle {
  // Every sound puzzle is accepted, just as it was given.
  claim succeeds
    == (is_within_limits(old start, old goal, old solution)
      and is_one_caret_per_line(old start)
      and (old start).text() != old goal
      and played(old start, old solution).text() == old goal
      and not runs_past(old start, old goal, old solution))
  claim if succeeds {
    identical(result.start, old start)
      and result.goal == old goal
      and result.solution == old solution
  }

  // That includes another puzzle's parts, in whatever order its carets are given.
  claim every twin: Puzzle {
    if twin.start == old start and twin.goal == old goal and twin.solution == old solution {
      succeeds
    }
  }

  if start.lines.size > max_lines or goal.size > max_lines { fail Flaw.too_many_lines }
  if start.lines.any(line => line.size > max_line_length) { fail Flaw.line_too_long }
  if goal.any(line => line.size > max_line_length) { fail Flaw.line_too_long }
  if solution.size > max_keys { fail Flaw.too_many_keys }
  if not has_one_caret_per_line(start) { fail Flaw.misplaced_carets }
  if start.text() == goal { fail Flaw.already_solved }
  var reached = copy start
  for at, key in solution {
    invariant identical(reached, played(start, solution[..at]))
      and can_be_played(start, solution[..at])

    prove every twin: Puzzle {
      if twin.start == start and twin.solution == solution { reached.text() != twin.goal }
    } by {
      if twin.start == start and twin.solution == solution { plays_alike(twin, start, at) }
    }

    if reached.text() == goal { fail Flaw.runs_past_goal }
    reached = reached.after(key)
  }

  if reached.text() != goal { fail Flaw.wrong_solution }
  Puzzle { start, goal, solution }
}

// With its carets in any order, a puzzle is solved by its last key and by no earlier one.
proof fn plays_alike(twin: Puzzle, start: Board, pressed: Size) {
  require start == twin.start, pressed <= twin.solution.size
  require can_be_played(start, twin.solution[..pressed])

  claim (played(start, twin.solution[..pressed]).text() == twin.goal)
    == (pressed == twin.solution.size)

  order_is_always_ignored(start, twin.start, twin.solution[..pressed])
}

// The number of keys to match or beat. A shorter solution may exist.
pub fn Puzzle.par(self) -> Size { @solution.size }

fn has_one_caret_per_line(start: Board) -> Bool {
  claim result == is_one_caret_per_line(start)

  var has_caret = List.filled(start.lines.size, false)
  for caret in start.carets {
    invariant every row, is_taken in has_caret {
      is_taken == any done in start.carets { not _rest.has(done) and done.row == row }
    }

    invariant every done in start.carets {
      every other in start.carets {
        if not _rest.has(done) and not _rest.has(other) and done.row == other.row { done == other }
      }
    }

    if has_caret[caret.row] { return false }
    has_caret[caret.row] = true
  }

  has_caret.all(is_taken => is_taken)
}
