// A puzzle that she's making: the lines that she wrote, and the keys that she recorded.
import ./board { Board, Glyph, Key }
import ./puzzle { Puzzle, max_keys }
import ./sheet { Full, Line, Sheet, Stroke }

// All that she would lose with a draft.
pub data Work { lines: List<Frozen<Line>>, keys: List<Key> }

// `outcome` is what the keys make of the lines. `earlier` has the sheet as it was before each
// change, for undo. `kept` is her work when it was last saved, opened or begun.
pub type Draft {
  pub readonly sheet: Sheet,
  pub readonly keys: List<Key>,
  pub readonly outcome: Board,
  pub readonly earlier: List<Frozen<Sheet>> = [],
  pub readonly kept: Work,
}

pub fn Draft.blank() -> Draft { Draft.of(Sheet.blank(), []) }

pub fn Draft.open(opened: Puzzle) -> Draft { Draft.of(Sheet.of(opened), opened.solution) }

fn Draft.of(take written: Sheet, take keys: List<Key>) -> Draft {
  kept = Work { lines: written.lines, keys }
  Draft { outcome: written.board().after_all(keys), sheet: written, keys, kept }
}

pub fn Draft.goal(self) -> List<List<Glyph>> { @outcome.text() }

pub fn Draft.is_unsaved(self) -> Bool { @sheet.lines != @kept.lines or @keys != @kept.keys }

pub fn Draft.mark_saved(edit self) { @kept = Work { lines: @sheet.lines, keys: @keys } }

// A stroke that changes no line, lock or caret leaves nothing to undo.
pub fn Draft.write(edit self, stroke: Stroke) {
  next = @sheet.after(stroke)
  if next.lines != @sheet.lines {
    @earlier.push(Frozen.of(@sheet))
    @outcome = next.board().after_all(@keys)
  }

  @sheet = next
}

pub fn Draft.undo_writing(edit self) {
  before = @earlier.pop() else return
  @sheet = before.value
  @outcome = @sheet.board().after_all(@keys)
}

pub fn Draft.record(edit self, key: Key) {
  if @keys.size == max_keys { fail Full.of_keys }
  @outcome = @outcome.after(key)
  @keys.push(key)
}

pub fn Draft.undo_key(edit self) {
  if @keys.pop() is not none { @outcome = @sheet.board().after_all(@keys) }
}

pub fn Draft.clear_keys(edit self) {
  @keys.clear()
  @outcome = @sheet.board()
}

// Its solution is her keys, cut off where the text first matches the goal.
pub fn Draft.to_puzzle(self) -> Puzzle {
  start = @sheet.board()
  goal = @goal()
  var reached = copy start, needed = 0
  while reached.text() != goal {
    reached = reached.after(@keys[needed])
    needed += 1
  }

  Puzzle.new(start, goal, @keys[..needed])
}
