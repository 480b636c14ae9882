// A puzzle that she's making: the lines that she wrote, and the keys that she recorded.
import ./board { Board, Glyph, Key, played }
import ./puzzle { Full, Puzzle, max_keys }
import ./sheet { Line, Sheet, Stroke, is_refused, is_written }

// All that she would lose with a draft.
pub data Work { lines: List<Frozen<Line>>, keys: List<Key> }

// `outcome` is what the keys make of the lines. `earlier` has the sheet as it was before each
// change, for undo. `kept` is her work when it was last saved, opened or begun.
pub type Draft {
  pub readonly sheet: Sheet,
  pub readonly keys: List<Key>,
  pub readonly outcome: Board,
  pub readonly earlier: List<Frozen<Sheet>> = [],
  pub readonly kept: Work,
}
  claim @sheet.board() returns _ and identical(@outcome, played(@sheet.board(), @keys))
  claim @keys.size <= 500

pub fn Draft.blank() -> Draft { Draft.of(Sheet.blank(), []) }

pub fn Draft.open(opened: Puzzle) -> Draft {
  claim is_opened(opened, result)

  Draft.of(Sheet.of(opened), opened.solution)
}

fn Draft.of(take written: Sheet, take keys: List<Key>) -> Draft {
  require keys.size <= max_keys

  kept = Work { lines: written.lines, keys }
  Draft { outcome: written.board().after_all(keys), sheet: written, keys, kept }
}

pub fn Draft.goal(self) -> List<List<Glyph>> {
  claim result == played(@sheet.board(), @keys).text()

  @outcome.text()
}

pub fn Draft.is_unsaved(self) -> Bool { @sheet.lines != @kept.lines or @keys != @kept.keys }

pub fn Draft.mark_saved(edit self) {
  claim not @is_unsaved() and keeps_writing(old self, self) and @keys == old @keys

  @kept = Work { lines: @sheet.lines, keys: @keys }
}

// A stroke that changes no line, lock or caret leaves nothing to undo.
pub fn Draft.write(edit self, stroke: Stroke) {
  claim fails == is_refused(old @sheet, stroke)
  claim is_write(old self, stroke, self)

  next = @sheet.after(stroke)
  if next.lines != @sheet.lines {
    @earlier.push(Frozen.of(@sheet))
    @outcome = next.board().after_all(@keys)
  }

  @sheet = next
}

pub fn Draft.undo_writing(edit self) {
  claim is_undo_writing(old self, self)

  before = @earlier.pop() else return
  @sheet = before.value
  @outcome = @sheet.board().after_all(@keys)
}

pub fn Draft.record(edit self, key: Key) {
  claim fails == ((old @keys).size == 500)
  claim is_record(old self, key, self)

  if @keys.size == max_keys { fail Full.of_keys }
  @outcome = @outcome.after(key)
  @keys.push(key)
}

pub fn Draft.undo_key(edit self) {
  claim is_undo_key(old self, self)

  if @keys.pop() is not none { @outcome = @sheet.board().after_all(@keys) }
}

pub fn Draft.clear_keys(edit self) {
  claim is_clear_keys(old self, self)

  @keys.clear()
  @outcome = @sheet.board()
}

// Its solution is her keys, cut off where the text first matches the goal.
pub fn Draft.to_puzzle(self) -> Puzzle {
  claim succeeds
    == (@goal() != @sheet.board().text() and every line in @goal() { line.size <= 200 })
  claim if succeeds {
    identical(result.start, @sheet.board())
      and result.goal == @goal()
      and result.solution.is_prefix_of(@keys)
  }

  start = @sheet.board()
  goal = @goal()
  var reached = copy start, needed = 0
  while reached.text() != goal {
    invariant needed <= @keys.size and identical(reached, played(start, @keys[..needed]))
    invariant not puzzle.runs_past(start, goal, @keys[..needed])

    reached = reached.after(@keys[needed])
    needed += 1
  }

  Puzzle.new(start, goal, @keys[..needed])
}

// Whether the draft is this puzzle, on its first line, with nothing to undo or to save.
pub spec fn is_opened(opened: Puzzle, made: Draft) -> Bool {
  made.sheet.board() == opened.start
    and made.keys == opened.solution
    and made.sheet.current == 0
    and made.earlier.is_empty()
    and not made.is_unsaved()
}

// What each action does to a draft. Code that passes one on makes the same claim.
pub spec fn is_write(before: Draft, stroke: Stroke, after: Draft) -> Bool {
  if is_refused(before.sheet, stroke) { return identical(after, before) }
  is_written(before.sheet, stroke, after.sheet)
    and after.keys == before.keys
    and after.kept == before.kept
    and if after.sheet.lines == before.sheet.lines {
      after.earlier == before.earlier
    } else {
      is_one_change_on(before, after)
    }
}

pub spec fn is_undo_writing(before: Draft, after: Draft) -> Bool {
  if before.earlier.is_empty() { return identical(after, before) }
  is_one_change_on(after, before) and after.keys == before.keys and after.kept == before.kept
}

pub spec fn is_record(before: Draft, key: Key, after: Draft) -> Bool {
  if before.keys.size == 500 { return identical(after, before) }
  after.keys == before.keys + [key] and keeps_writing(before, after) and after.kept == before.kept
}

pub spec fn is_undo_key(before: Draft, after: Draft) -> Bool {
  after.keys == before.keys[..max(before.keys.size - 1, 0)]
    and keeps_writing(before, after)
    and after.kept == before.kept
}

pub spec fn is_clear_keys(before: Draft, after: Draft) -> Bool {
  after.keys.is_empty() and keeps_writing(before, after) and after.kept == before.kept
}

// Whether the later draft's undo history is the first one's, and then the first one's sheet.
spec fn is_one_change_on(first: Draft, later: Draft) -> Bool {
  later.earlier.last() is some(latest)
    and latest.value == first.sheet
    and later.earlier[..later.earlier.size - 1] == first.earlier
}

pub spec fn keeps_writing(before: Draft, after: Draft) -> Bool {
  after.sheet == before.sheet and after.earlier == before.earlier
}

// Undo in Write puts back the lines, locks, carets and current line, and leaves the keys, even if
// she has moved to another line and recorded a key since.
pub fn undo_restores_writing(before: Draft, stroke: Stroke, key: Key) -> ProofOnly<Bool> {
  claim result

  var made = copy before
  made.write(stroke) catch _ {}
  if made.sheet.lines == before.sheet.lines { return proof_only(true) }
  made.write(:key(:move(:up))) catch _ {}
  made.record(key) catch _ {}
  spec keys = made.keys
  made.undo_writing()
  proof_only(keeps_writing(before, made) and made.keys == keys)
}

// Undo in Record puts back the whole draft, with any carets that had merged.
pub fn undo_restores_recording(before: Draft, key: Key) -> ProofOnly<Bool> {
  require before.keys.size < 500

  claim result

  var made = copy before
  made.record(key) catch _ {}
  made.undo_key()
  proof_only(identical(made, before))
}
