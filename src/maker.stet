// Her draft, and the stage that she's working on it in. This module knows nothing about the screen.
import ./board { Key }
import ./draft { Draft }
import ./sheet { Stroke }

pub type Stage = write | record

// `notice` says what just happened, until she next works on the draft. `scroll_requests` counts the
// times that the current line was to be brought into view.
pub data Maker { draft: Draft, stage: Stage = :write, notice: Text = "", scroll_requests: Size = 0 }

pub fn Maker.blank() -> Maker { Maker { draft: Draft.blank() } }

pub fn Maker.press(edit self, key: Key) {
  claim is_press(old self, key, self)

  match @stage {
    :write => @write(:key(key))
    :record => {
      @notice.clear()
      @draft.record(key) catch full { @notice = full.message }
    }
  }
}

pub fn Maker.write(edit self, stroke: Stroke) {
  claim draft.is_write(old @draft, stroke, @draft) and @stage == old @stage

  @notice.clear()
  @draft.write(stroke) catch full { @notice = full.message }
}

pub fn Maker.undo(edit self) {
  claim match old @stage {
    :write => draft.is_undo_writing(old @draft, @draft)
    :record => draft.is_undo_key(old @draft, @draft)
  }

  @notice.clear()
  match @stage {
    :write => @draft.undo_writing()
    :record => @draft.undo_key()
  }
}

pub fn Maker.clear_keys(edit self) {
  claim draft.is_clear_keys(old @draft, @draft)

  @notice.clear()
  @draft.clear_keys()
}

pub fn Maker.switch_stage(edit self) {
  claim identical(@draft, old @draft) and @stage != old @stage

  @notice.clear()
  @stage = if @stage is :write { :record } else { :write }
}

pub spec fn is_press(before: Maker, key: Key, after: Maker) -> Bool {
  after.stage == before.stage and match before.stage {
    :write => draft.is_write(before.draft, :key(key), after.draft)
    :record => draft.is_record(before.draft, key, after.draft)
  }
}
