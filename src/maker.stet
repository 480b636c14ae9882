// Her draft, and the stage that she's working on it in. This module knows nothing about the screen.
import ./board { Key }
import ./draft { Draft }
import ./sheet { Stroke }

pub type Stage = write | record

// `notice` says what just happened, until she next works on the draft. `keys_seen` counts the keys
// that should bring the current line into view. `is_warned` is true if her last key would have
// thrown away an unsaved draft.
pub data Maker {
  draft: Draft,
  stage: Stage = :write,
  notice: Text = "",
  keys_seen: Size = 0,
  is_warned: Bool = false,
}

pub fn Maker.blank() -> Maker { Maker { draft: Draft.blank() } }

pub fn Maker.press(edit self, key: Key) {
  match @stage {
    :write => @write(:key(key))
    :record => {
      @notice.clear()
      @draft.record(key) catch full { @notice = full.message }
    }
  }
}

pub fn Maker.write(edit self, stroke: Stroke) {
  @notice.clear()
  @draft.write(stroke) catch full { @notice = full.message }
}

pub fn Maker.undo(edit self) {
  @notice.clear()
  match @stage {
    :write => @draft.undo_writing()
    :record => @draft.undo_key()
  }
}

pub fn Maker.clear_keys(edit self) {
  @notice.clear()
  @draft.clear_keys()
}

pub fn Maker.switch_stage(edit self) {
  @notice.clear()
  @stage = if @stage is :write { :record } else { :write }
}

// Returns whether the draft may be thrown away. If it's unsaved, she has to ask twice.
pub fn Maker.ask_to_discard(edit self) -> Bool {
  if @is_warned or not @draft.is_unsaved() { return true }
  @is_warned = true
  false
}
