// What the maker shows, and what each key does there.
import extra/term_ui as ui
import extra/tui { Style }
import ./board_view
import ./draft { Draft }
import ./foot { Foot }
import ./key_list
import ./keyboard
import ./maker { Maker, Stage }
import ./notice { Notice }
import ./page
import ./puzzle_file
import ./styles

pub fn show(edit state: Maker, footer: Foot) {
  ui.intercept_keys(event => {
    // A move or an edit is acted on once, and no other event changes the draft here.
    claim if event is :key(pressed, mods) and keyboard.caret_key(pressed, mods) is some(key) {
      result and maker.is_press(old state, key, state)
    } else {
      not result and identical(state.draft, old state.draft)
    }

    :key(pressed, mods) = event else return false
    state.press(keyboard.caret_key(pressed, mods) else return false)
    true
  })

  show_heading(state)
  ui.with_size((columns, rows) => show_draft(state, columns, rows))
  footer.show_notice(Notice { text: state.notice })
  footer.show_legend()
  footer.show_shortcuts([
    ("ctrl+t", "stage"),
    if state.stage is :write { ("ctrl+k", "lock") } else { ("ctrl+r", "wipe") },
    ("ctrl+z", "undo"),
    ("ctrl+s", "save"),
    ("ctrl+n", "new"),
    ("escape", "menu"),
  ])
  handle_shortcuts(edit state)
}

// Every key but those that page brings the current line into view, even one that does nothing.
pub fn follow_current_line(edit state: Maker, event: tui.Event) {
  if event is :key(pressed, _) and pressed is not :page_up | :page_down {
    state.scroll_requests += 1
  }
}

// Ctrl-N would throw the draft away, so src/warning.stet has that one.
fn handle_shortcuts(edit state: Maker) {
  if ui.is_pressed(:char('t'), mods: :ctrl) { state.switch_stage() }
  if state.stage is :write {
    if ui.is_pressed(:enter) { state.write(:add_line) }
    if ui.is_pressed(:char('k'), mods: :ctrl) { state.write(:toggle_lock) }
  } else if ui.is_pressed(:char('r'), mods: :ctrl) {
    state.clear_keys()
  }

  if ui.is_pressed(:char('z'), mods: :ctrl) { state.undo() }
  if ui.is_pressed(:char('s'), mods: :ctrl) { state.notice = save(edit state.draft) }
}

// Returns what to tell her.
fn save(edit made: Draft) -> Text {
  // What's saved is what Write shows, and saving changes none of her work.
  claim before puzzle_file.save(shared) {
    identical(shared.start, (old made).sheet.board())
      and shared.goal == (old made).goal()
      and shared.solution.is_prefix_of((old made).keys)
  }

  claim draft.keeps_writing(old made, made) and made.keys == (old made).keys
  claim Draft.to_puzzle called
  claim puzzle_file.save.calls.size == if Draft.to_puzzle returned _ { 1 } else { 0 }
  claim if puzzle_file.save returned _ { not made.is_unsaved() } else { identical(made, old made) }

  shared = made.to_puzzle() catch flaw { return "Not saved: {flaw.message}" }
  name = puzzle_file.save(shared) catch e { return "Not saved: {e}" }
  made.mark_saved()
  "Saved {name}, par {shared.par()}."
}

table heading(stage: Stage) -> (Str, Str) {
  :write  => ("Write", "Keys go to the marked line. ↑ ↓ choose it, Enter adds one, Ctrl-T records.")
  :record => ("Record", "Keys go to every caret, and what they leave is the goal. Ctrl-T writes.")
}

fn show_heading(state: Maker) {
  (title, lesson) = heading(state.stage)
  ui.row(gap: 3, () => {
    ui.label(title, style: styles.title)
    ui.spacer()
    ui.label(state.draft.keys.size.with_noun("key", "keys"), style: Style { bold: true })
  })

  ui.label(lesson, style: styles.muted)
}

fn show_draft(state: Maker, columns: Size, rows: Size) {
  made = state.draft
  chosen = page.Target { line: made.sheet.current, request: state.scroll_requests }

  // It's named for the stage, so that one doesn't start where the other was scrolled to.
  ui.component(state.stage.name, () => match state.stage {
    :write => board_view.show_written(made.sheet.board(), made.goal(), chosen)
    :record => board_view.show_without_goal(made.outcome)
  })

  max_rows = if state.stage is :record { key_list.share_of(rows) } else { 1 }
  key_list.show("keys", made.keys, columns, max_rows)
}
