// What the screen shows, and what each key does.
import extra/term_ui as ui
import ./app { App }
import ./board_view
import ./keyboard

pub fn show(edit state: App) {
  ui.intercept_keys(event => {
    :key(pressed, mods) = event else return false
    key = keyboard.caret_key(pressed, mods) else return false
    state.board = state.board.after(key)
    true
  })

  ui.panel("Carets in Lockstep", height: :fill, () => board_view.show(state.board))
  if ui.is_pressed(:escape, help: "quit") { ui.quit() }
  ui.key_help()
}
