// What the screen shows, and what each key does.
import extra/term_ui as ui
import ./app { App }
import ./board_view
import ./keyboard

pub fn show(edit state: App) {
  ui.intercept_keys(event => {
    :key(pressed, mods) = event else return false
    key = keyboard.caret_key(pressed, mods) else return false
    state.game.press(key)
    true
  })

  ui.panel("Carets in Lockstep", height: :fill, padding: (2, 1), () => {
    board_view.show(state.game.board, state.game.puzzle.goal)
    ui.label(state.game.last_twist()?.description else "")
    ui.label(if state.game.is_solved() { "Solved!" } else { "Par {state.game.puzzle.par()}" })
  })

  if ui.is_pressed(:char('z'), mods: :ctrl, help: "undo") { state.game.undo() }
  if ui.is_pressed(:char('r'), mods: :ctrl, help: "restart") { state.game.restart() }
  if ui.is_pressed(:escape, help: "quit") { ui.quit() }
  ui.key_help()
}
