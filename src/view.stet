// Shows the screen that she's on, and has the keys that leave a puzzle or the maker.
import extra/term_ui as ui
import ./app { App }
import ./foot { Foot }
import ./maker_view
import ./menu_view
import ./play_view
import ./warning

pub fn show(edit state: App) {
  // The draft and the puzzle in play never affect each other.
  claim if (old state).screen is :maker {
    identical(state.round, (old state).round)
  } else {
    identical(state.maker.draft, (old state).maker.draft)
  }

  // This is the first handler, so it sees the keys that the screens take too.
  ui.intercept_keys(event => {
    if state.screen is :maker { maker_view.follow_current_line(edit state.maker, event) }
    warning.handle(edit state, event)
  })

  ui.with_size((columns, rows) => ui.column(height: :fill, padding: (foot.side_padding, 0), () => {
    footer = Foot.new(columns, rows, state.warned_of)
    match state.screen {
      :menu => menu_view.show(edit state, footer)
      :round => if edit state.round is some(round) {
        play_view.show(edit round, footer)
        is_solved = round.game.is_solved()
        handle_leaving_play(edit state, is_solved)
      }
      :maker => {
        maker_view.show(edit state.maker, footer)
        if ui.is_pressed(:escape) { state.screen = :menu }
      }
    }
  }))
}

fn handle_leaving_play(edit state: App, is_solved: Bool) {
  if is_solved and ui.is_pressed(:enter) { state.advance() }
  if ui.is_pressed(:char('n'), mods: :ctrl) { state.deal() }
  if ui.is_pressed(:escape) { state.screen = :menu }
}
