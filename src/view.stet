// Shows the screen that she's on, and has the keys that leave a puzzle or the maker.
import extra/term_ui as ui
import extra/tui
import ./app { App }
import ./foot { Foot }
import ./maker { Discard, Maker }
import ./maker_view
import ./menu_view
import ./play_view

pub fn show(edit state: App) {
  // The draft and the puzzle in play never affect each other.
  claim if (old state).screen is :maker {
    identical(state.round, (old state).round)
  } else {
    identical(state.maker.draft, (old state).maker.draft)
  }

  end_warning_at_other_keys(edit state.maker)
  ui.with_size((columns, rows) => ui.column(height: :fill, padding: (foot.side_padding, 0), () => {
    footer = Foot.new(columns, rows)
    match state.screen {
      :menu => menu_view.show(edit state, footer)
      :round => if edit state.round is some(round) {
        play_view.show(edit round, state.maker.warned_of, footer)
        is_solved = round.game.is_solved()
        handle_leaving_play(edit state, is_solved)
      }
      :maker => {
        maker_view.show(edit state.maker, footer)
        if ui.is_pressed(:escape) { state.screen = :menu }
      }
    }
  }))

  // The library quits at a Ctrl-C that nothing takes, so this takes only one that has to warn her.
  ui.intercept_keys(
    event => event == key_for(:interrupt) and not state.maker.ask_to_discard(:interrupt)
  )
}

table key_for(way: Discard) -> tui.Event {
  :start_blank => :key(:char('n'), :ctrl)
  :quit        => :key(:char('q'), :plain)
  :interrupt   => :key(:char('c'), :ctrl)
}

// Call it before anything takes keys.
fn end_warning_at_other_keys(edit state: Maker) {
  ui.intercept_keys(event => {
    if state.warned_of is some(way) and event != key_for(way) { state.warned_of = none }
    false
  })
}

fn handle_leaving_play(edit state: App, is_solved: Bool) {
  if is_solved and ui.is_pressed(:enter) { state.advance() }
  if ui.is_pressed(:char('n'), mods: :ctrl) { state.deal() }
  if ui.is_pressed(:escape) { state.screen = :menu }
}
