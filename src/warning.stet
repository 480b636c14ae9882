// The keys that would throw her draft away, and the warning that they give if it's unsaved. Only
// this module begins or ends that warning.
import extra/term_ui as ui
import extra/tui
import ./app { App, Screen }
import ./maker { Maker }

// The ways to throw a draft away. One with no `screen` works on them all.
pub table Discard | key: tui.Key | mods: tui.Mods | screen: Screen? | warning: Str {
  start_blank     | :char('n')   | :ctrl          | :maker          | "Unsaved draft. Press Ctrl-N again to discard it."
  quit            | :char('q')   | :plain         | :menu           | "Unsaved draft. Press q again to quit."
  interrupt       | :char('c')   | :ctrl          | none            | "Unsaved draft. Press Ctrl-C again to quit."
}

// It's given every key and paste, and returns whether it took this one.
pub fn handle(edit state: App, event: tui.Event) -> Bool {
  // Any other key or a paste ends a warning, and then does what it usually does.
  way = Discard.all.first_where(way => is_asked_for(way, event, state.screen)) else {
    state.warned_of = none
    return false
  }

  // A warning begins, unless there's nothing to lose or she has just had this one.
  if state.maker.draft.is_unsaved() and state.warned_of != way {
    state.warned_of = way
    return true
  }

  match way {
    :start_blank => (state.maker, state.warned_of) = (Maker.blank(), none)
    :quit => ui.quit()
    :interrupt => return false  // The library quits at a Ctrl-C that nothing takes.
  }

  true
}

fn is_asked_for(way: Discard, event: tui.Event, screen: Screen) -> Bool {
  event == :key(way.key, way.mods) and (way.screen is none or way.screen == screen)
}
