// What the menu shows, and what each key does there.
import extra/term_ui as ui
import ./app { App }
import ./foot { Foot }
import ./levels { Level }
import ./small_window
import ./styles
import ./warning { Discard }

// The menu's title, a row of its text and one level, with blank rows around them.
const least_rows = 7

pub fn show(edit state: App, footer: Foot) {
  ui.with_size((columns, rows) => ui.column(height: :fill, gap: 1, padding: (0, 1), () => {
    ui.label("C A R┃E T S   I┃N   L O C K┃S T E P", style: styles.title)
    ui.text(
      "Each misspelled line has a caret, and every key you press goes to all of them. Use uneven "
        + "words and line ends to make them do different things, in as few keys as you can."
    )
    (first, end) = ui.visible_items("levels")
    scrolls = end - first < Level.all.size
    ui.column(() => {
      if scrolls { small_window.hide_bar(end - first) }
      index = ui.list("levels", Level.all.size, Int(state.selected), at => {
        level = Level.all[at]
        ui.label(" {at + 1}  {level.title.pad_end(12)}{level.lesson}")
      })

      state.selected = Level.all[index]
    })

    if rows < least_rows {
      small_window.show_too_small()
    } else if scrolls {
      // It floats in the blank row below, so that it takes none from the list.
      ui.overlay(:below, () => small_window.show_help(columns))
    }
  }))

  footer.show_warning()
  ui.key_help()

  if ui.is_pressed(:enter, help: "play") { state.deal() }
  if state.round is not none and ui.is_pressed(:escape, help: "back to the puzzle") {
    state.close_menu()
  }

  if ui.is_pressed(:char('m'), help: "make") { state.screen = :maker }

  // This only lists the key, since `warning.handle` takes it first.
  _ = ui.is_pressed(Discard.quit.key, Discard.quit.mods, help: "quit")

  // She's used to it as undo, and it would suspend the program if nothing took it.
  _ = ui.is_pressed(:char('z'), mods: :ctrl)
}
