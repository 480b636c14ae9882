// What's drawn when the window can't show everything.
import extra/term_ui as ui
import extra/tui { Style }
import ./styles

pub const bar_width = 1

// The library's scrollbar looks just like a caret, and can't be turned off, so this covers it. Call
// it just before an element that scrolls, with that element's height.
pub fn hide_bar(rows: Size) {
  ui.row(height: :fixed(0), () => {
    ui.spacer()
    ui.column(width: :fixed(bar_width), () => {})
    ui.overlay(:below, width: :fixed(bar_width), height: :fixed(rows), () => {})
  })
}

// The rows that name the keys, neither of which is cut short.
pub table help(columns: Size) -> List<Text> {
  ..18   => ["Page Up", "Page Down"]
  18..32 => ["Page Up, Page Down"]
  else   => ["Page Up and Page Down show more."]
}

pub fn show_help(columns: Size) {
  for row in help(columns) { ui.label(row, style: styles.notice) }
}

// It floats over the rest, since there may be no row to spare.
pub fn show_too_small() {
  ui.overlay(:center, width: :fill, () => {
    ui.text(
      "The window is too small.",
      style: Style { ..styles.notice, bold: true },
      align: :center,
    )
  })
}
