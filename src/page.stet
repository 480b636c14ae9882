// Fits a board's lines in the window, and scrolls them if there are too many.
import extra/term_ui as ui
import ./small_window

// A line may fill `width` columns. A page that scrolls leaves its last column blank, and
// `scrolling_width` is what a line has on such a page, whether or not this is one.
pub data Room { width: Size, scrolling_width: Size }

// A line to bring into view. That's done once for each new `request` number, so she can page away
// from it in between.
pub data Target { line: Size, request: Size }

// `show_line` is given a line's position and its room, which is at least `least_width` wide.
pub fn show(
  line_count: Size,
  rows_per_line: Size,
  least_width: Size,
  target: Target? = none,
  show_line: fn(Size, Room),
) {
  ui.with_size((columns, rows) => {
    scrolling_width = columns - small_window.bar_width
    spare_rows = rows - rows_per_line * line_count
    page_rows = if spare_rows >= 0 { rows } else { rows - small_window.help(columns).size }
    if scrolling_width < least_width or page_rows < rows_per_line {
      small_window.show_too_small()
    } else if spare_rows < 0 {
      small_window.hide_bar(page_rows)
      scroll(
        page_rows,
        rows_per_line,
        target,
        () => for line in 0..line_count {
          show_line(line, Room { width: scrolling_width, scrolling_width })
        },
      )

      small_window.show_help(columns)
    } else {
      // Spare rows go above and below the lines first, and then between them.
      padding = if spare_rows >= 2 { 1 } else { 0 }
      gap = if spare_rows > line_count { 1 } else { 0 }
      ui.column(
        gap: gap,
        padding: (0, padding),
        () => for line in 0..line_count {
          show_line(line, Room { width: columns, scrolling_width })
        },
      )
    }
  })
}

// The library only scrolls by a distance, and doesn't say where it is. So a page that has a target
// is named to start from the top at each request or resize, and once that has been laid out, it's
// scrolled to put the line in the middle.
fn scroll(page_rows: Size, rows_per_line: Size, target: Target?, show_lines: fn()) {
  wanted = target else return ui.scroll("board", takes_focus: false, show_lines)
  ui.component("{wanted.request} {page_rows}", () => {
    ui.scroll("board", takes_focus: false, show_lines)
    if ui.has_changed("laid out", "{ui.visible_items("board")}") {
      lines_above = (page_rows / rows_per_line - 1) / 2
      ui.scroll_by("board", rows_per_line * (wanted.line - lines_above))
    }
  })
}
