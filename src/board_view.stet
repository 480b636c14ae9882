// Draws each line, with its carets, above the line that it should become. Each letter has a gap
// before it, where a caret can stand, so letters don't shift as carets pass.
import extra/term_ui as ui
import extra/tui { Run, Style }
import ./board { Board, Glyph, Letter }
import ./marks { Mistakes }
import ./signs { Content }
import ./small_window
import ./styles

const caret_style = Style { color: :cyan, bold: true }
const extra_style = Style { color: :red, bold: true }
const missing_style = Style { color: :green, bold: true, reverse: true }
const done_style = Style { color: :green, bold: true }
const goal_style = Style { dim: true }
const alert_style = Style { color: :magenta, bold: true, reverse: true }

const caret_bar = "┃"

// The width of the words at the left of each line, with one cell for a sign.
const margin = 6

// A line has a row, and so does its goal.
const rows_with_goal = 2

// Any narrower, and the sign of a line that's cut short could cover its caret.
const least_width = 4

// The cells for a line's letters. A line slides to fit in `width`, whether or not there's a
// scrollbar, and `spare` is that bar's width while there's none.
data Room { width: Size, spare: Size }

// The line that she's writing, which comes into view whenever `keys_seen` changes.
pub data Chosen { row: Size, keys_seen: Size }

pub fn show(current: Board, goal: [List<Glyph>]) {
  require goal.size == current.lines.size

  lay_out(goal.size, rows_with_goal, (row, room) => show_line(current, row, goal[row], room))
}

// As in play, but with a mark beside the line that she's writing.
pub fn show_written(start: Board, goal: [List<Glyph>], chosen: Chosen) {
  require goal.size == start.lines.size

  lay_out(goal.size, rows_with_goal, chosen, (row, room) => {
    show_line(start, row, goal[row], room, is_chosen: row == chosen.row)
  })
}

pub fn show_without_goal(current: Board) {
  lay_out(current.lines.size, 1, (row, room) => {
    offset = scroll_offset(current, row, [], room.width)
    show_row([], line_runs(current, row, Mistakes {}), offset, room)
  })
}

// Fits the lines in the window. `show_one` is given a line's row, and the room for its letters.
fn lay_out(
  line_count: Size,
  rows_per_line: Size,
  chosen: Chosen? = none,
  show_one: fn(Size, Room),
) {
  ui.with_size((columns, rows) => {
    width = columns - margin - small_window.bar_width
    spare_rows = rows - rows_per_line * line_count
    page_rows = if spare_rows >= 0 { rows } else { rows - small_window.help(columns).size }
    if width < least_width or page_rows < rows_per_line {
      small_window.show_too_small()
    } else if spare_rows < 0 {
      small_window.hide_bar(page_rows)
      scroll_page(page_rows, chosen, () => {
        for row in 0..line_count { show_one(row, Room { width, spare: 0 }) }
      })

      small_window.show_help(columns)
    } else {
      // Spare rows go above and below the lines first, and then between them.
      padding = if spare_rows >= 2 { 1 } else { 0 }
      gap = if spare_rows > line_count { 1 } else { 0 }
      ui.column(gap: gap, padding: (0, padding), () => {
        for row in 0..line_count { show_one(row, Room { width, spare: small_window.bar_width }) }
      })
    }
  })
}

// The library only scrolls by a distance, and doesn't say where it is. So a page that has a chosen
// line is named to start from the top at each key or resize, and once that has been laid out, it's
// scrolled to put the line in the middle.
fn scroll_page(page_rows: Size, chosen: Chosen?, show_lines: fn()) {
  line = chosen else return ui.scroll("board", takes_focus: false, show_lines)
  ui.component("{line.keys_seen} {page_rows}", () => {
    ui.scroll("board", takes_focus: false, show_lines)
    if ui.has_changed("laid out", "{ui.visible_items("board")}") {
      lines_above = (page_rows / rows_with_goal - 1) / 2
      ui.scroll_by("board", rows_with_goal * (line.row - lines_above))
    }
  })
}

fn show_line(current: Board, row: Size, goal: [Glyph], room: Room, is_chosen: Bool = false) {
  line = current.lines[row]
  mistakes = marks.find_mistakes(line, goal)
  offset = scroll_offset(current, row, goal, room.width)
  badges: List<Run> = [
    Run { text: if is_chosen { ">  " } else { "   " }, style: caret_style },
    Run {
      text: if line.map(letter => letter.glyph) == goal { "✓" } else { "" },
      style: done_style,
    },
  ]

  ui.column(() => {
    show_row(badges, line_runs(current, row, mistakes), offset, room)
    show_row([Run { text: "goal", style: goal_style }], goal_runs(goal, mistakes), offset, room)
  })
}

// Each of the runs is one cell.
fn show_row(take title: List<Run>, runs: [Run], offset: Size, room: Room) {
  sight = signs.sight(runs.map(content_of), offset, room.width + room.spare)
  var shown: List<Run> = [sign(sight.left, "«")]
  shown.extend(runs[sight.from..sight.to])
  if sight.right is not :blank { shown.push(sign(sight.right, "»")) }

  ui.row(() => {
    ui.styled_text(title, wraps: false, width: :fixed(margin - 1))
    ui.styled_text(shown, wraps: false, width: :fill)
  })
}

fn content_of(cell: Run) -> Content {
  if cell.text == " " { return :blank }
  is_mistake = cell.style == extra_style or cell.style == missing_style
  if is_mistake or cell.text == caret_bar { :notable } else { :plain }
}

fn sign(hidden: Content, arrow: Str) -> Run {
  match hidden {
    :blank => Run { text: " " }
    :plain => Run { text: "…", style: goal_style }
    :notable => Run { text: arrow, style: alert_style }
  }
}

// If a line or its goal is too long for the screen, they slide left to keep its first caret in
// view.
fn scroll_offset(current: Board, row: Size, goal: [Glyph], width: Int) -> Size {
  overflow = 2 * max(current.lines[row].size, goal.size) + 1 - width
  if overflow <= 0 { return 0 }
  column = current.carets.filter(caret => caret.row == row).map(caret => caret.column).min() else 0
  (2 * column - width * 2 / 3).clamp(0, overflow)
}

fn line_runs(current: Board, row: Size, mistakes: Mistakes) -> List<Run> {
  line = current.lines[row]
  var runs = List<Run>()
  for column in 0..=line.size {
    runs.push(Run {
      text: if current.has_caret(row, column) { caret_bar } else { " " },
      style: caret_style,
    })

    letter = line.get(column) else break
    style = if letter.is_locked {
      styles.locked
    } else if mistakes.extra.has(column) {
      extra_style
    } else {
      Style { bold: letter.glyph != ' ' }
    }

    runs.push(glyph_run(letter.glyph, style))
  }

  runs
}

fn goal_runs(goal: [Glyph], mistakes: Mistakes) -> List<Run> {
  var runs = List<Run>()
  for column, glyph in goal {
    runs.push(Run { text: " " })
    runs.push(
      glyph_run(glyph, if mistakes.missing.has(column) { missing_style } else { goal_style })
    )
  }

  runs
}

fn glyph_run(glyph: Glyph, style: Style) -> Run {
  Run { text: if glyph == ' ' { "·" } else { "{Char(glyph)}" }, style }
}
