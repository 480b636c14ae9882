// Draws each line, with its carets, above the line that it should become. Each letter has a gap
// before it, where a caret can stand, so letters don't shift as carets pass.
import extra/term_ui as ui
import extra/tui { Run, Style }
import ./board { Board, Glyph, Letter }
import ./marks { Mistakes }
import ./page { Room }
import ./signs { Content }
import ./styles

const caret_style = Style { color: :cyan, bold: true }
const extra_style = Style { color: :red, bold: true }
const missing_style = Style { color: :green, bold: true, reverse: true }
const done_style = Style { color: :green, bold: true }
const goal_style = Style { dim: true }
const alert_style = Style { color: :magenta, bold: true, reverse: true }

const caret_bar = "┃"

// The width of the words at the left of each line, with one cell for a sign.
const margin = 6

// A line has a row, and so does its goal.
const rows_with_goal = 2

// Any narrower, and the sign of a line that's cut short could cover its caret.
const least_width = margin + 4

pub fn show(current: Board, goal: [List<Glyph>]) {
  require goal.size == current.lines.size

  page.show(goal.size, rows_with_goal, least_width, (row, room) => {
    show_line(current, row, goal[row], room)
  })
}

// As in play, but the line that she's writing is marked, and comes into view.
pub fn show_written(start: Board, goal: [List<Glyph>], chosen: page.Target) {
  require goal.size == start.lines.size

  page.show(goal.size, rows_with_goal, least_width, chosen, (row, room) => {
    show_line(start, row, goal[row], room, is_chosen: row == chosen.line)
  })
}

pub fn show_without_goal(current: Board) {
  page.show(current.lines.size, 1, least_width, (row, room) => {
    offset = slide_offset(current, row, [], room)
    show_row([], line_runs(current, row, Mistakes {}), offset, room)
  })
}

fn show_line(current: Board, row: Size, goal: [Glyph], room: Room, is_chosen: Bool = false) {
  line = current.lines[row]
  mistakes = marks.find_mistakes(line, goal)
  offset = slide_offset(current, row, goal, room)
  badges: List<Run> = [
    Run { text: if is_chosen { ">  " } else { "   " }, style: caret_style },
    Run {
      text: if line.map(letter => letter.glyph) == goal { "✓" } else { "" },
      style: done_style,
    },
  ]

  ui.column(() => {
    show_row(badges, line_runs(current, row, mistakes), offset, room)
    show_row([Run { text: "goal", style: goal_style }], goal_runs(goal, mistakes), offset, room)
  })
}

// Each of the runs is one cell.
fn show_row(take title: List<Run>, runs: [Run], offset: Size, room: Room) {
  sight = signs.sight(runs.map(content_of), offset, room.width - margin)
  var shown: List<Run> = [sign(sight.left, "«")]
  shown.extend(runs[sight.from..sight.to])
  if sight.right is not :blank { shown.push(sign(sight.right, "»")) }

  ui.row(() => {
    ui.styled_text(title, wraps: false, width: :fixed(margin - 1))
    ui.styled_text(shown, wraps: false, width: :fill)
  })
}

fn content_of(cell: Run) -> Content {
  if cell.text == " " { return :blank }
  is_mistake = cell.style == extra_style or cell.style == missing_style
  if is_mistake or cell.text == caret_bar { :notable } else { :plain }
}

fn sign(hidden: Content, arrow: Str) -> Run {
  match hidden {
    :blank => Run { text: " " }
    :plain => Run { text: "…", style: goal_style }
    :notable => Run { text: arrow, style: alert_style }
  }
}

// If a line or its goal is too long for the screen, they slide left to keep its first caret in
// view. They slide just as far whether or not the page scrolls.
fn slide_offset(current: Board, row: Size, goal: [Glyph], room: Room) -> Size {
  width = room.scrolling_width - margin
  overflow = 2 * max(current.lines[row].size, goal.size) + 1 - width
  if overflow <= 0 { return 0 }
  column = current.carets.filter(caret => caret.row == row).map(caret => caret.column).min() else 0
  (2 * column - width * 2 / 3).clamp(0, overflow)
}

fn line_runs(current: Board, row: Size, mistakes: Mistakes) -> List<Run> {
  line = current.lines[row]
  var runs = List<Run>()
  for column in 0..=line.size {
    runs.push(Run {
      text: if current.has_caret(row, column) { caret_bar } else { " " },
      style: caret_style,
    })

    letter = line.get(column) else break
    style = if letter.is_locked {
      styles.locked
    } else if mistakes.extra.has(column) {
      extra_style
    } else {
      Style { bold: letter.glyph != ' ' }
    }

    runs.push(glyph_run(letter.glyph, style))
  }

  runs
}

fn goal_runs(goal: [Glyph], mistakes: Mistakes) -> List<Run> {
  var runs = List<Run>()
  for column, glyph in goal {
    runs.push(Run { text: " " })
    runs.push(
      glyph_run(glyph, if mistakes.missing.has(column) { missing_style } else { goal_style })
    )
  }

  runs
}

fn glyph_run(glyph: Glyph, style: Style) -> Run {
  Run { text: if glyph == ' ' { "·" } else { "{Char(glyph)}" }, style }
}
