// Draws each line, with its carets, above the line that it should become. Each letter has a gap
// before it, where a caret can stand, so letters don't shift as carets pass.
import extra/term_ui as ui
import extra/tui { Run, Style }
import ./board { Board, Glyph, Letter }
import ./marks { Mistakes }
import ./page { Room }
import ./signs { Content }
import ./styles

const caret_style = Style { color: :cyan, bold: true }
const done_style = Style { color: :green, bold: true }
const alert_style = Style { color: :magenta, bold: true, reverse: true }

// What a cell of a row is. `content` decides the sign that stands for it when it's hidden.
table Role | content: Content | style: Style {
  caret    | :notable         | caret_style
  gap      | :blank           | caret_style
  letter   | :plain           | Style { bold: true }
  space    | :plain           | Style {}
  locked   | :plain           | styles.locked
  extra    | :notable         | Style { color: :red, bold: true }
  goal_gap | :blank           | Style {}
  goal     | :plain           | styles.muted
  missing  | :notable         | Style { color: :green, bold: true, reverse: true }
}

data Cell { char: Char, role: Role }

// The width of the words at the left of each line, with one cell for a sign.
const margin = 6

// A line has a row, and so does its goal.
const rows_with_goal = 2

// Any narrower, and the sign of a line that's cut short could cover its caret.
const least_width = margin + 4

pub fn show(current: Board, goal: [List<Glyph>]) {
  require goal.size == current.lines.size

  page.show(goal.size, rows_with_goal, least_width, (row, room) => {
    show_line(current, row, goal[row], room)
  })
}

// As in play, but the line that she's writing is marked, and comes into view.
pub fn show_written(start: Board, goal: [List<Glyph>], chosen: page.Target) {
  require goal.size == start.lines.size

  page.show(goal.size, rows_with_goal, least_width, chosen, (row, room) => {
    show_line(start, row, goal[row], room, is_chosen: row == chosen.line)
  })
}

pub fn show_without_goal(current: Board) {
  page.show(current.lines.size, 1, least_width, (row, room) => {
    offset = slide_offset(current, row, [], room)
    show_row([], line_cells(current, row, Mistakes {}), offset, room)
  })
}

fn show_line(current: Board, row: Size, goal: [Glyph], room: Room, is_chosen: Bool = false) {
  line = current.lines[row]
  mistakes = marks.find_mistakes(line, goal)
  offset = slide_offset(current, row, goal, room)
  badges: List<Run> = [
    Run { text: if is_chosen { ">  " } else { "   " }, style: caret_style },
    Run {
      text: if line.map(letter => letter.glyph) == goal { "✓" } else { "" },
      style: done_style,
    },
  ]

  ui.column(() => {
    show_row(badges, line_cells(current, row, mistakes), offset, room)
    show_row([Run { text: "goal", style: styles.muted }], goal_cells(goal, mistakes), offset, room)
  })
}

fn show_row(take title: List<Run>, cells: [Cell], offset: Size, room: Room) {
  sight = signs.sight(cells.map(cell => cell.role.content), offset, room.width - margin)
  var shown: List<Run> = [sign(sight.left, "«")]
  for cell in cells[sight.from..sight.to] {
    shown.push(Run { text: "{cell.char}", style: cell.role.style })
  }

  if sight.right is not :blank { shown.push(sign(sight.right, "»")) }

  ui.row(() => {
    ui.styled_text(title, wraps: false, width: :fixed(margin - 1))
    ui.styled_text(shown, wraps: false, width: :fill)
  })
}

fn sign(hidden: Content, arrow: Str) -> Run {
  match hidden {
    :blank => Run { text: " " }
    :plain => Run { text: "…", style: styles.muted }
    :notable => Run { text: arrow, style: alert_style }
  }
}

// If a line or its goal is too long for the screen, they slide left to keep its first caret in
// view. They slide just as far whether or not the page scrolls.
fn slide_offset(current: Board, row: Size, goal: [Glyph], room: Room) -> Size {
  width = room.scrolling_width - margin
  overflow = 2 * max(current.lines[row].size, goal.size) + 1 - width
  if overflow <= 0 { return 0 }
  column = current.carets.filter(caret => caret.row == row).map(caret => caret.column).min() else 0
  (2 * column - width * 2 / 3).clamp(0, overflow)
}

fn line_cells(current: Board, row: Size, mistakes: Mistakes) -> List<Cell> {
  line = current.lines[row]
  var cells = List<Cell>()
  for column in 0..=line.size {
    if current.has_caret(row, column) {
      cells.push(Cell { char: '┃', role: :caret })
    } else {
      cells.push(Cell { char: ' ', role: :gap })
    }

    letter = line.get(column) else break
    role = role_of(letter.is_locked, mistakes.extra.has(column), letter.glyph)
    cells.push(glyph_cell(letter.glyph, role))
  }

  cells
}

table role_of(is_locked: Bool, is_extra: Bool, glyph: Glyph) -> Role {
  true | _    | _   => :locked
  _    | true | _   => :extra
  _    | _    | ' ' => :space
  _    | _    | _   => :letter
}

fn goal_cells(goal: [Glyph], mistakes: Mistakes) -> List<Cell> {
  var cells = List<Cell>()
  for column, glyph in goal {
    cells.push(Cell { char: ' ', role: :goal_gap })
    cells.push(glyph_cell(glyph, if mistakes.missing.has(column) { :missing } else { :goal }))
  }

  cells
}

fn glyph_cell(glyph: Glyph, role: Role) -> Cell {
  Cell { char: if glyph == ' ' { '·' } else { Char(glyph) }, role }
}
