// Draws each line, with its carets, above the line that it should become. Each letter has a gap
// before it, where a caret can stand, so letters don't shift as carets pass.
import diff
import extra/term_ui as ui
import extra/tui { Run, Style }
import ./board { Board, Glyph, Letter }

const caret_style = Style { color: :cyan, bold: true }
const locked_style = Style { color: :black, background: :yellow, underline: true }
const extra_style = Style { color: :red, bold: true }
const missing_style = Style { color: :green, bold: true, reverse: true }
const done_style = Style { color: :green, bold: true }
const goal_style = Style { dim: true }

// The width of the words at the left of each line.
const margin = 6
const scrollbar_width = 1

// The columns of a line's letters that have to go, and of its goal's that have to be typed.
data Mistakes { extra: Set<Size> = Set(), missing: Set<Size> = Set() }

pub fn show(current: Board, goal: [List<Glyph>]) {
  require goal.size == current.lines.size

  text = current.text()
  ui.with_size((columns, rows) => {
    gap = if rows >= 3 * goal.size - 1 { 1 } else { 0 }
    ui.scroll("board", takes_focus: false, () => ui.column(gap: gap, () => {
      for row, wanted in goal {
        mistakes = find_mistakes(current.lines[row], wanted)
        first_column = scroll_offset(current, row, wanted, columns - margin - scrollbar_width)
        ui.column(() => {
          mark = if text[row] == wanted { "   ✓" } else { "" }
          show_row(mark, done_style, line_runs(current, row, mistakes), first_column)
          show_row("goal", goal_style, goal_runs(wanted, mistakes), first_column)
        })
      }
    }))
  })
}

pub fn show_lock_legend() {
  ui.styled_text(
    [glyph_run('x', locked_style), Run { text: " locked", style: goal_style }],
    wraps: false,
  )
}

fn show_row(title: Str, title_style: Style, take runs: List<Run>, first_column: Size) {
  ui.row(() => {
    ui.label(title, style: title_style, width: :fixed(margin))
    ui.styled_text(runs, wraps: false, width: :fill, first_column: first_column)
  })
}

// If a line or its goal is too long for the screen, they slide left to keep its first caret in
// view.
fn scroll_offset(current: Board, row: Size, goal: [Glyph], width: Int) -> Size {
  overflow = 2 * max(current.lines[row].size, goal.size) + 1 - width
  if overflow <= 0 { return 0 }
  column = current.carets.filter(caret => caret.row == row).map(caret => caret.column).min() else 0
  (2 * column - width * 2 / 3).clamp(0, overflow)
}

// A diff knows nothing of locks, so it may call a locked letter the extra one. Then each lock is
// matched with a letter of the goal, and the stretches between them are compared.
fn find_mistakes(line: [Letter], goal: [Glyph]) -> Mistakes {
  var mistakes = Mistakes {}
  mistakes.compare(line, goal, 0, 0)
  if not mistakes.extra.any(column => line[column].is_locked) { return mistakes }

  mistakes = Mistakes {}
  var from = 0, goal_from = 0
  for (column, goal_column) in match_locks(line, goal) {
    mistakes.compare(line[..column], goal[..goal_column], from, goal_from)
    (from, goal_from) = (column + 1, goal_column + 1)
  }

  mistakes.compare(line, goal, from, goal_from)
  mistakes
}

// Adds the differences between the line and the goal, from these columns on.
fn Mistakes.compare(edit self, line: [Letter], goal: [Glyph], from: Size, goal_from: Size) {
  var removed = List<Size>()
  for change in diff.items(line[from..].map(letter => letter.glyph), goal[goal_from..]) {
    match change {
      :same(_, _) => {}
      :removed(offset) => removed.push(from + offset)
      :added(offset) => @missing.add(goal_from + offset)
    }
  }

  for column in removed {
    if not line[column].is_locked { @extra.add(column) }
  }

  for column in removed {
    if line[column].is_locked { @extra.add(@unlocked_twin(line, column)) }
  }
}

// Either half of a doubled letter could be called the extra one, so this picks one that can go.
fn Mistakes.unlocked_twin(self, line: [Letter], column: Size) -> Size {
  twin = Letter { glyph: line[column].glyph, is_locked: false }
  [column - 1, column + 1]
      .first_where(at => line.get(at) == twin and not @extra.has(Size(at)))
      .map(at => Size(at))
    else column
}

// Pairs each lock's column with the nearest of the goal's that leaves room for the locks after it.
fn match_locks(line: [Letter], goal: [Glyph]) -> List<(Size, Size)> {
  var pairs = List<(Size, Size)>(), end = goal.size
  for column, letter in reverse line {
    if not letter.is_locked { continue }
    end = goal[..end].find_last_where(glyph => glyph == letter.glyph)
      else panic("locks are never deleted, so a goal that can be reached has them all")
    pairs.push((column, end))
  }

  pairs.reverse()
  var first = 0
  for edit pair in pairs {
    (column, latest) = copy pair
    for at in first..latest {
      if goal[at] == goal[latest] and (at - column).abs() < (pair.1 - column).abs() { pair.1 = at }
    }

    first = pair.1 + 1
  }

  pairs
}

fn line_runs(current: Board, row: Size, mistakes: Mistakes) -> List<Run> {
  line = current.lines[row]
  var runs = List<Run>()
  for column in 0..=line.size {
    runs.push(Run {
      text: if current.has_caret(row, column) { "┃" } else { " " },
      style: caret_style,
    })

    letter = line.get(column) else break
    style = if letter.is_locked {
      locked_style
    } else if mistakes.extra.has(column) {
      extra_style
    } else {
      Style { bold: letter.glyph != ' ' }
    }

    runs.push(glyph_run(letter.glyph, style))
  }

  runs
}

fn goal_runs(goal: [Glyph], mistakes: Mistakes) -> List<Run> {
  var runs = List<Run>()
  for column, glyph in goal {
    runs.push(Run { text: " " })
    runs.push(
      glyph_run(glyph, if mistakes.missing.has(column) { missing_style } else { goal_style })
    )
  }

  runs
}

fn glyph_run(glyph: Glyph, style: Style) -> Run {
  Run { text: if glyph == ' ' { "·" } else { "{Char(glyph)}" }, style }
}
