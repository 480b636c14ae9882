// Draws each line, with its carets, above the line that it should become. Each letter has a gap
// before it, where a caret can stand, so letters don't shift as carets pass.
import diff
import extra/term_ui as ui
import extra/tui { Run, Style }
import ./board { Board, Glyph, Letter }

const caret_style = Style { color: :cyan, bold: true }
const locked_style = Style { color: :black, background: :yellow, underline: true }
const extra_style = Style { color: :red, bold: true }
const missing_style = Style { color: :green, bold: true, reverse: true }
const done_style = Style { color: :green, bold: true }
const goal_style = Style { dim: true }

// The width of the words at the left of each line.
const margin = 6

// The columns of a line's letters that have to go, and of its goal's that have to be typed.
data Mistakes { extra: Set<Size> = Set(), missing: Set<Size> = Set() }

pub fn show(current: Board, goal: [List<Glyph>]) {
  require goal.size == current.lines.size

  text = current.text()
  ui.with_size((columns, rows) => {
    gap = if rows >= 3 * goal.size - 1 { 1 } else { 0 }
    ui.scroll("board", takes_focus: false, () => ui.column(gap: gap, () => {
      for row, wanted in goal {
        mistakes = find_mistakes(current.lines[row], wanted)
        first_column = scroll_offset(current, row, columns - margin)
        ui.column(() => {
          mark = if text[row] == wanted { "   ✓" } else { "" }
          show_row(mark, done_style, line_runs(current, row, mistakes), first_column)
          show_row("goal", goal_style, goal_runs(wanted, mistakes), first_column)
        })
      }
    }))
  })
}

pub fn show_lock_legend() {
  ui.styled_text(
    [glyph_run('x', locked_style), Run { text: " locked", style: goal_style }],
    wraps: false,
  )
}

fn show_row(title: Str, title_style: Style, take runs: List<Run>, first_column: Size) {
  ui.row(() => {
    ui.label(title, style: title_style, width: :fixed(margin))
    ui.styled_text(runs, wraps: false, width: :fill, first_column: first_column)
  })
}

// A line that's too long for the screen slides left, to keep its first caret in view.
fn scroll_offset(current: Board, row: Size, width: Int) -> Size {
  if 2 * current.lines[row].size < width { return 0 }
  column = current.carets.filter(caret => caret.row == row).map(caret => caret.column).min() else 0
  max(2 * column - width * 2 / 3, 0)
}

fn find_mistakes(line: [Letter], goal: [Glyph]) -> Mistakes {
  var mistakes = Mistakes {}
  for change in diff.items(line.map(letter => letter.glyph), goal) {
    match change {
      :same(_, _) => {}
      :removed(column) => mistakes.extra.add(unlocked_twin(line, column))
      :added(column) => mistakes.missing.add(column)
    }
  }

  mistakes
}

// Either half of a doubled letter could be called the extra one, so this picks one that can go.
fn unlocked_twin(line: [Letter], column: Size) -> Size {
  twin = Letter { glyph: line[column].glyph, is_locked: false }
  [column, column - 1, column + 1].first_where(at => line.get(at) == twin).map(at => Size(at))
    else column
}

fn line_runs(current: Board, row: Size, mistakes: Mistakes) -> List<Run> {
  line = current.lines[row]
  var runs = List<Run>()
  for column in 0..=line.size {
    runs.push(Run {
      text: if current.has_caret(row, column) { "┃" } else { " " },
      style: caret_style,
    })

    letter = line.get(column) else break
    style = if letter.is_locked {
      locked_style
    } else if mistakes.extra.has(column) {
      extra_style
    } else {
      Style { bold: letter.glyph != ' ' }
    }

    runs.push(glyph_run(letter.glyph, style))
  }

  runs
}

fn goal_runs(goal: [Glyph], mistakes: Mistakes) -> List<Run> {
  var runs = List<Run>()
  for column, glyph in goal {
    runs.push(Run { text: " " })
    runs.push(
      glyph_run(glyph, if mistakes.missing.has(column) { missing_style } else { goal_style })
    )
  }

  runs
}

fn glyph_run(glyph: Glyph, style: Style) -> Run {
  Run { text: if glyph == ' ' { "·" } else { "{Char(glyph)}" }, style }
}
