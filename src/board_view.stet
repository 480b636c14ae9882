// Draws the lines and their carets. Each letter has a gap before it, where a caret can stand, so
// letters don't shift as carets pass.
import extra/term_ui as ui
import extra/tui { Run, Style }
import ./board { Board, Glyph }

const caret_style = Style { color: :cyan, bold: true }
const locked_style = Style { color: :black, background: :yellow, underline: true }

pub fn show(current: Board) {
  for row in 0..current.lines.size { ui.styled_text(line_runs(current, row), wraps: false) }
}

fn line_runs(current: Board, row: Size) -> List<Run> {
  line = current.lines[row]
  var runs = List<Run>()
  for column in 0..=line.size {
    runs.push(Run {
      text: if current.has_caret(row, column) { "┃" } else { " " },
      style: caret_style,
    })

    if line.get(column) is some(letter) {
      runs.push(glyph_run(letter.glyph, if letter.is_locked { locked_style } else { Style {} }))
    }
  }

  runs
}

fn glyph_run(glyph: Glyph, style: Style) -> Run {
  Run { text: if glyph == ' ' { "·" } else { "{Char(glyph)}" }, style }
}
