// The notices and the names of the keys, at the foot of the screen.
import extra/term_ui as ui
import extra/tui { Run, Style }
import ./notice { Notice }
import ./styles
import ./warning { Discard }

// The blank columns on each side of the screen.
pub const side_padding = 2

// `warned_of` is the warning that stands, if any.
pub type Foot { width: Size, wraps: Bool, warned_of: Discard? }

// In a window under 40 by 24, the foot is cut short, so that it takes no more rows from the lines.
pub fn Foot.new(window_columns: Size, window_rows: Size, warned_of: Discard?) -> Foot {
  Foot {
    width: max(window_columns - 2 * side_padding, 0),
    wraps: window_columns >= 40 and window_rows >= 24,
    warned_of,
  }
}

pub fn Foot.show_text(self, message: Str, style: Style) {
  ui.styled_text([Run { text: message, style }], wraps: @wraps)
}

// For a screen that has no notices. It takes no row unless a warning stands.
pub fn Foot.show_warning(self) {
  if @warned_of is some(way) { @show_text(way.warning, styles.notice) }
}

// A warning takes the notice's place while it stands.
pub fn Foot.show_notice(self, latest: Notice) {
  shown = @warned_of.map(way => Notice { text: way.warning, wraps: true }) else latest
  ui.column(height: :fixed(@notice_rows()), () => {
    if shown.wraps {
      @show_text(shown.text, styles.notice)
    } else {
      ui.label(shown.text, style: styles.notice)
    }
  })
}

// It always has rows for the longest warning, so that the lines don't move as one comes and goes.
fn Foot.notice_rows(self) -> Size {
  var rows = 1
  if @wraps {
    for way in Discard.all {
      rows = max(rows, tui.wrap([Run { text: way.warning }], @width).size)
    }
  }

  rows
}

pub fn Foot.show_legend(self) {
  @show_pairs([
    ("← →", "step"),
    ("Home End", "line ends"),
    ("Shift-Tab Tab", "words"),
    ("↑ ↓", "lines"),
  ])
  edits = entries([("a-z Space", "type"), ("Backspace Delete", "erase"), ("Ctrl-W", "erase word")])
  lock = entry(Run { text: "x", style: styles.locked }, "locked")
  @show_entries(edits + [lock], gap: "   ")
}

pub fn Foot.show_pairs(self, pairs: [(Str, Str)]) { @show_entries(entries(pairs), gap: "   ") }

// This stands in for `ui.key_help`, which may wrap between a key and its action.
pub fn Foot.show_shortcuts(self, pairs: [(Str, Str)]) {
  if @wraps {
    @show_entries(entries(pairs), gap: "  ")
  } else {
    ui.styled_text(entries(pairs).join([Run { text: "  " }]))
  }
}

fn entries(pairs: [(Str, Str)]) -> List<List<Run>> {
  pairs.map(((keys, action)) => entry(Run { text: keys }, action))
}

fn entry(take sample: Run, meaning: Str) -> List<Run> {
  [sample, Run { text: " {meaning}", style: styles.muted }]
}

// It wraps only between entries.
fn Foot.show_entries(self, listed: [List<Run>], gap: Str) {
  var rows = List<List<Run>>()
  for runs in listed {
    if edit rows.last() is some(row)
        and (not @wraps or tui.row_width(row) + gap.size + tui.row_width(runs) <= @width) {
      row.push(Run { text: gap })
      row.extend(runs)
    } else {
      rows.push(runs)
    }
  }

  for row in take rows { ui.styled_text(row, wraps: false) }
}
