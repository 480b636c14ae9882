// The styles, the list of keys and the legend that the screens share.
import extra/term_ui as ui
import extra/tui { Run, Style }
import unicode/wrapping
import ./board { Key }
import ./board_view
import ./keyboard

pub const title_style = Style { color: :cyan, bold: true }
pub const muted = Style { dim: true }

// The width of the title at the left of a list of keys.
const list_margin = 7

// Shows as many of the latest keys as fit. It leaves out whole names, since the end of one may
// read as another.
pub fn show_keys(title: Str, keys: [Key], columns: Size, max_rows: Size) {
  width = max(columns - list_margin, 0)
  names = keys.last_items(width * max_rows).map(key => keyboard.symbol(key))
  shown = wrap(names.reversed(), width).first_items(max_rows).sum(row => row.words().count())
  ui.row(() => {
    ui.label(
      if shown < keys.size { "{title} …" } else { title },
      style: muted,
      width: :fixed(list_margin),
    )
    ui.column(width: :fill, () => for row in wrap(names.last_items(shown), width) { ui.label(row) })
  })
}

fn wrap(names: [Text], width: Size) -> List<Text> {
  wrapping.at_spaces(names.join(" "), F64(width), name => F64(name.char_count()))
}

pub fn show_legend() {
  show_pairs([
    ("← →", "step"),
    ("Home End", "line ends"),
    ("Shift-Tab Tab", "words"),
    ("↑ ↓", "lines"),
  ])
  ui.row(gap: 3, () => {
    show_pairs([("a-z Space", "type"), ("Backspace Delete", "erase"), ("Ctrl-W", "erase word")])
    board_view.show_lock_legend()
  })
}

pub fn show_pairs(pairs: [(Str, Str)]) {
  ui.row(
    gap: 3,
    () => for (keys, action) in pairs {
      ui.styled_text([Run { text: keys }, Run { text: " {action}", style: muted }], wraps: false)
    },
  )
}
