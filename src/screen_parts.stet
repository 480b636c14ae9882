// The styles and the list of keys that the screens share.
import extra/term_ui as ui
import extra/tui { Style }
import unicode/wrapping
import ./board { Key }
import ./keyboard

pub const title_style = Style { color: :cyan, bold: true }
pub const muted = Style { dim: true }

// The width of the title at the left of a list of keys.
const list_margin = 7

// Shows as many of the latest keys as fit. It leaves out whole names, since the end of one may
// read as another.
pub fn show_keys(title: Str, keys: [Key], columns: Size, max_rows: Size) {
  width = max(columns - list_margin, 0)
  names = keys.last_items(width * max_rows).map(key => keyboard.symbol(key))
  shown = wrap(names.reversed(), width).first_items(max_rows).sum(row => row.words().count())
  ui.row(() => {
    ui.label(
      if shown < keys.size { "{title} …" } else { title },
      style: muted,
      width: :fixed(list_margin),
    )
    ui.column(width: :fill, () => for row in wrap(names.last_items(shown), width) { ui.label(row) })
  })
}

fn wrap(names: [Text], width: Size) -> List<Text> {
  wrapping.at_spaces(names.join(" "), F64(width), name => F64(name.char_count()))
}
