// A list of keys, such as those that she has pressed, or her hints.
import extra/term_ui as ui
import unicode/wrapping
import ./board { Key }
import ./keyboard
import ./styles

// The width of the title at the left of a list of keys.
const list_margin = 7

// The most that a list which wraps may take of the rows that it shares with the lines. It can't be
// put away, so it leaves them most of the room.
pub fn share_of(rows: Size) -> Size { max(rows / 5, 1) }

// Shows as many of the latest keys as fit. It leaves out whole names, since the end of one may
// read as another.
pub fn show(title: Str, keys: [Key], columns: Size, max_rows: Size) {
  width = max(columns - list_margin, 0)
  names = keys.last_items(width * max_rows).map(key => keyboard.symbol(key))
  shown = wrap(names.reversed(), width).first_items(max_rows).sum(row => row.words().count())
  ui.row(() => {
    ui.label(
      if shown < keys.size { "{title} …" } else { title },
      style: styles.muted,
      width: :fixed(list_margin),
    )
    ui.column(width: :fill, () => for row in wrap(names.last_items(shown), width) { ui.label(row) })
  })
}

fn wrap(names: [Text], width: Size) -> List<Text> {
  wrapping.at_spaces(names.join(" "), F64(width), name => F64(name.char_count()))
}
