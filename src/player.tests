// What a player presses and sees, written from README.md and not from the code that it checks.
import extra/tui { Frame, Style }
import ./board { Glyph, Key }

// `name` is what the screen calls a key, and `sent` has each way for a terminal to send it.
pub data Keycap { key: Key, name: Text, sent: List<Text> }

pub const keycaps = list_keycaps()

fn list_keycaps() -> List<Keycap> {
  named: List<Keycap> = [
    Keycap { key: :move(:left), name: "←", sent: ["\x1b[D", "\x1bOD"] },
    Keycap { key: :move(:right), name: "→", sent: ["\x1b[C", "\x1bOC"] },
    Keycap { key: :move(:up), name: "↑", sent: ["\x1b[A", "\x1bOA"] },
    Keycap { key: :move(:down), name: "↓", sent: ["\x1b[B", "\x1bOB"] },
    Keycap { key: :move(:home), name: "Home", sent: ["\x1b[H", "\x1bOH", "\x1b[1~", "\x01"] },
    Keycap { key: :move(:end), name: "End", sent: ["\x1b[F", "\x1bOF", "\x1b[4~", "\x05"] },
    Keycap {
      key: :move(:word_left),
      name: "Shift-Tab",
      sent: ["\x1b[Z", "\x1b\t", "\x1b[1;5D", "\x1b[1;3D", "\x1bb"],
    },
    Keycap {
      key: :move(:word_right),
      name: "Tab",
      sent: ["\t", "\x1b[1;5C", "\x1b[1;3C", "\x1bf"],
    },
    Keycap { key: :change(:backspace), name: "Bksp", sent: ["\x7f", "\x08"] },
    Keycap { key: :change(:delete), name: "Del", sent: ["\x1b[3~", "\x04"] },
    Keycap { key: :change(:erase_word), name: "Ctrl-W", sent: ["\x17"] },
    Keycap { key: :change(:insert(' ')), name: "Space", sent: [" "] },
  ]

  named + "abcdefghijklmnopqrstuvwxyz".bytes.map(letter => {
    name = "{Char(letter)}"
    Keycap { key: :change(:insert(Glyph(letter))), name, sent: [name, name.upper_ascii()] }
  })
}

pub fn keycap_named(name: Str) -> Keycap {
  keycaps.first_where(keycap => keycap.name == name) else panic("no key is called {name}")
}

pub fn keycap_for(key: Key) -> Keycap {
  keycaps.first_where(keycap => keycap.key == key) else panic("{key} isn't on the keyboard")
}

// The names have spaces between them, as in "Tab Bksp".
pub fn keys_named(names: Str) -> List<Key> { names.words().map(name => keycap_named(name).key) }

pub fn names_of(keys: [Key]) -> Text { keys.map(key => keycap_for(key).name).join(" ") }

// README.md's steps for making a puzzle, from a blank draft until it's ready to save.
pub const sleepy_cats =
  "s l e e p y y Space c a t s Home Enter r e d d Space f o x e s Home " + "Ctrl-T Tab Bksp"

// What a terminal sends for any key, including those that don't go to the carets, or for a paste or
// a click.
pub fn bytes_for(name: Str) -> Text {
  if name.size == 1 { return name }
  if name.strip_prefix("Ctrl-") is some(letter) { return "{Char(letter[0] - 'A' + 1)}" }
  match name {
    "Enter" => "\r"
    "Esc" => "\x1b"
    "PageUp" => "\x1b[5~"
    "PageDown" => "\x1b[6~"
    "F1" => "\x1bOP"
    "KeypadMiddle" => "\x1b[E"
    "Paste-q" => "\x1b[200~q\x1b[201~"
    "Click" => "\x1b[<0;3;2M\x1b[<0;3;2m"
    else => keycap_named(name).sent[0]
  }
}

// The words after this title, which is "keys" or "hint", and in any indented rows below it.
pub fn listed(frame: Frame, title: Str) -> List<Text> {
  text = frame.text()
  rows = text.lines()
  first = rows.find_where(row => row.words().first() == title) else return []
  var end = first + 1
  while rows.get(end)?.starts_with(" ".repeat(margin)) == true { end += 1 }
  rows[first..end].flat_map(row => row.words().map(word => copy word))[1..]
}

// README.md says that a locked letter is underlined, on yellow.
pub fn is_locked(style: Style) -> Bool { style.underline and style.background is :yellow }

// The lines in their notation.
pub fn seen_board(frame: Frame) -> Text { marked_rows(frame, 1, is_locked) }

pub fn goal_rows(frame: Frame) -> List<Size> {
  var found = List<Size>()
  for at, line in frame.text().lines() {
    if line.starts_with("  goal") { found.push(at) }
  }

  found
}

// Reads the rows that are this far above each goal.
pub fn marked_rows(frame: Frame, rows_above_goal: Size, is_marked: fn(Style) -> Bool) -> Text {
  read_rows(frame, goal_rows(frame).map(at => Size(at - rows_above_goal)), is_marked)
}

// Reads these rows, with a capital where the style stands out.
pub fn read_rows(frame: Frame, wanted: [Size], is_marked: fn(Style) -> Bool) -> Text {
  runs = frame.runs()
  var rows = List<Text>()
  for at in wanted {
    cells = runs[at].flat_map(run => run.text.char_list().map(char => (char, run.style)))
    rows.push(
      cells[min(margin, cells.size)..]
        .map(((char, style)) => written_cell(char, is_marked(style)))
        .join("")
    )
  }

  rows.join("/")
}

const margin = 8

fn written_cell(char: Char, is_marked: Bool) -> Text {
  match char {
    ' ' => ""
    '┃' => "|"
    '·' => if is_marked { "_" } else { " " }
    else => if is_marked { "{char}".upper_ascii() } else { "{char}" }
  }
}
