// A player at the whole program's screen, who presses keys by their names and reads it back.
import extra/term_ui as ui
import extra/tui { Frame }
import ./app { App }
import ./player
import ./view

pub data Sitting { app: App, session: ui.Session, frame: Frame }

pub fn Sitting.new(take app: App, size: (Int, Int) = (80, 24)) -> Sitting {
  var sitting = Sitting { app, session: ui.Session.new(size), frame: Frame.new(size) }
  sitting.send("")
  sitting
}

// She has just pressed m in the menu.
pub fn Sitting.making(size: (Int, Int) = (80, 24)) -> Sitting {
  var sitting = Sitting.new(App.new(7), size)
  sitting.press("m")
  sitting
}

// Sends these bytes as a terminal would.
pub fn Sitting.send(edit self, bytes: Str) {
  @session.send_keys(bytes)
  @frame = @session.render((edit provider) => with ui.View = edit provider { view.show(edit @app) })
}

// The names have spaces between them, as in "Ctrl-T Tab x".
pub fn Sitting.press(edit self, names: Str) {
  for name in names.words() { @send(bytes_for(name)) }
}

pub fn bytes_for(name: Str) -> Text {
  if name.strip_prefix("Ctrl-") is some(letter) { return "{Char(letter[0] - 'A' + 1)}" }
  match name {
    "Enter" => "\r"
    "Esc" => "\x1b"
    "PageUp" => "\x1b[5~"
    "PageDown" => "\x1b[6~"
    else => player.keycap_named(name).sent[0]
  }
}

pub fn Sitting.says(self, words: Str) -> Bool { @frame.text().contains(words) }

// The top row, with one space between its words.
pub fn Sitting.heading(self) -> Text { @frame.text().lines()[0].words().list().join(" ") }

// The lines that are above a goal, in their notation.
pub fn Sitting.lines(self) -> Text { player.seen_board(@frame) }

pub fn Sitting.goals(self) -> Text { player.marked_rows(@frame, 0, _ => false) }

// The lines that Record shows, if it has room for a blank row between them.
pub fn Sitting.outcome(self, line_count: Size) -> Text {
  player.read_rows(@frame, List.filled_by(line_count, row => 3 + 2 * row), player.is_locked)
}

// The positions of the marked lines, among those that are above a goal. It doesn't go by color.
pub fn Sitting.marked(self) -> List<Size> {
  text = @frame.text()
  rows = text.lines()
  var marked = List<Size>()
  for position, at in player.goal_rows(@frame) {
    if rows[at - 1].starts_with("  >") { marked.push(position) }
  }

  marked
}

pub fn Sitting.resize(edit self, size: (Int, Int)) {
  @session.resize(size)
  @send("")
}

pub fn Sitting.names_paging(self) -> Bool { @says("Page Up") and @says("Page Down") }

// In a narrow window, the words wrap.
pub fn Sitting.says_too_small(self) -> Bool {
  @frame.text().words().list().join("").contains("toosmall")
}
