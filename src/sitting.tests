// A player at the whole program's screen, who presses keys by their names and reads it back. Every
// test of the screen uses this, apart from those in main.tests, which need the real `main`.
import extra/term_ui as ui
import extra/tui { Frame }
import ./app { App, Round }
import ./game { Game }
import ./levels { Level }
import ./player
import ./puzzle { Puzzle }
import ./samples { small_puzzle, written }
import ./view

pub data Sitting { app: App, session: ui.Session, frame: Frame }

// The keys in `typed_ahead` arrive before anything has been drawn.
pub fn Sitting.new(take app: App, size: (Int, Int) = (80, 24), typed_ahead: Str = "") -> Sitting {
  var sitting = Sitting { app, session: ui.Session.new(size), frame: Frame.new(size) }
  sitting.press_together(typed_ahead)
  sitting
}

pub fn Sitting.in_menu(seed: Int = 7, size: (Int, Int) = (80, 24)) -> Sitting {
  Sitting.new(App.new(seed), size)
}

// It's as if the game had dealt this puzzle.
pub fn Sitting.playing(
  take dealt: Puzzle = small_puzzle(),
  size: (Int, Int) = (80, 24),
  level: Level = :lockstep,
) -> Sitting {
  round = Round { game: Game.new(dealt), level }
  Sitting.new(App { ..App.new(1), round, screen: :round }, size)
}

// She has opened a friend's file, with `--seed 7`.
pub fn Sitting.opening(take shared: Puzzle, size: (Int, Int) = (80, 24)) -> Sitting {
  var app = App.new(7)
  app.open(shared)
  Sitting.new(app, size)
}

// She has just pressed m in the menu.
pub fn Sitting.making(size: (Int, Int) = (80, 24)) -> Sitting {
  Sitting.in_menu(size: size).after("m")
}

// She has written these lines in the maker, and the last is current. They have no locks.
pub fn Sitting.writing(lines: Str, size: (Int, Int) = (80, 24)) -> Sitting {
  var she = Sitting.making(size)
  typed = lines.split('/').map(line => {
    after_caret = line.size - 1 - line.find_or_end('|')
    line.replace("|", "") + player.bytes_for("←").repeat(after_caret)
  })

  she.send(typed.join(player.bytes_for("Enter")))
  expect written(she.app.maker.draft.sheet.board()) == lines
  she
}

// She has made README.md's puzzle, and is in Record, about to save it.
pub fn Sitting.sleepy_cats() -> Sitting { Sitting.making().after(player.sleepy_cats) }

// The names have spaces between them, as in "Ctrl-T Tab x". The screen is drawn after each key.
pub fn Sitting.press(edit self, names: Str) {
  for name in names.words() { @send(player.bytes_for(name)) }
}

pub fn Sitting.after(take self, names: Str) -> Sitting {
  var she = self
  she.press(names)
  she
}

// The keys arrive in one burst, and the screen is drawn after the last.
pub fn Sitting.press_together(edit self, names: Str) {
  for name in names.words() { @session.send_keys(player.bytes_for(name)) }
  @draw()
}

// Sends bytes as a terminal would. It's for text, and for tests of the bytes themselves.
pub fn Sitting.send(edit self, bytes: Str) {
  @session.send_keys(bytes)
  @draw()
}

pub fn Sitting.resize(edit self, size: (Int, Int)) {
  @session.resize(size)
  @draw()
}

fn Sitting.draw(edit self) {
  @frame = @session.render((edit provider) => with ui.View = edit provider { view.show(edit @app) })
}

pub fn Sitting.text(self) -> Text { @frame.text() }

pub fn Sitting.says(self, words: Str) -> Bool { @text().contains(words) }

// The top row, with one space between its words.
pub fn Sitting.heading(self) -> Text { @text().lines()[0].words().list().join(" ") }

// The names in the list that has this title, which is "keys" or "hint".
pub fn Sitting.listed(self, title: Str) -> List<Text> { player.listed(@frame, title) }

// The row below the list of her keys.
pub fn Sitting.notice(self) -> Text {
  text = @text()
  rows = text.lines()
  keys_row = rows.find_where(row => row.starts_with("  keys")) else panic("no keys are listed")
  rows[keys_row + 1].trim()
}

// The lines that are above a goal, in their notation.
pub fn Sitting.lines(self) -> Text { player.seen_board(@frame) }

pub fn Sitting.goals(self) -> Text { player.marked_rows(@frame, 0, _ => false) }

// The lines that Record shows, if it has room for a blank row between them.
pub fn Sitting.outcome(self, line_count: Size) -> Text {
  player.read_rows(@frame, List.filled_by(line_count, row => 3 + 2 * row), player.is_locked)
}

// The positions of the marked lines, among those that are above a goal. It doesn't go by color.
pub fn Sitting.marked(self) -> List<Size> {
  text = @text()
  rows = text.lines()
  var marked = List<Size>()
  for position, at in player.goal_rows(@frame) {
    if rows[at - 1].starts_with("  >") { marked.push(position) }
  }

  marked
}

// Whether q in the menu would only warn her. It leaves her own screen as it is.
pub fn Sitting.is_warned_by_q(self) -> Bool {
  twin = Sitting.new(@app).after("Esc q")
  expect twin.says("Unsaved draft") != twin.session.has_quit()
  twin.says("Unsaved draft")
}

pub fn Sitting.names_paging(self) -> Bool { @says("Page Up") and @says("Page Down") }

// In a narrow window, the words wrap.
pub fn Sitting.says_too_small(self) -> Bool { @text().words().list().join("").contains("toosmall") }
