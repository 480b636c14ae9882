// A Session runs the view with no terminal.
import system { FakeDisk }
import ./player
import ./puzzle { Puzzle }
import ./samples { board, small_puzzle, solved_by, uneven_puzzle, written }

with Fs, Disk, FileInfo, FileControl = FakeDisk.new()

const down = "\x1b[B"
const escape = "\x1b"

fn playing(take dealt: Puzzle = small_puzzle()) -> App {
  App { ..App.new(1), round: Round { game: Game.new(dealt), level: :lockstep }, screen: :round }
}

fn render(edit session: ui.Session, edit state: App) -> tui.Frame {
  session.render((edit provider) => with ui.View = edit provider { show(edit state) })
}

// Types each group of keys, and returns the screen.
fn frame_after(edit state: App, groups: [Str]) -> tui.Frame {
  var session = ui.Session.new((80, 24))
  for keys in groups { session.send_keys(keys) }
  render(edit session, edit state)
}

fn type_into(edit state: App, groups: [Str]) -> Text { frame_after(edit state, groups).text() }

fn screen_after(keys: Str) -> Text {
  var state = playing()
  type_into(edit state, [keys])
}

test "the menu starts the level that's chosen, and the largest fits the screen" {
  var state = App.new(1)
  screen = type_into(edit state, [down.repeat(9), "\r?"])
  expect screen.contains("7  Knot") and screen.count("┃") == 5 and screen.count("goal") == 5
  expect not screen.contains("…")
}

test "a visit to the menu keeps the puzzle and its level" {
  var state = playing()
  expect type_into(edit state, ["\t", escape, down, escape]) == screen_after("\t")
  expect type_into(edit state, ["\x0e"]).contains("1  Lockstep")
}

test "Enter goes to the next level only once the puzzle is solved" {
  expect screen_after("\r") == screen_after("")
  expect screen_after("\t\x7f\r").contains("2  Line ends")
}

test "a screen of any size can be drawn" (columns: u8, rows: u8, screen: app.Screen) {
  var state = App { ..playing(), screen }, session = ui.Session.new((Int(columns), Int(rows)))
  session.send_keys("\tabc")
  _ = render(edit session, edit state)
}

test "the last level repeats" {
  var state = App {
    ..App.new(1),
    round: Round { game: Game.new(small_puzzle()), level: :knot },
    screen: :round,
  }

  screen = type_into(edit state, ["\t\x7f\r"])
  expect screen.contains("7  Knot") and screen.contains("5 carets   0 keys")
}

test "Ctrl-N deals another puzzle, with no keys or hints" {
  var state = playing()
  frame = frame_after(edit state, ["x?\x0e"])
  first = player.seen_board(frame)
  expect not first.contains("Foxes") and frame.text().contains("0 keys")
  expect player.listed(frame, "hint").is_empty()
  expect player.seen_board(frame_after(edit state, ["\x0e"])) != first
}

test "in a short window, Page Down scrolls to the other lines" {
  var state = playing(uneven_puzzle()), session = ui.Session.new((80, 12))
  session.send_keys("\x1b[F")
  expect not render(edit session, edit state).text().contains("r s t")
  session.send_keys("\x1b[6~\x1b[6~")
  expect render(edit session, edit state).text().contains("r s t u · v┃")
}

// With one more key, that's as long as a built puzzle's solution can be.
type Keys = List<Key> where it.size <= 19

test "a new puzzle starts at its first line, though the last one was scrolled" {
  var state = App.new(1), session = ui.Session.new((80, 14))
  session.send_keys("\x1b[F\r\x1b[6~\x0e")
  screen = render(edit session, edit state).text()
  round = state.round else panic("nothing was dealt")
  first_word = round.game.puzzle.goal[0].first_items(3).map(glyph => "{Char(glyph)}").join(" ")
  expect screen.contains("goal   {first_word}")
}

test "a new puzzle looks the same whatever came before it" (keys: Keys, pages: u8) {
  var state = playing(solved_by(List.filled(9, "|ab").join("/"), "Del"))
  var session = ui.Session.new((60, 13))
  for key in keys { session.send_keys(player.keycap_for(key).sent[0]) }
  session.send_keys("?" + "\x1b[6~".repeat(pages % 4))

  // She leaves by Ctrl-N, by solving it, or by the menu.
  for sent in each("\x0e", "\x12 \x1b[3~ \r", "\x1b \r").split(' ') { session.send_keys(sent) }
  screen = render(edit session, edit state).text()
  var fresh = ui.Session.new((60, 13))
  expect screen.contains("0 keys") and screen == render(edit fresh, edit state).text()
}

test "the menu and the heading give each level its own number, title and lesson" {
  level = each(Level.all)
  var state = App.new(1)
  title = "{Int(level) + 1}  {level.title}"
  row = type_into(edit state, []).lines().first_where(line => line.contains(title)) else ""
  expect row.ends_with(level.lesson)
  heading = type_into(edit state, [down.repeat(Int(level)), "\r"]).lines()
  expect heading[0].trim().starts_with(title) and heading[1].trim() == level.lesson
}

fn names_paging(screen: Str) -> Bool { screen.contains("Page Up") and screen.contains("Page Down") }

// In a narrow window, the words wrap.
fn says_too_small(screen: Str) -> Bool { screen.words().list().join("").contains("toosmall") }

test "a short window has no false carets, and says why lines are missing" {
  var state = App.new(7), session = ui.Session.new((80, 16))
  session.send_keys("\x1b[F\r")
  short = render(edit session, edit state).text()
  expect short.count("┃") == short.count("goal")
    and names_paging(short)
    and not says_too_small(short)

  session.resize((80, 9))
  session.send_keys("\t")
  tiny = render(edit session, edit state).text()
  expect tiny.contains("The window is too small") and tiny.contains("1 key,")

  session.resize((80, 24))
  full = render(edit session, edit state).text()
  expect full.count("goal") == 5 and not full.contains("Page") and not says_too_small(full)
}

// It has a line for each of these letters, with the caret before that letter.
fn lettered_puzzle(letters: Str) -> Puzzle {
  solved_by(letters.bytes.map(letter => "|{Char(letter)}").join("/"), "End z")
}

// Pages down to the end. Either each line is seen above its goal, or the screen says why not.
fn expect_honest_window(size: (Int, Int), letters: Str, keys: Str) {
  var state = playing(lettered_puzzle(letters)), session = ui.Session.new(size), seen = Set<u8>()
  session.send_keys(keys)
  for _ in 0..2 * letters.size {
    screen = render(edit session, edit state).text()
    if says_too_small(screen) {
      expect not screen.contains("goal") and not screen.contains("┃")
      expect size.0 < 20 or size.1 < if size.0 < 80 { 20 } else { 11 }
      return
    }

    rows = screen.lines()
    var in_sight = List<u8>()
    for at, row in rows {
      (_, some(after_caret)) = row.cut_text("┃") else continue
      expect row.count("┃") == 1 and not row.contains("goal") and not after_caret.is_empty()
      if rows.get(at + 1)?.starts_with("  goal   {after_caret[..1]}") == true {
        in_sight.push(after_caret[0])
      }
    }

    expect names_paging(screen) == (in_sight.size < letters.size)
    seen.extend(in_sight)
    if seen.size == letters.size { break }
    session.send_keys("\x1b[6~")
  }

  expect seen.size == letters.size
}

test "any window shows every line, or says how to reach them, or says that it's too small" {
  (letters, keys) = (each("a", "ab", "abcde"), each("", "??"))
  for columns in [8, 11, 12, 13, 14, 15, 16, 20, 21, 22, 23, 40, 80] {
    // The narrowest need a few rows to say anything.
    for rows in (if columns < 40 { 4 } else { 1 })..=24 {
      expect_honest_window((columns, rows), letters, keys)
    }
  }
}

test "in any window, the menu's only carets are those in its title, and it says if it scrolls" {
  columns = each(20, 40, 80)
  var state = App.new(1), session = ui.Session.new((80, 24))
  for rows in reverse 1..25 {
    session.send_keys("\x1b[H")
    session.resize((columns, rows))
    for _ in Level.all {
      screen = render(edit session, edit state).text()
      expect screen.lines().all(row => row.contains("C A R") or not row.contains("┃"))
      if says_too_small(screen) {
        expect rows < 9 and not names_paging(screen)
      } else if rows > 1 or columns > 20 {
        // One row of 20 columns can't say anything.
        expect screen.contains(state.selected.title)
        expect names_paging(screen) == Level.all.any(level => not screen.contains(level.title))
      }

      session.send_keys(down)
    }
  }
}
