// A Session runs the view with no terminal.
import system { FakeDisk }
import ./player
import ./puzzle { Puzzle }
import ./samples { board, small_puzzle, solved_by, uneven_puzzle, written }

with Fs, Disk, FileInfo, FileControl = FakeDisk.new()

const down = "\x1b[B"
const escape = "\x1b"

fn playing(take dealt: Puzzle = small_puzzle()) -> App {
  App { ..App.new(1), round: Round { game: Game.new(dealt), level: :lockstep }, screen: :round }
}

fn render(edit session: ui.Session, edit state: App) -> tui.Frame {
  session.render((edit provider) => with ui.View = edit provider { show(edit state) })
}

// Types each group of keys, and returns the screen.
fn frame_after(edit state: App, groups: [Str]) -> tui.Frame {
  var session = ui.Session.new((80, 24))
  for keys in groups { session.send_keys(keys) }
  render(edit session, edit state)
}

fn type_into(edit state: App, groups: [Str]) -> Text { frame_after(edit state, groups).text() }

fn screen_after(keys: Str) -> Text {
  var state = playing()
  type_into(edit state, [keys])
}

test "a line that outgrows the screen keeps its caret in view" {
  expect screen_after("x".repeat(100)).contains("x x┃s l e")

  // Its goal slides with it, so that their columns still line up.
  expect not screen_after("x".repeat(100)).contains("goal   s l e")
}

test "the screen explains a key that treated the carets differently" {
  expect screen_after("\x1b[A").contains("Carets met, and merged.")
  expect not screen_after("\x1b[A\x1a").contains("merged")
  expect not screen_after("\x1b[A\x12").contains("merged")
}

test "the keys that were pressed are counted and listed, the latest last" {
  screen = screen_after("\tx \x1b[D")
  expect screen.contains("4 keys, par 2") and screen.contains("keys   Tab x Space ←")
  expect screen_after("x".repeat(100) + "\t").contains("x x Tab")
}

test "the menu starts the level that's chosen, and the largest fits the screen" {
  var state = App.new(1)
  screen = type_into(edit state, [down.repeat(9), "\r?"])
  expect screen.contains("7  Knot") and screen.count("┃") == 5 and screen.count("goal") == 5
  expect not screen.contains("…")
}

test "a visit to the menu keeps the puzzle and its level" {
  var state = playing()
  expect type_into(edit state, ["\t", escape, down, escape]) == screen_after("\t")
  expect type_into(edit state, ["\x0e"]).contains("1  Lockstep")
}

test "Enter goes to the next level only once the puzzle is solved" {
  expect screen_after("\r") == screen_after("")
  expect screen_after("\t\x7f\r").contains("2  Line ends")
}

test "a screen of any size can be drawn" (columns: u8, rows: u8, screen: app.Screen) {
  var state = App { ..playing(), screen }, session = ui.Session.new((Int(columns), Int(rows)))
  session.send_keys("\tabc")
  _ = render(edit session, edit state)
}

test "the last level repeats" {
  var state = App {
    ..App.new(1),
    round: Round { game: Game.new(small_puzzle()), level: :knot },
    screen: :round,
  }

  screen = type_into(edit state, ["\t\x7f\r"])
  expect screen.contains("7  Knot") and screen.contains("5 carets   0 keys")
}

test "Ctrl-N deals another puzzle, with no keys or hints" {
  var state = playing()
  frame = frame_after(edit state, ["x?\x0e"])
  first = player.seen_board(frame)
  expect not first.contains("Foxes") and frame.text().contains("0 keys")
  expect player.listed(frame, "hint").is_empty()
  expect player.seen_board(frame_after(edit state, ["\x0e"])) != first
}

test "in a short window, Page Down scrolls to the other lines" {
  var state = playing(uneven_puzzle()), session = ui.Session.new((80, 12))
  session.send_keys("\x1b[F")
  expect not render(edit session, edit state).text().contains("r s t")
  session.send_keys("\x1b[6~\x1b[6~")
  expect render(edit session, edit state).text().contains("r s t u · v┃")
}

test "a long solution's first hint is still shown once she has them all" {
  lines = "Grand pigsd| CRawLl/Frosoty iZaRds iin|ger/jhuG|E kkloi eApa/gLOomyn |ponies whispeR"
  names = "Shift-Tab Tab ↑ Bksp End ↓ ↑ Bksp ↑ ↓ Shift-Tab l Shift-Tab Shift-Tab ↓ Del"
  var state = playing(solved_by(lines, names))
  expect player.listed(frame_after(edit state, ["?".repeat(16)]), "hint").join(" ") == names
}

test "a key's name isn't cut down to another's" {
  var state = playing()
  frame = frame_after(edit state, ["\x1b[Z" + "x".repeat(33)])
  expect not player.listed(frame, "keys").has("Tab")
}

// With one more key, that's as long as a built puzzle's solution can be.
type Keys = List<Key> where it.size <= 19

// A solution that can't win early, since only its last key changes the text.
fn moves_and_a_letter(keys: [Key]) -> List<Text> {
  keys.filter(key => key is :move(_)).map(key => player.keycap_for(key).name) + ["x"]
}

fn expect_whole_solution_is_shown(names: [Text]) {
  var state = playing(solved_by("|a/|b/|c/|d/|e", names.join(" ")))
  frame = frame_after(edit state, ["?".repeat(names.size)])
  expect player.listed(frame, "hint") == names and player.seen_board(frame) == "|a/|b/|c/|d/|e"
}

test "any built puzzle's lines and hints fit in 80 by 24" (keys: Keys) {
  expect_whole_solution_is_shown(moves_and_a_letter(keys))
  expect_whole_solution_is_shown(moves_and_a_letter(List.filled(keys.size, Key.move(:word_left))))
}

test "in any window, a list has its latest keys in full, and says if there were more" (
  keys: Keys,
  extra_columns: u8,
  extra_rows: u8,
) {
  names = moves_and_a_letter(keys)
  var state = playing(solved_by("|a/|b", names.join(" ")))
  var session = ui.Session.new((20 + Int(extra_columns) % 80, 16 + Int(extra_rows) % 16))
  session.send_keys("?".repeat(names.size))
  for name in names { session.send_keys(player.keycap_named(name).sent[0]) }
  frame = render(edit session, edit state)
  for title in ["hint", "keys"] {
    shown = player.listed(frame, title)
    expect shown == names
      or (1 < shown.size <= names.size and shown == ["…"] + names.last_items(shown.size - 1))
  }
}

// Types these keys in a window of this many columns and rows, and returns the screen.
fn frame_in(size: (Int, Int), take dealt: Puzzle, keys: Str) -> tui.Frame {
  var state = playing(dealt), session = ui.Session.new(size)
  session.send_keys(keys)
  render(edit session, edit state)
}

test "End shows the last letter of a goal that's too wide, even if its line isn't" {
  dealt = solved_by("|giants blus/|koi swi", "End h")
  expect frame_in((34, 24), dealt, "\x1b[F").text().contains("b l u s h")
}

test "the scrollbar doesn't cover a caret" {
  dealt = solved_by(List.filled(9, "|giants blushh").join("/"), "End Bksp")
  expect frame_in((37, 20), dealt, "\x1b[F").text().contains("s h h┃")
}

test "in any window, a caret is shown with the letter before it and the goal's after it" {
  rows = each(20, 40)  // The first needs a scrollbar.
  for length in [5, 12, 21] {
    line = "abcdefghijklmnopqrstu"[..length]
    dealt = solved_by(List.filled(9, "|{line}").join("/"), "End z")
    for columns in 20..60 {
      for column in [1, length / 2, length - 1, length] {
        screen = frame_in((columns, rows), dealt, "\x1b[C".repeat(column)).text()
        next = "{line}z"[column..column + 1]
        expect screen.contains("{line[column - 1..column]}┃")
        expect screen.lines().any(row => row.starts_with("  goal") and row[6..].contains(next))
      }
    }
  }
}

test "a new puzzle starts at its first line, though the last one was scrolled" {
  var state = App.new(1), session = ui.Session.new((80, 14))
  session.send_keys("\x1b[F\r\x1b[6~\x0e")
  screen = render(edit session, edit state).text()
  round = state.round else panic("nothing was dealt")
  first_word = round.game.puzzle.goal[0].first_items(3).map(glyph => "{Char(glyph)}").join(" ")
  expect screen.contains("goal   {first_word}")
}

test "a new puzzle looks the same whatever came before it" (keys: Keys, pages: u8) {
  var state = playing(solved_by(List.filled(9, "|ab").join("/"), "Del"))
  var session = ui.Session.new((60, 13))
  for key in keys { session.send_keys(player.keycap_for(key).sent[0]) }
  session.send_keys("?" + "\x1b[6~".repeat(pages % 4))

  // She leaves by Ctrl-N, by solving it, or by the menu.
  for sent in each("\x0e", "\x12 \x1b[3~ \r", "\x1b \r").split(' ') { session.send_keys(sent) }
  screen = render(edit session, edit state).text()
  var fresh = ui.Session.new((60, 13))
  expect screen.contains("0 keys") and screen == render(edit fresh, edit state).text()
}

test "the menu and the heading give each level its own number, title and lesson" {
  level = each(Level.all)
  var state = App.new(1)
  title = "{Int(level) + 1}  {level.title}"
  row = type_into(edit state, []).lines().first_where(line => line.contains(title)) else ""
  expect row.ends_with(level.lesson)
  heading = type_into(edit state, [down.repeat(Int(level)), "\r"]).lines()
  expect heading[0].trim().starts_with(title) and heading[1].trim() == level.lesson
}

test "each twist is explained, and a merge comes before the others" {
  (lines, sent, notice) = each(
    ("A|b/a|b", "\x7f", "A locked letter held."),
    ("ab|/a|b", "\x1b[C", "A line end stopped some carets, but not all."),
    ("|ox/|hen", "\t", "The carets jumped different distances."),
    ("a|b/ab|", "\x1b[A\x1b[C", "Carets met, and merged."),
  )

  var state = playing(solved_by(lines, "x"))
  expect type_into(edit state, [sent]).contains(notice)
}

// The row below the list of her keys.
fn notice_in(screen: Str) -> Text {
  rows = screen.lines()
  keys_row = rows.find_where(row => row.starts_with("  keys")) else panic("no keys are listed")
  rows[keys_row + 1].trim()
}

test "an erasing key that both merges carets and meets a lock says both" {
  (lines, erasing, left, notice) = each(
    ("Ab|cdef gh/abcd|", "\x17", "A|ef gh/abcd", "Carets met, and merged. A locked letter held."),
    ("A|bc/ab|", "\x7f", "A|c/ab", "Carets met, and merged. A locked letter held."),
    ("ab|cdef gh/abcd|", "\x17", "|ef gh/abcd", "Carets met, and merged."),
  )

  var state = playing(solved_by(lines, "End z"))
  frame = frame_after(edit state, ["\x1b[A", erasing])
  expect player.seen_board(frame) == left and notice_in(frame.text()) == notice
}

test "an erasing key's notice tells of a merge, and of a lock, just when each happened" {
  line = List.filled_by(3, _ => copy each("a", "B", " ")).join("")
  (first, second) = (each(0..=3), each(0..=3))
  var state = playing(solved_by("{line[..first]}|{line[first..]}/{"c".repeat(second)}|", "z"))
  before = player.seen_board(frame_after(edit state, ["\x1b[A"]))
  erasing = player.keycap_named(each("Bksp", "Del", "Ctrl-W"))
  frame = frame_after(edit state, [erasing.sent[0]])
  after = player.seen_board(frame)

  var happened = List<Text>()
  if after.count("|") < before.count("|") { happened.push("Carets met, and merged.") }
  without_locks = board(before.lower_ascii()).after(erasing.key)
  if board(after).text() != without_locks.text() { happened.push("A locked letter held.") }
  expect notice_in(frame.text()) == happened.join(" ")
}

fn names_paging(screen: Str) -> Bool { screen.contains("Page Up") and screen.contains("Page Down") }

// In a narrow window, the words wrap.
fn says_too_small(screen: Str) -> Bool { screen.words().list().join("").contains("toosmall") }

test "a short window has no false carets, and says why lines are missing" {
  var state = App.new(7), session = ui.Session.new((80, 16))
  session.send_keys("\x1b[F\r")
  short = render(edit session, edit state).text()
  expect short.count("┃") == short.count("goal")
    and names_paging(short)
    and not says_too_small(short)

  session.resize((80, 9))
  session.send_keys("\t")
  tiny = render(edit session, edit state).text()
  expect tiny.contains("The window is too small") and tiny.contains("1 key,")

  session.resize((80, 24))
  full = render(edit session, edit state).text()
  expect full.count("goal") == 5 and not full.contains("Page") and not says_too_small(full)
}

// It has a line for each of these letters, with the caret before that letter.
fn lettered_puzzle(letters: Str) -> Puzzle {
  solved_by(letters.bytes.map(letter => "|{Char(letter)}").join("/"), "End z")
}

// Pages down to the end. Either each line is seen above its goal, or the screen says why not.
fn expect_honest_window(size: (Int, Int), letters: Str, keys: Str) {
  var state = playing(lettered_puzzle(letters)), session = ui.Session.new(size), seen = Set<u8>()
  session.send_keys(keys)
  for _ in 0..2 * letters.size {
    screen = render(edit session, edit state).text()
    if says_too_small(screen) {
      expect not screen.contains("goal") and not screen.contains("┃")
      expect size.0 < 20 or size.1 < if size.0 < 80 { 20 } else { 11 }
      return
    }

    rows = screen.lines()
    var in_sight = List<u8>()
    for at, row in rows {
      (_, some(after_caret)) = row.cut_text("┃") else continue
      expect row.count("┃") == 1 and not row.contains("goal") and not after_caret.is_empty()
      if rows.get(at + 1)?.starts_with("  goal   {after_caret[..1]}") == true {
        in_sight.push(after_caret[0])
      }
    }

    expect names_paging(screen) == (in_sight.size < letters.size)
    seen.extend(in_sight)
    if seen.size == letters.size { break }
    session.send_keys("\x1b[6~")
  }

  expect seen.size == letters.size
}

test "any window shows every line, or says how to reach them, or says that it's too small" {
  (letters, keys) = (each("a", "ab", "abcde"), each("", "??"))
  for columns in [8, 11, 12, 13, 14, 15, 16, 20, 21, 22, 23, 40, 80] {
    // The narrowest need a few rows to say anything.
    for rows in (if columns < 40 { 4 } else { 1 })..=24 {
      expect_honest_window((columns, rows), letters, keys)
    }
  }
}

test "in any window, the menu's only carets are those in its title, and it says if it scrolls" {
  columns = each(20, 40, 80)
  var state = App.new(1), session = ui.Session.new((80, 24))
  for rows in reverse 1..25 {
    session.send_keys("\x1b[H")
    session.resize((columns, rows))
    for _ in Level.all {
      screen = render(edit session, edit state).text()
      expect screen.lines().all(row => row.contains("C A R") or not row.contains("┃"))
      if says_too_small(screen) {
        expect rows < 9 and not names_paging(screen)
      } else if rows > 1 or columns > 20 {
        // One row of 20 columns can't say anything.
        expect screen.contains(state.selected.title)
        expect names_paging(screen) == Level.all.any(level => not screen.contains(level.title))
      }

      session.send_keys(down)
    }
  }
}
