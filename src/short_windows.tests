// Scrolling, and what each screen says when a window has too few rows.
import ./board { Key }
import ./levels { Level }
import ./player
import ./samples { solved_by, uneven_puzzle }
import ./sitting { Sitting }

test "in a short window, Page Down scrolls to the other lines" {
  var she = Sitting.playing(uneven_puzzle(), (80, 12)).after("End")
  expect not she.says("r s t")
  she.press_together("PageDown PageDown")
  expect she.says("r s t u · v┃")
}

test "a new puzzle starts at its first line, though the last one was scrolled" {
  var she = Sitting.in_menu(seed: 1, size: (80, 14))
  she.press_together("End Enter PageDown Ctrl-N")
  round = she.app.round else panic("nothing was dealt")
  first_word = round.game.puzzle.goal[0].first_items(3).map(glyph => "{Char(glyph)}").join(" ")
  expect she.says("goal   {first_word}")
}

type Keys = List<Key> where it.size <= 19

test "a new puzzle looks the same whatever came before it" (keys: Keys, pages: u8) {
  var she = Sitting.playing(solved_by(List.filled(9, "|ab").join("/"), "Del"), (60, 13))

  // She leaves by Ctrl-N, by solving it, or by the menu.
  leaving = each("Ctrl-N", "Ctrl-R Del Enter", "Esc Enter")
  she.press_together("{player.names_of(keys)} ? {"PageDown ".repeat(pages % 4)} {leaving}")
  expect she.says("0 keys") and she.text() == Sitting.new(she.app, (60, 13)).text()
}

test "a short window has no false carets, and says why lines are missing" {
  var she = Sitting.in_menu(size: (80, 16)).after("End Enter")
  expect she.text().count("┃") == she.text().count("goal")
  expect she.names_paging() and not she.says_too_small()

  she.resize((80, 9))
  she.press("Tab")
  expect she.says("The window is too small") and she.says("1 key,")

  she.resize((80, 24))
  expect she.text().count("goal") == 5 and not she.says("Page") and not she.says_too_small()
}

// The puzzle has a line for each letter, with the caret before it. She presses the named keys, and
// pages down to the end. Either each line is seen above its goal, or the screen says why not.
fn expect_honest_window(size: (Int, Int), letters: Str, names: Str) {
  lines = letters.bytes.map(letter => "|{Char(letter)}").join("/")
  var she = Sitting.playing(solved_by(lines, "End z"), size).after(names), seen = Set<u8>()
  for _ in 0..2 * letters.size {
    if she.says_too_small() {
      expect not she.says("goal") and not she.says("┃")
      expect size.0 < 20 or size.1 < if size.0 < 80 { 20 } else { 11 }
      return
    }

    screen = she.text()
    rows = screen.lines()
    var in_sight = List<u8>()
    for at, row in rows {
      (_, some(after_caret)) = row.cut_text("┃") else continue
      expect row.count("┃") == 1 and not row.contains("goal") and not after_caret.is_empty()
      if rows.get(at + 1)?.starts_with("  goal   {after_caret[..1]}") == true {
        in_sight.push(after_caret[0])
      }
    }

    expect she.names_paging() == (in_sight.size < letters.size)
    seen.extend(in_sight)
    if seen.size == letters.size { break }
    she.press("PageDown")
  }

  expect seen.size == letters.size
}

test "any window shows every line, or says how to reach them, or says that it's too small" {
  (letters, names) = (each("a", "ab", "abcde"), each("", "? ?"))
  for columns in [8, 11, 12, 13, 14, 15, 16, 20, 21, 22, 23, 40, 80] {
    // The narrowest need a few rows to say anything.
    for rows in (if columns < 40 { 4 } else { 1 })..=24 {
      expect_honest_window((columns, rows), letters, names)
    }
  }
}

test "in any window, the menu's only carets are those in its title, and it says if it scrolls" {
  columns = each(20, 40, 80)
  var she = Sitting.in_menu(seed: 1)
  for rows in reverse 1..25 {
    she.press("Home")
    she.resize((columns, rows))
    for _ in Level.all {
      expect she.text().lines().all(row => row.contains("C A R") or not row.contains("┃"))
      if she.says_too_small() {
        expect rows < 9 and not she.names_paging()
      } else if rows > 1 or columns > 20 {
        // One row of 20 columns can't say anything.
        expect she.says(she.app.selected.title)
        expect she.names_paging() == Level.all.any(level => not she.says(level.title))
      }

      she.press("↓")
    }
  }
}

// Her draft has a line for each of these letters, and the last is current.
fn lettered(letters: Str, size: (Int, Int) = (80, 24)) -> Sitting {
  Sitting.writing(letters.bytes.map(letter => "{Char(letter)}|").join("/"), size)
}

const twenty = "abcdefghijklmnopqrst"

// Whether the one marked line has this letter, and is in view above its goal.
fn is_writing(she: Sitting, letter: u8) -> Bool {
  [position] = she.marked() else return false
  she.lines().split('/').get(position)?.has(letter) == true
}

test "five lines of a draft fit in 80 by 24, however many keys are recorded" {
  var she = lettered("abcde")
  she.press("Ctrl-T")
  she.press_together("Shift-Tab ".repeat(100))
  expect she.outcome(5) == "|a/|b/|c/|d/|e" and not she.says("Page")
  she.press("Ctrl-T")
  expect she.lines() == "a|/b|/c|/d|/e|" and not she.says("Page")
}

test "the current line is in view after each Up and Down, in any window that has room" {
  columns = each(20, 40, 80)
  for rows in [10, 11, 12, 13, 14, 15, 16, 17, 18, 24, 46, 47] {
    var she = lettered(twenty, (columns, rows))
    if she.says_too_small() {
      expect rows < 17 and columns < 80 and not she.says("┃")
      continue
    }

    for (name, letters) in [("↑", twenty.bytes.reversed()), ("↓", copy twenty.bytes)] {
      for letter in letters {
        expect is_writing(she, letter) and she.names_paging() == (she.lines().count("|") < 20)
        she.press(name)
      }
    }
  }
}

test "she can page away from the current line, and any other key brings it back" {
  var she = lettered(twenty)
  she.press("PageUp PageUp PageUp")
  expect she.lines().starts_with("a|/b|") and she.marked().is_empty()
  she.press(
    each(
      "↓",
      "→",
      "x",
      "Enter",
      "Ctrl-K Ctrl-K",
      "Ctrl-Z t",
      "Ctrl-R",
      "Ctrl-C",
      "Ctrl-T Ctrl-T",
      "Esc m",
    )
  )
  expect is_writing(she, 't')
}

test "Page Up pages as usual when it ends a warning, even one that wraps" {
  var she = lettered(twenty, (each(40, 48, 80), 24))
  she.press("PageUp")
  paged = she.text()
  she.press("{each("Ctrl-C", "Ctrl-N")} PageUp")
  expect she.text() == paged
}

test "undo scrolls to the line that it makes current" {
  var she = lettered(twenty)
  she.press("x" + " ↑".repeat(19) + " Ctrl-Z")
  expect is_writing(she, 't')
}

test "the current line stays in view as the window shrinks and grows" {
  var she = lettered("abcdefg")
  for rows in [12, 24, 5, 12, 10] {
    she.resize((80, rows))
    expect if rows == 5 { she.says_too_small() } else { is_writing(she, 'g') }
  }
}

test "in any window, each stage shows every line, or how to reach it, or that it's too small" {
  (letters, keys) = (each("a", "abcde", twenty), each("", "Ctrl-T", "Ctrl-T End Ctrl-T"))
  for columns in [12, 15, 20, 40, 80] {
    for rows in 4..=24 {
      var she = lettered(letters, (columns, rows)), seen = Set<u8>()
      she.press(keys)
      if she.says_too_small() {
        expect not she.says("┃") and (columns < 80 or rows < 10)
        continue
      }

      for name in List.filled(40, "PageUp") + List.filled(40, "PageDown") {
        text = she.text()
        in_sight = letters.bytes.filter(letter => text.contains("{Char(letter)}┃"))
        expect text.count("┃") == in_sight.size
        if in_sight.size < letters.size { expect she.names_paging() }
        seen.extend(in_sight)
        if seen.size == letters.size { break }
        she.press(name)
      }

      expect seen.size == letters.size
    }
  }
}
