// Scrolling, and what each screen says when a window has too few rows.
import ./board { Key }
import ./levels { Level }
import ./player
import ./samples { solved_by, uneven_puzzle }
import ./sitting { Sitting }

test "in a short window, Page Down scrolls to the other lines" {
  var she = Sitting.playing(uneven_puzzle(), (80, 12)).after("End")
  expect not she.says("r s t")
  she.press_together("PageDown PageDown")
  expect she.says("r s t u · v┃")
}

test "a new puzzle starts at its first line, though the last one was scrolled" {
  var she = Sitting.in_menu(seed: 1, size: (80, 14))
  she.press_together("End Enter PageDown Ctrl-N")
  round = she.app.round else panic("nothing was dealt")
  first_word = round.game.puzzle.goal[0].first_items(3).map(glyph => "{Char(glyph)}").join(" ")
  expect she.says("goal   {first_word}")
}

type Keys = List<Key> where it.size <= 19

test "a new puzzle looks the same whatever came before it" (keys: Keys, pages: u8) {
  var she = Sitting.playing(solved_by(List.filled(9, "|ab").join("/"), "Del"), (60, 13))

  // She leaves by Ctrl-N, by solving it, or by the menu.
  leaving = each("Ctrl-N", "Ctrl-R Del Enter", "Esc Enter")
  she.press_together("{player.names_of(keys)} ? {"PageDown ".repeat(pages % 4)} {leaving}")
  expect she.says("0 keys") and she.text() == Sitting.new(she.app, (60, 13)).text()
}

test "a short window has no false carets, and says why lines are missing" {
  var she = Sitting.in_menu(size: (80, 16)).after("End Enter")
  expect she.text().count("┃") == she.text().count("goal")
  expect she.names_paging() and not she.says_too_small()

  she.resize((80, 9))
  she.press("Tab")
  expect she.says("The window is too small") and she.says("1 key,")

  she.resize((80, 24))
  expect she.text().count("goal") == 5 and not she.says("Page") and not she.says_too_small()
}

// The puzzle has a line for each letter, with the caret before it. She presses the named keys, and
// pages down to the end. Either each line is seen above its goal, or the screen says why not.
fn expect_honest_window(size: (Int, Int), letters: Str, names: Str) {
  lines = letters.bytes.map(letter => "|{Char(letter)}").join("/")
  var she = Sitting.playing(solved_by(lines, "End z"), size).after(names), seen = Set<u8>()
  for _ in 0..2 * letters.size {
    if she.says_too_small() {
      expect not she.says("goal") and not she.says("┃")
      expect size.0 < 20 or size.1 < if size.0 < 80 { 20 } else { 11 }
      return
    }

    screen = she.text()
    rows = screen.lines()
    var in_sight = List<u8>()
    for at, row in rows {
      (_, some(after_caret)) = row.cut_text("┃") else continue
      expect row.count("┃") == 1 and not row.contains("goal") and not after_caret.is_empty()
      if rows.get(at + 1)?.starts_with("  goal   {after_caret[..1]}") == true {
        in_sight.push(after_caret[0])
      }
    }

    expect she.names_paging() == (in_sight.size < letters.size)
    seen.extend(in_sight)
    if seen.size == letters.size { break }
    she.press("PageDown")
  }

  expect seen.size == letters.size
}

test "any window shows every line, or says how to reach them, or says that it's too small" {
  (letters, names) = (each("a", "ab", "abcde"), each("", "? ?"))
  for columns in [8, 11, 12, 13, 14, 15, 16, 20, 21, 22, 23, 40, 80] {
    // The narrowest need a few rows to say anything.
    for rows in (if columns < 40 { 4 } else { 1 })..=24 {
      expect_honest_window((columns, rows), letters, names)
    }
  }
}

test "in any window, the menu's only carets are those in its title, and it says if it scrolls" {
  columns = each(20, 40, 80)
  var she = Sitting.in_menu(seed: 1)
  for rows in reverse 1..25 {
    she.press("Home")
    she.resize((columns, rows))
    for _ in Level.all {
      expect she.text().lines().all(row => row.contains("C A R") or not row.contains("┃"))
      if she.says_too_small() {
        expect rows < 9 and not she.names_paging()
      } else if rows > 1 or columns > 20 {
        // One row of 20 columns can't say anything.
        expect she.says(she.app.selected.title)
        expect she.names_paging() == Level.all.any(level => not she.says(level.title))
      }

      she.press("↓")
    }
  }
}
