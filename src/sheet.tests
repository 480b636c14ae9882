import ./player
import ./samples { board, small_puzzle, written }

// Returns the lines and the current one, after the keys with these names.
fn after_keys(lines: Str, current: Size, names: Str) -> (Text, Size) {
  start = board(lines)
  var sheet = Sheet {
    lines: List.filled_by(start.lines.size, row => Frozen.of(Line {
      letters: start.lines[row],
      caret: lines.split('/').list()[row].find_or_end('|'),
    })),
    current,
  }

  for name in names.words() {
    sheet = sheet.after(match name {
      "Enter" => :add_line
      "Ctrl-K" => :toggle_lock
      else => :key(player.keycap_named(name).key)
    })
  }

  (written(sheet.board()), sheet.current)
}

test "a move or an edit goes only to the current line, and locks hold" {
  (names, line) = each(
    ("x", "i jKx|lm n"),
    ("← ← Bksp", "i|jKlm n"),
    ("Del", "i jK|m n"),
    ("Bksp", "i jK|lm n"),
    ("← Del", "i j|Klm n"),
    ("Home ←", "|i jKlm n"),
    ("End →", "i jKlm n|"),
    ("Tab", "i jKlm| n"),
    ("Shift-Tab", "i |jKlm n"),
  )

  expect after_keys("a|b/i jK|lm n/c|d", 1, names) == ("a|b/{line}/c|d", 1)
}

test "Up and Down choose the line, stop at the ends and move no caret" {
  (names, current) = each(("↑", 0), ("↑ ↑", 0), ("↓", 2), ("↓ ↓", 2), ("↓ ↓ ↑", 1))
  expect after_keys("abc|/d|e/|", 1, names) == ("abc|/d|e/|", current)
}

test "Ctrl-K locks or unlocks the character before the caret, if there is one" {
  (before, after) = each(("ab|c", "aB|c"), ("aB|c", "ab|c"), ("a |", "a_|"), ("|a", "|a"))
  expect after_keys("x|/{before}", 1, "Ctrl-K") == ("x|/{after}", 1)
}

test "Enter adds an empty line below, and doesn't split one" {
  expect after_keys("a|b/c|", 0, "Enter") == ("a|b/|/c|", 1)
}

test "Backspace removes an empty line, unless it's the only one" {
  expect after_keys("a|/b|/|/c|", 2, "Bksp") == ("a|/b|/c|", 1)
  expect after_keys("|/a|/b|", 0, "Bksp") == ("a|/b|", 0)
  expect after_keys("|", 0, "Bksp") == ("|", 0)
  expect after_keys("a|/|b", 1, "Bksp") == ("a|/|b", 1)
  expect after_keys("a|/|", 1, "Del") == ("a|/|", 1)
}

test "there's room for 20 lines and 200 characters, and no more" {
  expect after_keys("|", 0, "Enter ".repeat(19)).1 == 19
  expect after_keys("|", 0, "Enter ".repeat(20)) fails :of_lines
  expect after_keys("|", 0, "a ".repeat(200) + "Home Del b").0 == "b|" + "a".repeat(199)
  expect after_keys("|", 0, "a ".repeat(201)) fails :of_letters
}

test "a sheet starts blank, or with a puzzle's lines" {
  expect written(Sheet.blank().board()) == "|"
  expect Sheet.of(small_puzzle()).board() == small_puzzle().start
}
