// How a line or a goal that doesn't fit slides, and the signs at its ends.
import random
import system { FakeDisk }
import extra/tui { Frame, Style }
import ./app { App }
import ./puzzle_file
import ./samples { solved_by }
import ./sitting { Sitting }

with Fs, Disk, FileInfo, FileControl = FakeDisk.new()

test "a line that outgrows the screen keeps its caret in view" {
  she = Sitting.playing().after("x ".repeat(100))
  expect she.says("x x┃s l e")

  // Its goal slides with it, so that their columns still line up.
  expect not she.says("goal   s l e")
}

test "End shows the last letter of a goal that's too wide, even if its line isn't" {
  dealt = solved_by("|giants blus/|koi swi", "End h")
  expect Sitting.playing(dealt, (34, 24)).after("End").says("b l u s h")
}

test "a caret at the window's edge stays in view on a page that scrolls" {
  dealt = solved_by(List.filled(9, "|giants blushh").join("/"), "End Bksp")
  expect Sitting.playing(dealt, (37, 20)).after("End").says("s h h┃")
}

test "in any window, a caret is shown with the letter before it and the goal's after it" {
  rows = each(20, 40)  // The first has to scroll.
  for length in [5, 12, 21] {
    line = "abcdefghijklmnopqrstu"[..length]
    dealt = solved_by(List.filled(9, "|{line}").join("/"), "End z")
    for columns in 20..60 {
      for column in [1, length / 2, length - 1, length] {
        var she = Sitting.playing(dealt, (columns, rows))
        she.press_together("→ ".repeat(column))
        next = "{line}z"[column..column + 1]
        expect she.says("{line[column - 1..column]}┃")
        expect she.text().lines().any(row => row.starts_with("  goal") and row[6..].contains(next))
      }
    }
  }
}

const fox = "the quick brown fox jumps over the lazy dog"

data Cell { char: Char, style: Style }

// A row's cells, and the sign on each side of them, which is a space if there's none.
data Row { left: Char, cells: List<Cell>, right: Char }

const left_sign_column = 7

fn read_row(frame: Frame, at: Size) -> Row {
  var cells = frame.runs()[at].flat_map(run => run.text.char_list().map(char => {
    Cell { char, style: if char == ' ' { Style {} } else { run.style } }
  }))

  while cells.last()?.char == ' ' { _ = cells.pop() }
  cells.grow_to(left_sign_column + 1, Cell { char: ' ', style: Style {} })

  var row = Row {
    left: cells[left_sign_column].char,
    cells: cells[left_sign_column + 1..],
    right: ' ',
  }

  if row.cells.last()?.char is some(sign) and sign is '…' | '»' {
    row.right = sign
    _ = row.cells.pop()
  }

  row
}

// The two signs of each of these rows.
fn signs(she: Sitting, rows: [Size]) -> List<Text> {
  rows.map(at => read_row(she.frame, at)).map(row => "{row.left}{row.right}")
}

// Where two lines and their goals are, in a window that has rows to spare.
const with_goals: List<Size> = [3, 4, 6, 7]

test "a hidden caret or red letter is signed in Record, in Write and for a friend" {
  var she = Sitting.writing("|{fox}/{fox}|").after("Ctrl-T ↑ Bksp")
  expect signs(she, [3, 5]) == [" »", " …"]
  she.press("Ctrl-T Ctrl-S")
  expect signs(she, with_goals) == [" »", " …", "… ", "… "]

  var friend = Sitting.opening(puzzle_file.decode(Fs.files["carets-1.json"]))
  expect signs(friend, with_goals) == signs(she, with_goals)
  friend.press("End")
  expect signs(friend, [3]) == ["… "]
  red = read_row(friend.frame, 3).cells.filter(cell => cell.style.color is :red)
  expect red.map(cell => cell.char) == ['g']
}

test "a goal's hidden green letter is signed on the left, until Home brings it into view" {
  var she = Sitting.writing("{fox}|").after("Ctrl-T Home x Ctrl-T")
  expect signs(she, [3, 4]) == ["… ", "« "]
  she.press("Home")
  expect signs(she, [3, 4]) == [" …", " …"] and she.says("goal   x t h e")
}

fn sign_for(hidden: [Cell], alert: Char) -> Char {
  if hidden.any(cell => cell.char == '┃' or cell.style.color is :red | :green) { return alert }
  if hidden.any(cell => cell.char != ' ') { '…' } else { ' ' }
}

// Whether it's a stretch of the whole row that has the leftmost caret, with the right signs for the
// rest.
fn is_honest(seen: Row, whole: [Cell]) -> Bool {
  for from in 0..=whole.size - seen.cells.size {
    to = from + seen.cells.size
    if whole.find_where(cell => cell.char == '┃') is some(caret) and not (from <= caret < to) {
      continue
    }

    if whole[from..to] == seen.cells
        and seen.left == sign_for(whole[..from], '«')
        and seen.right == sign_for(whole[to..], '»') {
      return true
    }
  }

  false
}

// Compares the top of the board with what a window that's wide enough for it shows. At this height,
// both put three lines, or twenty, in the same rows.
fn expect_honest_rows(state: App, columns: Size) {
  (narrow, wide) = (Sitting.new(state, (columns, 25)), Sitting.new(state, (600, 25)))
  room = columns - if narrow.names_paging() { 11 } else { 10 }
  for at in 2..11 {
    (seen, whole) = (read_row(narrow.frame, at), read_row(wide.frame, at))
    expect whole.left == ' ' and whole.right == ' ' and is_honest(seen, whole.cells)
    if seen.right != ' ' {
      expect seen.cells.size + 1 == room and whole.cells.size > room
    }
  }
}

test "each caret and each red or green letter is in view, or is signed on its side" (
  seed: Int,
  extra_columns: u8,
  scrolls: Bool,
) {
  var rng = random.new(seed), she = Sitting.making()
  for row in 0..3 {
    if row > 0 { she.press("Enter") }
    length = rng.below(fox.size + 1)
    she.send(fox[..length])
    she.press_together("← ".repeat(rng.below(length + 1)))
    if rng.below(3) == 0 { she.press("Ctrl-K") }
  }

  if scrolls { she.press_together("Enter ".repeat(17) + "↑ ".repeat(19)) }
  she.press("Ctrl-T")
  names = "↑ ↓ ← Home End Tab Bksp Del Ctrl-W Space".words().list()
  for _ in 0..rng.below(6) { she.press(names[rng.below(names.size)]) }

  columns = 15 + Int(extra_columns) % 90
  expect_honest_rows(she.app, columns)
  she.press("Ctrl-T")
  expect_honest_rows(she.app, columns)

  she.app.open(she.app.maker.draft.to_puzzle() catch _ { return })
  var friend = Sitting.new(she.app)
  for _ in 0..3 {
    friend.press(names[rng.below(names.size)])
    expect_honest_rows(friend.app, columns)
  }
}

test "that holds as a caret, a red letter and a green one each pass the window's edge" {
  var she = Sitting.writing("{each("abcdefghijkl|", "|abcdefghijkl")}/abcdefgh|")
  she.press(each("Ctrl-T ↑ Bksp x", "Ctrl-T End Bksp x y", "Ctrl-T Home Del x"))
  for columns in 15..42 {
    expect_honest_rows(she.app, columns)
    she.press("Ctrl-T")
    expect_honest_rows(she.app, columns)
  }
}

test "the sign for a caret or a mistake stands out without color, and an ellipsis doesn't" {
  var she = Sitting.writing("{fox}|").after("Ctrl-T Home x End x Ctrl-T")
  for (name, sign) in [("End", "«"), ("Home", "»")] {
    she.press(name)
    runs = she.frame.runs()[3..5].join([])
    expect runs.filter(run => run.style.reverse and run.text != "x").map(run => run.text) == [sign]
  }
}
