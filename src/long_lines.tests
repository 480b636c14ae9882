// The signs at the ends of a line or a goal that doesn't fit.
import system { FakeDisk }
import extra/tui { Frame, Style }
import ./app { App }
import ./puzzle_file
import ./sitting { Sitting }

with Fs, Disk, FileInfo, FileControl = FakeDisk.new()

const fox = "the quick brown fox jumps over the lazy dog"

data Cell { char: Char, style: Style }

// A row's cells, and the sign on each side of them, which is a space if there's none.
data Row { left: Char, cells: List<Cell>, right: Char }

const left_sign_column = 7

fn read_row(frame: Frame, at: Size) -> Row {
  var cells = frame.runs()[at].flat_map(run => run.text.char_list().map(char => {
    Cell { char, style: if char == ' ' { Style {} } else { run.style } }
  }))

  while cells.last()?.char == ' ' { _ = cells.pop() }
  cells.grow_to(left_sign_column + 1, Cell { char: ' ', style: Style {} })

  var row = Row {
    left: cells[left_sign_column].char,
    cells: cells[left_sign_column + 1..],
    right: ' ',
  }

  if row.cells.last()?.char is some(sign) and sign is '…' | '»' {
    row.right = sign
    _ = row.cells.pop()
  }

  row
}

// The two signs of each of these rows.
fn signs(she: Sitting, rows: [Size]) -> List<Text> {
  rows.map(at => read_row(she.frame, at)).map(row => "{row.left}{row.right}")
}

// Where two lines and their goals are, in a window that has rows to spare.
const with_goals: List<Size> = [3, 4, 6, 7]

test "a hidden caret or red letter is signed in Record, in Write and for a friend" {
  var she = Sitting.making(), opened = App.new(1)
  she.send("{fox}\x1b[H\r{fox}")
  she.press("Ctrl-T ↑ Bksp")
  expect signs(she, [3, 5]) == [" »", " …"]
  she.press("Ctrl-T Ctrl-S")
  expect signs(she, with_goals) == [" »", " …", "… ", "… "]

  opened.open(puzzle_file.decode(Fs.files["carets-1.json"]))
  var friend = Sitting.new(opened)
  expect signs(friend, with_goals) == signs(she, with_goals)
  friend.press("End")
  expect signs(friend, [3]) == ["… "]
  red = read_row(friend.frame, 3).cells.filter(cell => cell.style.color is :red)
  expect red.map(cell => cell.char) == ['g']
}

test "a goal's hidden green letter is signed on the left, until Home brings it into view" {
  var she = Sitting.making()
  she.send(fox)
  she.press("Ctrl-T Home x Ctrl-T")
  expect signs(she, [3, 4]) == ["… ", "« "]
  she.press("Home")
  expect signs(she, [3, 4]) == [" …", " …"] and she.says("goal   x t h e")
}
