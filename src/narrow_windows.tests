// What has to stay whole in a narrow window.
import extra/tui { Run }
import ./app { App }
import ./board { Key }
import ./puzzle { Puzzle }
import ./samples
import ./sitting { Sitting }

const legend: List<Text> = [
  "← → step",
  "Home End line ends",
  "Shift-Tab Tab words",
  "↑ ↓ lines",
  "a-z Space type",
  "Backspace Delete erase",
  "Ctrl-W erase word",
  "x locked",
]

test "from 40 columns, the counts, par and each entry at the foot are whole" {
  var she = Sitting.new(App.new(7), (each(40, 60, 73), 24))
  she.press("Enter")
  expect she.heading().ends_with("2 carets 0 keys, par 6")
  expect legend.filter(entry => not she.says(entry)) == []
}

test "at 40 by 24, a Knot opens with all its lines and goals" {
  var she = Sitting.new(App.new(7))
  she.press("End Enter")
  (lines, goals) = (she.lines(), she.goals())
  she.resize((40, 24))
  expect she.lines() == lines and she.goals() == goals and lines.count("|") == 5
}
