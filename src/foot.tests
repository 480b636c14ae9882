// The legend. narrow_windows.tests has how the foot wraps.
import ./sitting { Sitting }

test "the legend names the keys" {
  she = Sitting.playing()
  expect she.says("← → step   Home End line ends   Shift-Tab Tab words   ↑ ↓ lines")
  expect she.says("a-z Space type   Backspace Delete erase   Ctrl-W erase word   x locked")
}

test "a lock can be read on its yellow, and the legend shows one" {
  rows = Sitting.playing().frame.runs()
  locked = rows.flat_map(row => row.filter(run => run.style.underline))
  expect locked.map(run => run.text) == ["f", "x"] and locked[0].style == locked[1].style
  expect locked[0].style.color is :black
}
