// How the lines and their goals are drawn. long_lines.tests has those that don't fit.
import ./player
import ./samples { uneven_puzzle }
import ./sitting { Sitting }

test "each line is shown above its goal, and is ticked once it matches" {
  var she = Sitting.playing()
  expect she.says("goal   r e d · f o x e s") and not she.says("✓")
  she.press("Tab Bksp")
  expect she.text().count("✓") == 2 and she.says("★★★  Solved at par: 100 points")
}

test "only the lines that match are ticked" {
  she = Sitting.playing().after("↓ Tab Bksp Home")
  expect she.text().count("✓") == 1 and she.says("✓  ┃r e d · f o x e s")
}

test "a locked letter or space is underlined, on yellow, and nothing else is either" {
  she = Sitting.playing(uneven_puzzle())
  expected = "ab cde|fg h/i jK|lmn op/q rs|Tu_v"
  expect player.marked_rows(she.frame, 1, style => style.underline) == expected
  expect player.marked_rows(she.frame, 1, style => style.background is :yellow) == expected
}

test "letters that have to go are red, and those that have to be typed are green" {
  she = Sitting.playing(uneven_puzzle()).after("Del z")
  red = player.marked_rows(she.frame, 1, style => style.color is :red)
  green = player.marked_rows(she.frame, 0, style => style.color is :green)
  expect red == "ab cdeZ|g h/i jkZ|mn op/q rsZ|tu v"
  expect green == "ab cdeFg hXY/i jkLmn opXY/q rstu vXY"
}
