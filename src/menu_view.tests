// The menu's list of levels.
import ./levels { Level }
import ./sitting { Sitting }

test "the menu starts the level that's chosen, and the largest fits the screen" {
  she = Sitting.in_menu(seed: 1).after("↓ ".repeat(9) + "Enter ?")
  expect she.says("7  Knot") and she.text().count("┃") == 5 and she.text().count("goal") == 5
  expect not she.says("…")
}

test "the menu and the heading give each level its own number, title and lesson" {
  level = each(Level.all)
  var she = Sitting.in_menu(seed: 1)
  title = "{Int(level) + 1}  {level.title}"
  row = she.text().lines().first_where(line => line.contains(title)) else ""
  expect row.ends_with(level.lesson)
  she.press("↓ ".repeat(Int(level)) + "Enter")
  heading = she.text().lines()
  expect heading[0].trim().starts_with(title) and heading[1].trim() == level.lesson
}
