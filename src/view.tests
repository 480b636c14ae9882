// Going from one screen or puzzle to another, and what holds on all of them.
import ./app { Screen }
import ./sitting { Sitting }

test "a visit to the menu keeps the puzzle and its level" {
  var she = Sitting.playing().after("Tab")
  before = she.text()
  she.press("Esc ↓ Esc")
  expect she.text() == before
  she.press("Ctrl-N")
  expect she.says("1  Lockstep")
}

test "Enter goes to the next level only once the puzzle is solved" {
  expect Sitting.playing().after("Enter").text() == Sitting.playing().text()
  expect Sitting.playing().after("Tab Bksp Enter").says("2  Line ends")
}

test "the last level repeats" {
  she = Sitting.playing(level: :knot).after("Tab Bksp Enter")
  expect she.says("7  Knot") and she.says("5 carets   0 keys")
}

test "Ctrl-N deals another puzzle, with no keys or hints" {
  var she = Sitting.playing().after("x ? Ctrl-N")
  first = she.lines()
  expect not first.contains("Foxes") and she.says("0 keys") and she.listed("hint").is_empty()
  she.press("Ctrl-N")
  expect she.lines() != first
}

test "the menu names the maker, and comes back to it as it was" {
  var she = Sitting.sleepy_cats()
  before = she.text()
  she.press("Esc")
  expect she.says("m make")
  she.press("Enter x Ctrl-Z Ctrl-R Ctrl-N Esc m")
  expect she.text() == before
}

test "the puzzle in play and the draft each wait while she's with the other" {
  var she = Sitting.in_menu()
  she.press("Enter →")
  playing = she.text()
  she.press("Esc m a Esc Esc")
  expect she.text() == playing and she.says("1 key,")
  she.press("Esc q")
  expect she.says("Unsaved draft") and not she.session.has_quit()
  she.press("m")
  expect she.lines() == "a|"
  she.press("Ctrl-N")
  expect she.says("Unsaved draft") and she.lines() == "a|"
  she.press("b Ctrl-N")
  expect she.says("Unsaved draft") and she.lines() == "ab|"
  she.press("Esc q q")
  expect she.session.has_quit()
}

test "a screen of any size can be drawn" (columns: u8, rows: u8, screen: Screen) {
  state = App { ..Sitting.playing().app, screen }
  _ = Sitting.new(state, (Int(columns), Int(rows)), typed_ahead: "Tab a b c")
}

type Choices = List<u8> where it.size <= 20

test "keys that come in a burst, or before the first frame, do what they do one by one" (
  choices: Choices,
) {
  all_names = "a m ? ↑ ↓ → Tab Bksp Enter Esc Ctrl-Z Ctrl-R Ctrl-T Ctrl-N".words().list()
  names = choices.map(choice => all_names[Int(choice) % all_names.size]).join(" ")
  var hasty = Sitting.playing()
  early = Sitting.new(hasty.app, typed_ahead: names)
  hasty.press_together(names)
  patient = Sitting.playing().after(names)
  expect hasty.frame.runs() == patient.frame.runs() and early.frame.runs() == patient.frame.runs()
}
