import system { FakeDisk }
import ./player
import ./sitting { Sitting }

with Fs, Disk, FileInfo, FileControl = FakeDisk.new()

// It has the lines and keys of README.md's puzzle, and is in Record.
fn sleepy_cats() -> Sitting {
  var she = Sitting.making()
  she.send("sleepyy cats\x1b[H\rredd foxes\x1b[H")
  she.press("Ctrl-T Tab Bksp")
  she
}

test "the maker starts in Write with one empty line, and each stage names its keys" {
  var she = Sitting.making()
  expect she.heading() == "Write 0 keys" and she.lines() == "|" and she.marked() == [0]
  expect she.says("↑ ↓ choose it, Enter adds one") and she.says("Backspace Delete erase")
  expect she.says("ctrl+t stage  ctrl+k lock  ctrl+z undo")
  she.press("Ctrl-T")
  expect she.heading() == "Record 0 keys" and she.says("ctrl+t stage  ctrl+r wipe  ctrl+z undo")
}

test "the goal follows a lock, and undo in one stage leaves the other alone" {
  var she = sleepy_cats()
  she.press("Ctrl-T Tab Ctrl-K Home")
  expect she.lines() == "|sleepyy cats/|redD foxes" and she.goals() == "sleepy cats/redd foxes"
  she.press("Ctrl-T Ctrl-Z")
  expect she.outcome(2) == "sleepyy| cats/redD| foxes" and she.heading() == "Record 1 key"
  she.press("Ctrl-T Ctrl-Z Ctrl-Z Ctrl-Z")
  expect she.lines() == "|sleepyy cats/|redd foxes" and player.listed(she.frame, "keys") == ["Tab"]
}

test "carets that merge in Record stay apart in Write, and undo brings them back" {
  var she = Sitting.making()
  she.press("a b Enter c ↑ ←")
  expect she.lines() == "a|b/c|"
  she.press("Ctrl-T ↑ x")
  expect she.outcome(2) == "ax|b/c"
  she.press("Ctrl-T")
  expect she.lines() == "a|b/c|" and she.goals() == "axb/c"
  she.press("Ctrl-T Ctrl-Z Ctrl-Z")
  expect she.outcome(2) == "a|b/c|"
}

test "Backspace removes an empty line, and undo brings it back as the current one" {
  var she = Sitting.making()
  she.press("a Enter Enter b Ctrl-K")
  before = she.frame.text()
  she.press("Bksp")
  expect she.lines() == "a|/|/B|" and she.frame.text() == before
  she.press("↑ Bksp")
  expect she.lines() == "a|/B|" and she.marked() == [0]
  she.press("↓ Ctrl-Z")
  expect she.lines() == "a|/|/B|" and she.marked() == [1]
}

test "Ctrl-R takes back every recorded key, even if she has written since" {
  var she = sleepy_cats()
  she.press("Ctrl-T x Ctrl-R")
  expect she.heading() == "Write 2 keys"
  she.press("Ctrl-T Enter Ctrl-K")
  expect she.heading() == "Record 2 keys"
  she.press("Ctrl-R")
  expect she.heading() == "Record 0 keys" and she.outcome(2) == "|sleepyy cats/x|redd foxes"
}

test "every way to send a key is recorded once" {
  var she = Sitting.making()
  she.press("Ctrl-T")
  for keycap in player.keycaps() {
    for sent in keycap.sent {
      she.send("\x12{sent}")
      expect player.listed(she.frame, "keys") == [keycap.name]
    }
  }
}

test "the menu names the maker, and comes back to it as it was" {
  var she = sleepy_cats()
  before = she.frame.text()
  she.press("Esc")
  expect she.says("m make")
  she.press("Enter x Ctrl-Z Ctrl-R Ctrl-N Esc m")
  expect she.frame.text() == before
}
