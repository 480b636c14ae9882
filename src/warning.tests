// The warning about an unsaved draft, on all three screens. main.tests has the exit codes, and
// tries every key on the real `main`.
import system { FakeDisk }
import ./samples { friends_puzzle }
import ./sitting { Sitting }

with Fs, Disk, FileInfo, FileControl = FakeDisk.new()

test "a draft is unsaved just while its lines, locks, carets or keys differ from the last save" {
  var she = Sitting.making()
  she.press("a b Enter c Ctrl-T Bksp ← Ctrl-T Ctrl-S")
  (names, is_unsaved) = each(
    ("", false),
    ("x", true),
    ("Enter", true),
    ("Ctrl-K", true),
    ("←", true),
    ("Ctrl-Z", true),
    ("Ctrl-T →", true),
    ("Ctrl-T Ctrl-Z", true),
    ("Ctrl-T Ctrl-Z →", true),
    ("Ctrl-T Ctrl-R Ctrl-S", true),
    ("↑ Ctrl-T", false),
    ("x Bksp", false),
    ("x Ctrl-Z", false),
    ("Ctrl-T Ctrl-R Bksp ←", false),
    ("x Ctrl-S", false),
    ("x Ctrl-S Ctrl-Z", true),
  )

  she.press(names)
  expect she.is_warned_by_q() == is_unsaved
}

test "Ctrl-N starts a blank draft, in Write and with nothing to undo" {
  var she = Sitting.sleepy_cats()
  she.press(each("Ctrl-N Ctrl-N", "Ctrl-S Ctrl-N"))
  blank = Sitting.making().text()
  expect she.text() == blank and not she.is_warned_by_q()
  she.press("Ctrl-Z")
  expect she.text() == blank
}

test "a warning is ended by any other key, even one that does nothing" {
  between = each("7", "PageDown", "F1", "↑", "Ctrl-Z", "Ctrl-K", "Ctrl-W", "Q", "Paste-q")
  ways = [("", "Ctrl-N"), ("Esc", "q"), ("", "Ctrl-C"), ("Esc", "Ctrl-C"), ("Esc Enter", "Ctrl-C")]
  for (way_there, asking) in ways {
    var she = Sitting.sleepy_cats()
    she.press("{way_there} {asking}")
    expect she.says("Unsaved draft. Press {asking} again")
    she.press(between)
    expect not she.says("Unsaved")
    she.press(asking)
    expect she.says("Unsaved draft") and not she.session.has_quit()
    expect she.app.maker.draft.sheet.lines.size == 2
  }
}

test "a warning about one key doesn't let another discard the draft" {
  var she = Sitting.sleepy_cats()
  she.press("Ctrl-N Esc q")
  expect she.says("Press q again") and not she.session.has_quit()
  she.press("m Ctrl-N")
  expect she.says("Press Ctrl-N again") and she.heading() == "Record 2 keys"
}

test "Ctrl-C only warns, and each warning names the key that she just pressed" {
  var she = Sitting.making()
  she.press("a b c")
  for name in ["Ctrl-N", "Ctrl-C", "Ctrl-N", "Ctrl-C"] {
    she.press(name)
    expect she.says("Unsaved draft. Press {name} again") and she.lines() == "abc|"
  }

  she.press("d")
  expect not she.says("Unsaved") and she.lines() == "abcd|"
  she.press("Esc")
  for name in ["q", "Ctrl-C", "q"] {
    she.press(name)
    expect she.says("Unsaved draft. Press {name} again to quit.") and not she.session.has_quit()
  }
}

test "a click or a resize isn't a key, so the warning stands" {
  var she = Sitting.sleepy_cats()
  she.press("Esc q")
  she.press("Click")
  she.resize((60, 20))
  she.press("q")
  expect she.session.has_quit()
}

test "a code that isn't known as a key doesn't end a warning" {
  expect Sitting.making().after("a b c Ctrl-C KeypadMiddle").says("Press Ctrl-C again")
}

test "in play, a warning takes a notice's place until it ends" {
  var she = Sitting.opening(friends_puzzle()).after("Esc m a Esc Esc ↑")
  expect she.notice() == "Carets met, and merged."
  she.press("Ctrl-C")
  expect she.notice() == "Unsaved draft. Press Ctrl-C again to quit."
  she.press("7")
  expect she.notice() == "Carets met, and merged." and she.says(" 1 key,")
}

test "in the maker, a warning takes a notice's place until it ends" {
  var she = Sitting.making().after("a b Ctrl-S")
  expect she.notice() == "Not saved: there's nothing to correct"
  she.press("Ctrl-C")
  expect she.notice() == "Unsaved draft. Press Ctrl-C again to quit."
  she.press("7")
  expect she.notice() == "Not saved: there's nothing to correct"
  she.press("Ctrl-T")
  expect she.notice() == ""
}
