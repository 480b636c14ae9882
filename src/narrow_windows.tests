// What has to stay whole in a narrow window.
import system { FakeDisk }
import extra/tui { Run }
import ./samples
import ./sitting { Sitting }

with Fs, Disk, FileInfo, FileControl = FakeDisk.new()

const legend: List<Text> = [
  "← → step",
  "Home End line ends",
  "Shift-Tab Tab words",
  "↑ ↓ lines",
  "a-z Space type",
  "Backspace Delete erase",
  "Ctrl-W erase word",
  "x locked",
]

test "from 40 columns, the counts, par and each entry at the foot are whole" {
  var she = Sitting.in_menu(size: (each(40, 60, 73), 24))
  she.press("Enter")
  expect she.heading().ends_with("2 carets 0 keys, par 6")
  expect legend.filter(entry => not she.says(entry)) == []
}

test "at 40 by 24, a Knot opens with all its lines and goals" {
  var she = Sitting.in_menu()
  she.press("End Enter")
  (lines, goals) = (she.lines(), she.goals())
  she.resize((40, 24))
  expect she.lines() == lines and she.goals() == goals and lines.count("|") == 5
}

// She presses these keys with a friend's puzzle on the screen, and an unsaved draft.
fn with_draft(names: Str) -> Sitting {
  shared = samples.solved_by("A|bc/ab|", "End ".repeat(499) + "z")
  Sitting.opening(shared).after("Esc m a Enter Esc Esc {names}")
}

const once_solved: List<Text> = ["Enter go on", "Ctrl-S save it for a friend"]
const in_play = "ctrl+z undo  ctrl+r restart  ? hint  ctrl+s save  ctrl+n new  escape menu"
const in_write = "ctrl+t stage  ctrl+k lock  ctrl+z undo  ctrl+s save  ctrl+n new  escape menu"
const in_record = "ctrl+t stage  ctrl+r wipe  ctrl+z undo  ctrl+s save  ctrl+n new  escape menu"

test "in any window of 40 columns or more, the heading's counts and par are whole" {
  (names, counts) = each(
    ("", "2 carets 0 keys, par 500"),
    (" ←".repeat(1000), "2 carets 1,000 keys, par 500"),
    ("Esc End Enter", "5 carets 0 keys, par 15"),
    ("Esc m Ctrl-T" + " ←".repeat(500), "500 keys"),
  )

  var she = with_draft(names)
  for columns in 40..=90 {
    for rows in [5, 24] {
      she.resize((columns, rows))
      expect she.heading().ends_with(counts)
    }
  }
}

test "in any window from 40 by 24, each key at the foot is on one row with all of its action" {
  (names, entries, shortcuts) = each(
    ("", legend, in_play),
    ("End z", once_solved, in_play),
    ("Esc m", legend, in_write),
    ("Esc m Ctrl-T", legend, in_record),
  )

  var she = with_draft("{names} {each("", "Ctrl-C")}")
  for columns in 40..=90 {
    she.resize((columns, 24))
    expect entries.filter(entry => not she.says(entry)) == []
    expect shortcuts.split_text("  ").filter(entry => not she.says(entry)) == []
  }
}

test "in any window from 40 by 24, a warning, a merge at a lock and her score are whole" {
  (names, message) = each(
    ("Ctrl-C", "Unsaved draft. Press Ctrl-C again to quit."),
    ("Esc Ctrl-C", "Unsaved draft. Press Ctrl-C again to quit."),
    ("Esc m Ctrl-C", "Unsaved draft. Press Ctrl-C again to quit."),
    ("Esc q", "Unsaved draft. Press q again to quit."),
    ("Esc m Ctrl-N", "Unsaved draft. Press Ctrl-N again to discard it."),
    ("↑ Bksp", "Carets met, and merged. A locked letter held."),
    ("End z", "Solved 498 under par: 25,000 points"),
  )

  var she = with_draft(names)
  for columns in 40..=90 {
    she.resize((columns, 24))
    expect she.text().words().list().join(" ").contains(message)
  }
}

test "the notice that names a saved file keeps to one row, and may be cut" {
  (columns, notice) = each(
    (58, "Saved. A friend can play it with: carets carets-1.json"),
    (40, "Saved. A friend can play it with: c…"),
  )

  she = Sitting.opening(samples.friends_puzzle(), (columns, 24)).after("Ctrl-S")
  expect she.notice() == notice and she.text().count("carets-1") == notice.count("carets-1")
}

test "the foot leaves the lines their room in a short window, however narrow" {
  (names, shortcuts, board_rows) = each(
    ("", in_play, 4),
    ("↑ Bksp", in_play, 4),
    ("End z Ctrl-C", in_play, 4),
    ("Esc m Ctrl-N", in_write, 4),
    ("Esc m Ctrl-T Ctrl-C", in_record, 2),
  )

  var she = with_draft(names)
  for columns in 15..=90 {
    // The heading and the legend each have two rows, and her keys and a notice each have one.
    least_rows = 6 + board_rows + tui.wrap([Run { text: shortcuts }], columns - 4).size
    for rows in least_rows..=25 {
      she.resize((columns, rows))
      expect she.says("┃") and not she.names_paging() and not she.says_too_small()
    }
  }
}

test "keys work even in a window with no room at all" {
  var she = Sitting.in_menu(size: (each(0, 80), each(0, 1)))
  she.press("Enter x y Ctrl-Z Esc m a Ctrl-C")
  expect she.app.round?.game.keys.size == 1 and she.app.warned_of == :interrupt
}
