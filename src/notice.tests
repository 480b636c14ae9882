// What the screen says about a key in play, and for how long.
import ./player
import ./samples { board, friends_puzzle, solved_by }
import ./sitting { Sitting }

test "the screen explains a key that treated the carets differently" {
  var she = Sitting.playing().after("↑")
  expect she.says("Carets met, and merged.")
  she.press(each("Ctrl-Z", "Ctrl-R"))
  expect not she.says("merged")
}

test "a notice outlasts a hint, and ends at the next move" {
  var she = Sitting.opening(friends_puzzle()).after("↑ ?")
  expect she.notice() == "Carets met, and merged." and she.listed("hint") == ["Tab"]
  she.press("→")
  expect she.notice() == "" and she.lines() == "s|leepyy cats/redd foxes"
}

test "each twist is explained, and a merge comes before the others" {
  (lines, names, notice) = each(
    ("A|b/a|b", "Bksp", "A locked letter held."),
    ("ab|/a|b", "→", "A line end stopped some carets, but not all."),
    ("|ox/|hen", "Tab", "The carets jumped different distances."),
    ("a|b/ab|", "↑ →", "Carets met, and merged."),
  )

  expect Sitting.playing(solved_by(lines, "x")).after(names).says(notice)
}

test "an erasing key that both merges carets and meets a lock says both" {
  (lines, erasing, left, notice) = each(
    ("Ab|cdef gh/abcd|", "Ctrl-W", "A|ef gh/abcd", "Carets met, and merged. A locked letter held."),
    ("A|bc/ab|", "Bksp", "A|c/ab", "Carets met, and merged. A locked letter held."),
    ("ab|cdef gh/abcd|", "Ctrl-W", "|ef gh/abcd", "Carets met, and merged."),
  )

  she = Sitting.playing(solved_by(lines, "End z")).after("↑ {erasing}")
  expect she.lines() == left and she.notice() == notice
}

test "an erasing key's notice tells of a merge, and of a lock, just when each happened" {
  line = List.filled_by(3, _ => copy each("a", "B", " ")).join("")
  (first, second) = (each(0..=3), each(0..=3))
  lines = "{line[..first]}|{line[first..]}/{"c".repeat(second)}|"
  var she = Sitting.playing(solved_by(lines, "z")).after("↑")
  before = she.lines()
  erasing = player.keycap_named(each("Bksp", "Del", "Ctrl-W"))
  she.press(erasing.name)
  after = she.lines()

  var happened = List<Text>()
  if after.count("|") < before.count("|") { happened.push("Carets met, and merged.") }
  without_locks = board(before.lower_ascii()).after(erasing.key)
  if board(after).text() != without_locks.text() { happened.push("A locked letter held.") }
  expect she.notice() == happened.join(" ")
}
