// The maker's screen: its two stages, and saving. maker.tests compares it with a model.
import system { FakeDisk }
import ./player
import ./samples { written }
import ./sitting { Sitting }

with Fs, Disk, FileInfo, FileControl = FakeDisk.new()

// She has seen these lines in Write, and gone on to Record.
fn recording(lines: Str) -> Sitting {
  she = Sitting.writing(lines)
  expect she.lines() == lines
  she.after("Ctrl-T")
}

test "the maker starts in Write with one empty line, and each stage names its keys" {
  var she = Sitting.making()
  expect she.heading() == "Write 0 keys" and she.lines() == "|" and she.marked() == [0]
  expect she.says("↑ ↓ choose it, Enter adds one") and she.says("Backspace Delete erase")
  expect she.says("Ctrl-W erase word")
  expect she.says("ctrl+t stage  ctrl+k lock  ctrl+z undo  ctrl+s save  ctrl+n new  escape menu")
  she.press("Ctrl-T")
  expect she.heading() == "Record 0 keys"
    and she.says("ctrl+t stage  ctrl+r wipe  ctrl+z undo  ctrl+s save  ctrl+n new  escape menu")
  expect she.says("Ctrl-W erase word")
}

test "the goal follows a lock, and undo in one stage leaves the other alone" {
  var she = Sitting.sleepy_cats()
  she.press("Ctrl-T Tab Ctrl-K Home")
  expect she.lines() == "|sleepyy cats/|redD foxes" and she.goals() == "sleepy cats/redd foxes"
  she.press("Ctrl-T Ctrl-Z")
  expect she.outcome(2) == "sleepyy| cats/redD| foxes" and she.heading() == "Record 1 key"
  she.press("Ctrl-T Ctrl-Z Ctrl-Z Ctrl-Z")
  expect she.lines() == "|sleepyy cats/|redd foxes" and she.listed("keys") == ["Tab"]
}

test "Write's goal comes from all 500 recorded keys" {
  var she = recording("abc|")
  she.press("← → ".repeat(249) + "← Bksp Ctrl-T")
  expect she.heading() == "Write 500 keys" and she.goals() == "ac"
}

test "Write's goal follows the last recorded key, however many came before it" {
  var she = recording("abc|")
  for _ in 0..250 {
    for (name, goal) in [("x", "abcx"), ("Bksp", "abc")] {
      she.press("{name} Ctrl-T")
      expect she.goals() == goal
      she.press("Ctrl-T")
    }
  }
}

test "carets that merge in Record stay apart in Write, and undo brings them back" {
  var she = Sitting.making()
  she.press("a b Enter c ↑ ←")
  expect she.lines() == "a|b/c|"
  she.press("Ctrl-T ↑ x")
  expect she.outcome(2) == "ax|b/c"
  she.press("Ctrl-T")
  expect she.lines() == "a|b/c|" and she.goals() == "axb/c"
  she.press("Ctrl-T Ctrl-Z Ctrl-Z")
  expect she.outcome(2) == "a|b/c|"
}

test "Backspace removes an empty line, and undo brings it back as the current one" {
  var she = Sitting.making()
  she.press("a Enter Enter b Ctrl-K")
  before = she.text()
  she.press("Bksp")
  expect she.lines() == "a|/|/B|" and she.text() == before
  she.press("↑ Bksp")
  expect she.lines() == "a|/B|" and she.marked() == [0]
  she.press("↓ Ctrl-Z")
  expect she.lines() == "a|/|/B|" and she.marked() == [1]
}

test "Ctrl-R takes back every recorded key, even if she has written since" {
  var she = Sitting.sleepy_cats()
  she.press("Ctrl-T x Ctrl-R")
  expect she.heading() == "Write 2 keys"
  she.press("Ctrl-T Enter Ctrl-K")
  expect she.heading() == "Record 2 keys"
  she.press("Ctrl-R")
  expect she.heading() == "Record 0 keys" and she.outcome(2) == "|sleepyy cats/x|redd foxes"
}

// A saved puzzle's lines, its goals and the names of its keys.
fn saved(name: Str) -> (Text, Text, Text) {
  opened = puzzle_file.decode(Fs.files[name])
  goals = opened.goal.map(line => line.map(glyph => "{Char(glyph)}").join(""))
  (written(opened.start), goals.join("/"), player.names_of(opened.solution))
}

test "Ctrl-S in either stage saves a puzzle that a friend can win with her keys" {
  var she = Sitting.sleepy_cats()
  she.press(each("Ctrl-S", "Ctrl-T Ctrl-S"))
  expect she.says("Saved carets-1.json, par 2.")
  expect saved("carets-1.json")
    == ("|sleepyy cats/|redd foxes", "sleepy cats/red foxes", "Tab Bksp")

  friend = Sitting.opening(puzzle_file.decode(Fs.files["carets-1.json"])).after("Tab Bksp")
  expect friend.says("Solved at par: 100 points")
}

test "the file's solution is cut short, the draft's isn't, and there has to be something to correct" {
  var she = Sitting.making()
  she.press("a b Home Ctrl-T Del → x Bksp Ctrl-S")
  expect saved("carets-1.json") == ("|ab", "b", "Del")
  expect she.says("carets-1.json, par 1") and she.heading() == "Record 4 keys"
  she.press("Ctrl-R → x Bksp Ctrl-S")
  expect she.says("Not saved: there's nothing to correct") and Fs.files.size == 1
}

test "a key that would pass a limit does nothing, and the screen names that limit" {
  var she = Sitting.making()
  she.send("a".repeat(200))
  expect not she.says("200")
  she.press("a")
  expect she.says("At most 200 characters")
  expect written(she.app.maker.draft.sheet.board()) == "a".repeat(200) + "|"

  she.press("Ctrl-T x Ctrl-S")
  expect she.says("Not saved") and she.says("more than 200 characters") and Fs.files.is_empty()
  she.press("Bksp Bksp Ctrl-S")
  expect she.says("par 3") and saved("carets-1.json").1 == "a".repeat(199)

  she.press_together("← ".repeat(497))
  expect she.heading() == "Record 500 keys" and not she.says("At most")
  she.press("←")
  expect she.heading() == "Record 500 keys" and she.says("At most 500 keys")

  she.press("Ctrl-T" + " Enter".repeat(19))
  expect not she.says("At most")
  she.press("Enter")
  sheet = she.app.maker.draft.sheet
  expect she.says("At most 20 lines") and sheet.lines.size == 20 and sheet.current == 19
  expect she.marked() == [she.lines().count("/")]
}

test "a save that fails says so, and the next takes the first free name" {
  var she = Sitting.sleepy_cats()
  Fs.files["carets-1.json"] = copy "shopping list".bytes
  room = replace(edit Fs.free_bytes, 0)
  she.press("Ctrl-S")
  expect she.says("Not saved") and she.is_warned_by_q()
  Fs.free_bytes = room
  she.press("Ctrl-S")
  expect she.says("carets-2.json") and Fs.files["carets-1.json"] == "shopping list"
}

test "the maker has no hints and no word filter" {
  var she = Sitting.writing("craps|").after("Ctrl-T Bksp")
  before = she.text()
  she.press("?")
  expect she.text() == before
  she.press("Ctrl-S")
  expect saved("carets-1.json") == ("craps|", "crap", "Bksp")
}

test "Ctrl-W is recorded as one key, and one Ctrl-Z brings back all that it erased" {
  lines = "|abc/ab|cd/  |x/one two|"
  var she = recording(lines)
  she.press("Ctrl-W")
  expect she.outcome(4) == "|abc/|cd/|x/one |" and she.heading() == "Record 1 key"
  she.press("Ctrl-Z")
  expect she.outcome(4) == lines and she.heading() == "Record 0 keys"
}

test "Ctrl-W merges two carets in one word, and Ctrl-Z brings both back" {
  var she = recording("ab|cdef gh/abcd|")
  she.press("↑")
  expect she.outcome(2) == "ab|cd|ef gh/abcd"
  she.press("Ctrl-W")
  expect she.outcome(2) == "|ef gh/abcd"
  she.press("Ctrl-Z")
  expect she.outcome(2) == "ab|cd|ef gh/abcd"
}

test "carets on one line each erase their own word, until they meet" {
  var she = recording("one| two three/abcdefg|")
  for (name, line) in [("↑", "one| two| three"), ("Ctrl-W", "| | three"), ("Ctrl-W", "| three")] {
    she.press(name)
    expect she.outcome(2) == "{line}/abcdefg"
  }
}

test "in Write, Ctrl-W goes to the current line alone, and doesn't remove an empty one" {
  var she = Sitting.writing("red fox|/old cat|")
  for (name, line) in [("Ctrl-W", "old |"), ("Ctrl-W", "|"), ("Ctrl-W", "|"), ("Ctrl-Z", "old |")] {
    she.press(name)
    expect she.lines() == "red fox|/{line}" and she.marked() == [1]
  }
}
