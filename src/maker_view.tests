import system { FakeDisk }
import ./app { App }
import ./player
import ./samples { written }
import ./sitting { Sitting }

with Fs, Disk, FileInfo, FileControl = FakeDisk.new()

// It has the lines and keys of README.md's puzzle, and is in Record.
fn sleepy_cats() -> Sitting {
  var she = Sitting.making()
  she.send("sleepyy cats\x1b[H\rredd foxes\x1b[H")
  she.press("Ctrl-T Tab Bksp")
  she
}

test "the maker starts in Write with one empty line, and each stage names its keys" {
  var she = Sitting.making()
  expect she.heading() == "Write 0 keys" and she.lines() == "|" and she.marked() == [0]
  expect she.says("↑ ↓ choose it, Enter adds one") and she.says("Backspace Delete erase")
  expect she.says("Ctrl-W erase word")
  expect she.says("ctrl+t stage  ctrl+k lock  ctrl+z undo  ctrl+s save  ctrl+n new  escape menu")
  she.press("Ctrl-T")
  expect she.heading() == "Record 0 keys"
    and she.says("ctrl+t stage  ctrl+r wipe  ctrl+z undo  ctrl+s save  ctrl+n new  escape menu")
  expect she.says("Ctrl-W erase word")
}

test "the goal follows a lock, and undo in one stage leaves the other alone" {
  var she = sleepy_cats()
  she.press("Ctrl-T Tab Ctrl-K Home")
  expect she.lines() == "|sleepyy cats/|redD foxes" and she.goals() == "sleepy cats/redd foxes"
  she.press("Ctrl-T Ctrl-Z")
  expect she.outcome(2) == "sleepyy| cats/redD| foxes" and she.heading() == "Record 1 key"
  she.press("Ctrl-T Ctrl-Z Ctrl-Z Ctrl-Z")
  expect she.lines() == "|sleepyy cats/|redd foxes" and player.listed(she.frame, "keys") == ["Tab"]
}

test "Write's goal comes from all 500 recorded keys" {
  var she = recording("abc|")
  she.press("← → ".repeat(249) + "← Bksp Ctrl-T")
  expect she.heading() == "Write 500 keys" and she.goals() == "ac"
}

test "Write's goal follows the last recorded key, however many came before it" {
  var she = recording("abc|")
  for _ in 0..250 {
    for (name, goal) in [("x", "abcx"), ("Bksp", "abc")] {
      she.press("{name} Ctrl-T")
      expect she.goals() == goal
      she.press("Ctrl-T")
    }
  }
}

test "carets that merge in Record stay apart in Write, and undo brings them back" {
  var she = Sitting.making()
  she.press("a b Enter c ↑ ←")
  expect she.lines() == "a|b/c|"
  she.press("Ctrl-T ↑ x")
  expect she.outcome(2) == "ax|b/c"
  she.press("Ctrl-T")
  expect she.lines() == "a|b/c|" and she.goals() == "axb/c"
  she.press("Ctrl-T Ctrl-Z Ctrl-Z")
  expect she.outcome(2) == "a|b/c|"
}

test "Backspace removes an empty line, and undo brings it back as the current one" {
  var she = Sitting.making()
  she.press("a Enter Enter b Ctrl-K")
  before = she.frame.text()
  she.press("Bksp")
  expect she.lines() == "a|/|/B|" and she.frame.text() == before
  she.press("↑ Bksp")
  expect she.lines() == "a|/B|" and she.marked() == [0]
  she.press("↓ Ctrl-Z")
  expect she.lines() == "a|/|/B|" and she.marked() == [1]
}

test "Ctrl-R takes back every recorded key, even if she has written since" {
  var she = sleepy_cats()
  she.press("Ctrl-T x Ctrl-R")
  expect she.heading() == "Write 2 keys"
  she.press("Ctrl-T Enter Ctrl-K")
  expect she.heading() == "Record 2 keys"
  she.press("Ctrl-R")
  expect she.heading() == "Record 0 keys" and she.outcome(2) == "|sleepyy cats/x|redd foxes"
}

test "the menu names the maker, and comes back to it as it was" {
  var she = sleepy_cats()
  before = she.frame.text()
  she.press("Esc")
  expect she.says("m make")
  she.press("Enter x Ctrl-Z Ctrl-R Ctrl-N Esc m")
  expect she.frame.text() == before
}

// It has a line for each of these letters, and the last is current.
fn lettered(letters: Str, size: (Int, Int) = (80, 24)) -> Sitting {
  var she = Sitting.making(size)
  she.send(letters.bytes.map(letter => "{Char(letter)}").join("\r"))
  she
}

const twenty = "abcdefghijklmnopqrst"

// Whether the one marked line has this letter, and is in view above its goal.
fn is_writing(she: Sitting, letter: u8) -> Bool {
  [position] = she.marked() else return false
  she.lines().split('/').get(position)?.has(letter) == true
}

test "five lines fit in 80 by 24, however many keys are recorded" {
  var she = lettered("abcde")
  she.press("Ctrl-T")
  she.send("\x1b[Z".repeat(100))
  expect she.outcome(5) == "|a/|b/|c/|d/|e" and not she.says("Page")
  she.press("Ctrl-T")
  expect she.lines() == "a|/b|/c|/d|/e|" and not she.says("Page")
}

test "the current line is in view after each Up and Down, in any window that has room" {
  columns = each(20, 40, 80)
  for rows in [10, 11, 12, 13, 14, 15, 16, 17, 18, 24, 46, 47] {
    var she = lettered(twenty, (columns, rows))
    if she.says_too_small() {
      expect rows < 17 and columns < 80 and not she.says("┃")
      continue
    }

    for (name, letters) in [("↑", twenty.bytes.reversed()), ("↓", copy twenty.bytes)] {
      for letter in letters {
        expect is_writing(she, letter) and she.names_paging() == (she.lines().count("|") < 20)
        she.press(name)
      }
    }
  }
}

test "she can page away from the current line, and any other key brings it back" {
  var she = lettered(twenty)
  she.press("PageUp PageUp PageUp")
  expect she.lines().starts_with("a|/b|") and she.marked().is_empty()
  she.press(
    each(
      "↓",
      "→",
      "x",
      "Enter",
      "Ctrl-K Ctrl-K",
      "Ctrl-Z t",
      "Ctrl-R",
      "Ctrl-C",
      "Ctrl-T Ctrl-T",
      "Esc m",
    )
  )
  expect is_writing(she, 't')
}

test "Page Up pages as usual when it ends a warning, even one that wraps" {
  var she = lettered(twenty, (each(40, 48, 80), 24))
  she.press("PageUp")
  paged = she.frame.text()
  she.press("{each("Ctrl-C", "Ctrl-N")} PageUp")
  expect she.frame.text() == paged
}

test "undo scrolls to the line that it makes current" {
  var she = lettered(twenty)
  she.press("x" + " ↑".repeat(19) + " Ctrl-Z")
  expect is_writing(she, 't')
}

test "the current line stays in view as the window shrinks and grows" {
  var she = lettered("abcdefg")
  for rows in [12, 24, 5, 12, 10] {
    she.resize((80, rows))
    expect if rows == 5 { she.says_too_small() } else { is_writing(she, 'g') }
  }
}

test "in any window, each stage shows every line, or how to reach it, or that it's too small" {
  (letters, keys) = (each("a", "abcde", twenty), each("", "Ctrl-T", "Ctrl-T End Ctrl-T"))
  for columns in [12, 15, 20, 40, 80] {
    for rows in 4..=24 {
      var she = lettered(letters, (columns, rows)), seen = Set<u8>()
      she.press(keys)
      if she.says_too_small() {
        expect not she.says("┃") and (columns < 80 or rows < 10)
        continue
      }

      for name in List.filled(40, "PageUp") + List.filled(40, "PageDown") {
        text = she.frame.text()
        in_sight = letters.bytes.filter(letter => text.contains("{Char(letter)}┃"))
        expect text.count("┃") == in_sight.size
        if in_sight.size < letters.size { expect she.names_paging() }
        seen.extend(in_sight)
        if seen.size == letters.size { break }
        she.press(name)
      }

      expect seen.size == letters.size
    }
  }
}

// A saved puzzle's lines, its goals and the names of its keys.
fn saved(name: Str) -> (Text, Text, Text) {
  opened = puzzle_file.decode(Fs.files[name])
  goals = opened.goal.map(line => line.map(glyph => "{Char(glyph)}").join(""))
  (written(opened.start), goals.join("/"), player.names_of(opened.solution))
}

test "Ctrl-S in either stage saves a puzzle that a friend can win with her keys" {
  var she = sleepy_cats(), opened = App.new(1)
  she.press(each("Ctrl-S", "Ctrl-T Ctrl-S"))
  expect she.says("Saved carets-1.json, par 2.")
  expect saved("carets-1.json")
    == ("|sleepyy cats/|redd foxes", "sleepy cats/red foxes", "Tab Bksp")

  opened.open(puzzle_file.decode(Fs.files["carets-1.json"]))
  var friend = Sitting.new(opened)
  friend.press("Tab Bksp")
  expect friend.says("Solved at par: 100 points")
}

test "the file's solution is cut short, the draft's isn't, and there has to be something to correct" {
  var she = Sitting.making()
  she.press("a b Home Ctrl-T Del → x Bksp Ctrl-S")
  expect saved("carets-1.json") == ("|ab", "b", "Del")
  expect she.says("carets-1.json, par 1") and she.heading() == "Record 4 keys"
  she.press("Ctrl-R → x Bksp Ctrl-S")
  expect she.says("Not saved: there's nothing to correct") and Fs.files.size == 1
}

test "a key that would pass a limit does nothing, and the screen names that limit" {
  var she = Sitting.making()
  she.send("a".repeat(200))
  expect not she.says("200")
  she.press("a")
  expect she.says("At most 200 characters")
  expect written(she.app.maker.draft.sheet.board()) == "a".repeat(200) + "|"

  she.press("Ctrl-T x Ctrl-S")
  expect she.says("Not saved") and she.says("more than 200 characters") and Fs.files.is_empty()
  she.press("Bksp Bksp Ctrl-S")
  expect she.says("par 3") and saved("carets-1.json").1 == "a".repeat(199)

  she.send("\x1b[D".repeat(497))
  expect she.heading() == "Record 500 keys" and not she.says("At most")
  she.press("←")
  expect she.heading() == "Record 500 keys" and she.says("At most 500 keys")

  she.press("Ctrl-T" + " Enter".repeat(19))
  expect not she.says("At most")
  she.press("Enter")
  sheet = she.app.maker.draft.sheet
  expect she.says("At most 20 lines") and sheet.lines.size == 20 and sheet.current == 19
  expect she.marked() == [she.lines().count("/")]
}

test "a save that fails says so, and the next takes the first free name" {
  var she = sleepy_cats()
  Fs.files["carets-1.json"] = copy "shopping list".bytes
  room = replace(edit Fs.free_bytes, 0)
  she.press("Ctrl-S")
  expect she.says("Not saved") and is_warned_by_q(she)
  Fs.free_bytes = room
  she.press("Ctrl-S")
  expect she.says("carets-2.json") and Fs.files["carets-1.json"] == "shopping list"
}

test "the maker has no hints and no word filter" {
  var she = Sitting.making()
  she.send("craps\x14\x7f")
  before = she.frame.text()
  she.send("?")
  expect she.frame.text() == before
  she.press("Ctrl-S")
  expect saved("carets-1.json") == ("craps|", "crap", "Bksp")
}

// Whether q in the menu would only warn her. It leaves her own screen as it is.
fn is_warned_by_q(she: Sitting) -> Bool {
  var twin = Sitting.new(she.app)
  twin.press("Esc q")
  expect twin.says("Unsaved draft") != twin.session.has_quit()
  twin.says("Unsaved draft")
}

test "a draft is unsaved just while its lines, locks, carets or keys differ from the last save" {
  var she = Sitting.making()
  she.press("a b Enter c Ctrl-T Bksp ← Ctrl-T Ctrl-S")
  (names, is_unsaved) = each(
    ("", false),
    ("x", true),
    ("Enter", true),
    ("Ctrl-K", true),
    ("←", true),
    ("Ctrl-Z", true),
    ("Ctrl-T →", true),
    ("Ctrl-T Ctrl-Z", true),
    ("Ctrl-T Ctrl-Z →", true),
    ("Ctrl-T Ctrl-R Ctrl-S", true),
    ("↑ Ctrl-T", false),
    ("x Bksp", false),
    ("x Ctrl-Z", false),
    ("Ctrl-T Ctrl-R Bksp ←", false),
    ("x Ctrl-S", false),
    ("x Ctrl-S Ctrl-Z", true),
  )

  she.press(names)
  expect is_warned_by_q(she) == is_unsaved
}

test "Ctrl-N starts a blank draft, in Write and with nothing to undo" {
  var she = sleepy_cats()
  she.press(each("Ctrl-N Ctrl-N", "Ctrl-S Ctrl-N"))
  blank = Sitting.making().frame.text()
  expect she.frame.text() == blank and not is_warned_by_q(she)
  she.press("Ctrl-Z")
  expect she.frame.text() == blank
}

test "a warning is ended by any other key, even one that does nothing" {
  between =
    each("7", "\x1b[6~", "\x1bOP", "\x1b[A", "\x1a", "\x0b", "\x17", "Q", "\x1b[200~q\x1b[201~")
  ways = [("", "Ctrl-N"), ("Esc", "q"), ("", "Ctrl-C"), ("Esc", "Ctrl-C"), ("Esc Enter", "Ctrl-C")]
  for (way_there, asking) in ways {
    var she = sleepy_cats()
    she.press("{way_there} {asking}")
    expect she.says("Unsaved draft. Press {asking} again")
    she.send(between)
    expect not she.says("Unsaved")
    she.press(asking)
    expect she.says("Unsaved draft") and not she.session.has_quit()
    expect she.app.maker.draft.sheet.lines.size == 2
  }
}

test "one warning doesn't stand for the other" {
  var she = sleepy_cats()
  she.press("Ctrl-N Esc q")
  expect she.says("Press q again") and not she.session.has_quit()
  she.press("m Ctrl-N")
  expect she.says("Press Ctrl-N again") and she.heading() == "Record 2 keys"
}

test "Ctrl-C only warns, and each warning names the key that she just pressed" {
  var she = Sitting.making()
  she.press("a b c")
  for name in ["Ctrl-N", "Ctrl-C", "Ctrl-N", "Ctrl-C"] {
    she.press(name)
    expect she.says("Unsaved draft. Press {name} again") and she.lines() == "abc|"
  }

  she.press("d")
  expect not she.says("Unsaved") and she.lines() == "abcd|"
  she.press("Esc")
  for name in ["q", "Ctrl-C", "q"] {
    she.press(name)
    expect she.says("Unsaved draft. Press {name} again to quit.") and not she.session.has_quit()
  }
}

test "a click or a resize isn't a key, so the warning stands" {
  var she = sleepy_cats()
  she.press("Esc q")
  she.send("\x1b[<0;3;2M\x1b[<0;3;2m")
  she.resize((60, 20))
  she.press("q")
  expect she.session.has_quit()
}

test "the puzzle in play and the draft each wait while she's with the other" {
  var she = Sitting.new(App.new(7))
  she.press("Enter →")
  playing = she.frame.text()
  she.press("Esc m a Esc Esc")
  expect she.frame.text() == playing and she.says("1 key,")
  she.press("Esc q")
  expect she.says("Unsaved draft") and not she.session.has_quit()
  she.press("m")
  expect she.lines() == "a|"
  she.press("Ctrl-N")
  expect she.says("Unsaved draft") and she.lines() == "a|"
  she.press("b Ctrl-N")
  expect she.says("Unsaved draft") and she.lines() == "ab|"
  she.press("Esc q q")
  expect she.session.has_quit()
}

// She has written these lines, which have no locks, and gone on to Record.
fn recording(lines: Str) -> Sitting {
  var she = Sitting.making()
  typed = lines.split('/').map(line => {
    line.replace("|", "") + "\x1b[D".repeat(line.size - 1 - line.find_or_end('|'))
  })

  she.send(typed.join("\r"))
  expect she.lines() == lines
  she.press("Ctrl-T")
  she
}

test "Ctrl-W is recorded as one key, and one Ctrl-Z brings back all that it erased" {
  lines = "|abc/ab|cd/  |x/one two|"
  var she = recording(lines)
  she.press("Ctrl-W")
  expect she.outcome(4) == "|abc/|cd/|x/one |" and she.heading() == "Record 1 key"
  she.press("Ctrl-Z")
  expect she.outcome(4) == lines and she.heading() == "Record 0 keys"
}

test "Ctrl-W merges two carets in one word, and Ctrl-Z brings both back" {
  var she = recording("ab|cdef gh/abcd|")
  she.press("↑")
  expect she.outcome(2) == "ab|cd|ef gh/abcd"
  she.press("Ctrl-W")
  expect she.outcome(2) == "|ef gh/abcd"
  she.press("Ctrl-Z")
  expect she.outcome(2) == "ab|cd|ef gh/abcd"
}

test "carets on one line each erase their own word, until they meet" {
  var she = recording("one| two three/abcdefg|")
  for (name, line) in [("↑", "one| two| three"), ("Ctrl-W", "| | three"), ("Ctrl-W", "| three")] {
    she.press(name)
    expect she.outcome(2) == "{line}/abcdefg"
  }
}

test "in Write, Ctrl-W goes to the current line alone, and doesn't remove an empty one" {
  var she = Sitting.making()
  she.send("red fox\rold cat")
  for (name, line) in [("Ctrl-W", "old |"), ("Ctrl-W", "|"), ("Ctrl-W", "|"), ("Ctrl-Z", "old |")] {
    she.press(name)
    expect she.lines() == "red fox|/{line}" and she.marked() == [1]
  }
}
