// The whole screen is compared with a slow, plain model of the maker, whose lines are just text.
import random
import system { FakeDisk }
import ./player
import ./puzzle { Puzzle }
import ./puzzle_file
import ./samples { written }
import ./sitting { Sitting }

with Fs, Disk, FileInfo, FileControl = FakeDisk.new()

data Model {
  lines: List<Text> = ["|"],
  current: Int = 0,
  keys: List<Key> = [],
  is_recording: Bool = false,
  undo: List<(List<Text>, Int)> = [],
  kept: (List<Text>, List<Key>) = (["|"], []),
  is_warned: Bool = false,
}

fn Model.start(self) -> board.Board { samples.board(@lines.join("/")) }

fn Model.after_keys(self, count: Size) -> board.Board { @start().after_all(@keys[..count]) }

fn Model.goal(self) -> Text {
  written(@after_keys(@keys.size)).replace("|", "").lower_ascii().replace("_", " ")
}

// Returns none if there's nothing to correct.
fn Model.puzzle(self) -> Puzzle? {
  goal = samples.board(@goal()).text()
  var needed = 0
  while @after_keys(needed).text() != goal { needed += 1 }
  if needed == 0 { none } else { Puzzle.new(@start(), goal, @keys[..needed]) }
}

fn Model.press(edit self, name: Str) {
  was_warned = replace(edit @is_warned, false)
  match name {
    "Ctrl-T" => @is_recording = not @is_recording
    "Ctrl-S" => if @puzzle() is not none { @kept = (@lines, @keys) }
    "Ctrl-N" if was_warned or @kept == (@lines, @keys) => self = Model {}
    "Ctrl-N" => @is_warned = true
    "PageDown" => {}
    else => if @is_recording { @record(name) } else { @write(name) }
  }
}

fn Model.record(edit self, name: Str) {
  match name {
    "Ctrl-Z" => _ = @keys.pop()
    "Ctrl-R" => @keys.clear()
    "Enter" | "Ctrl-K" => {}
    else => @keys.push(player.keycap_named(name).key)
  }
}

fn Model.write(edit self, name: Str) {
  before = (copy @lines, @current)
  line = copy @lines[@current]
  match name {
    "Ctrl-Z" => {
      if @undo.pop() is some(earlier) { (@lines, @current) = earlier }
      return
    }
    "Ctrl-R" => {}
    "↑" => if @current > 0 { @current -= 1 }
    "↓" => if @current + 1 < @lines.size { @current += 1 }
    "Enter" => {
      @current += 1
      @lines.insert(@current, "|")
    }
    "Bksp" if line == "|" and @lines.size > 1 => {
      @lines.remove(@current)
      if @current > 0 { @current -= 1 }
    }
    "Ctrl-K" => if line.find('|') is some(bar) and bar > 0 {
      @lines[@current] = "{line[..bar - 1]}{toggled(line[bar - 1..bar])}{line[bar..]}"
    }
    else => @lines[@current] = written(samples.board(line).after(player.keycap_named(name).key))
  }

  if @lines != before.0 { @undo.push(before) }
}

table toggled(letter: Str) -> Str {
  "a"  => "A"
  "A"  => "a"
  "b"  => "B"
  "B"  => "b"
  " "  => "_"
  else => " "
}

// With only two letters, keys often bring back an earlier text.
const names = "a b Space Bksp Del ← → ↑ ↓ Home End Tab Shift-Tab Enter Ctrl-K Ctrl-Z Ctrl-R Ctrl-T "
  + "Ctrl-S Ctrl-N PageDown Ctrl-W"

// The window is large enough to show every line whole, and every recorded key in one row.
const window = (300, 70)

// A friend who presses the file's keys sees, after each one, just what she saw as she recorded it.
fn expect_same_for_a_friend(model: Model, contents: [u8]) {
  shared = puzzle_file.decode(contents)
  expect shared == model.puzzle()
  var friend = Sitting.opening(shared, window)
  for at, key in shared.solution {
    friend.press(player.keycap_for(key).name)
    expect friend.lines() == written(model.after_keys(at + 1)) and friend.goals() == model.goal()
  }

  expect friend.says("100 points")
}

fn expect_agreement(pressed: [Str]) {
  var model = Model {}, she = Sitting.in_menu(seed: 1, size: window)
  she.press("Enter → Esc m")
  round = copy she.app.round
  for name in pressed {
    // maker_view.tests has the limits.
    if model.lines.size == 20 { return }
    model.press(name)
    she.press(name)
    stage = if model.is_recording { "Record" } else { "Write" }
    expect she.heading() == "{stage} {model.keys.size.with_noun("key", "keys")}"
    expect she.listed("keys") == model.keys.map(key => player.keycap_for(key).name)
    expect she.says("Unsaved draft") == model.is_warned
    if model.is_recording {
      expect she.outcome(model.lines.size) == written(model.after_keys(model.keys.size))
    } else {
      expect she.lines() == model.lines.join("/") and she.goals() == model.goal()
      expect she.marked() == [model.current]
    }

    contents = Fs.files.swap_remove("carets-1.json")
    expect (contents is not none) == (name == "Ctrl-S" and model.puzzle() is not none)
    if contents is some(saved) { expect_same_for_a_friend(model, saved) }
  }

  expect she.app.round == round
}

type Choices = List<u8> where it.size <= 30

test "the maker agrees with a plain model" (choices: Choices) {
  all_names = names.words().list()
  expect_agreement(choices.map(choice => all_names[Int(choice) % all_names.size]))
}

test "it agrees through long sittings" {
  var rng = random.new(each(0..6))
  weighted = "{names} a b a b Space Enter Ctrl-K Ctrl-Z Bksp"
  all_names = weighted.words().list()
  expect_agreement(List.filled_by(400, _ => all_names[rng.below(all_names.size)]))
}
