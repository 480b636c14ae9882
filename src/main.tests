// These tests run the real main on a fake terminal. Time is simulated, so waiting takes no time.
import sockets { FakeSignals }
import system { FakeDisk, FakeEnv, FakeLog, FakeStdin, FakeStdout }
import unix { FakeTerminal }
import extra/tui
import ./board
import ./maker
import ./player
import ./samples { friends_puzzle, small_puzzle }

with Env = FakeEnv.new(),
  Fs, Disk, FileInfo, FileControl = FakeDisk.new(),
  Log = FakeLog.new(),
  Signals = FakeSignals.new(),
  Stdin = FakeStdin { input: [], stays_open: true },
  Stdout, Console = FakeStdout.new(),
  Terminal = FakeTerminal.new()

// The keys with these names arrive together, this long from now.
fn press_at(delay: Duration, names: Str) {
  Stdin.after(delay, names.words().map(name => player.bytes_for(name)).join(""))
}

test "q quits from the menu, and the terminal is put back" {
  // If the q were lost, the program would rightly keep running.
  run_as_written()
  press_at(1s, "Enter")
  press_at(2s, "Esc")
  press_at(3s, "q")
  expect main() == 0 and Terminal.mode is :normal
  expect Stdout.out.contains("goal")
}

test "Ctrl-C isn't a success" {
  run_as_written()
  press_at(1s, "Ctrl-C")
  expect main() == 130
}

test "the terminal is put back after SIGTERM" {
  run_as_written()  // If the signal were lost, the program would rightly keep running.
  Signals.after(1s, :term)
  _ = main()
  expect Terminal.mode is :normal and Signals.exit_signal == :term
}

test "it says so if there's no terminal" {
  Terminal.attached = false
  expect main() == 1 and Log.lines.any(line => line.contains("can't use the terminal"))
}

test "a friend's puzzle can be solved, and Enter then opens the menu" {
  run_as_written()
  Env.arguments = [puzzle_file.save(small_puzzle())]
  press_at(1s, "Tab Bksp")
  press_at(2s, "Enter q")
  expect main() == 0 and Stdout.out.contains("Solved")
}

test "a file that's missing or isn't a puzzle is reported before the screen opens" {
  run_as_written()
  Fs.files["list.txt"] = copy "shopping list".bytes
  (name, message) =
    each(("gone.json", "can't read the puzzle"), ("list.txt", "can't play that file"))
  Env.arguments = [name]
  expect main() == 1 and Stdout.out.is_empty() and Log.lines.any(line => line.contains(message))
}

test "a file of 65,536 bytes opens, and a larger one is refused" {
  run_as_written()
  Env.arguments = ["padded.json"]
  contents = puzzle_file.encode(small_puzzle())
  Fs.files["padded.json"] = contents.pad_end(65_537).into_bytes()
  press_at(1s, "Ctrl-C")
  expect main() == 1 and Stdout.out.is_empty()
  expect Log.lines == ["carets: can't play that file: it has more than 65,536 bytes"]

  Fs.files["padded.json"] = contents.pad_end(65_536).into_bytes()
  expect main() == 130 and Stdout.out.contains("A friend's puzzle")
}

test "a seed deals the same puzzle each time, and another seed doesn't" {
  run_as_written()
  for seed in ["7", "7", "8"] {
    Env.arguments = ["--seed", seed]
    press_at(1s, "Enter Ctrl-S")
    press_at(2s, "Ctrl-C")
    _ = main()
  }

  expect Fs.files["carets-1.json"] == Fs.files["carets-2.json"]
  expect Fs.files["carets-1.json"] != Fs.files["carets-3.json"]
}

test "without a seed, runs don't all deal the same puzzle" {
  run_as_written()
  for _ in 0..2 {
    press_at(1s, "Enter Ctrl-S")
    press_at(2s, "Ctrl-C")
    _ = main()
  }

  expect Fs.files["carets-1.json"] != Fs.files["carets-2.json"]
}

// Presses these groups of keys a second apart, and then Ctrl-C, twice in case it warns. Returns the
// exit code.
fn run_with(groups: [Str]) -> u8 {
  for at, names in groups { press_at(1s * (at + 1), names) }
  press_at(1s * (groups.size + 1), "Ctrl-C Ctrl-C")
  main()
}

// Opens a puzzle, presses these keys, and then quits by Ctrl-C.
fn play(groups: [Str]) {
  Env.arguments = [puzzle_file.save(small_puzzle())]
  expect run_with(groups) == 130
}

const leave_screen = "\x1b[?1049l"

fn times_the_shell_was_shown() -> Int { Stdout.out.utf8_lossy().count(leave_screen) }

fn last_screen() -> tui.Frame {
  var screen = tui.Pane.new(80, 24, 0)
  _ = screen.push(Stdout.out.cut_bytes(leave_screen).0)
  screen.frame(0)
}

test "Ctrl-Z in the menu neither leaves the screen nor undoes a key" {
  run_as_written()
  play(["→", "Esc", "Ctrl-Z", "Esc"])
  expect times_the_shell_was_shown() == 1
  expect last_screen().text().contains("1 key, par 2")
}

// The ways from one screen to another.
table Step        | names: Str {
  escape          | "Esc"
  enter           | "Enter"
  solve           | "Ctrl-R Tab Bksp"
  hint            | "?"
  undo            | "Ctrl-Z"
  enter_and_undo  | "Enter Ctrl-Z"
  escape_and_undo | "Esc Ctrl-Z"
  make            | "m"
  switch_stage    | "Ctrl-T"
}

type Steps = List<Step> where it.size <= 6

test "Ctrl-Z never leaves the screen, wherever she is and in any window" (steps: Steps, rows: u8) {
  run_as_written()
  Terminal.rows = 1 + Int(rows) % 30
  play(steps.map(step => step.names) + ["Ctrl-Z"])
  expect times_the_shell_was_shown() == 1
}

test "with an unsaved draft, it takes two presses of q in a row to quit" {
  run_as_written()
  Env.arguments = ["--seed", "7"]
  (last_keys, exit_code) = each(("q q", 0), ("q", 130), ("q 7 q", 130), ("q Ctrl-L q", 130))
  expect run_with(["Enter →", "Esc", "m a", "Esc", last_keys]) == exit_code
}

// Presses the keys with these names, a second apart. The last has to end the program, and no other.
fn expect_exit(names: Str, exit_code: u8) {
  began = Clock.monotonic()
  pressed = names.words().list()
  for at, name in pressed { press_at(1s * (at + 1), name) }
  expect main() == exit_code
  expect (Clock.monotonic() - began).seconds() == pressed.size
}

test "with an unsaved draft, it takes two presses of Ctrl-C in a row to quit, on any screen" {
  run_as_written()
  Env.arguments = ["--seed", "7"]
  expect_exit("m a b c {each("", "Ctrl-C d", "Ctrl-T", "Esc", "Esc Enter")} Ctrl-C Ctrl-C", 130)
  expect last_screen().text().contains("Unsaved draft. Press Ctrl-C again to quit.")
  expect Terminal.mode is :normal
}

test "with a blank draft, or one that has just been saved, one Ctrl-C quits" {
  run_as_written()
  expect_exit("m {each("", "a Bksp", "a b c Ctrl-T Bksp Ctrl-S")} Ctrl-C", 130)
}

test "a code that isn't known as a key leaves the warning standing" {
  run_as_written()
  expect_exit("m a b c Ctrl-C KeypadMiddle Ctrl-C", 130)
}

test "one key's warning never lets another key quit" {
  run_as_written()
  expect_exit("m a b c Ctrl-N Ctrl-C Ctrl-N Ctrl-C Esc q Ctrl-C q q", 0)
}

// Each key that's one byte, alone and with Alt, and the keys that are longer.
fn every_key() -> List<Text> {
  var keys = Set.of(player.keycaps.flat_map(keycap => keycap.sent))
  for code in 0..128 { keys.extend(["{Char(u8(code))}", "\x1b{Char(u8(code))}"]) }
  for name in ["PageUp", "PageDown"] { keys.add(player.bytes_for(name)) }
  keys.keys()
}

test "no single press of a key throws away an unsaved draft, even after another key's warning" {
  set_time_limit(120s)
  run_as_written()
  (screen, stage) = (each(app.Screen.all), each(maker.Stage.all))
  Terminal.rows = each(1, 24)
  earlier = each("", player.bytes_for("q"), player.bytes_for("Ctrl-C"), player.bytes_for("Ctrl-N"))
  var scene = App.new(1)
  scene.open(small_puzzle())
  for glyph in "ab cd".bytes { scene.maker.press(:change(:insert(board.Glyph(glyph)))) }
  (scene.screen, scene.maker.stage) = (screen, stage)

  var harmful = List<Text>()
  for sent in every_key().filter(key => key != earlier) {
    var state = copy scene
    Signals.exit_signal = none
    Stdin.after(1s, earlier + sent)
    Signals.after(5s, :term)
    _ = run_on_screen(edit state)
    had_quit = Signals.exit_signal is none
    is_kept = samples.written(state.maker.draft.sheet.board()).contains("ab ")
    if had_quit or not is_kept { harmful.push(sent) }
  }

  expect harmful == []
}

test "a signal ends the program at once, even with an unsaved draft" {
  run_as_written()
  press_at(1s, "m a b c")
  Signals.after(2s, each(:term, :int, :hup))
  _ = main()
  expect Terminal.mode is :normal and Signals.exit_signal is not none
}

// Makes README.md's puzzle, and saves it as carets-1.json.
fn make_sleepy_cats() {
  expect run_with(["m {player.sleepy_cats} Ctrl-S"]) == 130
    and last_screen().text().contains("carets-1.json, par 2")
  Stdout.out.clear()
  Env.arguments = ["--edit", "carets-1.json"]
}

test "--edit opens a puzzle in Write, on its first line, with its keys and nothing to undo" {
  run_as_written()
  make_sleepy_cats()
  expect run_with([each("", "Ctrl-Z")]) == 130 and times_the_shell_was_shown() == 1
  frame = last_screen()
  expect frame.text().trim().starts_with("Write")
    and player.listed(frame, "keys") == ["Tab", "Bksp"]
  expect frame.text().contains(">     ┃s l e") and frame.text().contains("2 keys")
  expect player.marked_rows(frame, 1, _ => false) == "|sleepyy cats/|redd foxes"
  expect player.marked_rows(frame, 0, _ => false) == "sleepy cats/red foxes"
}

test "a draft that was opened is saved as the same puzzle in a new file, and isn't unsaved" {
  run_as_written()
  make_sleepy_cats()
  first = copy Fs.files["carets-1.json"]
  is_saved = each(true, false)
  expect run_with(["Ctrl-Z", if is_saved { "Ctrl-S" } else { "" }, "Esc", "q"]) == 0
  expect Fs.files["carets-1.json"] == first
  expect Fs.files.get("carets-2.json") == if is_saved { some(first) } else { none }
}

test "--edit refuses the files that playing does, in the same words" {
  run_as_written()
  contents = puzzle_file.encode(small_puzzle())
  Fs.files["padded.json"] = contents.pad_end(65_537).into_bytes()
  Fs.files["wrong.json"] = contents.replace("red foxes", "red boxes").into_bytes()
  name = each("gone.json", "padded.json", "wrong.json")
  Env.arguments = [name]
  expect main() == 1
  Env.arguments = ["--edit", name]
  expect main() == 1 and Stdout.out.is_empty()
  expect Log.lines.size == 2 and Log.lines[0] == Log.lines[1]
}

test "--edit without a file is a usage error" {
  run_as_written()
  Env.arguments = ["--edit"]
  expect main() == 2 and Stdout.out.is_empty()
}

// Runs the program with these arguments and keys, and returns the screen that they leave.
fn screen_left_by(take arguments: List<Text>, groups: [Str]) -> tui.Frame {
  Env.arguments = arguments
  Stdout.out.clear()
  expect run_with(groups) == 130
  last_screen()
}

test "a puzzle that's made with Ctrl-W is won by it, hints at it and opens with it in the maker" {
  run_as_written()
  writing = "m b i g Space o l d Space c a t s Shift-Tab Enter a Space r e d Space f o x Shift-Tab"
  recorded = screen_left_by([], [writing, "Ctrl-T", "Ctrl-W", "Ctrl-S"])
  expect player.read_rows(recorded, [3, 5], player.is_locked) == "big |cats/a |fox"
  expect recorded.text().contains("carets-1.json, par 1")

  expect screen_left_by(["carets-1.json"], ["Ctrl-W"]).text().contains("Solved at par: 100 points")
  expect player.listed(screen_left_by(["carets-1.json"], ["?"]), "hint") == ["Ctrl-W"]
  expect player.listed(screen_left_by(["--edit", "carets-1.json"], []), "keys") == ["Ctrl-W"]
}

test "Ctrl-W can beat the par of an older file, and is then saved as its solution" {
  run_as_written()

  // Its solution is four Backspaces.
  older = `{"lines":["big old |cats"],"goal":["big cats"],"solution":"LS0tLQ=="}`
  Fs.files["older.json"] = copy older.bytes
  won = screen_left_by(["older.json"], ["Ctrl-W", "Ctrl-S"])
  expect won.text().contains("Solved 3 under par: 400 points")

  shared = screen_left_by(["carets-1.json"], ["Ctrl-W"]).text()
  expect shared.contains("1 key, par 1") and shared.contains("Solved at par")
}

test "Ctrl-W does nothing in the menu, and is one key in a puzzle that the game deals" {
  run_as_written()
  seed: List<Text> = ["--seed", "7"]
  expect screen_left_by(seed, ["Ctrl-W"]).text() == screen_left_by(seed, []).text()

  dealt = screen_left_by(seed, ["Ctrl-W", "Enter"])
  expect player.marked_rows(dealt, 1, _ => false) == "quick oy|tetrs stretch/ba|hfgul ants roar"
  expect dealt.text().contains("0 keys, par 6")

  erased = screen_left_by(seed, ["Ctrl-W", "Enter", "Ctrl-W"])
  expect player.marked_rows(erased, 1, _ => false) == "quick |tetrs stretch/|hfgul ants roar"
  expect erased.text().contains("1 key, par 6")

  knot = screen_left_by(seed, ["End Enter"]).text()
  expect knot.count("┃") == 5 and knot.count("goal") == 5 and knot.contains("Ctrl-W erase word")
}

test "Esc and Tab, sent together, are Shift-Tab, and Esc alone still opens the menu" {
  run_as_written()
  jumped = screen_left_by(["--seed", "7"], ["Enter", "Esc Tab"])
  expect player.marked_rows(jumped, 1, _ => false) == "quick |oytetrs stretch/|bahfgul ants roar"
  expect jumped.text().contains("1 key, par 6") and player.listed(jumped, "keys") == ["Shift-Tab"]
  expect screen_left_by(["--seed", "7"], ["Enter", "Esc", "Tab"])
    .text()
    .contains("back to the puzzle")
}

const first_of_seed_7 = "quick oy|tetrs stretch/ba|hfgul ants roar"

test "README.md's first puzzle runs as shown" {
  run_as_written()
  expect player.seen_board(screen_left_by(["--seed", "7"], ["Enter"])) == first_of_seed_7
  won = screen_left_by(["--seed", "7"], ["Enter", "→ → Del ← ← s"])
  expect won.text().contains("★★★  Solved at par: 100 points")
}

test "after a friend's puzzle, Ctrl-N deals the seed's first puzzle of the menu's level" {
  run_as_written()
  arguments: List<Text> = [puzzle_file.save(friends_puzzle()), "--seed", "7"]
  lockstep = screen_left_by(arguments, ["Ctrl-N"])
  expect lockstep.text().contains("1  Lockstep") and player.seen_board(lockstep) == first_of_seed_7

  back = screen_left_by(arguments, ["Esc", "↓ ↓ ↓", "Esc"])
  expect player.seen_board(back) == "|sleepyy cats/|redd foxes"

  locks = screen_left_by(arguments, ["Esc", "↓ ↓ ↓", "Esc", "Ctrl-N"])
  expect locks.text().contains("4  Locks") and locks.text().contains("par 6")

  // The fake terminal has no colors, so a lock is only underlined.
  expect player.marked_rows(locks, 1, style => style.underline)
    == "shaGgy mu|LEsss/st|riPeD eelSl tRace/frostY rhinos| marchhg"
}

test "each save takes the first free name, and leaves the other files alone" {
  run_as_written()
  Fs.files["gift.json"] = puzzle_file.encode(friends_puzzle()).into_bytes()
  Fs.files["carets-2.json"] = copy "shopping list".bytes
  (presses, name) = each(("Ctrl-S", "carets-1.json"), ("Ctrl-S Ctrl-S", "carets-3.json"))
  expect screen_left_by(["gift.json"], [presses]).text().contains("carets {name}")
  expect Fs.files[name] == Fs.files["carets-1.json"] and Fs.files[name] == Fs.files["gift.json"]
  expect Fs.files["carets-2.json"] == "shopping list"
}
