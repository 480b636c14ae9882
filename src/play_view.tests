// A puzzle's screen: its keys, undo, hints, the score and saving.
import random
import system { FakeDisk }
import extra/tui
import ./board { Key }
import ./levels { Level }
import ./player
import ./puzzle_file
import ./samples { friends_puzzle, small_puzzle, solved_by, uneven_puzzle, written }
import ./sitting { Sitting }

with Fs, Disk, FileInfo, FileControl = FakeDisk.new()

test "typing and deleting reach every caret, and a lock holds" {
  she = Sitting.playing().after("Tab → Del b")
  expect she.says("s l e e p y y · b┃a t s") and she.says("r e d d · b┃f o x e s")
}

test "25 keys after a hint all reach both carets" {
  var she = Sitting.opening(friends_puzzle())
  she.press_together("?" + " →".repeat(25))
  expect she.lines() == "sleepyy cats|/redd foxes|" and she.says(" 25 keys,")
}

test "a key after the solution changes nothing on the screen" {
  var she = Sitting.playing().after("Tab Bksp")
  solved = she.text()
  she.press(each("x", "Bksp", "↑", "?"))
  expect she.text() == solved
}

test "Ctrl-Z undoes a key, and Ctrl-R undoes them all" {
  expect Sitting.playing().after("Tab x ↑ Ctrl-Z").text() == Sitting.playing().after("Tab x").text()
  expect Sitting.playing().after("Tab a b Ctrl-R").text() == Sitting.playing().text()
}

test "Ctrl-Z takes back the key that solved the puzzle, and its score" {
  var she = Sitting.opening(friends_puzzle()).after("Tab Bksp")
  expect she.says("100 points")
  she.press("Ctrl-Z")
  expect she.lines() == "sleepyy| cats/redd| foxes"
  expect she.says(" 1 key,") and not she.says("points")
}

test "the heading counts the carets that are left, and turns yellow over par" {
  expect Sitting.playing().says("2 carets") and Sitting.playing().after("↑").says("1 caret ")
  (names, color) = each(("x x", tui.Color.usual), ("x x x", tui.Color.yellow))
  heading = Sitting.playing().after(names).frame.runs()[0]
  expect heading.first_where(run => run.text.contains("par 2"))?.style.color == color
}

test "a friend's puzzle is called that, and not a level" {
  expect Sitting.opening(small_puzzle()).text().trim().starts_with("A friend's puzzle")
}

test "a hint shows the next recorded key, and costs points" {
  expect Sitting.playing().after("?").says("hint   Tab\n")
  expect Sitting.playing().after("? ?").says("hint   Tab Bksp")
  expect Sitting.playing().after("? Tab Bksp").says("★☆☆  Solved at par: 50 points")
}

test "every level fits the screen, and a player who follows its hints solves it" {
  var she = Sitting.in_menu(seed: each(1, 2))
  she.press("↓ ".repeat(each(0..Level.all.size)) + "Enter" + " ?".repeat(30))
  expect she.app.round.map(round => written(round.game.puzzle.start)) == she.lines()
  she.press(she.listed("hint").join(" "))
  expect she.says("Solved at par: 0 points")
}

test "extra keys cost points" {
  expect Sitting.playing().after("→ Tab Bksp").says("★★☆  Solved 1 over par: 66 points")
}

test "beating par scores over 100, and Ctrl-S then saves her solution" {
  she = Sitting.playing(solved_by("|sleepyy cats/|redd Foxes", "→ Tab Bksp"))
    .after("Tab Bksp Ctrl-S")
  expect she.says("★★★  Solved 1 under par: 150 points")
  expect puzzle_file.decode(Fs.files["carets-1.json"]) == small_puzzle()
}

test "Ctrl-S saves the puzzle as it began, and names the file" {
  expect Sitting.playing().after("Tab x Ctrl-S").says("carets carets-1.json")
  expect puzzle_file.decode(Fs.files["carets-1.json"]) == small_puzzle()
}

test "a save that fails says so, and the game goes on" {
  Fs.free_bytes = 0
  var she = Sitting.playing().after("Ctrl-S")
  expect she.says("Not saved")
  she.press("Tab Bksp")
  expect she.says("Solved")
}

type Action = press(Key) | undo | restart | hint | save | page_down | visit_menu
type Actions = List<Action> where it.size <= 12

// A stack of earlier boards says what the screen should show after each action. A puzzle with no
// level is a friend's.
fn expect_agreement(actions: [Action], level: Level?) {
  dealt = uneven_puzzle()
  var she = if level is some(chosen) {
    Sitting.playing(dealt, level: chosen)
  } else {
    Sitting.opening(dealt)
  }

  var boards = List.filled(1, dealt.start), hints = 0
  for action in actions {
    current = copy boards[boards.size - 1]
    is_solved = current.text() == dealt.goal
    match action {
      :press(key) => {
        she.press(player.keycap_for(key).name)
        if not is_solved { boards.push(current.after(key)) }
      }
      :undo => {
        she.press("Ctrl-Z")
        boards.truncate(max(boards.size - 1, 1))
      }
      :restart => {
        she.press("Ctrl-R")
        boards.truncate(1)
      }
      :hint => {
        she.press("?")
        if not is_solved { hints = min(hints + 1, 3) }
      }
      :save => she.press("Ctrl-S")
      :page_down => she.press("PageDown")
      :visit_menu => she.press_together("Esc x ↓ Ctrl-R Ctrl-W Ctrl-Z Esc")
    }

    expect she.lines() == written(boards[boards.size - 1])
    expect she.says("Solved") == (boards[boards.size - 1].text() == dealt.goal)
    expect she.says(" {(boards.size - 1).with_noun("key", "keys")}, par 3")
    expect she.listed("hint").join(" ") == ["End", "x", "y"][..hints].join(" ")
  }
}

test "the screen agrees with a stack of earlier boards" (actions: Actions, level: Level?) {
  expect_agreement(actions, level)
}

fn pressing(keys: [Key]) -> List<Action> { keys.map(key => Action.press(key)) }

// Drawn actions are too few to solve a puzzle or to make a long game, so these set the scene.
test "it agrees after each action, whatever her hints and keys, and even once it's solved" {
  (level, hints, wasted) = (each(none, some(Level.knot)), each(0, 1, 3), each(0, 25))
  scene = List.filled(hints, Action.hint)
    + pressing(List.filled(wasted, Key.move(:right)))
    + pressing(uneven_puzzle().solution[..each(2, 3)])

  for action in [Action.press(:move(:up)), :undo, :restart, :save, :page_down, :visit_menu, :hint] {
    expect_agreement(scene + [action, :undo, :press(:change(:backspace))], level)
  }
}

test "it agrees all through a game that's longer than any solution, and as that's undone" {
  var rng = random.new(1), actions = List.filled(each(0, 1, 3), Action.hint)
  moves = board.Move.all.filter(move => move is not :up | :down)
  for _ in 0..350 {
    // The lines stay short enough to read, and keep their carets.
    move = Key.move(moves[rng.below(moves.size)])
    actions.append(pressing([move, :change(:insert('z')), :change(:backspace)]))
  }

  for keycap in player.keycaps { actions.append([:press(keycap.key), :undo]) }
  expect_agreement(actions + List.filled(3 * 350, Action.undo), none)
}
