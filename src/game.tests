import ./samples { small_puzzle, written }

test "undo brings back deleted letters and merged carets" {
  var game = Game.new(small_puzzle())
  game.press(:change(:delete))
  game.press(:move(:up))
  expect written(game.board) == "|leepyy cats/edd Foxes"
  game.undo()
  expect written(game.board) == "|leepyy cats/|edd Foxes"
  game.undo()
  game.undo()
  expect game == Game.new(small_puzzle())
}

test "a solved game takes no more keys, until one is undone" {
  var game = Game.new(small_puzzle())
  for key in small_puzzle().solution { game.press(key) }
  game.press(:change(:backspace))
  expect game.is_solved() and game.keys.size == 2
  game.undo()
  game.press(:move(:end))
  expect written(game.board) == "sleepyy cats|/redd Foxes|"
}

test "keys that were undone are free, but hints aren't forgotten" {
  var game = Game.new(small_puzzle())
  game.press(:move(:end))
  game.undo()
  expect game.points() is none
  for key in small_puzzle().solution { game.press(key) }
  game.take_hint()
  expect game.points() == 100

  game.restart()
  game.take_hint()
  game.restart()
  for key in small_puzzle().solution { game.press(key) }
  expect game.points() == 50
}

test "hints end with the whole solution" {
  var game = Game.new(small_puzzle())
  for _ in 0..5 { game.take_hint() }
  expect game.hinted_keys() == small_puzzle().solution
}

test "a friend gets the shorter of the two solutions" {
  short = small_puzzle()
  long = Puzzle.new(short.start, short.goal, [Key.move(:right)] + short.solution)
  for (recorded, played) in [(long, short), (short, long)] {
    var game = Game.new(recorded)
    for key in played.solution {
      expect game.puzzle_to_share() == recorded
      game.press(key)
    }

    expect game.puzzle_to_share() == short
  }
}

type Step = press(Key) | undo | restart

test "undo agrees with a stack of earlier boards" (steps: List<Step>) {
  var game = Game.new(small_puzzle()), boards: List<Text> = [written(game.board)]
  for step in steps {
    match step {
      :press(key) => if not game.is_solved() {
        game.press(key)
        boards.push(written(game.board))
      }
      :undo => {
        game.undo()
        boards.truncate(max(boards.size - 1, 1))
      }
      :restart => {
        game.restart()
        boards.truncate(1)
      }
    }

    expect boards.last() == written(game.board) and game.keys.size == boards.size - 1
  }
}
