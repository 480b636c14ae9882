import ./game { Game }
import ./samples { board }

fn generated(seed: Int, level: Level) -> Puzzle {
  var rng = random.new(seed)
  generate(edit rng, level)
}

test "every level's puzzles are solved by their last hidden key, and use the level's twists" {
  level = each(Level.all)
  for seed in 0..10 {
    var attempt = Game.new(generated(seed, level)), seen = List<Twist>()
    expect attempt.board.lines.size == level.lines
    for row, line in attempt.board.text() { expect line != attempt.puzzle.goal[row] }
    for key in copy attempt.puzzle.solution {
      expect not attempt.is_solved()
      seen.extend(twists.of(attempt.board, key))
      attempt.press(key)
    }

    expect attempt.is_solved() and levels.needed_twists(level).all(twist => seen.has(twist))
  }
}

test "a seed always gives the same puzzle, and the next seed another" {
  expect generated(7, :locks) == generated(7, :locks)
    and generated(7, :locks) != generated(8, :locks)
}

fn is_wasteful(moves: [Move]) -> Bool {
  keys = moves.map(move => Key.move(move)) + [Key.change(:backspace)]
  start = board("|abc de/|fgh ijk")
  has_shortcut(Puzzle.new(start, start.after_all(keys).text(), keys))
}

test "a solution with a wasted key or a long way round has a shortcut" {
  expect is_wasteful([:left, :right]) and is_wasteful([:right, :right, :right])

  // Right and Delete would do.
  expect is_wasteful([:right, :right])
  expect not is_wasteful([:word_right]) and not is_wasteful([:end, :left])
}
