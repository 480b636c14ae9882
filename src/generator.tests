import ./game { Game }
import ./notation
import ./player
import ./samples { board, solved_by }
import ./words

fn generated(seed: Int, level: Level) -> Puzzle {
  var rng = random.new(seed)
  generate(edit rng, level)
}

test "every level's puzzles are solved by their last hidden key, and use the level's twists" {
  level = each(Level.all)
  for seed in 0..10 {
    var attempt = Game.new(generated(seed, level)), seen = List<Twist>()
    expect attempt.board.lines.size == level.lines
    for row, line in attempt.board.text() { expect line != attempt.puzzle.goal[row] }
    for key in copy attempt.puzzle.solution {
      expect not attempt.is_solved()
      seen.extend(twists.of(attempt.board, key))
      attempt.press(key)
    }

    expect attempt.is_solved() and levels.needed_twists(level).all(twist => seen.has(twist))
  }
}

test "a puzzle has real words, its level's keys and locks, and no shortcut" {
  level = each(Level.all)
  dealt = generated(each(20, 21, 22), level)
  known = words.Kind.all.flat_map(kind => kind.words.words().list())
  for line in dealt.goal {
    expect line.map(glyph => u8(glyph)).utf8_lossy().split(' ').all(word => known.has(word))
  }

  keys = dealt.solution
  expect keys.count(key => key is :change(_)) == level.edits
  expect not keys.has(:change(:erase_word))
  expect keys.all(key => key is not :move(_) or levels.moves(level).any(move => key == :move(move)))
  has_locks = dealt.start.lines.any(line => line.any(letter => letter.is_locked))
  expect has_locks == (level is :locks | :tangle | :knot)
  expect not can_skip_ahead(dealt)
}

fn wins(dealt: Puzzle, keys: [Key]) -> Bool {
  var attempt = Game.new(dealt)
  for key in keys { attempt.press(key) }
  attempt.is_solved()
}

// Whether a player wins if she leaves out a stretch of the solution, or presses any one key
// instead.
fn can_skip_ahead(dealt: Puzzle) -> Bool {
  keys = dealt.solution
  for from in 0..keys.size {
    for to in from + 1..=keys.size {
      if wins(dealt, keys[..from] + keys[to..]) { return true }
      if to - from > 1
          and player.keycaps.any(keycap => wins(dealt, keys[..from] + [keycap.key] + keys[to..])) {
        return true
      }
    }
  }

  false
}

test "no puzzle that's dealt lets a player skip ahead" {
  for seed in 0..200 { expect not can_skip_ahead(generated(seed, :word_jumps)) }
}

test "a shortcut is found just when a player can skip ahead" {
  set_time_limit(120s)
  names = "← Shift-Tab End ↑ Bksp Del x".words().list()
  for number in 0..names.size.pow(5) {
    chosen = List.filled_by(5, place => names[number / names.size.pow(place) % names.size])
    made = solved_by("ab cD|/ef ghi|", chosen.join(" ")) catch :already_solved | :runs_past_goal {
      continue
    }

    expect has_shortcut(made) == can_skip_ahead(made)
  }
}

test "a level has the twist that its lesson teaches" {
  taught: List<(Level, Twist)> = [
    (:line_ends, :line_end),
    (:word_jumps, :spread),
    (:locks, :lock),
    (:merging, :merge),
  ]
  for (level, twist) in taught {
    expect levels.needed_twists(level).has(twist) and levels.needed_twists(:knot).has(twist)
  }
}

test "Tangle has all that the three levels before it teach" {
  for level in [Level.word_jumps, Level.locks, Level.merging] {
    expect levels.needed_twists(level).all(twist => levels.needed_twists(:tangle).has(twist))
  }
}

test "a seed always gives the same puzzle, and the next seed another" {
  expect generated(7, :locks) == generated(7, :locks)
    and generated(7, :locks) != generated(8, :locks)
}

test "a solution with a wasted key or a long way round has a shortcut" {
  (moves, is_wasteful) = each(
    ("← →", true),
    ("→ → →", true),
    ("→ →", true),  // Right and Delete would do.
    ("Tab", false),
    ("End ←", false),
  )

  expect has_shortcut(solved_by("|abc de/|fgh ijk", "{moves} Bksp")) == is_wasteful
}

test "it's a shortcut if the goal is reached before the keys run out" {
  // Without the c, End, Shift-Tab and e are enough.
  lines = "sweet beave|rs xercise/|mighty ferrets scape/soggy rams xplore|"
  expect has_shortcut(solved_by(lines, "End c Shift-Tab e End Bksp"))
}

test "a shortcut may type a letter that the solution doesn't" {
  // An s can replace Right, l and Shift-Tab.
  lines = "Lively |kojI/giants| bLushjg/h|oti llamAs swinG/|bigg moths dIne"
  expect has_shortcut(solved_by(lines, "Tab Bksp Tab ↑ → l Shift-Tab Tab Bksp ← Bksp"))
}

// The words that a player sees if she follows the solution.
fn words_on_the_way(dealt: Puzzle) -> Set<Text> {
  var attempt = Game.new(dealt), lines = dealt.start.text()
  for key in dealt.solution {
    attempt.press(key)
    lines.append(attempt.board.text())
  }

  Set.of(lines.flat_map(line => notation.format_text(line).words().map(word => copy word)))
}

test "a rude word that's left by a typo, or by a key on the way, isn't dealt" {
  (seed, level, word) = each(
    (5704, Level.merging, "raccoons"[3..]),
    (1269, Level.word_jumps, "raccoon"[3..]),
    (37, Level.merging, "rehearse"[4..]),
    (1353, Level.lockstep, "piss"),
    (5776, Level.lockstep, "peacocks"[3..]),
    (321, Level.knot, "peacocks"[3..]),
  )

  expect not words_on_the_way(generated(seed, level)).has(word)
}

test "a seed whose first puzzle is clean keeps it" {
  expect generated(7, :lockstep).start == board("quick oy|tetrs stretch/ba|hfgul ants roar")
}

// Each seed dealt these two puzzles in turn before there was a Ctrl-W.
test "a puzzle that Ctrl-W would shorten is skipped, and its seed deals the next" {
  (seed, level, skipped, next) = each(
    (
      68,
      Level.lockstep,
      solved_by("smiling cubs dero|w/beetles addi|ve", "← ← Bksp Bksp"),
      solved_by("bnewes| whisper/puzzled cooks rrsac|e", "← ← Bksp ← Bksp"),
    ),
    (
      73,
      Level.merging,
      solved_by(
        "careful |laapes djhike/e|legant snails cryr/slot|hs grinu",
        "↓ End Bksp ← ↑ ↑ Bksp Bksp",
      ),
      solved_by(
        "cows sn|ugge/thir|syy robins whiste/squids| nesw",
        "↑ End ← l Shift-Tab → ↓ Bksp t",
      ),
    ),
  )

  expect has_shortcut(skipped) and can_skip_ahead(skipped) and generated(seed, level) == next
}
