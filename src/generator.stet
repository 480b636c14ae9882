// Builds puzzles by playing hidden keys, and throws away the dull ones and the rude ones.
import random { Rng }
import ./board { Board, Caret, Edit, Glyph, Key, Letter, Move, played }
import ./levels { Level }
import ./puzzle { Puzzle }
import ./rude_words
import ./spelling { Outline }
import ./twists { Twist }

const shortest_word = 4
const longest_word = 7  // Three words this long use up a line's stand-ins.
const most_moves_in_a_row = 3
const lock_chance = 0.13

pub fn generate(edit rng: Rng, level: Level) -> Puzzle {
  // A player who follows the solution never sees a listed word.
  claim every pressed in 0..=result.solution.size { is_clean_after(result, pressed) }

  loop {
    outline = Outline { start: random_start(edit rng, level), keys: random_keys(edit rng, level) }
    if not is_lively(outline, levels.needed_twists(level)) { continue }
    candidate = spelling.spell(edit rng, outline) else continue
    if shows_a_rude_word(candidate) { continue }
    if is_misspelled_throughout(candidate) and not has_shortcut(candidate) { return candidate }
  }
}

fn random_start(edit rng: Rng, level: Level) -> Board {
  has_locks = levels.needed_twists(level).has(:lock)
  lines = List.filled_by(level.lines, _ => random_line(edit rng, has_locks))
  carets = List.filled_by(lines.size, row => Caret { row, column: rng.between(0, lines[row].size) })
  Board.of(lines, carets) else panic("each caret is in its line")
}

fn random_line(edit rng: Rng, has_locks: Bool) -> List<Letter> {
  var line = List<Letter>(), used = 0
  for word in 0..rng.between(2, 3) {
    if word > 0 { line.push(Letter { glyph: ' ' }) }
    for _ in 0..rng.between(shortest_word, longest_word) {
      glyph = Glyph(spelling.line_stand_ins[used])
      line.push(Letter { glyph, is_locked: has_locks and rng.chance(lock_chance) })
      used += 1
    }
  }

  line
}

// A few moves and then an edit, several times over. The keys type stand-ins.
fn random_keys(edit rng: Rng, level: Level) -> List<Key> {
  moves = levels.moves(level)
  var keys = List<Key>()
  for round in 0..level.edits {
    // Now and then two edits come together, as when a letter is replaced.
    if round == 0 or not rng.chance(0.15) {
      for _ in 0..rng.between(1, most_moves_in_a_row) {
        keys.push(:move(moves[rng.below(moves.size)]))
      }
    }

    typed = Edit.insert(Glyph(spelling.typed_stand_ins[round]))
    edits: [Edit; 5] = [typed, typed, :backspace, :backspace, :delete]
    keys.push(:change(edits[rng.below(edits.size)]))
  }

  keys
}

// Whether every key does something other than take back the one before, and each of these twists
// comes up.
fn is_lively(outline: Outline, needed: [Twist]) -> Bool {
  var seen = List<Twist>(), current = copy outline.start, previous: Board? = none
  for key in outline.keys {
    next = current.after(key)
    if next == current or previous == next { return false }
    seen.extend(twists.of(current, key))
    previous = replace(edit current, next)
  }

  needed.all(twist => seen.has(twist))
}

fn shows_a_rude_word(candidate: Puzzle) -> Bool {
  claim result
    == any pressed in 0..=candidate.solution.size { not is_clean_after(candidate, pressed) }

  for pressed in 0..candidate.solution.size + 1 {
    lines = candidate.start.after_all(candidate.solution.first_items(pressed)).text()
    is_rude = lines.any(line => rude_words.are_in(line))
    prove is_rude == not is_clean_after(candidate, pressed)
    if is_rude { return true }
  }

  false
}

spec fn is_clean_after(built: Puzzle, pressed: Size) -> Bool {
  every line in played(built.start, built.solution.first_items(pressed)).text() {
    not rude_words.are_in(line)
  }
}

fn is_misspelled_throughout(candidate: Puzzle) -> Bool {
  for row, line in candidate.start.text() {
    if line == candidate.goal[row] { return false }
  }

  true
}

// Whether some stretch of the solution can be left out, or replaced by one key. If so, par would be
// too easy, and the level's twists might not matter.
fn has_shortcut(candidate: Puzzle) -> Bool {
  keys = candidate.solution
  replacements = Move.all.map(move => Key.move(move))
    + [Key.change(:backspace), Key.change(:delete), Key.change(:erase_word)]
    + "abcdefghijklmnopqrstuvwxyz ".bytes.map(byte => Key.change(:insert(Glyph(byte))))

  var before = copy candidate.start
  for from, skipped in keys {
    for to in from + 1..=keys.size {
      if reaches(before, keys[to..], candidate.goal) { return true }
      if to - from == 1 { continue }
      for key in replacements {
        if reaches(before.after(key), keys[to..], candidate.goal) { return true }
      }
    }

    before = before.after(skipped)
  }

  false
}

// A game ends as soon as its text matches, so there may be keys left over.
fn reaches(start: Board, keys: [Key], goal: [List<Glyph>]) -> Bool {
  var current = copy start
  for key in keys {
    if current.text() == goal { return true }
    current = current.after(key)
  }

  current.text() == goal
}
