// Which letters are marked red, and which green. This module knows nothing about the screen.
import ./board { Glyph, Letter }

// Marking compares each letter with each of the goal's, on every key. So a line that's far longer
// than any screen, which takes a lot of typing, is drawn without marks.
const most_pairs_compared = 500 * 500

// The columns of a line's letters that have to go, and of its goal's that have to be typed.
pub data Mistakes { extra: Set<Size> = Set(), missing: Set<Size> = Set() }

// The fewest changes that turn the line into its goal without deleting a lock.
pub fn find_mistakes(line: [Letter], goal: [Glyph]) -> Mistakes {
  var mistakes = Mistakes {}
  if line.size * goal.size > most_pairs_compared { return mistakes }

  worth = worth_keeping(line, goal)
  var column = 0, at = 0
  while column < line.size or at < goal.size {
    if line.get(column) is some(letter)
        and goal.get(at) == letter.glyph
        and worth[column][at] == worth[column + 1][at + 1] + worth_of(letter, line) {
      (column, at) = (column + 1, at + 1)
    } else if column < line.size and worth[column][at] == worth[column + 1][at] {
      mistakes.extra.add(column)
      column += 1
    } else {
      mistakes.missing.add(at)
      at += 1
    }
  }

  mistakes
}

// For each column of the line and each of the goal, the most that the letters from there on which
// they have in common can be worth.
fn worth_keeping(line: [Letter], goal: [Glyph]) -> List<List<Int>> {
  var worth = List.filled(line.size + 1, List.filled(goal.size + 1, 0))
  for column, letter in reverse line {
    for at, glyph in reverse goal {
      kept = if letter.glyph == glyph {
        worth[column + 1][at + 1] + worth_of(letter, line)
      } else {
        0
      }

      worth[column][at] = max(kept, max(worth[column + 1][at], worth[column][at + 1]))
    }
  }

  worth
}

// A lock outweighs all the unlocked letters together. The goal has every lock, so they're all kept.
fn worth_of(letter: Letter, line: [Letter]) -> Int {
  if letter.is_locked { line.size } else { 1 }
}
