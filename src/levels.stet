// The kinds of puzzle. Each of the first five adds one idea.
import ./board { Move }
import ./twists { Twist }

// `edits` is the number of hidden keys that type or delete.
pub table Level | title: Str   | lines: Size | edits: Size | lesson: Str {
  lockstep      | "Lockstep"   | 2           | 2           | "Every key goes to every caret."
  line_ends     | "Line ends"  | 3           | 2           | "A line end stops one caret while the rest go on."
  word_jumps    | "Word jumps" | 3           | 3           | "Jumping over uneven words spreads carets apart."
  locks         | "Locks"      | 3           | 3           | "A locked letter can't be deleted."
  merging       | "Merging"    | 3           | 3           | "Carets can change lines, and merge if they meet."
  tangle        | "Tangle"     | 4           | 4           | "All of it at once."
  knot          | "Knot"       | 5           | 5           | "All of it, and more of it."
}

// The moves that a level's hidden keys use. The player may use any.
pub table moves(level: Level) -> List<Move> {
  :lockstep                    => [:left, :right]
  :line_ends                   => [:left, :right, :home, :end]
  :word_jumps or :locks        => [:left, :right, :home, :end, :word_left, :word_right]
  :merging or :tangle or :knot => [:left, :right, :home, :end, :word_left, :word_right, :up, :down]
}

// The twists that a level's hidden keys always have.
pub table needed_twists(level: Level) -> List<Twist> {
  :lockstep   => []
  :line_ends  => [:line_end]
  :word_jumps => [:spread]
  :locks      => [:lock, :spread]
  :merging    => [:merge]
  :tangle     => [:merge, :lock, :spread]
  :knot       => [:merge, :lock, :spread, :line_end]
}

// The last level repeats.
pub fn Level.next(self) -> Level { Level.all.get(Int(self) + 1) else self }
