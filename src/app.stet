// What the player is doing. This module knows nothing about the screen.
import ./game { Game }
import ./notation
import ./puzzle { Puzzle }

pub data App { game: Game }

pub fn App.new() -> App {
  start = notation.parse_board(["|sleepyy cats", "|redd Foxes"]) else panic("it's a board")
  goal = notation.parse_board(["sleepy cats", "red foxes"]) else panic("it's a board")
  sample = Puzzle.new(start, goal.text(), [:move(:word_right), :change(:backspace)]) catch _ {
    panic("those keys solve it")
  }

  App { game: Game.new(sample) }
}
