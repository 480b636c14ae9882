// What the player is doing, and what she can do next. This module knows nothing about the screen.
import random { Rng }
import ./board { Key }
import ./game { Game }
import ./generator
import ./levels { Level }
import ./puzzle { Puzzle }
import ./twists

// A puzzle that's being played. One from a friend has no level. `notice` says what just happened,
// until the next key.
pub data Round { game: Game, level: Level?, notice: Text = "" }

// The round is kept while the menu is open, so that she can go back to it.
pub data App {
  rng: Rng,
  round: Round? = none,
  is_in_menu: Bool = true,
  selected: Level = :lockstep,
}

pub fn App.new(seed: Int) -> App { App { rng: random.new(seed) } }

pub fn App.open(edit self, take shared: Puzzle) {
  @round = Round { game: Game.new(shared), level: none }
  @is_in_menu = false
}

// Starts a new puzzle of the selected level.
pub fn App.deal(edit self) {
  @round = Round { game: Game.new(generator.generate(edit @rng, @selected)), level: @selected }
  @is_in_menu = false
}

// Goes on to the next level, or to the menu after a friend's puzzle.
pub fn App.advance(edit self) {
  level = @round?.level else {
    @is_in_menu = true
    return
  }

  @selected = level.next()
  @deal()
}

pub fn App.close_menu(edit self) {
  if @round is some(round) {
    @selected = round.level else @selected
    @is_in_menu = false
  }
}

pub fn Round.press(edit self, key: Key) {
  if @game.is_solved() { return }
  @notice = twists.of(@game.board, key).first()?.description else ""
  @game.press(key)
}

pub fn Round.undo(edit self) {
  @notice.clear()
  @game.undo()
}

pub fn Round.restart(edit self) {
  @notice.clear()
  @game.restart()
}
