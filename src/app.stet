// What the player is doing, and what she can do next. This module knows nothing about the screen.
import random { Rng }
import ./board { Key }
import ./draft { Draft }
import ./game { Game }
import ./generator
import ./levels { Level }
import ./maker { Maker }
import ./notice { Notice }
import ./puzzle { Puzzle }
import ./twists
import ./warning { Discard }

// A puzzle that's being played. One from a friend has no level. `notice` says what just happened.
// It lasts until she plays another move or edit, undoes, restarts or saves, so a hint leaves it.
pub data Round { game: Game, level: Level?, notice: Notice = Notice {} }

pub type Screen = menu | round | maker

// The round and the maker are kept while another screen is open, so that she can go back to them.
// `warned_of` is set while a warning about her unsaved draft stands.
pub data App {
  rng: Rng,
  round: Round? = none,
  maker: Maker,
  screen: Screen = :menu,
  selected: Level = :lockstep,
  warned_of: Discard? = none,
}

pub fn App.new(seed: Int) -> App { App { rng: random.new(seed), maker: Maker.blank() } }

pub fn App.open(edit self, take shared: Puzzle) {
  claim @screen is :round
    and @round is some(round)
    and identical(round.game.puzzle, old shared)
    and round.game.keys.is_empty()
    and round.game.hints == 0

  @round = Round { game: Game.new(shared), level: none }
  @screen = :round
}

pub fn App.open_as_draft(edit self, opened: Puzzle) {
  claim @screen is :maker and @maker.stage is :write and draft.is_opened(opened, @maker.draft)

  @maker = Maker { draft: Draft.open(opened) }
  @screen = :maker
}

// Starts a new puzzle of the selected level.
pub fn App.deal(edit self) {
  @round = Round { game: Game.new(generator.generate(edit @rng, @selected)), level: @selected }
  @screen = :round
}

// Goes on to the next level, or to the menu after a friend's puzzle.
pub fn App.advance(edit self) {
  level = @round?.level else {
    @screen = :menu
    return
  }

  @selected = level.next()
  @deal()
}

pub fn App.close_menu(edit self) {
  claim identical(@round, old @round)
  claim if @round is not none { @screen is :round }

  if @round is some(round) {
    @selected = round.level else @selected
    @screen = :round
  }
}

pub fn Round.press(edit self, key: Key) {
  claim game.is_press(old @game, key, @game) and @level == old @level

  if @game.is_solved() { return }
  @notice = twists.notice_for(@game.board, key)
  @game.press(key)
}

pub fn Round.undo(edit self) {
  claim game.is_undo(old @game, @game) and @level == old @level

  @notice = Notice {}
  @game.undo()
}

pub fn Round.restart(edit self) {
  claim game.is_restart(old @game, @game) and @level == old @level

  @notice = Notice {}
  @game.restart()
}

// Undo takes back a key exactly, even if she asked for a hint in between. The hint stays.
pub fn undo_restores(before: Round, key: Key, wants_hint: Bool) -> ProofOnly<Bool> {
  require not before.game.is_solved()

  claim result

  var round = copy before
  round.press(key)
  if wants_hint { round.game.take_hint() }
  spec hints = round.game.hints
  round.undo()
  proof_only(
    identical(round.game.board, before.game.board)
      and round.game.keys == before.game.keys
      and round.game.hints == hints
  )
}

// Every key of the recorded solution can be pressed, and they win the round at exactly par.
pub fn solution_wins(recorded: Puzzle) -> Bool {
  claim result

  var round = Round { game: Game.new(recorded), level: none }
  for key in recorded.solution { round.press(key) }

  round.game.keys == recorded.solution and round.game.points() == 100
}

// A friend who starts from a draft's lines and presses its keys has just the lines, locks and
// carets that Record shows.
pub proof fn friend_sees_what_was_recorded(made: Draft, friend: Game) {
  require friend.puzzle.start == made.sheet.board(), friend.keys == made.keys
  require board.can_be_played(friend.puzzle.start, friend.keys)
  require board.can_be_played(made.sheet.board(), made.keys)

  claim friend.board == made.outcome

  board.order_is_always_ignored(friend.puzzle.start, made.sheet.board(), made.keys)
}
