// What a puzzle's screen shows, and what each key does to the puzzle.
import extra/term_ui as ui
import extra/tui { Style }
import ./app { Round }
import ./board_view
import ./foot { Foot }
import ./game { Game }
import ./key_list
import ./keyboard
import ./levels { Level }
import ./notice { Notice }
import ./puzzle_file
import ./score
import ./styles

pub fn show(edit round: Round, footer: Foot) {
  // Whatever state the round is in, the screen listens for these keys and acts on them.
  claim ui.intercept_keys called
  claim ui.is_pressed(:char('z'), :ctrl) called
  claim Round.undo.calls.size == if ui.is_pressed(:char('z'), :ctrl) returned true { 1 } else { 0 }
  claim ui.is_pressed(:char('r'), :ctrl) called
  claim Round.restart.calls.size
    == if ui.is_pressed(:char('r'), :ctrl) returned true { 1 } else { 0 }
  claim ui.is_pressed(:char('?'), :plain) called
  claim Game.take_hint.calls.size
    == if ui.is_pressed(:char('?'), :plain) returned true { 1 } else { 0 }

  ui.intercept_keys(event => {
    // A key for the carets is played once, and no other event changes the game here.
    claim if event is :key(pressed, mods) and keyboard.caret_key(pressed, mods) is some(key) {
      result and game.is_press(old round.game, key, round.game)
    } else {
      not result and identical(round.game, old round.game)
    }

    :key(pressed, mods) = event else return false
    round.press(keyboard.caret_key(pressed, mods) else return false)
    true
  })

  show_heading(round)
  ui.with_size((columns, rows) => {
    // It's named for the puzzle, so that the next one doesn't start where this was scrolled to.
    goal = round.game.puzzle.goal
    ui.component("{goal}", () => board_view.show(round.game.board, goal))

    if round.game.hints > 0 {
      key_list.show("hint", round.game.hinted_keys(), columns, max_rows: key_list.share_of(rows))
    }

    key_list.show("keys", round.game.keys, columns, max_rows: 1)
  })

  show_foot(round, footer)

  if ui.is_pressed(:char('z'), mods: :ctrl) { round.undo() }
  if ui.is_pressed(:char('r'), mods: :ctrl) { round.restart() }
  if ui.is_pressed(:char('?')) { round.game.take_hint() }
  if ui.is_pressed(:char('s'), mods: :ctrl) { round.notice = Notice { text: save(round.game) } }
}

// Returns what to tell the player.
fn save(played: Game) -> Text {
  claim puzzle_file.save.calls.size == 1
  claim before puzzle_file.save(shared) { identical(shared, played.puzzle_to_share()) }

  name = puzzle_file.save(played.puzzle_to_share()) catch e { return "Not saved: {e}" }
  "Saved. A friend can play it with: carets {name}"
}

fn show_heading(round: Round) {
  played = round.game
  is_over_par = played.keys.size > played.puzzle.par()
  title = round.level.map(level => "{Int(level) + 1}  {level.title}") else "A friend's puzzle"
  ui.row(gap: 3, () => {
    ui.label(title, style: styles.title, width: :fill)
    ui.label(played.board.carets.size.with_noun("caret", "carets"))
    ui.label(
      "{played.keys.size.with_noun("key", "keys")}, par {played.puzzle.par()}",
      style: Style { bold: true, color: if is_over_par { :yellow } else { :usual } },
    )
  })

  ui.label(round.level?.lesson else Level.lockstep.lesson, style: styles.muted)
}

fn show_foot(round: Round, footer: Foot) {
  footer.show_notice(round.notice)
  if round.game.points() is some(points) {
    show_result(round.game, points, footer)
  } else {
    footer.show_legend()
  }

  footer.show_shortcuts([
    ("ctrl+z", "undo"),
    ("ctrl+r", "restart"),
    ("?", "hint"),
    ("ctrl+s", "save"),
    ("ctrl+n", "new"),
    ("escape", "menu"),
  ])
}

fn show_result(played: Game, points: Int, footer: Foot) {
  verdict = against_par(played.keys.size - played.puzzle.par())
  footer.show_text(
    "{score.stars(points)}  Solved {verdict}: {points.with_noun("point", "points")}",
    style: Style { color: :green, bold: true },
  )
  footer.show_pairs([("Enter", "go on"), ("Ctrl-S", "save it for a friend")])
}

fn against_par(extra_keys: Int) -> Text {
  if extra_keys == 0 { return "at par" }
  "{extra_keys.abs()} {if extra_keys < 0 { "under" } else { "over" }} par"
}
