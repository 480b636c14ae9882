// What the screen shows, and what each key does.
import extra/term_ui as ui
import extra/tui { Style }
import ./app { App, Round }
import ./board { Key }
import ./board_view
import ./foot { Foot }
import ./game { Game }
import ./key_list
import ./keyboard
import ./levels { Level }
import ./maker { Discard, Maker }
import ./maker_view
import ./puzzle_file
import ./score
import ./small_window
import ./styles

// The menu's title, a row of its text and one level, with blank rows around them.
const least_menu_rows = 7

pub fn show(edit state: App) {
  // The draft and the puzzle in play never affect each other.
  claim if (old state).screen is :maker {
    identical(state.round, (old state).round)
  } else {
    identical(state.maker.draft, (old state).maker.draft)
  }

  end_warning_at_other_keys(edit state.maker)
  ui.with_size((columns, rows) => ui.column(height: :fill, padding: (foot.side_padding, 0), () => {
    footer = Foot.new(columns, rows)
    match state.screen {
      :menu => show_menu(edit state, footer)
      :round => if edit state.round is some(round) {
        show_round(edit round, state.maker.warned_of, footer)
        is_solved = round.game.is_solved()
        handle_leaving(edit state, is_solved)
      }
      :maker => {
        maker_view.show(edit state.maker, footer)
        if ui.is_pressed(:escape) { state.screen = :menu }
      }
    }
  }))

  // The library quits at a Ctrl-C that nothing takes, so this takes only one that has to warn her.
  ui.intercept_keys(
    event => event == key_for(:interrupt) and not state.maker.ask_to_discard(:interrupt)
  )
}

table key_for(way: Discard) -> tui.Event {
  :start_blank => :key(:char('n'), :ctrl)
  :quit        => :key(:char('q'), :plain)
  :interrupt   => :key(:char('c'), :ctrl)
}

// Call it before anything takes keys.
fn end_warning_at_other_keys(edit state: Maker) {
  ui.intercept_keys(event => {
    if state.warned_of is some(way) and event != key_for(way) { state.warned_of = none }
    false
  })
}

fn show_menu(edit state: App, footer: Foot) {
  ui.with_size((columns, rows) => ui.column(height: :fill, gap: 1, padding: (0, 1), () => {
    ui.label("C A R┃E T S   I┃N   L O C K┃S T E P", style: styles.title)
    ui.text(
      "Each misspelled line has a caret, and every key you press goes to all of them. Use uneven "
        + "words and line ends to make them do different things, in as few keys as you can."
    )
    (first, end) = ui.visible_items("levels")
    scrolls = end - first < Level.all.size
    ui.column(() => {
      if scrolls { small_window.hide_bar(end - first) }
      index = ui.list("levels", Level.all.size, Int(state.selected), at => {
        level = Level.all[at]
        ui.label(" {at + 1}  {level.title.pad_end(12)}{level.lesson}")
      })

      state.selected = Level.all[index]
    })

    if rows < least_menu_rows {
      small_window.show_too_small()
    } else if scrolls {
      // It floats in the blank row below, so that it takes none from the list.
      ui.overlay(:below, () => small_window.show_help(columns))
    }
  }))

  if state.maker.warned_of is some(way) { footer.show_text(way.warning) }
  ui.key_help()

  if ui.is_pressed(:enter, help: "play") { state.deal() }
  if state.round is not none and ui.is_pressed(:escape, help: "back to the puzzle") {
    state.close_menu()
  }

  if ui.is_pressed(:char('m'), help: "make") { state.screen = :maker }
  if ui.is_pressed(:char('q'), help: "quit") and state.maker.ask_to_discard(:quit) { ui.quit() }

  // She's used to it as undo, and it would suspend the program if nothing took it.
  _ = ui.is_pressed(:char('z'), mods: :ctrl)
}

fn show_round(edit round: Round, warned_of: Discard?, footer: Foot) {
  // Whatever state the round is in, the screen listens for these keys and acts on them.
  claim ui.intercept_keys called
  claim ui.is_pressed(:char('z'), :ctrl) called
  claim Round.undo.calls.size == if ui.is_pressed(:char('z'), :ctrl) returned true { 1 } else { 0 }
  claim ui.is_pressed(:char('r'), :ctrl) called
  claim Round.restart.calls.size
    == if ui.is_pressed(:char('r'), :ctrl) returned true { 1 } else { 0 }
  claim ui.is_pressed(:char('?'), :plain) called
  claim Game.take_hint.calls.size
    == if ui.is_pressed(:char('?'), :plain) returned true { 1 } else { 0 }

  ui.intercept_keys(event => {
    // A key for the carets is played once, and no other event changes the game here.
    claim if event is :key(pressed, mods) and keyboard.caret_key(pressed, mods) is some(key) {
      result and game.is_press(old round.game, key, round.game)
    } else {
      not result and identical(round.game, old round.game)
    }

    :key(pressed, mods) = event else return false
    round.press(keyboard.caret_key(pressed, mods) else return false)
    true
  })

  show_heading(round)
  ui.with_size((columns, rows) => {
    // It's named for the puzzle, so that the next one doesn't start where this was scrolled to.
    goal = round.game.puzzle.goal
    ui.component("{goal}", () => board_view.show(round.game.board, goal))

    if round.game.hints > 0 {
      key_list.show("hint", round.game.hinted_keys(), columns, max_rows: key_list.share_of(rows))
    }

    key_list.show("keys", round.game.keys, columns, max_rows: 1)
  })

  show_foot(round, warned_of, footer)

  if ui.is_pressed(:char('z'), mods: :ctrl) { round.undo() }
  if ui.is_pressed(:char('r'), mods: :ctrl) { round.restart() }
  if ui.is_pressed(:char('?')) { round.game.take_hint() }
  if ui.is_pressed(:char('s'), mods: :ctrl) { round.notice = save(round.game) }
}

// Returns what to tell the player.
fn save(played: Game) -> Text {
  claim puzzle_file.save.calls.size == 1
  claim before puzzle_file.save(shared) { identical(shared, played.puzzle_to_share()) }

  name = puzzle_file.save(played.puzzle_to_share()) catch e { return "Not saved: {e}" }
  "Saved. A friend can play it with: carets {name}"
}

fn handle_leaving(edit state: App, is_solved: Bool) {
  if is_solved and ui.is_pressed(:enter) { state.advance() }
  if ui.is_pressed(:char('n'), mods: :ctrl) { state.deal() }
  if ui.is_pressed(:escape) { state.screen = :menu }
}

fn show_heading(round: Round) {
  played = round.game
  is_over_par = played.keys.size > played.puzzle.par()
  title = round.level.map(level => "{Int(level) + 1}  {level.title}") else "A friend's puzzle"
  ui.row(gap: 3, () => {
    ui.label(title, style: styles.title, width: :fill)
    ui.label(played.board.carets.size.with_noun("caret", "carets"))
    ui.label(
      "{played.keys.size.with_noun("key", "keys")}, par {played.puzzle.par()}",
      style: Style { bold: true, color: if is_over_par { :yellow } else { :usual } },
    )
  })

  ui.label(round.level?.lesson else Level.lockstep.lesson, style: styles.muted)
}

fn show_foot(round: Round, warned_of: Discard?, footer: Foot) {
  footer.show_notice(warned_of, round.notice)
  if round.game.points() is some(points) {
    show_result(round.game, points, footer)
  } else {
    footer.show_legend()
  }

  footer.show_shortcuts([
    ("ctrl+z", "undo"),
    ("ctrl+r", "restart"),
    ("?", "hint"),
    ("ctrl+s", "save"),
    ("ctrl+n", "new"),
    ("escape", "menu"),
  ])
}

fn show_result(played: Game, points: Int, footer: Foot) {
  verdict = against_par(played.keys.size - played.puzzle.par())
  footer.show_text(
    "{score.stars(points)}  Solved {verdict}: {points.with_noun("point", "points")}",
    style: Style { color: :green, bold: true },
  )
  footer.show_pairs([("Enter", "go on"), ("Ctrl-S", "save it for a friend")])
}

fn against_par(extra_keys: Int) -> Text {
  if extra_keys == 0 { return "at par" }
  "{extra_keys.abs()} {if extra_keys < 0 { "under" } else { "over" }} par"
}
