// carets [[--edit] FILE]
//
// Runs the game on the terminal until the player quits.
import cli
import io
import screen_io { ScreenIo }
import terminal
import extra/term_ui as ui
import ./app { App }
import ./draft
import ./puzzle_file
import ./view

// A puzzle in which several carets obey the same keys.
data Options {
  file: cli.File?,   // a puzzle that a friend saved
  is_editing: Bool,  // open FILE in the maker
  seed: Int?,        // deal the same puzzles each time
}

Options is cli.Cli { file as "FILE", is_editing as "--edit" }

// No code in the program can replace or remove a file.
claim never uses files except [io.read, io.save_new]

// Nor does any read more of a file than README.md allows.
claim before io.read(_, max_bytes) { max_bytes == 65_536 }

// How long the program has to finish after a signal such as SIGTERM.
const time_to_stop = 5s

// Takes over the terminal, runs the view until it ends, and then puts the terminal back.
fn run_on_screen(edit app: App) -> ui.Ending {
  (ending, received) = terminal.full_screen(time_to_stop, screen => with ScreenIo = screen.io() {
    ui.run(edit app, (edit draft, edit provider) => with ui.View = edit provider {
      view.show(edit draft)
    })
  })

  // If a signal stopped the program, it exits by that signal once main has returned.
  if received is some(signal) { Signals.exit_with_signal(signal) }
  ending
}

fn main() -> u8 {
  // A friend plays what's in the file that was read.
  claim before App.open(_, shared) {
    any io.read(_, _) returned contents { puzzle_file.decode(contents) == shared }
  }

  // The screen then opens on that puzzle, with no keys or hints, or with --edit as the draft.
  claim before run_on_screen(shown) {
    every io.read(_, _) returned contents {
      if any cli.read<Options>(_, _, _, _, _) returned asked { asked.is_editing } {
        shown.screen is :maker
          and shown.maker.stage is :write
          and draft.is_opened(puzzle_file.decode(contents), shown.maker.draft)
      } else {
        shown.screen is :round
          and shown.round is some(round)
          and round.game.puzzle == puzzle_file.decode(contents)
          and round.game.keys.is_empty()
          and round.game.hints == 0
      }
    }
  }

  options = cli.read<Options>("carets") catch e { return cli.report(e) }
  var app = App.new(options.seed else Random.below(Int.max_value()))
  if options.file is some(file) {
    opened = puzzle_file.decode(puzzle_file.read(file.path())) catch e {
      return match e {
        io.Error(problem) => io.report(1, "carets: can't read the puzzle: {problem}")
        puzzle_file.Invalid(problem) =>
          io.report(1, "carets: can't play that file: {problem.reason}")
      }
    }

    if options.is_editing { app.open_as_draft(opened) } else { app.open(opened) }
  } else if options.is_editing {
    return cli.report(cli.invalid("carets", "--edit needs a FILE"))
  }

  ending = run_on_screen(edit app) catch e {
    return io.report(1, "carets: can't use the terminal: {e}")
  }

  match ending {
    :quit => 0
    :interrupted => 130  // as a shell reports Ctrl-C
  }
}
