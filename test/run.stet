// Types into the built program, PROGRAM, on a terminal of its own, and checks what it draws.
import codec
import exec
import file_details
import io
import net
import tasks
import extra/tui

fn main() {
  program = Env.get("PROGRAM") else panic("PROGRAM isn't set")
  io.save("slowest.json", slowest_file())
  io.save("locked.json", locked_file())

  // These share a folder, so they save carets-1.json, carets-2.json and carets-3.json in turn.
  check_that_undo_and_save_reach_the_game(program)
  check_that_a_friend_can_play_the_saved_file(program)
  check_that_the_maker_gets_its_keys(program)
  check_the_maker_at_every_limit(program)

  check_that_the_slowest_file_opens_quickly(program)
  check_that_a_file_of_ctrl_ws_plays_quickly(program)
  check_that_an_endless_file_is_refused(program)
  check_that_a_silent_pipe_is_refused(program)
}

// A terminal would take Ctrl-Z to suspend and Ctrl-S to pause, unless the game claims them.
fn check_that_undo_and_save_reach_the_game(program: Setting) {
  play("{program}", [
    ("", "Word jumps"),
    ("\x1b[F\r", "5 carets   0 keys"),
    ("\t", "1 key,"),
    ("\x1a", "0 keys"),
    ("\x13", "carets carets-1.json"),
  ])
}

fn check_that_a_friend_can_play_the_saved_file(program: Setting) {
  play("{program} carets-1.json", [
    ("", "A friend's puzzle"),
    ("x".repeat(500), "500 keys"),
    ("\x1a", "499 keys"),
  ])
}

// Those include Ctrl-C, and the Linux console's Shift-Tab.
fn check_that_the_maker_gets_its_keys(program: Setting) {
  play("{program} --edit carets-1.json", [
    ("", "Write"),
    ("\x0e", "0 keys"),
    ("sleepyy cats\x1b[H\rredd foxes\x0b\x1b[H\x14", "Record"),
    ("\x03", "Press Ctrl-C again"),
    ("\x1b\t", "keys   Shift-Tab"),
    ("\x1a\t\x7fx\x1a\x13", "carets-2.json, par 2"),
  ])
}

// Each limit is met, and then the keys type 481 letters at each of 20 carets on one line.
fn check_the_maker_at_every_limit(program: Setting) {
  play("{program} --edit slowest.json", [
    ("", "500 keys"),
    ("x", "200 characters"),
    ("\r", "20 lines"),
    ("\x14x", "At most 500 keys"),
    ("\x12\x14" + List.filled_by(20, row => "\x1b[C".repeat(row) + "\x1b[B").join(""), "0 keys"),
    ("\x14" + "\x1b[A".repeat(19) + "c".repeat(481) + "\x14\x13", "more than 200 characters"),
    ("\x14\x12\x1b[3~\x13", "carets-3.json, par 1"),
  ])
}

fn check_that_the_slowest_file_opens_quickly(program: Setting) {
  play_within_a_second("{program} slowest.json", [("", "20 carets   0 keys, par 500")])
  play_within_a_second("{program} --edit slowest.json", [("", "500 keys")])
}

// A terminal would take Ctrl-W for itself too.
fn check_that_a_file_of_ctrl_ws_plays_quickly(program: Setting) {
  play_within_a_second("{program} locked.json", [
    ("", "0 keys, par 500"),
    ("\x17", "A locked letter held"),
    ("\x1b[3~", "498 under"),
  ])
}

fn check_that_an_endless_file_is_refused(program: Setting) {
  expect_refusal("{program} /dev/zero", "more than 65,536 bytes")
  expect_refusal("{program} --edit /dev/zero", "more than 65,536 bytes")
}

// An archive can hold a named pipe, to which nothing will ever write.
fn check_that_a_silent_pipe_is_refused(program: Setting) {
  file_details.make_pipe("pipe.json", 0x180)
  expect_refusal("{program} pipe.json", "takes too long to read")
}

// It's at every limit, and its keys are all edits, which make the lines longer on the way.
fn slowest_file() -> Text {
  lines = List.filled(20, "\"|{"a".repeat(200)}\"").join(",")
  goal = List.filled(20, "\"b{"a".repeat(199)}\"").join(",")
  solution = codec.base64("b".repeat(250) + "-".repeat(249) + "X")
  "\{\"lines\":[{lines}],\"goal\":[{goal}],\"solution\":\"{solution}\"}".pad_end(65_536)
}

// Its solution is nearly all Ctrl-W, and each of those passes 199 locks on each of 20 lines.
fn locked_file() -> Text {
  lines = List.filled(20, "\"{"A".repeat(199)}|b\"").join(",")
  goal = List.filled(20, "\"{"a".repeat(199)}\"").join(",")
  solution = codec.base64("W".repeat(499) + "X")
  "\{\"lines\":[{lines}],\"goal\":[{goal}],\"solution\":\"{solution}\"}"
}

fn expect_refusal(command: exec.Command, reason: Str) {
  ended = exec.run(command, timeout: 1s)
  if ended.status is not :exited(1) or not ended.error.contains(reason) {
    panic("it didn't exit with 1 and say {reason}")
  }
}

fn play_within_a_second(command: exec.Command, steps: [(Str, Str)]) {
  began = Clock.monotonic()
  play(command, steps)
  if Clock.monotonic() - began > 1s { panic("{command.words().join(" ")} took over a second") }
}

// Starts the program, types each group of keys and waits for its text, and then leaves by the menu.
fn play(command: exec.Command, steps: [(Str, Str)]) {
  :started(child) = exec.start(command, options()) else panic("it didn't start")
  terminal = Exec.stream(child, :input) else panic("it has no terminal")
  var screen = tui.Pane.new(80, 24, 0)
  for (keys, text) in steps {
    terminal.add(keys.bytes)
    wait_for(terminal, edit screen, text)
  }

  terminal.add("\x1b".bytes)
  wait_for(terminal, edit screen, "Word jumps")
  terminal.add("q".bytes)

  // Read to the end, since it can't end while the terminal's buffer is full.
  while tasks.limit_waits(10s, () => terminal.next()) is not none {}
  if not exec.wait_for_end(child) is :exited(0) { panic("it didn't end cleanly") }
}

// Plays the program's output on `screen`, which is a terminal emulator, until that shows `text`.
fn wait_for(terminal: net.Conn, edit screen: tui.Pane, text: Str) {
  while not screen.frame(0).text().contains(text) {
    output = tasks.limit_waits(10s, () => terminal.next()) catch _ { none }
    _ = screen.push(output else panic("it didn't show {text}, but {screen.frame(0).text()}"))
  }
}

fn options() -> exec.Start {
  exec.Start {
    input: :terminal,
    output: :terminal,
    rows: 24,
    columns: 80,
    input_permit: exec.any_input(),
  }
}
