// Types into the built program, PROGRAM, on a terminal of its own, and checks what it draws.
//
// One run saves a puzzle of the largest level, a second opens it, and a third makes one of its
// own. Others are given the worst files that a friend could send.
import codec
import exec
import file_details
import io
import net
import tasks
import extra/tui

// Plays the program's output on `screen`, which is a terminal emulator, until that shows `text`.
fn wait_for(terminal: net.Conn, edit screen: tui.Pane, text: Str) {
  while not screen.frame(0).text().contains(text) {
    output = tasks.limit_waits(10s, () => terminal.next()) catch _ { none }
    _ = screen.push(output else panic("it didn't show {text}, but {screen.frame(0).text()}"))
  }
}

fn options() -> exec.Start {
  exec.Start {
    input: :terminal,
    output: :terminal,
    rows: 24,
    columns: 80,
    input_permit: exec.any_input(),
  }
}

// Types each group of keys and waits for its text, and then leaves by the menu.
fn play(child: exec.Child, steps: [(Str, Str)]) {
  terminal = Exec.stream(child, :input) else panic("it has no terminal")
  var screen = tui.Pane.new(80, 24, 0)
  for (keys, text) in steps {
    terminal.add(keys.bytes)
    wait_for(terminal, edit screen, text)
  }

  terminal.add("\x1b".bytes)
  wait_for(terminal, edit screen, "Word jumps")
  terminal.add("q".bytes)

  // Read to the end, since it can't end while the terminal's buffer is full.
  while tasks.limit_waits(10s, () => terminal.next()) is not none {}
  if not exec.wait_for_end(child) is :exited(0) { panic("it didn't end cleanly") }
}

// It's at every limit, and its keys are all edits, which make the lines longer on the way.
fn slowest_file() -> Text {
  lines = List.filled(20, "\"|{"a".repeat(200)}\"").join(",")
  goal = List.filled(20, "\"b{"a".repeat(199)}\"").join(",")
  solution = codec.base64("b".repeat(250) + "-".repeat(249) + "X")
  "\{\"lines\":[{lines}],\"goal\":[{goal}],\"solution\":\"{solution}\"}".pad_end(65_536)
}

// Its solution is nearly all Ctrl-W, and each of those passes 199 locks on each of 20 lines.
fn locked_file() -> Text {
  lines = List.filled(20, "\"{"A".repeat(199)}|b\"").join(",")
  goal = List.filled(20, "\"{"a".repeat(199)}\"").join(",")
  solution = codec.base64("W".repeat(499) + "X")
  "\{\"lines\":[{lines}],\"goal\":[{goal}],\"solution\":\"{solution}\"}"
}

fn expect_refusal(command: exec.Command, reason: Str) {
  ended = exec.run(command, timeout: 1s)
  if ended.status is not :exited(1) or not ended.error.contains(reason) {
    panic("it didn't exit with 1 and say {reason}")
  }
}

fn main() {
  program = Env.get("PROGRAM") else panic("PROGRAM isn't set")

  // A terminal would take Ctrl-Z to suspend and Ctrl-S to pause, unless the game claims them.
  :started(player) = exec.start("{program}", options()) else panic("it didn't start")
  play(player, [
    ("", "Word jumps"),
    ("\x1b[F\r", "5 carets   0 keys"),
    ("\t", "1 key,"),
    ("\x1a", "0 keys"),
    ("\x13", "carets carets-1.json"),
  ])

  :started(friend) = exec.start("{program} carets-1.json", options()) else panic("it didn't start")
  play(friend, [("", "A friend's puzzle"), ("x".repeat(500), "500 keys"), ("\x1a", "499 keys")])

  :started(maker) =
    exec.start("{program} --edit carets-1.json", options()) else panic("it didn't start")

  play(maker, [
    ("", "Write"),
    ("\x0e", "0 keys"),
    ("sleepyy cats\x1b[H\rredd foxes\x0b\x1b[H\x14", "Record"),
    ("\x03", "Press Ctrl-C again"),
    ("\x1b\t", "keys   Shift-Tab"),
    ("\x1a\t\x7fx\x1a\x13", "carets-2.json, par 2"),
  ])

  io.save("slowest.json", slowest_file())
  began = Clock.monotonic()
  :started(slowest) = exec.start("{program} slowest.json", options()) else panic("it didn't start")
  play(slowest, [("", "20 carets   0 keys, par 500")])
  if Clock.monotonic() - began > 1s { panic("the slowest file took over a second") }

  editing_began = Clock.monotonic()
  :started(editor) =
    exec.start("{program} --edit slowest.json", options()) else panic("it didn't start")
  play(editor, [("", "500 keys")])
  if Clock.monotonic() - editing_began > 1s { panic("the slowest file took over a second to edit") }

  // Each limit is met, and then the keys type 481 letters at each of 20 carets on one line.
  :started(largest) =
    exec.start("{program} --edit slowest.json", options()) else panic("it didn't start")
  play(largest, [
    ("", "500 keys"),
    ("x", "200 characters"),
    ("\r", "20 lines"),
    ("\x14x", "At most 500 keys"),
    ("\x12\x14" + List.filled_by(20, row => "\x1b[C".repeat(row) + "\x1b[B").join(""), "0 keys"),
    ("\x14" + "\x1b[A".repeat(19) + "c".repeat(481) + "\x14\x13", "more than 200 characters"),
    ("\x14\x12\x1b[3~\x13", "carets-3.json, par 1"),
  ])

  // A terminal would take Ctrl-W for itself too.
  io.save("locked.json", locked_file())
  erasing_began = Clock.monotonic()
  :started(eraser) = exec.start("{program} locked.json", options()) else panic("it didn't start")
  play(eraser, [
    ("", "0 keys, par 500"),
    ("\x17", "A locked letter held"),
    ("\x1b[3~", "498 under"),
  ])
  if Clock.monotonic() - erasing_began > 1s { panic("the file of Ctrl-Ws took over a second") }

  expect_refusal("{program} /dev/zero", "more than 65,536 bytes")
  expect_refusal("{program} --edit /dev/zero", "more than 65,536 bytes")

  // An archive can hold a named pipe, to which nothing will ever write.
  file_details.make_pipe("pipe.json", 0x180)
  expect_refusal("{program} pipe.json", "takes too long to read")
}
