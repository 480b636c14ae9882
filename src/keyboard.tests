import ./app { App }
import ./sitting { Sitting }

fn every_keyboard_key() -> List<tui.Key> {
  named: List<tui.Key> = [
    :enter,
    :tab,
    :backspace,
    :escape,
    :up,
    :down,
    :left,
    :right,
    :home,
    :end,
    :page_up,
    :page_down,
    :insert,
    :delete,
    :function(1),
  ]
  named + List.filled_by(128, code => tui.Key.char(Char(u8(code))))
}

// view.tests tries each of these. Any more would take a shortcut such as Ctrl-Z from the view.
test "only the keys that are meant to reach the carets do" {
  mods = each(tui.Mods.all)
  bound = every_keyboard_key().filter(key => caret_key(key, mods) is not none)
  typed = " ABCDEFGHIJKLMNOPQRSTUVWXYZabcdefghijklmnopqrstuvwxyz".char_list()
    .map(char => tui.Key.char(char))
  plain: List<tui.Key> = [:tab, :backspace, :up, :down, :left, :right, :home, :end, :delete]
  expected: List<tui.Key> = match mods {
    :plain => plain + typed
    :shift => [:tab]
    :ctrl => [:left, :right, :char('a'), :char('d'), :char('e'), :char('h'), :char('w')]
    :alt => [:tab, :left, :right, :char('b'), :char('f')]
    else => []
  }

  expect bound == expected
}

// What each kind of terminal sends, according to its terminfo entry. An arrow adds a letter.
table Terminfo | arrow: Str | home: Str | end: Str  | back_tab: Str {
  linux        | "\x1b["    | "\x1b[1~" | "\x1b[4~" | "\x1b\t"
  rxvt         | "\x1b["    | "\x1b[7~" | "\x1b[8~" | "\x1b[Z"
  tmux         | "\x1bO"    | "\x1b[1~" | "\x1b[4~" | "\x1b[Z"
  xterm        | "\x1bO"    | "\x1bOH"  | "\x1bOF"  | "\x1b[Z"
}

test "each common terminal's code for a move does that move, in play, Write and Record" {
  terminal = each(Terminfo.all)
  (name, sent) = each(
    ("↑", "{terminal.arrow}A"),
    ("↓", "{terminal.arrow}B"),
    ("→", "{terminal.arrow}C"),
    ("←", "{terminal.arrow}D"),
    ("Home", "{terminal.home}"),
    ("End", "{terminal.end}"),
    ("Shift-Tab", "{terminal.back_tab}"),
  )

  var she = Sitting.new(App.new(7))
  she.press(each("Enter", "m Enter Enter ↑ a Space b c d ←", "m Ctrl-T"))
  before = she.frame.text()
  var twin = Sitting.new(she.app)
  she.send(sent)
  twin.press(name)
  expect she.frame.text() == twin.frame.text() and she.frame.text() != before
}
