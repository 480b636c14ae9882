fn every_keyboard_key() -> List<tui.Key> {
  named: List<tui.Key> = [
    :enter,
    :tab,
    :backspace,
    :escape,
    :up,
    :down,
    :left,
    :right,
    :home,
    :end,
    :page_up,
    :page_down,
    :insert,
    :delete,
    :function(1),
  ]
  named + List.filled_by(128, code => tui.Key.char(Char(u8(code))))
}

// view.tests tries each of these. Any more would take a shortcut such as Ctrl-Z from the view.
test "only the keys that are meant to reach the carets do" {
  mods = each(tui.Mods.all)
  bound = every_keyboard_key().filter(key => caret_key(key, mods) is not none)
  typed = " ABCDEFGHIJKLMNOPQRSTUVWXYZabcdefghijklmnopqrstuvwxyz".char_list()
    .map(char => tui.Key.char(char))
  plain: List<tui.Key> = [:tab, :backspace, :up, :down, :left, :right, :home, :end, :delete]
  expected: List<tui.Key> = match mods {
    :plain => plain + typed
    :shift => [:tab]
    :ctrl => [:left, :right, :char('a'), :char('d'), :char('e'), :char('h'), :char('w')]
    :alt => [:left, :right, :char('b'), :char('f')]
    else => []
  }

  expect bound == expected
}
