// Which key on the keyboard does what, from the bytes that a terminal sends.
import ./player
import ./samples { uneven_puzzle }
import ./sitting { Sitting }

fn every_keyboard_key() -> List<tui.Key> {
  named: List<tui.Key> = [
    :enter,
    :tab,
    :backspace,
    :escape,
    :up,
    :down,
    :left,
    :right,
    :home,
    :end,
    :page_up,
    :page_down,
    :insert,
    :delete,
    :function(1),
  ]
  named + List.filled_by(128, code => tui.Key.char(Char(u8(code))))
}

// The next tests try each of these. Any more would take a shortcut such as Ctrl-Z from the view.
test "only the keys that are meant to reach the carets do" {
  mods = each(tui.Mods.all)
  bound = every_keyboard_key().filter(key => caret_key(key, mods) is not none)
  typed = " ABCDEFGHIJKLMNOPQRSTUVWXYZabcdefghijklmnopqrstuvwxyz".char_list()
    .map(char => tui.Key.char(char))
  plain: List<tui.Key> = [:tab, :backspace, :up, :down, :left, :right, :home, :end, :delete]
  expected: List<tui.Key> = match mods {
    :plain => plain + typed
    :shift => [:tab]
    :ctrl => [:left, :right, :char('a'), :char('d'), :char('e'), :char('h'), :char('w')]
    :alt => [:tab, :left, :right, :char('b'), :char('f')]
    else => []
  }

  expect bound == expected
}

test "a key moves every caret on the screen" {
  var she = Sitting.playing()
  she.send(each("\t", "\x1b[1;5C", "\x1bf"))
  expect she.says("s l e e p y y┃· c a t s") and she.says("r e d d┃· f o x e s")
}

test "each key on the keyboard does what README.md says" {
  (name, expected) = each(
    ("←", "ab cd|efg h/i j|Klmn op/q r|sTu_v"),
    ("→", "ab cdef|g h/i jKl|mn op/q rsT|u_v"),
    ("↑", "ab c|de|fg h/i jK|lmn op/q rsTu_v"),
    ("↓", "ab cdefg h/i jKlm|n op/q rs|Tu_v"),
    ("Home", "|ab cdefg h/|i jKlmn op/|q rsTu_v"),
    ("End", "ab cdefg h|/i jKlmn op|/q rsTu_v|"),
    ("Shift-Tab", "ab |cdefg h/i |jKlmn op/q |rsTu_v"),
    ("Tab", "ab cdefg| h/i jKlmn| op/q rsTu|_v"),
    ("Bksp", "ab cd|fg h/i jK|lmn op/q r|Tu_v"),
    ("Del", "ab cde|g h/i jK|mn op/q rs|Tu_v"),
    ("Ctrl-W", "ab |fg h/i K|lmn op/q |Tu_v"),
    ("Space", "ab cde |fg h/i jK |lmn op/q rs |Tu_v"),
    ("z", "ab cdez|fg h/i jKz|lmn op/q rsz|Tu_v"),
  )

  for sent in player.keycap_named(name).sent {
    var she = Sitting.playing(uneven_puzzle())
    she.send(sent)
    expect she.lines() == expected
  }
}

test "every key is pressed once, and is listed by its name" {
  for keycap in player.keycaps {
    for sent in keycap.sent {
      var she = Sitting.playing(uneven_puzzle())
      she.send(sent)
      expect she.listed("keys") == [keycap.name] and she.app.round?.game.keys == [keycap.key]
    }
  }
}

test "every way to send a key is recorded once" {
  var she = Sitting.making().after("Ctrl-T")
  for keycap in player.keycaps {
    for sent in keycap.sent {
      she.send(player.bytes_for("Ctrl-R") + sent)
      expect she.listed("keys") == [keycap.name]
    }
  }
}

test "other keys, pastes and clicks do nothing" {
  var she = Sitting.playing()
  she.send(
    each(
      "7",
      "|",
      "_",
      "é",
      "\x1b[2~",
      "\x1bOP",
      "\x1b[1;2C",
      "\x1b[200~ab\x1b[201~",
      "\x1b[<0;12;4M",
    )
  )
  expect she.text() == Sitting.playing().text()
}

// What each kind of terminal sends, according to its terminfo entry. An arrow adds a letter.
table Terminfo | arrow: Str | home: Str | end: Str  | back_tab: Str {
  linux        | "\x1b["    | "\x1b[1~" | "\x1b[4~" | "\x1b\t"
  rxvt         | "\x1b["    | "\x1b[7~" | "\x1b[8~" | "\x1b[Z"
  tmux         | "\x1bO"    | "\x1b[1~" | "\x1b[4~" | "\x1b[Z"
  xterm        | "\x1bO"    | "\x1bOH"  | "\x1bOF"  | "\x1b[Z"
}

test "each common terminal's code for a move does that move, in play, Write and Record" {
  terminal = each(Terminfo.all)
  (name, sent) = each(
    ("↑", "{terminal.arrow}A"),
    ("↓", "{terminal.arrow}B"),
    ("→", "{terminal.arrow}C"),
    ("←", "{terminal.arrow}D"),
    ("Home", "{terminal.home}"),
    ("End", "{terminal.end}"),
    ("Shift-Tab", "{terminal.back_tab}"),
  )

  var she = Sitting.in_menu()
  she.press(each("Enter", "m Enter Enter ↑ a Space b c d ←", "m Ctrl-T"))
  before = she.text()
  var twin = Sitting.new(she.app)
  she.send(sent)
  twin.press(name)
  expect she.text() == twin.text() and she.text() != before
}
