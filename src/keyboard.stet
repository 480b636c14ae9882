// Which keys on the keyboard go to the carets.
import extra/tui
import ./board { Glyph, Key, Move }

pub fn caret_key(key: tui.Key, mods: tui.Mods) -> Key? {
  if move_for(key, mods) is some(move) { return :move(move) }
  match (key, mods) {
    (:backspace, :plain) | (:char('h'), :ctrl) => :change(:backspace)
    (:delete, :plain) | (:char('d'), :ctrl) => :change(:delete)
    (:char('w'), :ctrl) => :change(:erase_word)
    (:char(typed), :plain) => :change(:insert(try Glyph.of(try u8.of(Int(typed.lower_ascii())))))
    else => none
  }
}

// Terminals disagree about Home, End and arrows with a modifier, so those moves have several keys.
// The Linux console sends Shift-Tab as Esc and Tab, which is read as Alt-Tab.
table move_for(key: tui.Key, mods: tui.Mods) -> Move? {
  :left      | :plain         => :left
  :right     | :plain         => :right
  :up        | :plain         => :up
  :down      | :plain         => :down
  :home      | :plain         => :home
  :char('a') | :ctrl          => :home
  :end       | :plain         => :end
  :char('e') | :ctrl          => :end
  :tab       | :shift or :alt => :word_left
  :left      | :ctrl or :alt  => :word_left
  :char('b') | :alt           => :word_left
  :tab       | :plain         => :word_right
  :right     | :ctrl or :alt  => :word_right
  :char('f') | :alt           => :word_right
  _          | _              => none
}

// How a key is shown in a list of keys.
pub fn symbol(key: Key) -> Text {
  match key {
    :move(:left) => "←"
    :move(:right) => "→"
    :move(:up) => "↑"
    :move(:down) => "↓"
    :move(:home) => "Home"
    :move(:end) => "End"
    :move(:word_left) => "Shift-Tab"
    :move(:word_right) => "Tab"
    :change(:backspace) => "Bksp"
    :change(:delete) => "Del"
    :change(:erase_word) => "Ctrl-W"
    :change(:insert(' ')) => "Space"
    :change(:insert(glyph)) => "{Char(glyph)}"
  }
}

test "letters and spaces are typed, in lower case, and nothing else is" {
  expect caret_key(:char(each('q', 'Q')), :plain) == :change(:insert('q'))
  expect caret_key(:char(' '), :plain) == :change(:insert(' '))
  expect caret_key(:char(each('7', '|', 'é', 'š')), :plain) is none
  expect caret_key(:char('q'), each(:ctrl, :alt)) is none
}
