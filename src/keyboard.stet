// Which keys on the keyboard go to the carets.
import extra/tui
import ./board { Move }

// Terminals disagree about Home, End and arrows with a modifier, so those moves have several keys.
pub table move_for(key: tui.Key, mods: tui.Mods) -> Move? {
  :left      | :plain        => :left
  :right     | :plain        => :right
  :up        | :plain        => :up
  :down      | :plain        => :down
  :home      | :plain        => :home
  :char('a') | :ctrl         => :home
  :end       | :plain        => :end
  :char('e') | :ctrl         => :end
  :tab       | :shift        => :word_left
  :left      | :ctrl or :alt => :word_left
  :char('b') | :alt          => :word_left
  :tab       | :plain        => :word_right
  :right     | :ctrl or :alt => :word_right
  :char('f') | :alt          => :word_right
  _          | _             => none
}
