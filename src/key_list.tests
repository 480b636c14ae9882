// The lists of her keys and of her hints.
import ./board { Key }
import ./player
import ./samples { small_puzzle, solved_by }
import ./sitting { Sitting }

test "the keys that were pressed are counted and listed, the latest last" {
  she = Sitting.playing().after("Tab x Space ←")
  expect she.says("4 keys, par 2") and she.says("keys   Tab x Space ←")
  expect Sitting.playing().after("x ".repeat(100) + "Tab").says("x x Tab")
}

test "a long solution's first hint is still shown once she has them all" {
  lines = "Grand pigsd| CRawLl/Frosoty iZaRds iin|ger/jhuG|E kkloi eApa/gLOomyn |ponies whispeR"
  names = "Shift-Tab Tab ↑ Bksp End ↓ ↑ Bksp ↑ ↓ Shift-Tab l Shift-Tab Shift-Tab ↓ Del"
  she = Sitting.playing(solved_by(lines, names)).after("? ".repeat(16))
  expect she.listed("hint").join(" ") == names
}

test "a key's name isn't cut down to another's" {
  expect not Sitting.playing().after("Shift-Tab" + " x".repeat(33)).listed("keys").has("Tab")
}

// With one more key, that's as long as a built puzzle's solution can be.
type Keys = List<Key> where it.size <= 19

// A solution that can't win early, since only its last key changes the text.
fn moves_and_a_letter(keys: [Key]) -> List<Text> {
  keys.filter(key => key is :move(_)).map(key => player.keycap_for(key).name) + ["x"]
}

fn expect_whole_solution_is_shown(names: [Text]) {
  var she = Sitting.playing(solved_by("|a/|b/|c/|d/|e", names.join(" ")))
  she.press_together("? ".repeat(names.size))
  expect she.listed("hint") == names and she.lines() == "|a/|b/|c/|d/|e"
}

test "any built puzzle's lines and hints fit in 80 by 24" (keys: Keys) {
  expect_whole_solution_is_shown(moves_and_a_letter(keys))
  expect_whole_solution_is_shown(moves_and_a_letter(List.filled(keys.size, Key.move(:word_left))))
}

test "in any window, a list has its latest keys in full, and says if there were more" (
  keys: Keys,
  extra_columns: u8,
  extra_rows: u8,
) {
  names = moves_and_a_letter(keys)
  size = (20 + Int(extra_columns) % 80, 16 + Int(extra_rows) % 16)
  var she = Sitting.playing(solved_by("|a/|b", names.join(" ")), size)
  she.press_together("? ".repeat(names.size) + names.join(" "))
  for title in ["hint", "keys"] {
    shown = she.listed(title)
    expect shown == names
      or (1 < shown.size <= names.size and shown == ["…"] + names.last_items(shown.size - 1))
  }
}
