// What the player is doing. This module knows nothing about the screen.
import ./board { Board }
import ./notation

pub data App { board: Board }

pub fn App.new() -> App {
  App { board: notation.parse_board(["|sleepy cats", "|red Foxes"]) else panic("it's a board") }
}
