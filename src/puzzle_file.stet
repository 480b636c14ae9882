// Puzzles as files to send to friends.
import io
import json { Json }
import ./notation
import ./puzzle { Flaw, Puzzle }

// JSON writes bytes as base64, so a glance at the file doesn't give the solution away.
data Saved { lines: List<Text>, goal: List<Text>, solution: List<u8> }
Saved is Json { is_saved = true }

pub data Invalid { reason: LogLine }

pub fn encode(shared: Puzzle) -> Text {
  saved = Saved {
    lines: notation.format_board(shared.start),
    goal: shared.goal.map(line => notation.format_text(line)),
    solution: shared.solution.map(key => notation.format_key(key)),
  }

  json.pretty(json.encode(saved)) + "\n"
}

pub fn decode(contents: [u8]) -> Puzzle {
  saved = json.decode_saved<Saved>(contents) catch e { fail Invalid { reason: "{e}" } }
  start = notation.parse_board(saved.lines)
    else fail Invalid { reason: "its lines may only have letters, spaces and carets" }

  // A board would merge two carets on one spot, so they're counted in the text.
  if not saved.lines.all(line => line.bytes.count(byte => byte == '|') == 1) {
    fail Invalid { reason: Flaw.misplaced_carets.message }
  }

  goal = saved.goal.map(line => {
    notation.parse_text(line)
      else fail Invalid { reason: "its goal may only have lower-case letters and spaces" }
  })

  solution = saved.solution.map(byte => {
    notation.parse_key(byte) else fail Invalid { reason: "its solution has an unknown key" }
  })

  Puzzle.new(start, goal, solution) catch flaw { fail Invalid { reason: flaw.message } }
}

// Saves in the working folder, under the first name that's free, and returns that name.
pub fn save(shared: Puzzle) -> Text {
  claim never uses files except [io.save_new]

  contents = encode(shared)
  var number = 0
  loop {
    number += 1
    name = "carets-{number}.json"
    io.save_new("./{name}", contents) catch io.Error { reason: :exists, .. } { continue }
    return name
  }
}
