// Puzzles as files to send to friends.
import io
import json { Json }
import tasks
import ./board { Caret }
import ./notation
import ./puzzle { Flaw, Puzzle }

const max_bytes = 65_536

// A pipe or a device may never end. This leaves time to open or refuse a file within a second.
const time_to_read = 750ms

// JSON writes bytes as base64, so a glance at the file doesn't give the solution away.
data Saved { lines: List<Text>, goal: List<Text>, solution: List<u8> }
Saved is Json { is_saved = true }

pub data Invalid { reason: LogLine }

pub fn encode(shared: Puzzle) -> Text {
  // A friend who opens these bytes gets this very puzzle.
  claim decode(result) == shared

  json.pretty(json.encode(to_saved(shared))) + "\n"
}

pub fn decode(contents: [u8]) -> Puzzle {
  claim if succeeds { stands_for(json.decode_saved<Saved>(contents), result) }

  from_saved(json.decode_saved<Saved>(contents) catch e { fail Invalid { reason: "{e}" } })
}

fn to_saved(shared: Puzzle) -> Saved {
  claim stands_for(result, shared)

  proof one_caret_is_counted(shared)
  Saved {
    lines: notation.format_board(shared.start),
    goal: shared.goal.map(line => notation.format_text(line)),
    solution: shared.solution.map(key => notation.format_key(key)),
  }
}

fn from_saved(saved: Saved) -> Puzzle {
  // A file is accepted just when it stands for a puzzle, so nothing in it is dropped or merged.
  claim if succeeds { stands_for(saved, result) }
  claim every meant: Puzzle {
    if stands_for(saved, meant) { succeeds and result == meant }
  }

  start = notation.parse_board(saved.lines)
    else fail Invalid { reason: "its lines may only have letters, spaces and carets" }

  // A board would merge two carets on one spot, so they're counted in the text.
  if not saved.lines.all(line => line.bytes.count(byte => byte == '|') == 1) {
    fail Invalid { reason: Flaw.misplaced_carets.message }
  }

  goal = saved.goal.map(line => {
    notation.parse_text(line)
      else fail Invalid { reason: "its goal may only have lower-case letters and spaces" }
  })

  solution = saved.solution.map(byte => {
    notation.parse_key(byte) else fail Invalid { reason: "its solution has an unknown key" }
  })

  prove every meant: Puzzle {
    if stands_for(saved, meant) { meant.start == start }
  } by {
    if stands_for(saved, meant) {
      notation.describes_one_board(saved.lines, meant.start, start)
    }
  }

  Puzzle.new(start, goal, solution) catch flaw { fail Invalid { reason: flaw.message } }
}

pub fn read(path: Path) -> List<u8> {
  tasks.limit_waits(time_to_read, () => io.read(path, max_bytes)) catch e {
    match e.reason {
      :too_large => fail Invalid { reason: "it has more than 65,536 bytes" }
      :busy => fail Invalid { reason: "it takes too long to read" }
      else => fail e
    }
  }
}

// Saves in the working folder, under the first name that's free, and returns that name.
pub fn save(shared: Puzzle) -> Text {
  claim never uses files except [io.save_new]
  claim before io.save_new(_, written, _) { written == encode(shared) }
  claim if succeeds { io.save_new returned _ }

  contents = encode(shared)
  var number = 0
  loop {
    number += 1
    name = "carets-{number}.json"
    io.save_new("./{name}", contents) catch io.Error { reason: :exists, .. } { continue }
    return name
  }
}

// Whether a file's fields say just what this puzzle is.
spec fn stands_for(saved: Saved, meant: Puzzle) -> Bool {
  notation.describes(saved.lines, meant.start)
    and every line in saved.lines { notation.bars_in(line) == 1 }
    and saved.goal.size == meant.goal.size
    and every row, line in saved.goal { notation.is_text_of(line, meant.goal[row]) }
    and saved.solution.size == meant.solution.size
    and every at, byte in saved.solution { byte == notation.format_key(meant.solution[at]) }
}

proof fn one_caret_is_counted(shared: Puzzle) {
  claim every row, line in shared.start.lines {
    notation.carets_before(shared.start, row, line.size + 1) == 1
  }

  prove every caret in shared.start.carets {
    notation.carets_before(shared.start, caret.row, shared.start.lines[caret.row].size + 1) == 1
  } by {
    counted_once(shared, caret, shared.start.lines[caret.row].size + 1)
  }
}

proof fn counted_once(shared: Puzzle, caret: Caret, column: Int) {
  require shared.start.carets.has(caret)
  claim notation.carets_before(shared.start, caret.row, column)
    == if caret.column < column { 1 } else { 0 }

  if column > 0 { counted_once(shared, caret, column - 1) }
}
