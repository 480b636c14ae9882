import codec
import random
import system { FakeDisk }
import tasks
import ./board { Key }
import ./generator
import ./levels { Level }
import ./player
import ./samples { small_puzzle }

with Fs, Disk, FileInfo, FileControl = FakeDisk.new()

const small_file = """
  \{
    "lines": [
      "|sleepyy cats",
      "|redd Foxes"
    ],
    "goal": [
      "sleepy cats",
      "red foxes"
    ],
    "solution": "KS0="
  }

  """

test "a file shows the lines and hides the solution" {
  expect encode(small_puzzle()) == small_file and decode(small_file) == small_puzzle()
}

// The round trip would still hold if two keys swapped their codes, but files that were already sent
// would no longer open.
test "a file that has every key and mark keeps its meaning" {
  keys: List<Key> = [
    :move(:right),
    :move(:word_right),
    :change(:backspace),
    :move(:word_left),
    :change(:delete),
    :move(:end),
    :move(:left),
    :change(:insert('z')),
    :move(:down),
    :move(:home),
    :move(:up),
    :change(:insert(' ')),
  ]

  solution = codec.base64(">)-(X]<zV[^ ")
  opened = decode(
    `{"lines":["|ab_Cd","e|f gh"],"goal":["  czd","efz "],"solution":"S"}`.replace("S", solution)
  )
  expect opened.solution == keys and opened.start.has_caret(0, 0) and opened.start.has_caret(1, 1)
  expect opened.start.lines[0].map(letter => letter.is_locked) == [false, false, true, true, false]
}

test "so does a file that has Ctrl-W, which came later" {
  opened = decode(`{"lines":["big old |cats"],"goal":["big cats"],"solution":"Vw=="}`)
  expect opened.solution == [Key.change(:erase_word)]
}

test "a puzzle of every level reads back the same" {
  var rng = random.new(5)
  built = generator.generate(edit rng, each(Level.all))
  expect decode(encode(built)) == built
}

test "any solution reads back the same" (keys: List<Key>) {
  lines = "a|b_C/|/ dE f|"
  start = samples.board(lines)
  goal = start.after_all(keys).text()
  if keys.size > 500 or goal.any(line => line.size > 200) { return }

  // A solution ends where it first reaches its goal.
  var needed = 0
  while start.after_all(keys[..needed]).text() != goal { needed += 1 }
  made = samples.solved_by(lines, player.names_of(keys[..needed])) catch :already_solved { return }
  expect decode(encode(made)) == made
}

test "a file that was tampered with is refused" {
  (from, to) = each(
    ("red foxes", "red boxes"),
    ("|redd", "reDD|"),
    ("|redd", "redd"),
    ("|redd", "|r3dd"),
    ("red foxes", "r3d foxes"),
    ("KS0=", "KQ=="),
    ("KS0=", "KS0h"),
    ("goal", "aim"),
  )
  expect decode(small_file.replace(from, to)) fails Invalid { .. }
}

fn verdict(contents: Str) -> Text {
  opened = decode(contents) catch e { return "{e.reason}" }
  "par {opened.par()}"
}

fn refusal(from: Str, to: Str) -> Text { verdict(small_file.replace(from, to)) }

test "a line with two carets is refused, even if they're on one spot" {
  line = each("||redd Foxes", "|redd Foxes|", "redd Foxes")
  expect refusal("|redd Foxes", line) == "each line has to start with one caret"
}

test "a goal with a caret or a lock is refused" {
  goal = each("|red foxes", "red foxes|", "red Foxes", "red_foxes", "red |Foxes")
  expect refusal("red foxes", goal) == "its goal may only have lower-case letters and spaces"
}

// Its lines are all alike.
fn file_of(line_count: Size, line: Str, goal: Str, codes: Str) -> Text {
  json.encode(Saved {
    lines: List.filled(line_count, copy line),
    goal: List.filled(line_count, copy goal),
    solution: codes.bytes,
  })
}

test "a file may have 20 lines, goals of 200 characters and 500 keys, and no more" {
  (lines, lefts, letters, expected) = each(
    (20, 300, 200, "par 500"),
    (21, 300, 200, "it has more than 20 lines"),
    (20, 301, 200, "its solution has more than 500 keys"),
    (20, 299, 201, "a line or its goal has more than 200 characters"),
  )

  goal = "a".repeat(letters)
  expect verdict(file_of(lines, "|", goal, "<".repeat(lefts) + goal)) == expected
}

test "a line may have 200 characters besides its caret" {
  expect verdict(file_of(1, "|" + "a".repeat(200), "a".repeat(199), "X")) == "par 1"
  expect verdict(file_of(1, "|" + "a".repeat(201), "a".repeat(200), "X"))
    == "a line or its goal has more than 200 characters"
}

test "a solution may waste keys, but not after it has reached the goal" {
  lefts = "<".repeat(9)
  expect verdict(file_of(1, "|ab", "b", "{lefts}X")) == "par 10"
  for codes in ["X{lefts}", "X<", "Xc-", "Xc"] {
    expect verdict(file_of(1, "|ab", "b", codes))
      == "its recorded solution reaches its goal before its last key"
  }
}

test "the largest puzzle is saved in a file that opens again" {
  codes = "<".repeat(498) + "Xb"
  largest = decode(file_of(20, "|a" + "A".repeat(199), "b" + "a".repeat(199), codes))
  expect decode(read("./{save(largest)}")) == largest
}

test "saving never replaces a file" {
  Fs.files["carets-1.json"] = copy "shopping list".bytes
  expect save(small_puzzle()) == "carets-2.json"
  expect Fs.files["carets-1.json"] == "shopping list" and Fs.files["carets-2.json"] == small_file
}

test "games that save at the same time each get a file" {
  names = tasks.map([1, 2, 3], _ => save(small_puzzle()))
  expect names.sorted() == ["carets-1.json", "carets-2.json", "carets-3.json"]
}

test "a power cut leaves a whole puzzle or none" {
  Disk.power_loss_after = each(0..8)
  is_saved = {
    _ = save(small_puzzle())
    true
  } catch _ {
    false
  }

  Disk.restart(each(0..10))
  if Fs.files.get("carets-1.json") is some(contents) {
    expect contents == small_file
  } else {
    expect not is_saved
  }
}
