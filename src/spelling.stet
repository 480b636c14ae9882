// Turns an outline into a puzzle with real words.
//
// An outline is played with stand-ins for letters. Where keys take carets depends only on spaces,
// locks and line ends, so any letters can be put in afterward. The stand-ins that are left at the
// end become words, and those that were deleted on the way become typos.
import random { Rng }
import ./board { Board, Glyph, Key, Letter }
import ./puzzle { Puzzle }
import ./words

// A line doesn't repeat a stand-in, and each key that types has its own.
pub const line_stand_ins = "abcdefghijklmnopqrstu"
pub const typed_stand_ins = "vwxyz"

// A puzzle's lines and keys, with stand-ins for their letters.
pub data Outline { start: Board, keys: List<Key> }

// A word of the goal, and the real words that it could still become.
data Slot { row: Size, stand_ins: List<Glyph>, candidates: List<Text> }

// The real letter for each stand-in.
type Cipher = Map<Glyph, Glyph>

const keyboard_rows = ["qwertyuiop", "asdfghjkl", "zxcvbnm"]

// Returns none if no words fit.
pub fn spell(edit rng: Rng, outline: Outline) -> Puzzle? {
  ending = outline.start.after_all(outline.keys).text()
  var slots = try find_slots(edit rng, ending)

  // A typed letter lands in several words at once, so those are settled first.
  var keys = copy outline.keys
  for edit key in keys {
    if key is :change(:insert(stand_in)) {
      key = :change(:insert(try choose_typed_letter(edit rng, edit slots, stand_in)))
    }
  }

  ciphers = try choose_words(edit rng, slots, ending.size)
  var lines = List<List<Letter>>(), goal = List<List<Glyph>>()
  for row, cipher in ciphers {
    lines.push(try misspell(edit rng, outline.start.lines[row], cipher))
    goal.push(ending[row].map(stand_in => cipher[stand_in]))
  }

  start = Board.of(lines, outline.start.carets.keys()) else panic("the lines kept their lengths")
  Puzzle.new(start, goal, keys) catch flaw {
    // By chance, the keys may type just what they deleted, or the last of them may change nothing.
    if flaw is :already_solved | :runs_past_goal { return none }
    panic("an outline was spelled wrongly: {flaw.message}")
  }
}

fn find_slots(edit rng: Rng, ending: [List<Glyph>]) -> List<Slot>? {
  var slots = List<Slot>()
  for row, line in ending {
    parts = line.split_where(glyph => glyph == ' ').list()
    shape = try rng.choice(words.phrase_shapes(parts.size))
    for index, part in parts {
      slots.push(Slot { row, stand_ins: part, candidates: shape[index].of_length(part.size) })
    }
  }

  slots
}

// Whether this word has that letter wherever the slot has the stand-in.
fn fits(word: Str, stand_ins: [Glyph], stand_in: Glyph, letter: Glyph) -> Bool {
  for index, each_stand_in in stand_ins {
    if each_stand_in == stand_in and word[index] != letter { return false }
  }

  true
}

// Chooses a letter that leaves every slot a candidate, and drops the candidates that it rules out.
fn choose_typed_letter(edit rng: Rng, edit slots: List<Slot>, stand_in: Glyph) -> Glyph? {
  options = keyboard_rows
    .flat_map(row => row.bytes.map(byte => Glyph(byte)))
    .filter(
      letter => slots.all(
        slot => slot.candidates.any(word => fits(word, slot.stand_ins, stand_in, letter))
      )
    )

  letter = try rng.choice(options)
  for edit slot in slots {
    slot.candidates.retain(word => fits(word, slot.stand_ins, stand_in, letter))
  }

  letter
}

// Gives each slot a different word, and returns each line's cipher.
fn choose_words(edit rng: Rng, slots: [Slot], line_count: Size) -> List<Cipher>? {
  var ciphers = List.filled(line_count, Cipher.of_pairs([(' ', ' ')])), used = Set<Text>()
  for slot in slots {
    word = try rng.choice(slot.candidates.filter(candidate => not used.has(candidate)))
    for index, stand_in in slot.stand_ins { ciphers[slot.row][stand_in] = Glyph(word[index]) }
    used.add(word)
  }

  ciphers
}

// A stand-in with no letter was deleted, so it becomes a slip of the finger from a letter beside
// it. Returns none if so much was deleted that no letter is near.
fn misspell(edit rng: Rng, line: [Letter], cipher: Cipher) -> List<Letter>? {
  var spelled = List<Letter>()
  for column, letter in line {
    glyph = cipher.get(letter.glyph) else {
      neighbors = line[max(column - 2, 0)..min(column + 2, line.size)].filter(
        neighbor => neighbor.glyph != ' ' and cipher.has(neighbor.glyph)
      )
      slip(edit rng, cipher[(try rng.choice(neighbors)).glyph])
    }

    spelled.push(Letter { ..letter, glyph })
  }

  spelled
}

// The same letter again, or the one to its left or right on the keyboard.
fn slip(edit rng: Rng, letter: Glyph) -> Glyph {
  for row in keyboard_rows {
    at = row.find(letter) else continue
    return Glyph(row[rng.between(max(at - 1, 0), min(at + 1, row.size - 1))])
  }

  panic("every letter is on the keyboard")
}
