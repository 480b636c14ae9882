// Boards and keys as plain text. In "sle|ePy cats", the bar is a caret and the capital is a locked
// letter. A locked space is an underscore.
part notation_spec

import ./board { Board, Caret, Glyph, Key, Letter }

// Returns none if a line has a character that the notation doesn't use.
pub fn parse_board(rows: [Text]) -> Board? {
  claim (result is not none) == every text in rows { is_notation(text) }
  claim if result is some(parsed) { describes(rows, parsed) }

  var lines = List<List<Letter>>(), carets = List<Caret>()
  for row, text in rows {
    invariant every caret: Caret {
      carets.has(caret) == (caret.row < row and has_bar_at(rows[caret.row], caret.column))
    }

    (line, line_carets) = try parse_line(text, row)
    lines.push(line)
    carets.append(line_carets)
  }

  Board.of(lines, carets)
}

fn parse_line(text: [u8], row: Size) -> (List<Letter>, List<Caret>)? {
  claim (result is not none) == is_notation(text)
  claim if result is some((line, carets)) {
    line == letters_in(text) and every caret: Caret {
      carets.has(caret) == (caret.row == row and has_bar_at(text, caret.column))
    }
  }

  var line = List<Letter>(), carets = List<Caret>()
  for byte in text {
    if byte == '|' {
      carets.push(Caret { row, column: line.size })
    } else {
      line.push(try parse_letter(byte))
    }
  }

  (line, carets)
}

pub fn format_board(shown: Board) -> List<Text> {
  claim describes(result, shown)
  claim every row, text in result {
    bars_in(text) == carets_before(shown, row, shown.lines[row].size + 1)
  }

  List.filled_by(shown.lines.size, row => format_line(shown, row))
}

fn format_line(shown: Board, row: Size) -> Text {
  require row < shown.lines.size

  claim describes_row(result, shown, row)
  claim bars_in(result) == carets_before(shown, row, shown.lines[row].size + 1)

  line = shown.lines[row]
  var text = ""
  for column in 0..line.size + 1 {
    invariant is_notation(text) and letters_in(text) == line[..min(column, line.size)]
    invariant every at: Size {
      has_bar_at(text, at) == (at < column and shown.carets.has(Caret { row, column: at }))
    }

    invariant bars_in(text) == carets_before(shown, row, column)

    if shown.has_caret(row, column) { text.push('|') }
    if line.get(column) is some(letter) { text.push(format_letter(letter)) }
  }

  text
}

// Returns none if the text has a caret, a lock or anything else that isn't a glyph.
pub fn parse_text(text: Str) -> List<Glyph>? {
  claim (result is not none) == every byte in text.bytes { byte is 'a'..='z' | ' ' }
  claim if result is some(line) { is_text_of(text, line) }

  var line = List<Glyph>()
  for byte in text.bytes { line.push(try Glyph.of(byte)) }
  line
}

pub fn format_text(line: [Glyph]) -> Text {
  claim is_text_of(result, line)

  var text = ""
  for glyph in line { text.push(glyph) }
  text
}

pub table format_key(key: Key) -> u8 {
  :move(:left)            => '<'
  :move(:right)           => '>'
  :move(:home)            => '['
  :move(:end)             => ']'
  :move(:word_left)       => '('
  :move(:word_right)      => ')'
  :move(:up)              => '^'
  :move(:down)            => 'V'
  :change(:backspace)     => '-'
  :change(:delete)        => 'X'
  :change(:erase_word)    => 'W'
  :change(:insert(glyph)) => glyph
}

pub fn parse_key(byte: u8) -> Key? {
  match byte {
    '<' => :move(:left)
    '>' => :move(:right)
    '[' => :move(:home)
    ']' => :move(:end)
    '(' => :move(:word_left)
    ')' => :move(:word_right)
    '^' => :move(:up)
    'V' => :move(:down)
    '-' => :change(:backspace)
    'X' => :change(:delete)
    'W' => :change(:erase_word)
    else => :change(:insert(try Glyph.of(byte)))
  }
}

claim every key: Key { parse_key(format_key(key)) == key }

fn parse_letter(byte: u8) -> Letter? {
  claim result == letter_for(byte)

  if byte == '_' { return Letter { glyph: ' ', is_locked: true } }
  Letter { glyph: try Glyph.of(byte.lower_ascii()), is_locked: byte is 'A'..='Z' }
}

fn format_letter(letter: Letter) -> u8 {
  claim letter_for(result) == letter

  if not letter.is_locked { return letter.glyph }
  if letter.glyph == ' ' { '_' } else { letter.glyph.upper_ascii() }
}

test "a board reads back as it was written" {
  rows: List<Text> = ["|sle|ePy_cats|", "", "a b"]
  expect parse_board(rows).map(parsed => format_board(parsed)) == rows
}

expect parse_board([each("cat5", "café", "a\tb")]) is none
