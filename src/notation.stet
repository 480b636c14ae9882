// Boards and keys as plain text. In "sle|ePy cats", the bar is a caret and the capital is a locked
// letter. A locked space is an underscore.
import ./board { Board, Caret, Glyph, Key, Letter }

// Returns none if a line has a character that the notation doesn't use.
pub fn parse_board(rows: [Text]) -> Board? {
  var lines = List<List<Letter>>(), carets = List<Caret>()
  for row, text in rows {
    var line = List<Letter>()
    for byte in text.bytes {
      if byte == '|' {
        carets.push(Caret { row, column: line.size })
      } else {
        line.push(try parse_letter(byte))
      }
    }

    lines.push(line)
  }

  Board.of(lines, carets)
}

pub fn format_board(shown: Board) -> List<Text> {
  var rows = List<Text>()
  for row, line in shown.lines {
    var text = ""
    for column in 0..=line.size {
      if shown.has_caret(row, column) { text.push('|') }
      if line.get(column) is some(letter) { text.push(format_letter(letter)) }
    }

    rows.push(text)
  }

  rows
}

// Returns none if the text has a caret, a lock or anything else that isn't a glyph.
pub fn parse_text(text: Str) -> List<Glyph>? {
  var line = List<Glyph>()
  for byte in text.bytes { line.push(try Glyph.of(byte)) }
  line
}

pub fn format_text(line: [Glyph]) -> Text {
  var text = ""
  for glyph in line { text.push(glyph) }
  text
}

pub table format_key(key: Key) -> u8 {
  :move(:left)            => '<'
  :move(:right)           => '>'
  :move(:home)            => '['
  :move(:end)             => ']'
  :move(:word_left)       => '('
  :move(:word_right)      => ')'
  :move(:up)              => '^'
  :move(:down)            => 'V'
  :change(:backspace)     => '-'
  :change(:delete)        => 'X'
  :change(:insert(glyph)) => glyph
}

pub fn parse_key(byte: u8) -> Key? {
  match byte {
    '<' => :move(:left)
    '>' => :move(:right)
    '[' => :move(:home)
    ']' => :move(:end)
    '(' => :move(:word_left)
    ')' => :move(:word_right)
    '^' => :move(:up)
    'V' => :move(:down)
    '-' => :change(:backspace)
    'X' => :change(:delete)
    else => :change(:insert(try Glyph.of(byte)))
  }
}

claim every key: Key { parse_key(format_key(key)) == key }

fn parse_letter(byte: u8) -> Letter? {
  if byte == '_' { return Letter { glyph: ' ', is_locked: true } }
  Letter { glyph: try Glyph.of(byte.lower_ascii()), is_locked: byte is 'A'..='Z' }
}

fn format_letter(letter: Letter) -> u8 {
  if not letter.is_locked { return letter.glyph }
  if letter.glyph == ' ' { '_' } else { letter.glyph.upper_ascii() }
}

test "a board reads back as it was written" {
  rows: List<Text> = ["|sle|ePy_cats|", "", "a b"]
  expect parse_board(rows).map(parsed => format_board(parsed)) == rows
}

expect parse_board([each("cat5", "café", "a\tb")]) is none
