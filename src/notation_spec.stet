// What the notation means, in the terms that its claims use.
part of notation

// Whether these rows stand for this board: its letters, its locks and its carets.
pub spec fn describes(rows: [Text], shown: Board) -> Bool {
  rows.size == shown.lines.size and every row, text in rows { describes_row(text, shown, row) }
}

spec fn describes_row(text: [u8], shown: Board, row: Size) -> Bool {
  is_notation(text)
    and shown.lines.get(row) is some(line)
    and line == letters_in(text)
    and every column: Size {
      shown.carets.has(Caret { row, column }) == has_bar_at(text, column)
    }
}

pub spec fn is_notation(text: [u8]) -> Bool {
  every byte in text { byte == '|' or letter_for(byte) is not none }
}

pub spec fn bars_in(text: [u8]) -> Int { text.count(byte => byte == '|') }

// The number of carets on this row that are left of this column.
pub spec fn carets_before(shown: Board, row: Size, column: Int) -> Int {
  decreases column

  if column <= 0 { return 0 }
  is_here = any caret in shown.carets { caret.row == row and caret.column == column - 1 }
  carets_before(shown, row, column - 1) + if is_here { 1 } else { 0 }
}

// Whether the text is just these glyphs.
pub spec fn is_text_of(text: [u8], line: [Glyph]) -> Bool {
  text.size == line.size and every column, glyph in line { text[column] == glyph }
}

spec fn letter_for(byte: u8) -> Letter? {
  match byte {
    'a'..='z' | ' ' => Letter { glyph: Glyph(byte) }
    'A'..='Z' => Letter { glyph: Glyph(byte - 'A' + 'a'), is_locked: true }
    '_' => Letter { glyph: ' ', is_locked: true }
    else => none
  }
}

spec fn letters_in(text: [u8]) -> [Letter] {
  last = text.last() else return []
  earlier = letters_in(text[..text.size - 1])
  if letter_for(last) is some(letter) { earlier + [letter] } else { earlier }
}

// Whether the text has a bar with this many letters to its left.
spec fn has_bar_at(text: [u8], column: Int) -> Bool {
  claim if result { 0 <= column <= letters_in(text).size }

  last = text.last() else return false
  earlier = text[..text.size - 1]
  has_bar_at(earlier, column) or (last == '|' and letters_in(earlier).size == column)
}

// Rows can't stand for two different boards, so a board that's written reads back the same.
pub proof fn describes_one_board(rows: [Text], a: Board, b: Board) {
  require describes(rows, a), describes(rows, b)

  claim a.lines == b.lines and a.carets == b.carets
}
