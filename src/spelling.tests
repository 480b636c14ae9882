import ./samples { board }

fn is_phrase(line: [Glyph]) -> Bool {
  parts = line.map(glyph => u8(glyph)).utf8_lossy().split(' ').map(part => copy part)
  words.phrase_shapes(parts.size).any(shape => {
    List.filled_by(parts.size, i => shape[i].words.words().has(parts[i])).all(is_word => is_word)
  })
}

test "an outline's keys turn misspelled lines into real words" {
  outline = Outline {
    start: board("a|bcd efghij/a|bCde fghijk lmnop"),
    keys: [:change(:insert('v')), :move(:word_right), :move(:word_right), :change(:backspace)],
  }

  for seed in 0..50 {
    var rng = random.new(seed)
    spelled = spell(edit rng, outline) else continue
    expect spelled.goal.all(line => is_phrase(line))
    expect spelled.goal[0][1] == spelled.goal[1][1]
    expect spelled.start.carets == outline.start.carets and spelled.start.lines[1][2].is_locked
    return
  }

  panic("no seed spelled it")
}

test "an outline that no words fit is given up" {
  var rng = random.new(1)
  start = board(each("a|bcde", "a|b cdef", "a|bcd  efg", "a|bcdefghijklm nopq"))
  expect spell(edit rng, Outline { start, keys: [:change(:backspace)] }) is none
}

test "a typo is a letter that's doubled, or beside the right one" (seed: Int) {
  var rng = random.new(seed)
  expect "asd".has(slip(edit rng, 's')) and "op".has(slip(edit rng, 'p'))
}
