import ./samples

fn mistakes_in(line: Str, goal: Str) -> (List<Size>, List<Size>) {
  found = find_mistakes(samples.board(line).lines[0], samples.board(goal).text()[0])
  (found.extra.keys(), found.missing.keys())
}

test "extra letters are marked in the line, and missing ones in the goal" {
  expect mistakes_in("xcas", "cats") == ([0], [2])
}

test "the unlocked half of a doubled letter is the one that's marked" {
  expect mistakes_in("cAat", "cat") == ([2], []) and mistakes_in("caAt", "cat") == ([1], [])
}

test "a letter that's swapped with a locked one is the one that's marked" {
  expect mistakes_in("eKrl frown", "elk frown") == ([2, 3], [1])
  expect mistakes_in("koalSa bEGr", "koalas beg") == ([5, 10], [4])
  expect mistakes_in("andas CsAmper", "pandas scamper") == ([7], [0, 7])
}

test "a lock is matched with the nearest such letter in the goal" {
  expect mistakes_in("kit eKrl kit", "kit elk kit") == ([6, 7], [5])
}

// With only two glyphs, there are many ways to line a line up with its goal.
table Piece | in_line: Str | in_goal: Str {
  kept_a    | "a"          | "a"
  kept_b    | "b"          | "b"
  locked_a  | "A"          | "a"
  locked_b  | "B"          | "b"
  extra_a   | "a"          | ""
  extra_b   | "b"          | ""
  missing_a | ""           | "a"
  missing_b | ""           | "b"
}

fn expect_shortest_marks(pieces: [Piece]) {
  (line, goal) =
    (pieces.map(piece => piece.in_line).join(""), pieces.map(piece => piece.in_goal).join(""))
  (extra, missing) = mistakes_in(line, goal)
  expect extra.all(column => line[column] is 'a'..='z')
  expect unmarked(line.lower_ascii(), extra) == unmarked(goal, missing)

  // Every way to mend a line is some list of pieces, and the marks are no more work than any.
  expect extra.size + missing.size
    <= pieces.count(piece => piece.in_line.is_empty() or piece.in_goal.is_empty())
}

fn unmarked(text: [u8], marked: [Size]) -> List<u8> {
  List
    .filled_by(text.size, column => column)
    .filter(column => not marked.has(column))
    .map(column => text[column])
}

test "the marks are the fewest that reach the goal and delete no lock" (pieces: List<Piece>) {
  expect_shortest_marks(pieces)
}

test "that holds for every short line" {
  for number in 0..8.pow(5) {
    expect_shortest_marks(List.filled_by(5, place => Piece.all[number / 8.pow(place) % 8]))
  }
}

test "a word that's right isn't marked because of a lock in another" {
  expect mistakes_in("rustyrY boArS disagree", "rusty boars disagree") == ([4, 5], [])
}

test "a line and goal of 500 letters are marked, and far longer ones don't stall the screen" {
  expect mistakes_in("x" + "A".repeat(499), "a".repeat(500)).0 == [0]
  expect mistakes_in("aA".repeat(50_000), "a".repeat(50_000)) == ([], [])
}
