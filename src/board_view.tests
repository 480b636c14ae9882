import ./samples

fn mistakes_in(line: Str, goal: Str) -> (List<Size>, List<Size>) {
  found = find_mistakes(samples.board(line).lines[0], samples.board(goal).text()[0])
  (found.extra.keys(), found.missing.keys())
}

test "extra letters are marked in the line, and missing ones in the goal" {
  expect mistakes_in("xcas", "cats") == ([0], [2])
}

test "the unlocked half of a doubled letter is the one that's marked" {
  expect mistakes_in("cAat", "cat") == ([2], []) and mistakes_in("caAt", "cat") == ([1], [])
}
