import ./samples { board }

fn made(start: Str, goal: Str, solution: [Key]) -> Puzzle {
  Puzzle.new(board(start), board(goal).text(), solution)
}

test "a puzzle needs a solution that works" {
  expect made("a|b/C|d", "a/c", [:change(:delete)]).par() == 1
  expect made("a|b/c|D", "a/c", [:change(:delete)]) fails :wrong_solution
  expect made("a|b/c|d", "a", [:change(:delete)]) fails :wrong_solution
  expect made("a|b", "a", []) fails :wrong_solution
}

test "a puzzle needs a mistake, and one caret on each line" {
  expect made("a|b", "ab", []) fails :already_solved
  expect made(each("a|b/c", "a|b|/c", "a|b|/c|"), "a/c", [:change(:delete)]) fails :misplaced_carets
}
