// What a solution is worth.

// Par earns 100 points, and twice as many keys earn half. Each hint gives up one key's share.
pub fn points(par: Size, keys: Size, hints: Size) -> Int {
  require keys > 0, hints <= par

  // Full marks take a solution as good as par.
  claim if par > 0 and hints == 0 { (result >= 100) == (keys <= par) }
  claim if keys > par { result < 100 }
  claim result >= 0

  100 * (par - hints) / keys
}

pub table stars(earned: Int) -> Str {
  ..60    => "★☆☆"
  60..100 => "★★☆"
  else    => "★★★"
}

claim every fewer: Int {
  every more: Int {
    if fewer <= more { stars(fewer).count("★") <= stars(more).count("★") }
  }
}

test "points follow keys and hints" {
  expect points(par: 8, keys: 8, hints: 0) == 100 and points(par: 8, keys: 16, hints: 0) == 50
  expect points(par: 8, keys: 6, hints: 0) == 133
  expect points(par: 8, keys: 8, hints: 2) == 75 and points(par: 8, keys: 8, hints: 8) == 0
}

expect [59, 60, 99, 100].map(earned => stars(earned).count("★")) == [1, 2, 2, 3]
