// The ways in which one key can treat carets differently. They're what makes a puzzle interesting.
import ./board { Board, Edit, Key, Move }
import ./notice { Notice }

pub table Twist | description: Str {
  merge         | "Carets met, and merged."
  lock          | "A locked letter held."
  line_end      | "A line end stopped some carets, but not all."
  spread        | "The carets jumped different distances."
}

// What this key does to this board, the most important first.
pub fn of(before: Board, key: Key) -> List<Twist> {
  Twist.all.filter(twist => match twist {
    :merge => before.after(key).carets.size < before.carets.size
    :lock => key is :change(change) and hits_a_lock(before, change)
    :line_end => key is :move(move) and move is :left | :right and is_uneven(before, move)
    :spread => key is :move(move) and move is :word_left | :word_right and is_uneven(before, move)
  })
}

// What to tell her about this key. A lock that held is always named, so that notice can't be cut.
pub fn notice_for(before: Board, key: Key) -> Notice {
  found = of(before, key)
  if found.has(:merge) and found.has(:lock) {
    return Notice { text: "{Twist.merge.description} {Twist.lock.description}", wraps: true }
  }

  Notice { text: found.first()?.description else "" }
}

fn is_uneven(before: Board, move: Move) -> Bool {
  distances = before.carets.map(caret => before.destination(caret, move).column - caret.column)
  distances.min() != distances.max()
}

fn hits_a_lock(before: Board, change: Edit) -> Bool {
  for row, line in before.lines {
    for column, is_target in before.targets(row, change) {
      if is_target and line[column].is_locked { return true }
    }
  }

  false
}
