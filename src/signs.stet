// What's in view of a row that may not fit, and the signs for what isn't. This module knows nothing
// about the screen.

// What a cell has. A caret is notable, and so is a letter that has to go or to be typed.
pub type Content = blank | plain | notable

// The cells from `from` up to `to` are in view. `left` and `right` tell the most that's hidden.
pub data Sight { from: Size, to: Size, left: Content, right: Content }

// The row has slid left by `offset`. A sign on the right takes a cell of `room`, but one on the
// left stands outside it.
pub fn sight(cells: [Content], offset: Size, room: Size) -> Sight {
  require room > 0

  claim result.from == min(offset, cells.size) and result.from <= result.to <= cells.size
  claim is_sign_for(result.left, cells[..result.from])
  claim is_sign_for(result.right, cells[result.to..])

  // It's cut on the right only if it doesn't fit, and then it fills the room.
  claim if result.right is :blank {
    result.to - result.from <= room
  } else {
    result.to - result.from == room - 1
      and any at in offset + room..cells.size { cells[at] is not :blank }
  }

  from = min(offset, cells.size)
  edge = min(offset + room, cells.size)
  to = if most_in(cells[edge..]) is :blank { edge } else { edge - 1 }
  Sight { from, to, left: most_in(cells[..from]), right: most_in(cells[to..]) }
}

fn most_in(cells: [Content]) -> Content {
  if cells.has(:notable) { :notable } else if cells.has(:plain) { :plain } else { :blank }
}

spec fn is_sign_for(sign: Content, hidden: [Content]) -> Bool {
  (sign is :notable) == (any cell in hidden { cell is :notable })
    and (sign is :blank) == (every cell in hidden { cell is :blank })
}
