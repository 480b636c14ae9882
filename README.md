# Carets in Lockstep

A terminal puzzle. Each misspelled line has a caret, and every key goes to all of them. Use line ends, uneven words and locked letters to make them do different things, in as few keys as you can. Carets that meet merge for good.

           ┃s l e e p y y · c a t s
    goal    s l e e p y · c a t s

           ┃r e d d · f o x e s
    goal    r e d · f o x e s

Here Tab takes each caret to the end of its own word, and one Backspace mends both lines.

## Running it

    stet build
    tmp/main                  # choose one of seven levels, each with endless puzzles
    tmp/main --seed 7         # deal the same puzzles each time
    tmp/main carets-1.json    # play a puzzle that was saved with Ctrl-S

Install it as `carets`. Every level fits in 80 by 24. In a smaller window, Page Up and Page Down scroll.

| Keys | At every caret |
|-|-|
| ← → | Step, and stop at the line's end |
| Home, End (or Ctrl-A, Ctrl-E) | Go to the line's start or end |
| Shift-Tab, Tab (or ← → with Ctrl or Alt) | Go back to a word's start, or on to a word's end |
| ↑ ↓ | Change lines, and stop at the top or bottom |
| a to z, Space | Type |
| Backspace, Delete (or Ctrl-D) | Delete, unless the letter is locked |

Ctrl-Z undoes a key, Ctrl-R restarts, `?` gives a hint, Ctrl-N deals a new puzzle and Esc opens the menu. Ctrl-S saves the puzzle in the working folder, as a file to send to a friend.

Red letters have to go, and the green ones in a goal have to be typed. Locked letters are underlined, on yellow.

*Par* is the length of the puzzle's recorded solution, and can sometimes be beaten. A solution scores 100 × (par − hints) ÷ keys, rounded down. 60 points earn two stars, and 100 earn three.

## What's proved
- Every key moves or edits at every caret, as the table says. Carets that land on one spot become one, they never split, and the order in which they're handled makes no difference.
- No key deletes a locked letter.
- No puzzle exists without a recorded solution that reaches its goal. That holds because the solution is checked whenever a puzzle is built or opened.
- Undo after a key restores the exact text, locks, carets and count of keys.
- A game has a score just when its text matches the goal. On one puzzle, fewer keys and hints never score less. With no hints, it takes par or better to score 100.
- Saving only uses the call that makes a new file, and never one that replaces a file.

## What's only tested
- That the generator finds a puzzle, with real words and its level's twists.
- That a saved puzzle reads back the same, and survives a power cut whole or not at all.
- Which key on the keyboard does what, the menu, hints, stars and all that's drawn.

## The code
src/board.stet has the rules for one key, src/game.stet has undo and scoring, and src/generator.stet and src/spelling.stet build puzzles. src/view.stet is the screen. NOTES.md has the smaller rules.
