# Carets in Lockstep

Carets in Lockstep is a puzzle game for the terminal. You see a few misspelled lines, each with its own caret, and the lines that they should become. Every key that you press goes to all the carets at once. You use line ends, uneven words and locked letters to make them do different things, in as few keys as you can. You can also make puzzles of your own, and send them to friends.

## Your first puzzle
Build the game and start it. The seed makes it deal the same puzzles each time.

    stet build
    tmp/main --seed 7

Press Enter to choose the first level. Each `┃` is a caret, and each `·` is a space.

           q u i c k · o y┃t e t r s · s t r e t c h
    goal   q u i c k · o y s t e r s · s t r e t c h

           b a┃h f g u l · a n t s · r o a r
    goal   b a s h f u l · a n t s · r o a r

Red letters have to go, and the green ones in a goal have to be typed. Press →, →, Delete, ←, ← and `s`. That mends both lines, and the screen shows three stars and "Solved at par: 100 points". Press Enter for the next level, or Esc and then `q` to quit.

## How to play
Run `tmp/main` with no seed to get different puzzles each time. The menu has seven levels, and each has endless puzzles. The game's messages call the program `carets`, so install it under that name.

A puzzle is solved when every line matches its goal, wherever the carets are. Carets that meet merge for good. Locked letters are underlined, on yellow, and can't be deleted.

| Keys | At every caret |
|-|-|
| ← → | Step, and stop at the line's end |
| Home, End (or Ctrl-A, Ctrl-E) | Go to the line's start or end |
| Shift-Tab, Tab (or ← → with Ctrl or Alt) | Go back to a word's start, or on to a word's end |
| ↑ ↓ | Change lines, and stop at the top or bottom |
| a to z, Space | Type |
| Backspace, Delete (or Ctrl-D) | Delete, unless the letter is locked |
| Ctrl-W | Erase back to where Shift-Tab would go, leaving any locked letters |

Ctrl-Z undoes a key, and Ctrl-R restarts the puzzle. `?` shows one more key of the puzzle's recorded solution as a hint, counted from the start and not from where you are. Ctrl-N deals a new puzzle, Esc opens the menu and Ctrl-C quits, with exit code 130.

*Par* is the length of the recorded solution, and can sometimes be beaten. A solution scores 100 × (par − hints) ÷ keys, rounded down. You earn two stars for 60 points, and three for 100. Every key that you haven't undone counts, even one that did nothing. Undo and restart are free, but they don't take hints back.

Ctrl-S saves the puzzle as it began, in the working folder, and the screen names the file. If the solution on your screen beats par, it becomes the par that your friend has to match. She plays the file like this:

    tmp/main carets-1.json

### In a small window
Every level fits in 80 columns by 24 rows. In a shorter window, Page Up and Page Down scroll, and in a narrower one, a long line slides to follow its leftmost caret. Down to 40 by 24, the counts, par and the list of keys at the foot stay whole. If there's no room for a line and its goal, the screen says so.

In play and in the maker, a line or a goal that doesn't fit has a sign on each side where it's cut:

| Sign | What's hidden on that side |
|-|-|
| `…` | Only letters and spaces that aren't marked |
| `«` or `»`, in reverse video | A caret, or a red or green letter |

## Making a puzzle
Press `m` in the menu to open the maker. You write the lines and record some keys, and the goal is always what those keys make of those lines. Try this one:

1. Type `sleepyy cats` and press Home, since each caret starts the puzzle where you leave it.
2. Press Enter, type `redd foxes` and press Home.
3. Press Ctrl-T to go from Write to Record. Tab takes each caret to the end of its own word, and then one Backspace mends both lines.
4. Press Ctrl-S. The screen names the file, and its par of 2.

| Keys | In Write | In Record |
|-|-|-|
| ↑ ↓ | Choose the current line, which is marked with `>` | Go to every caret, and are recorded |
| Other moves and edits | Go only to the current line. Backspace removes an empty one, unless it's the only one | Go to every caret, and are recorded |
| Enter | Adds an empty line below | Does nothing |
| Ctrl-K | Locks or unlocks the character before the caret | Does nothing |
| Ctrl-Z | Takes back the last change to a line, lock or caret | Takes back the last key |
| Ctrl-R | Does nothing | Takes back all the keys |

Your keys stay while you write, and the goal follows each change, so you can work towards real words.

Ctrl-S saves your keys as the solution, up to where the text first matches the goal. It saves nothing if there's nothing to correct, or a goal line has over 200 characters. It never replaces a file, so a puzzle that you change is saved under a new name. To open a saved puzzle in the maker, run this:

    tmp/main --edit carets-1.json

Esc opens the menu, and `m` comes back to the stage that you left. Ctrl-N starts a blank draft. If yours is unsaved, that key, `q` in the menu and Ctrl-C on any screen each warn you, and have to be pressed again as your next key. A signal or a closed terminal ends the program at once.

## Limits
- A puzzle or a draft may have at most 20 lines, 200 characters in a line (not counting the caret), and 500 keys. A puzzle's goal lines may have 200 characters too, and its file 65,536 bytes. If a file is refused, the program says why and exits with 1.
- A puzzle can't be piped to standard input. Give its file's name.
- Scores, progress and drafts aren't kept between runs.
- With NO_COLOR, the letters that have to go aren't marked.
- A narrow window may cut a notice, such as the one that names a saved file, since those notices keep to one row.
- Alt-Tab is the same as Shift-Tab, since the Linux text console sends Shift-Tab that way.
- The game builds no puzzle that has a word from its list of common English slurs and obscenities as a whole word. The list is in src/rude_words.stet, and a rude word that isn't on it can still turn up. What you type, and a friend's file, aren't filtered.

## What's proved
These rules start from a move, an edit or a command. Which key on the keyboard gives which, and all that's drawn, are only tested. The proofs don't rule out a crash, a hang or running out of memory.

In play:
- Every move or edit acts at every caret, as the first table says. Carets that land on one spot become one, they never split, and the order in which they're handled makes no difference.
- No key deletes a locked letter.
- Ctrl-W erases just the unlocked characters between each caret and where Shift-Tab would take it, and nothing past a line's last caret. The rules below on counting, undo and files hold for it too.
- Until a puzzle is solved, each move or edit is played and counted once. After that, they change nothing.
- A puzzle's screen always takes undo, restart and hint, even once it's solved.
- Undo after a key restores the exact text, locks, carets and count of keys, even with a hint in between. Restart goes back to the start. Closing the menu leaves the game as it was.
- A hint adds the next key of the recorded solution, if there is one and the puzzle isn't solved, and changes nothing else. No key, undo or restart takes a hint back.
- You have a score just when the text matches the goal, and it follows the formula above. On one puzzle, fewer keys and hints never score less, and more points never earn fewer stars. With no hints, it takes par or better to score 100.
- Pressing a puzzle's recorded keys from its start, with no hints, wins with the last of them, for exactly 100 points.
- No line of a built puzzle has a listed word as a whole word, at its start or after any key of its recorded solution.

In files:
- A save in play writes the puzzle as it began. If it's solved in fewer keys than par when you save, your keys become its solution. Otherwise it keeps the recorded one.
- A file that the game saved, once it has been read, always opens as the same lines, locks, carets, goal and solution.
- Play starts on the file's puzzle, with no keys or hints. With `--edit`, Write starts on its first line, with its lines, locks, carets and keys, and nothing to undo or save.
- A file that's accepted is within the limits above, and has exactly one `|` in each line and only lower-case letters and spaces in its goal. No letter, lock, caret or key in it is dropped.
- The program only reads files and makes new ones. Stet's library is trusted not to replace a file when it makes one. On some shared folders, it could replace one that another program makes at the same moment.

In the maker:
- A draft's goal is always what its recorded keys make of its lines.
- Each move, edit, new line and lock does what the maker's table says. In Write, ↑ and ↓ choose a line, and Backspace removes an empty one. Any other move or edit does to the current line just what it would in play, and leaves the other lines and the recorded keys alone.
- Only a 21st line, a 201st character or a 501st key is refused, and that leaves the draft as it was.
- Each key that you record does the same to the lines, locks and carets when a friend presses it, up to the key that solves the puzzle. Your friend's game stops there, even if you recorded more.
- Undo in Write restores the exact lines, locks, carets and current line from before the last change, and leaves the recorded keys alone. In Record, undo takes back one key and Ctrl-R all of them, and neither touches your lines or Write's undo.
- A draft becomes a puzzle just when there's something to correct and no goal line is too long. The file then opens with the draft's lines, locks, carets and goal, and its keys up to where the text first matches. Saving changes none of your work, and a save that fails doesn't mark the draft as saved.
- Nothing on the maker's screen changes the puzzle in play, and nothing on another screen changes the draft.

## What's checked as it runs
Whenever a puzzle is built or opened, it's checked that its lines and keys are within the limits, that each line starts with one caret, that there's something to correct, and that the recorded solution reaches the goal with its last key and no sooner. It's proved that no puzzle can skip that check, and that it accepts just the puzzles that meet those rules. Each built puzzle is also checked for listed words, and another is built if it has one.

## What's only tested
- Each key on the keyboard does what the tables say, and has the right name in hints. The tests send it as a terminal's bytes, and read the board back off the screen.
- The screen draws the right carets, locks, hints and red and green marks. The marks are the fewest changes that reach the goal without deleting a lock.
- A cut line has the right signs. Choosing them from what's hidden is proved, but finding the carets and marks, sliding the line and drawing it are only tested, against a window that shows the line whole.
- A small window says what it hides, a narrow one keeps the counts and the keys whole, and Ctrl-Z never leaves the screen.
- The menu deals the level that you choose, Enter goes on to the next level, and each star takes the points given above.
- The generator finds a puzzle with real words, its level's twists and no shortcut, even by Ctrl-W. Its solution doesn't use that key.
- Ctrl-S saves and names the right file, and a save survives a power cut whole or not at all.
- The maker's shortcuts, notices and drawing are right, and the current line comes into view. Its screen and files are compared with a plain model, and a friend plays each file back.
- A draft counts as unsaved at the right times, the warnings begin and end when they should, Ctrl-N starts a blank draft, and no single key throws an unsaved one away.
- The largest puzzle's file is under 65,536 bytes, so it can be read.
- A file opens or is refused within a second. That's timed on a file that's at every limit, on one that's nearly all Ctrl-W and locks, on /dev/zero and on a pipe.
- Each key keeps its code in a file, so files from earlier versions still open.

## The code
The modules are in src/. NOTES.md has the smaller rules, and AGENTS.md says where the tests go.

These know nothing about the screen:
- board.stet has the rules for one key, and board_spec.stet says what its claims mean. puzzle.stet has a puzzle and its limits.
- game.stet has undo and hints, score.stet has points and stars, and app.stet has what the player is doing.
- twists.stet finds how a key treated the carets differently, and notice.stet has the type for telling her.
- generator.stet and spelling.stet build puzzles, from levels.stet, words.stet and rude_words.stet.
- notation.stet, notation_spec.stet and puzzle_file.stet write and read puzzles.
- sheet.stet has the rules for writing lines, draft.stet adds recorded keys and undo, and maker.stet has the stages.
- marks.stet finds the red and green letters, and signs.stet chooses the signs for a cut line.

These read keys and draw:
- main.stet starts the program, and view.stet shows one of menu_view.stet, play_view.stet and maker_view.stet.
- keyboard.stet says which keys go to the carets, and warning.stet says when the warning about an unsaved draft begins and ends.
- board_view.stet draws the lines, page.stet fits and scrolls them, and small_window.stet says what doesn't fit.
- key_list.stet draws a list of keys, foot.stet draws the notice and the legend, and styles.stet has the shared styles.
