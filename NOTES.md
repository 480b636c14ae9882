# Notes

## Rules that must always hold
1. **Every key reaches every caret.** None is skipped, and none acts twice. The maker's Write stage isn't play, and there alone a key goes only to the current line.
2. **Collisions always end the same way.** All carets act at once on the text as it was, so none goes first. Carets that land on one spot become one, and no key splits them again.
3. **A locked letter is never deleted,** even by Ctrl-W.
4. **Every puzzle can be solved.** Its recorded solution turns its lines into the goal, whether the game built it or a friend sent it.
5. **Undo puts back exactly what I had:** the text, the locks and every caret, even those that had merged. Ctrl-W counts as one key, so one undo brings back all that it erased. In the maker, undo in one stage never changes my work in the other.
6. **A better solution never scores less.**
7. **My friend gets the puzzle that I saved.** Every file that the game saves opens again, and one from the maker has exactly the lines, locks, carets and goal that Write showed me. Each key that I recorded, including Ctrl-W, does for her just what it did for me, so she can win with those keys. Saving never replaces another file.
8. **No puzzle that the game builds shows me a listed word,** if I follow its solution.
9. **Whatever file a friend sends me, it opens or is refused within a second.**
10. **My draft's goal is always what my recorded keys make of my lines.**
11. **The draft and the puzzle in play never affect each other.**
12. **No single press of a key throws away an unsaved draft.**
13. **On each line that I can see, every caret and every red or green letter is either in view, or signed on the side where it's hidden.**

## Other rules
These are the ones that neither SPEC.md nor README.md gives.

### Keys
- Up and Down keep a caret's column, or go to the end of a shorter line. They don't remember an earlier column.
- No key joins lines, and only Backspace in Write removes one. A character that two carets would erase goes once.
- Carets and typing pass locks freely. If Backspace or Delete meets a lock, that caret stays where it is. Ctrl-W erases on both sides of a lock, and the caret ends just after the locks that it passed: `old caTs|` becomes `old T|`.
- A capital is typed in lower case. Other characters and pastes are ignored.
- Ctrl-Z does nothing in the menu, and never suspends the program.

### Play
- Every key works on every level. A level only limits the hidden keys, and says which twists they must have.
- Enter after a solution goes to the next level, and the last level repeats. After a friend's puzzle it opens the menu.
- Esc in the menu goes back to the puzzle in play, if there is one, even if she came from the maker.
- A built puzzle has a mistake on every line, and she can't win by dropping a stretch of its solution or replacing a stretch of two or more keys by one key. That key may be Ctrl-W, though no built solution has it.
- A puzzle with a listed word is thrown away, and the seed deals its next one. Words whose usual sense is harmless, such as "gay" and "hoes", aren't listed. The part of a longer word that a narrow window leaves in view doesn't count as a word.

### The maker
- In Write, Enter never splits a line. A key that changes no line, lock or caret, such as Up or a Backspace at a lock, leaves nothing to undo. Undo has no limit.
- In Write, every key but Page Up and Page Down scrolls the current line into view, even a key that does nothing.
- Record shows no goals, since its lines are the goal. Ctrl-R there can't be undone.
- A draft is unsaved if its lines, locks, carets or keys differ from when it was last saved, opened or begun. So undoing back to that makes it saved again, and the stage and the current line don't count. Nor do the keys that a save cut from the solution, which the draft keeps. A save that's refused leaves it as unsaved as it was.

### Notices and warnings
- In play, a notice says when a key merged carets, a lock held (as it does when Ctrl-W passes one), a line end stopped some carets, or the carets jumped different distances. An erasing key that both merges carets and meets a lock says both. Any other key has at most one notice, and a merge comes first.
- A notice stays until the next move, edit, undo, restart or save. In the maker, a new line, a lock or a change of stage ends it too. A hint or a visit to the menu doesn't, and nor does a move or an edit once the puzzle is solved.
- A warning about an unsaved draft takes the place of any notice while it stands. Any other key or a paste ends it, even a key that does nothing. The mouse and a resize don't, and nor does a code that isn't known as a key, such as the keypad's middle one.

### The window
- Hints wrap onto as many as three rows at 80 by 24, and pressed keys have one. A list that doesn't fit shows its latest keys, after an ellipsis.
- A line has no red or green marks if its length times its goal's is over 250,000.
- A line and its goal each have their own signs. The left one stands in the margin. The right one takes the row's last cell, and what it covers counts as hidden. Neither covers the leftmost caret, and a side that hides only the gap beside a letter has none.
- There's no scrollbar, since only a caret may look like one. The bars in the menu's title are pictures of carets.
- When any line or goal, or any of the menu's levels, is scrolled out of sight, the screen names Page Up and Page Down.
- From 40 columns up, at any height, the heading's title gives way to its counts and par.
- From 40 by 24 up, the keys at the foot wrap between their entries, in play and in the maker. Warnings, the notice of a merge at a lock and her score wrap too. Where a warning would need two rows, play and the maker always keep both. A smaller window gives the foot no more rows for any of that.
- The heading and the foot keep their rows. If the rest has no room for a line and its goal, and for the paging keys' names where they're needed, the screen says that the window is too small. So does a menu with no room for a level. Keys still work.

### Files
- A save takes the first free name of carets-1.json, carets-2.json and so on.
- In a file, `|` is a caret, a capital is a locked letter and `_` is a locked space. The solution is in base64, which hides it only from a glance. It may waste keys before it reaches the goal.
- The limit of 200 characters is on a line as it starts, and on its goal. Keys may make it longer on the way, in play, in Record or in a solution.
- A file that hasn't been read after three quarters of a second, such as a pipe that nothing writes to, is refused.
