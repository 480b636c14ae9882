# Notes

## Rules that must always hold
1. **Every key reaches every caret.** None is skipped, and none acts twice. The maker's Write stage isn't play, and there alone a key goes only to the current line.
2. **Collisions always end the same way.** All carets act at once on the text as it was, so none goes first. Carets that land on one spot become one, and no key splits them again.
3. **A locked letter is never deleted,** even by Ctrl-W.
4. **Every puzzle can be solved.** Its recorded solution turns its lines into the goal, whether the game built it or a friend sent it.
5. **Undo puts back exactly what I had:** the text, the locks and every caret, even those that had merged.
6. **A better solution never scores less.**
7. **My friend gets the puzzle that I saved.** Every file that the game saves opens again, and saving never replaces another file.
8. **No puzzle that the game builds shows me a listed word,** if I follow its solution.
9. **Whatever file a friend sends me, it opens or is refused within a second.**
10. **My draft's goal is always what my recorded keys make of my lines.**
11. **The file that I save opens with exactly the lines, locks, carets and goal that Write shows me.**
12. **A key that I record does just what it will do when my friend presses it.**
13. **Undo in one stage of the maker is exact, and never changes my work in the other.**
14. **The draft and the puzzle in play never affect each other.**
15. **Ctrl-W is one key.** It counts once, and one Ctrl-Z brings back all that it erased.
16. **If I save a puzzle with Ctrl-W in its solution, my friend can open it and win it with those keys.**
17. **No single press of a key throws away an unsaved draft.**
18. **On each line that I can see, every caret and every red or green letter is either in view, or signed on the side where it's hidden.**

## Other rules
- Up and Down are how carets come to share a line and meet. They keep a caret's column, or go to the end of a shorter line. They don't remember an earlier column.
- Backspace and Delete never join lines, and a caret that meets a lock stays where it is. Carets and typing pass locks freely.
- Ctrl-W doesn't stop at a lock. The locks in its stretch stay, everything else there goes, and the caret ends just after those locks: `old caTs|` becomes `old T|`.
- Ctrl-W never joins lines or removes one, even an empty one in Write. A character that two carets would erase goes once. If it passes a lock in play, the screen says that a locked letter held.
- An erasing key that both merges carets and meets a lock says both. Any other key has at most one notice, and a merge comes first.
- Esc and Tab, sent together, are Shift-Tab, as the Linux text console sends it. So Alt-Tab is too.
- A capital is typed in lower case. Other characters and pastes are ignored.
- A puzzle is solved when its text matches, wherever the carets are. It then takes no more keys, until she undoes one or restarts.
- Every key that she hasn't undone counts, even one that did nothing. Undo and restart are free.
- A hint shows one more key of the recorded solution, counted from the start and not from where she is. Undo and restart don't take hints back.
- Every key works on every level. A level only limits the hidden keys, and says which twists they must have.
- A built puzzle has a mistake on every line, and she can't win by dropping a stretch of its solution or replacing a stretch of two or more keys by one key. That key may be Ctrl-W, though no built solution has it.
- A puzzle with a listed word is thrown away, and the seed deals its next one. Words whose usual sense is harmless, such as "gay" and "hoes", aren't listed. Only a line's whole words count, and not the part of a longer word that a narrow window leaves in view.
- Enter after a solution goes to the next level, and the last level repeats. After a friend's puzzle it opens the menu.
- Ctrl-Z does nothing in the menu, and never suspends the program.
- Hints wrap onto as many as three rows at 80 by 24, and pressed keys have one. A list that doesn't fit shows its latest keys, after an ellipsis.
- A line has no red or green marks if its length times its goal's is over 250,000.
- A line and its goal each have their own signs. The left one stands in the margin. The right one takes the row's last cell, and what it covers counts as hidden. Neither covers the leftmost caret, and a side that hides only the gap beside a letter has none.
- There's no scrollbar, since only a caret may look like one. The bars in the menu's title are pictures of carets.
- When any line or goal, or any of the menu's levels, is scrolled out of sight, the screen names Page Up and Page Down.
- From 40 columns up, the heading's counts of carets and keys, and par, are whole. The title gives way.
- From 40 by 24 up, the keys at the foot wrap between their entries, in play and in the maker. Warnings about an unsaved draft, the notice of a merge at a lock and her score wrap too. Where a warning would need two rows, play and the maker always keep both. Other notices keep to one row, and may be cut. A smaller window gives the foot no more rows for any of that.
- The heading and the help keep their rows. If the rest has no room for a line and its goal, and for those keys' names where they're needed, the screen says that the window is too small. So does a menu with no room for a level. Keys still work.
- In play, Ctrl-S saves the puzzle as it began, in the first free name of carets-1.json, carets-2.json and so on. If the solution on her screen beats par, it becomes the recorded one, so her friend has to match it.
- In a file, `|` is a caret, a capital is a locked letter and `_` is a locked space. The solution is in base64, which hides it only from a glance.
- A file is refused unless each line has one caret, its goal has no carets or locks, there's something to correct and its solution reaches the goal with its last key and no sooner. It may waste keys before that.
- The limit of 200 characters is on a line as it starts, and on its goal. Her keys, or the solution's, may make it longer on the way.
- A file that hasn't been read after three quarters of a second, such as a pipe that nothing writes to, is refused.
- Scores and progress aren't kept between runs.
- In Write, Enter never splits a line. A key that changes no line, lock or caret, such as Up or a Backspace at a lock, leaves nothing to undo. Undo has no limit, and makes current the line that was current just before the change.
- In Write, every key but Page Up and Page Down scrolls the current line into view, even a key that does nothing.
- Record shows no goals, since its lines are the goal. Its lines may pass 200 characters. Ctrl-R there can't be undone.
- Ctrl-R does nothing in Write. Enter and Ctrl-K do nothing in Record, and aren't recorded.
- A draft's saved solution is its keys, cut off where the text first matches the goal. The draft keeps them all, and isn't unsaved because of those that were cut. A save that's refused or fails leaves it as unsaved as it was.
- A draft is unsaved if its lines, locks, carets or keys differ from when it was last saved, opened or begun. So undoing back to that makes it saved again, and the stage and the current line don't count.
- Any other key or a paste ends the warning about an unsaved draft, even a key that does nothing. The mouse and a resize don't, and nor does a code that isn't known as a key, such as the keypad's middle one. One key's warning never counts for another key. While a warning stands, it takes the place of any notice.
- Esc in the menu goes back to the puzzle in play, if there is one, even if she came from the maker. `m` goes back to the stage that she left.
