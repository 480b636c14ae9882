# Notes

## Open questions about the spec
- **How do carets meet, if each has its own line?** The spec says that line ends stop them, so they can't wrap. Here Up and Down move them between lines, and the top and bottom lines stop them as line ends do.
- **Does "save puzzles for friends" include writing her own?** Here it means saving the puzzle that she's playing. There's no editor.

## Rules that must always hold
1. **Every key reaches every caret.** None is skipped, and none acts twice.
2. **Collisions always end the same way.** All carets act at once on the text as it was, so none goes first. Carets that land on one spot become one, and no key splits them again.
3. **A locked letter is never deleted.**
4. **Every puzzle can be solved.** Its recorded solution turns its lines into the goal, whether the game built it or a friend sent it.
5. **Undo puts back exactly what I had:** the text, the locks and every caret, even those that had merged.
6. **A better solution never scores less.**
7. **My friend gets the puzzle that I saved,** and saving never replaces another file.
