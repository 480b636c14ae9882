# Reviews

## 2027-01-09, at a4c2a7a
**No bug found.**

### For the owner to decide
README.md, NOTES.md or Stet's library already names the first four.

1. **A built puzzle can show a slur that isn't listed.** With `--seed 24278`, Enter deals `relaxed queers`, to be mended to `relaxed queens`. Seed 5675 deals `slags doze`, and seed 6486 deals `gays queens`. Those three words began 5 of the first Lockstep puzzles of seeds 1 to 24,278. NOTES.md leaves out "gay" on purpose. Should the others be listed?
2. **Ctrl-C loses an unsaved draft with no warning.** Press `m`, type `abc` and press Ctrl-C: the program exits with 130, and the draft is gone. Ctrl-N and `q` both warn first, and someone who's writing may press Ctrl-C to copy.
3. **Ctrl-W erases on both sides of a lock.** `old caTs|` becomes `old T|`, as NOTES.md's open question says. Changing that later would change how saved solutions play.
4. **On some shared folders, a save could replace a file** that another program has just made, according to `stet doc io.save_new`. README.md says that a save never replaces one. I had no such disk to try.
5. **The Linux text console's Shift-Tab is ignored.** Its terminfo entry gives that key as Esc and Tab, and those bytes do nothing in play. Solutions from level 3 on may use the key. I sent the bytes, but didn't try a real console.

### What I tried
All of it was on the built program, through a terminal.

- **The maker:** 150 random sittings, with locks, Ctrl-W, undo in both stages and keys sent in one burst. Record's last screen and all 409 saved files matched a separate model. Each sitting's last file was played, and won at par.
- **Built puzzles:** 8,100 deals over the seven levels. Each was solved by its last key and no sooner, and had a mistake on every line, no listed word and no Ctrl-W. In 1,050 of them I tried dropping each stretch of the solution, or replacing it by one move or erasing key, and found no shortcut.
- **Opening:** files that were cut short, doubled, empty, deeply nested, in UTF-16, over the limits, or had a repeated or unknown field or a byte-order mark, and files behind links and pipes. Each opened, or was refused with a reason.
- **Saving:** with names taken by a file, a folder, a pipe and a dangling link, among 5,000 files, in a deleted folder, and from two games at once. Also after beating par, and after undoing that.
- **The screen:** Knot with every hint and a draft of 20 lines, each at 252 window sizes. Also paging, long lines, pastes, clicks, other terminals' key codes and the warnings about a draft.
- **Speed:** with 20 carets on one line and 500 keys, a file is checked in 25 ms, and a key in Write takes about 30 ms. After 2,000 letters at those carets in play, undo takes 0.3 s.
