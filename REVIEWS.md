# Reviews

## 2027-01-09, at a4c2a7a
**No bug found.**

### For the owner to decide
README.md, NOTES.md or Stet's library already names the first four.

1. **A built puzzle can show a slur that isn't listed.** With `--seed 24278`, Enter deals `relaxed queers`, to be mended to `relaxed queens`. Seed 5675 deals `slags doze`, and seed 6486 deals `gays queens`. Those three words began 5 of the first Lockstep puzzles of seeds 1 to 24,278. NOTES.md leaves out "gay" on purpose. Should the others be listed?
2. **Ctrl-C loses an unsaved draft with no warning.** Press `m`, type `abc` and press Ctrl-C: the program exits with 130, and the draft is gone. Ctrl-N and `q` both warn first, and someone who's writing may press Ctrl-C to copy.
3. **Ctrl-W erases on both sides of a lock.** `old caTs|` becomes `old T|`, as NOTES.md's open question says. Changing that later would change how saved solutions play.
4. **On some shared folders, a save could replace a file** that another program has just made, according to `stet doc io.save_new`. README.md says that a save never replaces one. I had no such disk to try.
5. **The Linux text console's Shift-Tab is ignored.** Its terminfo entry gives that key as Esc and Tab, and those bytes do nothing in play. Solutions from level 3 on may use the key. I sent the bytes, but didn't try a real console.

### What I tried
All of it was on the built program, through a terminal.

- **The maker:** 150 random sittings, with locks, Ctrl-W, undo in both stages and keys sent in one burst. Record's last screen and all 409 saved files matched a separate model. Each sitting's last file was played, and won at par.
- **Built puzzles:** 8,100 deals over the seven levels. Each was solved by its last key and no sooner, and had a mistake on every line, no listed word and no Ctrl-W. In 1,050 of them I tried dropping each stretch of the solution, or replacing it by one move or erasing key, and found no shortcut.
- **Opening:** files that were cut short, doubled, empty, deeply nested, in UTF-16, over the limits, or had a repeated or unknown field or a byte-order mark, and files behind links and pipes. Each opened, or was refused with a reason.
- **Saving:** with names taken by a file, a folder, a pipe and a dangling link, among 5,000 files, in a deleted folder, and from two games at once. Also after beating par, and after undoing that.
- **The screen:** Knot with every hint and a draft of 20 lines, each at 252 window sizes. Also paging, long lines, pastes, clicks, other terminals' key codes and the warnings about a draft.
- **Speed:** with 20 carets on one line and 500 keys, a file is checked in 25 ms, and a key in Write takes about 30 ms. After 2,000 letters at those carets in play, undo takes 0.3 s.

## 2027-01-09, at 065eda6
**No bug found.** This review looked where the one above didn't, and that one's five questions still stand.

### For the owner to decide
1. **Changing one key of a built solution can beat par.** With `--seed 6`, Enter deals `neat guluk|ls rest`, whose solution is ←, Backspace, Delete. With Backspace in place of ←, it's won after two keys, for 150 points. That was so in 55 of 2,100 deals, and in 39 of the 300 on Lockstep. NOTES.md says that she can't win by replacing a stretch by one key, but the ticket says "a longer stretch", and that held. Should those puzzles be skipped too, or the note say "longer"?
2. **A merge hides the notice about a lock.** Play the lines `Ab|cdef gh` and `abcd|`, and press Up and Ctrl-W. The lock holds, but the screen says only "Carets met, and merged." NOTES.md says that when Ctrl-W passes a lock, the screen says so, and gives no exception.
3. **A second caret on a long line can edit out of sight.** At 80 columns, write `the quick brown fox jumps over the lazy dog` twice, with the first caret at the start and the second at the end. Record Up and Backspace. The saved goal ends in `lazy do`, and neither stage showed that. README.md does say that a line follows its leftmost caret.
4. **With NO_COLOR, the letters that have to go aren't marked.** They're bold, like the rest. Those that have to be typed still stand out.
5. **A puzzle can't be piped in.** `cat p.json | carets /dev/stdin` exits with 1 and "can't use the terminal: the path or the operation is invalid", which doesn't name the pipe. `carets <(cat p.json)` works.

### What I tried
All of it was on the built program, through a terminal wherever it draws.

- **Play:** 300 random friend's puzzles, with locks, locked spaces and empty lines, and 40,000 actions against a separate model. Those included undo, restart, hints, saves, and visits to the menu and the maker. The carets, locks, red and green marks, notices, lists of keys, scores and all 781 saved files matched.
- **Built puzzles:** 2,100 deals over the seven levels, beside the same seeds in the build from before Ctrl-W. They differed only by one skipped puzzle, which had a Ctrl-W shortcut. Each had its level's twists. None could be won by dropping a stretch, or by replacing two or more keys by any one key, including typed ones.
- **Panics:** 160 sittings of random keys, raw bytes, mouse events and resizes from 0 by 0 to 500 by 100, on all three screens. None panicked or hung.
- **Stopping:** SIGTERM, SIGHUP, SIGINT and SIGQUIT each end it and restore the terminal. Closing the terminal ends it too.
- **Saving:** a write that fails at once or partway leaves no file, says so, and leaves the draft unsaved. Also a folder that refuses writes, one renamed during play, and 50 saves in one burst.
- **Starting:** options in each order, files outside the working folder, the largest and smallest seeds, redirected input and output, and files with bad base64, huge lists or terminal escapes. No escape reached the screen.
- **Long sittings:** a key takes under 5 ms after 30,000 changes in Write, or 12,000 moves in play. The slowest of 400 Knot deals took 0.35 s.
