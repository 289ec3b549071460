# Reviews

## 2027-01-09, at 46b104b
One small bug was found. No figure, mark or verdict was wrong for the layout that it was about.

### Bug: Ctrl-Z leaves the last change unsaved, so `--report` can pass a faulty layout
- **Input.** In a shell with job control, open a new file. Press Enter and Space to place a Round,
  and wait for it to be saved. Press Enter and Space again, which puts a second Round on the first,
  and the panel says "Pieces too close 2". Press Ctrl-Z at once, wait 10 seconds, and run
  `cutter FILE --report`.
- **Right answer.** Two Rounds that overlap, and exit code 3. NOTES.md says that the file is saved
  within a second of each change.
- **What it did.** It reported "Web lifts off whole" with no problem, and exited with 0. Nothing said
  that the file was behind. In a new file, `f` and then Ctrl-Z left no file at all.
- It takes a Ctrl-Z within a second of the change. The change was saved after `fg`, and also when the
  terminal was closed, so no work was lost.

### For the owner to decide
1. **One large piece among very many tiny ones makes every change slow.** On a roller of 2,000 by
   2,000 mm with gap 3 and strand width 3, put a 200 mm disc at 300, 300, and fill with a small shape.
   The table has the time for `--report`, whose checks also run at every change. It isn't counted as a
   bug, since it only reaches minutes for pieces too small to be biscuits.

   | Small shape | Pieces | With the disc | Without it |
   |-|-|-|-|
   | 5 mm disc | 61,697 | 5 s | 0.6 s |
   | 3 mm square | 109,631 | 17 s | 1.3 s |
   | 1 mm dot | 247,388 | 97 s | 9 s |

2. **A layout that can't be saved is lost if the terminal is closed.** Change the file from outside,
   press `f`, and close the window. The title bar did say "Not saved", but the only copy is printed to
   a terminal that's gone. NOTES.md rules out a second file.
3. **A slow `F` can't be stopped, and holds up the save of the change before it.** On the largest
   roller, with a pack of three shapes of 3 to 6 mm, Ctrl-C took 12 seconds to act, and the fill was
   kept. With Enter, Space and `F` typed quickly, a hangup 3 seconds later lost the piece just placed.
4. **Sharp notches can pass as sound,** as README.md says. At the default strand width, a V 20 mm deep
   was missed at one of three places on the grid at 30 degrees, and at all three from 35 degrees up.
5. **Ctrl-C loses an unfinished drawing** without asking, as NOTES.md says.
6. **A new file can only be read by its owner.** It gets mode 0600 under a umask of 022, so a
   colleague can't open it from a shared folder.
7. **`P` cuts names to 18 characters, and doesn't number them.** "Chocolate chip cookie large" and
   "Chocolate chip cookie small" look the same there, so a count could go to the wrong one.

### What was tried, and was right
- 600 generated layouts in the built program, against a separate model: the clearance and lane limit
  after `f` and `F`, a second `F`, the flagged pieces, the product and lane areas, and `T` with undo
  and redo. They had turned and mirrored pieces, and rollers down to 1 mm around. Each then took 300
  random keys, in a window from 1 by 1 to 200 by 60, with no panic, and its file still opened.
- The ticket's seventh case, on the screen. `F` on large rollers with ten kinds of pack, which took
  up to 22 seconds.
- Slots of 1 to 5 mm at the wraparound, turned each way, with their own outline just in front of
  them. None of those layouts passed as sound.
- Files that were cut short, empty, doubled, or had a repeated key or huge numbers. A file behind a
  link, a dangling link, a pipe and a missing folder. Two copies on one file, and closing the terminal
  just after a change.
- Names with accents, wide characters, joiners and quotes, and one of 300 characters.

A file without write permission wasn't really tried, since the review ran as root.

## 2027-01-09, at 8896952
This second review looked where the first didn't: drawing, sliding, the dialogs, the picture, and
which piece a key acts on. It found two small bugs. No figure or verdict was wrong, and no saved work
was lost.

### Bug: on a large roller, pieces that are too close may have no mark in the picture
- **Input.** Open a new file in a window of 80 by 24. With `o`, set the roller to 1,000 by 800 mm with
  a gap of 6. Draw a 20 mm disc: `n`, Space, 19 mm right and 19 down, Space, Enter. Press `f`, and
  then Tab, Space, `l` and Space, which moves one disc 1 mm towards its neighbour. Move the cursor away.
- **Right answer.** Something pink at 185, 130. README.md says that pieces that are too close are
  marked after each key, and that one that doesn't fill a character is "only pink". NOTES.md says
  that a piece that breaks the spacing is marked.
- **What it did.** The panel said "Pieces too close 2", but the picture had nothing pink and no `▒`,
  even after `p` or after opening the file again. The marks showed after zooming in. The panel, `p`
  and the report were right.
- It's common once biscuits are about the size of a character. At the default gap, with one piece of
  a full roller nudged, nothing was pink in 37 of 38 faulty layouts of 20 mm discs on that roller.
  With the starting shapes and a gap of 4, it was 19 of 59 on the largest roller, and none of 111 on
  the default roller and on 1,000 by 800.
- Where the pieces are also under the strand width apart, the strand's `!` still shows the place.

### Bug: after `p` or Tab, an undo makes the keys act on another piece
- **Input.** In a new file, press Enter and Space, and then `3`, Enter and Space, which puts a Heart
  on a Round. Press `p` twice, to go to the Heart. Press `r` to turn it, `u` to undo that, and `x`.
- **Right answer.** The Heart goes. NOTES.md says that after `p` or Tab, keys act on that piece until
  the cursor moves, even if another is under the cursor. The cursor never moved.
- **What it did.** It removed the Round, and kept the Heart. Without the `u`, it removes the Heart.
  The same happened after Tab, and with a change to the gap or the pack in place of `r` and `u`.
- The status line did change to "on Round" before the `x`, and `u` can take the removal back.

### For the owner to decide
1. **A piece that's just been put down may not be the one that `x` removes.** Place a Round, carry a
   Heart onto it, and press Space and `x`. The Round goes, as the status line warns. NOTES.md only
   has a rule for `p` and Tab.
2. **Esc drops an unfinished polygon without asking, and `u` doesn't bring it back,** however many
   corners it had. README.md says that Esc asks before it discards what was drawn.
3. **Alt with a letter closes a dialog, and then runs that letter.** Alt-F, which moves by a word in a
   shell, cancels `o` and fills the roller. That's saved like any other change.
4. **A long path hides why a save failed.** With a path of 77 characters in a window of 80 columns,
   the title bar has "Not saved:" and the path, but not the reason. That's only shown on quitting.
5. **Saving breaks a hard link.** The file's other name keeps the old layout, and nothing says so.

### What was tried, and was right
- 390 drawings typed into the built program, against a separate model: boxes, ovals, polygons that
  cross themselves, cutting away, `m`, undo and the edges of the board. Those that were empty or in
  parts were refused.
- 400 sessions of 30 slides, moves, turns and mirrorings, and then undo, redo and `X`, against a
  separate model. Some had rollers shorter than a piece, and all the keys were typed ahead.
- The six starting shapes, each way round at every strand width, had no strand of their own. 200
  empty rollers filled with all but the Ring, by `f` or `F`, were all sound.
- Notches of 10 to 20 and 50 to 90 degrees, drawn with the program's own tools at 28 headings, kept
  README.md's limits. The exception was at 10 degrees near a diagonal, where the polygon's outline
  closes the notch to a row of pinholes, so that there's no notch in the shape.
- On the largest roller, with up to 39,800 pieces, a slide took under a second, a carry under 0.3
  seconds a step, and a strand width of 20 or a mistyped circumference under 4 seconds.
- A save that fails part way, a file that's moved away and back, a name of 255 characters, and
  SIGTERM, SIGINT and SIGQUIT just after a change. Piping the report into the program. Pastes, odd
  numbers in `o`, 14 shapes, and a window of 30 by 10.

A file without write permission is still untried, since this review ran as root too.
