# Reviews

## 2027-01-09, at 46b104b
One small bug was found. No figure, mark or verdict was wrong for the layout that it was about.

### Bug: Ctrl-Z leaves the last change unsaved, so `--report` can pass a faulty layout
- **Input.** In a shell with job control, open a new file. Press Enter and Space to place a Round,
  and wait for it to be saved. Press Enter and Space again, which puts a second Round on the first,
  and the panel says "Pieces too close 2". Press Ctrl-Z at once, wait 10 seconds, and run
  `cutter FILE --report`.
- **Right answer.** Two Rounds that overlap, and exit code 3. NOTES.md says that the file is saved
  within a second of each change.
- **What it did.** It reported "Web lifts off whole" with no problem, and exited with 0. Nothing said
  that the file was behind. In a new file, `f` and then Ctrl-Z left no file at all.
- It takes a Ctrl-Z within a second of the change. The change was saved after `fg`, and also when the
  terminal was closed, so no work was lost.

### For the owner to decide
1. **One large piece among very many tiny ones makes every change slow.** On a roller of 2,000 by
   2,000 mm with gap 3 and strand width 3, put a 200 mm disc at 300, 300, and fill with a small shape.
   The table has the time for `--report`, whose checks also run at every change. It isn't counted as a
   bug, since it only reaches minutes for pieces too small to be biscuits.

   | Small shape | Pieces | With the disc | Without it |
   |-|-|-|-|
   | 5 mm disc | 61,697 | 5 s | 0.6 s |
   | 3 mm square | 109,631 | 17 s | 1.3 s |
   | 1 mm dot | 247,388 | 97 s | 9 s |

2. **A layout that can't be saved is lost if the terminal is closed.** Change the file from outside,
   press `f`, and close the window. The title bar did say "Not saved", but the only copy is printed to
   a terminal that's gone. NOTES.md rules out a second file.
3. **A slow `F` can't be stopped, and holds up the save of the change before it.** On the largest
   roller, with a pack of three shapes of 3 to 6 mm, Ctrl-C took 12 seconds to act, and the fill was
   kept. With Enter, Space and `F` typed quickly, a hangup 3 seconds later lost the piece just placed.
4. **Sharp notches can pass as sound,** as README.md says. At the default strand width, a V 20 mm deep
   was missed at one of three places on the grid at 30 degrees, and at all three from 35 degrees up.
5. **Ctrl-C loses an unfinished drawing** without asking, as NOTES.md says.
6. **A new file can only be read by its owner.** It gets mode 0600 under a umask of 022, so a
   colleague can't open it from a shared folder.
7. **`P` cuts names to 18 characters, and doesn't number them.** "Chocolate chip cookie large" and
   "Chocolate chip cookie small" look the same there, so a count could go to the wrong one.

### What was tried, and was right
- 600 generated layouts in the built program, against a separate model: the clearance and lane limit
  after `f` and `F`, a second `F`, the flagged pieces, the product and lane areas, and `T` with undo
  and redo. They had turned and mirrored pieces, and rollers down to 1 mm around. Each then took 300
  random keys, in a window from 1 by 1 to 200 by 60, with no panic, and its file still opened.
- The ticket's seventh case, on the screen. `F` on large rollers with ten kinds of pack, which took
  up to 22 seconds.
- Slots of 1 to 5 mm at the wraparound, turned each way, with their own outline just in front of
  them. None of those layouts passed as sound.
- Files that were cut short, empty, doubled, or had a repeated key or huge numbers. A file behind a
  link, a dangling link, a pipe and a missing folder. Two copies on one file, and closing the terminal
  just after a change.
- Names with accents, wide characters, joiners and quotes, and one of 300 characters.

A file without write permission wasn't really tried, since the review ran as root.
