# Notes

## Open questions
None.

## Rules that must always hold
1. Spacing is checked across the wraparound exactly as it is everywhere else, even between a piece
   and its own cut from the next turn.
2. A piece counts once in the mix and once in the oven lanes, even if it crosses the wraparound. It
   also counts once as either in a pack or spare.
3. Every scrap that's cut off from the continuing web is marked, and no other scrap is.
4. Product and scrap areas add up to the roller's whole surface.
5. Where the web is narrower than the strand width, I'm warned, and raising that width never takes
   the mark off a square. For corners, slots and notches, the warning has the limits in README.md.
   It always comes for a straight slot, along or across the roller, that's narrower than the strand
   width, at least 5 mm deep and at least twice as deep as it's wide, whichever way the piece is
   turned and across the wraparound too.
6. Whenever a layout isn't sound, the report lists a problem and `p` goes to it.
7. A piece that's too close is pink at every zoom, unless another warning, the cursor or a held
   piece covers it.
8. Filling never takes a lane over its limit, and every lane that's over it is reported.
9. `F` leaves my pieces where they are, and every piece that it adds belongs to a whole pack.
10. `T` never changes the number of packs per turn, and never moves, turns or mirrors a piece.
11. Redrawing or renaming a shape never changes how its pieces are turned or mirrored.
12. No single key removes all my pieces or deletes a shape. `x` removes one piece without asking,
    even the last, and undo and redo go over my own steps without asking.
13. Keys act on the piece that I last went to or put down, for as long as it and the cursor stay
    together.
14. A layout opens as I left it, and a file that the program can't read is never overwritten.
15. When Ctrl-Z gives me the shell, the file holds the layout that was on the screen, unless it
    can't be saved.

## Other rules
**The roller and its pieces**
- Shapes and positions are whole squares of 1 mm, and pieces turn by quarter turns.
- A roller is 1 to 2,000 mm each way, with 1 to 100 lanes. The gap and the strand width are 0 to
  20 mm.
- A shape is one connected biscuit of at most 200 mm each way. It may have holes, and has a name of
  its own. The six starting shapes have no strands of their own.
- The sheet is as wide as the roller, and its sides don't wrap. A piece that's turned or redrawn at
  a side is pushed back in, and the roller can't be narrowed past one. If the circumference shrinks,
  pieces beyond it wrap around.
- Sliding and filling keep the gap or the strand width, whichever is more. Like `F`, `f` doesn't
  always find the most that would fit.

**The findings**
- Scrap is joined by the sides of its squares. Scrap that only meets at a corner is cut off.
- A strand is judged by its width alone. The dough's strength and the pull on it aren't modelled.
- A piece that breaks the spacing can be placed and saved. Dough under two pieces counts once in the
  yield, which is given to a tenth of a percent.
- The lanes share the width equally. A biscuit whose centre is exactly on the line between two lanes
  goes to the one on the right.
- A lane that's exactly at its limit isn't over it. The place of one that's over is its left edge,
  rounded down, in row 0. If the panel has no room for every lane, it lists those first.
- With no pack, the panel and the report say nothing of packs or spares.
- A piece that's too close has an undimmed pink character where it lies in this turn, even if it
  shares that with other pieces, and even in place of a `?`. If it's only in sight in another turn,
  it has a pink one there.

**Keys and questions**
- A piece has left the cursor once it neither cuts the cursor's square nor has its middle there. It
  doesn't get the keys back by returning.
- `f`, `F` and `T` put down a held piece first, even if they then change nothing, or `T` asks and is
  told no.
- `X`, `D` and `T` say so if they have nothing that they can remove, and then neither ask nor make a
  step of undo. With no whole pack, `T` asks even about one piece. Each removal is one step of undo.
- At any question, `y` goes ahead, and `n` or Esc changes nothing, so a held piece stays held. Ctrl-C
  ends the program, and other keys do nothing. That goes for Ctrl-Z too, except that it suspends at
  "Discard this drawing?".
- After `y` at "Discard this polygon?", Esc drops the corners, and `b` and `o` keep the first.
- Esc in the Name dialog puts back the name that the dialog opened with, and leaves the drawing open.
  Esc leaves a drawing without asking if only its name has changed.
- Undo doesn't reach back past the start of the session.

**Saving**
- The file is saved within a second of each change, or once the key that's then being handled is
  done, and at the end. A save that fails is tried again each second, and Ctrl-Z still suspends.
- If something else has changed or removed the file, even with no change here, or it can't be
  written, it's left alone, the title bar says so, and the layout is printed at the end. It goes to
  no second file.
- A drawing is only saved once it's kept with Enter, so Ctrl-C, which never asks, loses one that's
  unfinished.
