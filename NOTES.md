# Notes

## Open questions
None.

## Rules that must always hold
1. Spacing is checked across the wraparound exactly as it is everywhere else, even between a piece
   and its own cut from the next turn.
2. A piece counts once in the mix and once in the oven lanes, even if it crosses the wraparound.
3. Every scrap that's cut off from the continuing web is marked, and no other scrap is.
4. Product and scrap areas add up to the roller's whole surface.
5. Where the web is narrower than the strand width, I'm warned. For corners, slots and notches,
   that holds within the limits below.
6. Raising the strand width never takes a warning away. A square that's marked as a strand stays
   marked, though marks that grow together count as one strand.
7. A thin slot is warned of whichever way the piece is turned, and across the wraparound too. That's
   any straight slot, along or across the roller, that's narrower than the strand width, at least
   5 mm deep, and at least twice as deep as it's wide.
8. A layout opens as I left it, and a file that the program can't read is never overwritten.
9. Redrawing or renaming a shape never changes how its pieces are turned or mirrored.
10. No single key removes all my pieces or deletes a shape. `x` removes one piece without asking,
    even the last, and undo and redo go over my own steps without asking.
11. Whenever a layout isn't sound, the report lists a problem and `p` goes to it.
12. `F` leaves my pieces where they are, and every piece that it adds belongs to a whole pack.
13. Every piece is either in a pack or spare, and counts once.
14. Filling never takes a lane over its limit, and every lane that's over it is reported.
15. Trimming never changes the number of packs per turn.
16. A piece that stays after trimming is where it was, and is turned and mirrored as it was.
17. A piece that's too close is pink at every zoom, unless another warning, the cursor or a held
    piece covers it.
18. Keys act on the piece that I last went to or put down, for as long as it and the cursor stay
    together.
19. When Ctrl-Z gives me the shell, the file holds the layout that was on the screen, unless it
    can't be saved.

## Other rules
- Shapes and positions are whole squares of 1 mm. Pieces turn by quarter turns and can be mirrored.
- A strand is likely to tear when it's narrower than the roller's strand width, which the technician
  sets. The dough's strength and the pull on it aren't modelled.
- The lanes share the width equally. A biscuit goes whole to the lane that holds its centre of area,
  and a lane's load is its biscuits and their area in one turn.
- The sheet is as wide as the roller. Its sides don't wrap, and count as edges for the gap and for
  strands.
- Scrap is joined by the sides of its squares. Scrap that only meets at a corner is cut off.
- If the web runs in several separate ribbons, each but the largest is a problem. Its area is all of
  its squares, strands included, and its place is its leftmost square in row 0. Of equally large
  ones, the one whose place is furthest left counts as the largest. They're listed after all other
  problems, from left to right. They aren't cut off, so they get no mark in the picture.
- A right-angled corner is never a strand, and the six starting shapes have none of their own.
- A straight slot, along or across the roller, that's narrower than the strand width is a strand if
  it's at least 3 mm deeper than it's wide. A shallower one isn't, and a slanting one may have to be
  deeper.
- A V-shaped notch of 10 to 20 degrees that's 20 mm deep is a strand at a strand width of 4 mm or
  more. One of 50 degrees or more never is. Any other may be missed, depending on its depth, the
  strand width and how it lies on the grid. At the default width, most of 35 degrees are missed.
- A piece that breaks the spacing can be placed and saved. It's marked, and still counts in the mix
  and the lanes. Dough under two pieces counts once in the yield.
- The yield is rounded down to a tenth of a percent, and counts all of the scrap as waste.
- A biscuit whose centre is exactly on the line between two lanes goes to the one on the right.
- A lane limit is 0 to 40,000 cm², and 0 means none. A lane that's exactly at its limit isn't over
  it. One that's over is a problem, whose place is the lane's left edge, rounded down, in row 0.
  These are listed first, from left to right, and don't change the verdict on the web.
- If the panel has no room for every lane, it lists those that are over the limit first.
- A pack has 0 to 99 of each shape, and all zeros means no pack. A shape keeps its number when it's
  redrawn or renamed, or another is deleted. Deleting a shape takes it out of the pack.
- Packs per turn is the most whole packs that the pieces make up, and every other piece is spare.
  Spares aren't problems. With no pack, the panel and the report say nothing of either.
- A shape is one connected biscuit, which may have holes, and has a name of its own.
- A roller is 1 to 2,000 mm each way, with 1 to 100 lanes. The gap and the strand width are 0 to
  20 mm, and a shape is at most 200 mm each way.
- A piece can't cross a side of the sheet. One that's turned or redrawn there is pushed back in, and
  the roller can't be narrowed past one. If the circumference shrinks, pieces beyond it wrap around.
- Sliding and filling keep the gap or the strand width, whichever is more. Filling is quick, and
  doesn't always find the most that would fit.
- `f` and `F` add nothing to a lane that the piece would leave over its limit, and still fill the
  others. A lane can be overloaded by hand.
- `F` may turn pieces but never mirrors them, and the same layout always gives the same result. If
  it can't raise the number of packs it adds nothing, and a second `F` never finds more. Like `f`,
  it puts down a held piece even when it adds nothing.
- `T` removes as many of each shape as are spare, newest first, as one step of undo. The newest come
  last in the file, and moving, turning or mirroring a piece doesn't make it newer. The rest keep
  their order, and the cursor stays. With no pack or no spares, it says so and makes no step.
- If the pieces make no whole pack, they're all spare, so by rule 10 `T` asks first, even for one.
- `T` puts down a held piece first, even if it then removes nothing, or asks and is told no.
- The file is saved within a second of each change, or once the key that's then being handled is
  done, and at the end. If something else has changed or removed it, even with no change here, or it
  can't be written, it's left alone, the title bar says so, and the layout is printed at the end. It
  goes to no second file. A save that fails is tried again each second.
- Ctrl-Z saves and then suspends, even if the save fails, which the title bar then says. As at `q`, a
  new file isn't made if nothing has changed.
- While `X`, `D` or `T` is asking, `y` does it as one step of undo, and `n` or Esc leaves everything
  as it was, even a piece that's held. Other keys do nothing, even Ctrl-Z, except that Ctrl-C ends the
  program. With no pieces, or a shape that can't be deleted, they say so and don't ask.
- A piece that `p` or Tab went to, or that was put down, keeps the keys and the status line until the
  cursor moves, or the piece is gone or has left the cursor. It has left once it neither cuts the
  cursor's square nor has its middle there, and it doesn't get the keys back by returning.
- A piece that's too thin to draw at the current zoom is shown by dots.
- A piece that's too close has an undimmed pink character where it lies in this turn, even if it
  shares that with other pieces, and even in place of a `?`. If it's only in sight in another turn,
  it has a pink one there.
- Esc in the Name dialog puts back the name that the dialog opened with, and leaves the drawing open.
- With two or more corners of a polygon set, Esc, `b` and `o` ask first. After `y`, Esc drops the
  corners, and `b` and `o` keep the first. `n` or Esc changes nothing. Other keys do nothing, even
  Ctrl-Z, except that Ctrl-C ends the program.
- Esc leaves a drawing without asking if only its name has changed.
- A drawing is only saved once it's kept with Enter, so Ctrl-C, which never asks, loses one that's
  unfinished. Undo doesn't reach back past the start of the session.
