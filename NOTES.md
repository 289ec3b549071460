# Notes

## Open questions
1. Should undo and redo ask too? Today they don't, so `u` straight after filling an empty roller
   leaves no pieces, and `u` straight after keeping a new shape takes it away. `U` brings either
   back, until the next change or the end of the session. The alternative is to ask at such steps.
2. Should Esc ask before it leaves a drawing whose only change is its name? Today it asks only if
   something was drawn, so a new name that isn't kept with Enter is dropped without a word.

## Rules that must always hold
1. Spacing is checked across the wraparound exactly as it is everywhere else, even between a piece
   and its own cut from the next turn.
2. A piece counts once in the mix and once in the oven lanes, even if it crosses the wraparound.
3. Every scrap that's cut off from the continuing web is marked, and no other scrap is.
4. Product and scrap areas add up to the roller's whole surface.
5. Where the web is narrower than the strand width, I'm warned. For corners, slots and notches,
   that holds within the limits below.
6. Raising the strand width never takes a warning away. A square that's marked as a strand stays
   marked, though marks that grow together count as one strand.
7. A thin slot is warned of whichever way the piece is turned, and across the wraparound too. That's
   any straight slot, along or across the roller, that's narrower than the strand width, at least
   5 mm deep, and at least twice as deep as it's wide.
8. A layout opens as I left it, and a file that the program can't read is never overwritten.
9. Redrawing or renaming a shape never changes how its pieces are turned or mirrored.
10. No single key removes all my pieces or deletes a shape. `x` removes one piece without asking,
    even the last, and undo and redo go over my own steps without asking.
11. Whenever a layout isn't sound, the report lists a problem and `p` goes to it.

## Other rules
- Shapes and positions are whole squares of 1 mm. Pieces turn by quarter turns and can be mirrored.
- A strand is likely to tear when it's narrower than the roller's strand width, which the technician
  sets. The dough's strength and the pull on it aren't modelled.
- The lanes share the width equally. A biscuit goes whole to the lane that holds its centre of area,
  and a lane's load is its biscuits and their area in one turn.
- The sheet is as wide as the roller. Its sides don't wrap, and count as edges for the gap and for
  strands.
- Scrap is joined by the sides of its squares. Scrap that only meets at a corner is cut off.
- If the web runs in several separate ribbons, each but the largest is a problem. Its area is all of
  its squares, strands included, and its place is its leftmost square in row 0. Of equally large
  ones, the one whose place is furthest left counts as the largest. They're listed after all other
  problems, from left to right. They aren't cut off, so they get no mark in the picture.
- A right-angled corner is never a strand, and the six starting shapes have none of their own.
- A straight slot, along or across the roller, that's narrower than the strand width is a strand if
  it's at least 3 mm deeper than it's wide. A shallower one isn't, and a slanting one may have to be
  deeper.
- A V-shaped notch of 10 to 20 degrees that's 20 mm deep is a strand at a strand width of 4 mm or
  more. One of 50 degrees or more never is. Any other may be missed, depending on its depth, the
  strand width and how it lies on the grid. At the default width, most of 35 degrees are missed.
- A piece that breaks the spacing can be placed and saved. It's marked, and still counts in the mix
  and the lanes. Dough under two pieces counts once in the yield.
- The yield is rounded down to a tenth of a percent, and counts all of the scrap as waste.
- A biscuit whose centre is exactly on the line between two lanes goes to the one on the right.
- A shape is one connected biscuit, which may have holes, and has a name of its own.
- A roller is 1 to 2,000 mm each way, with 1 to 100 lanes. The gap and the strand width are 0 to
  20 mm, and a shape is at most 200 mm each way.
- A piece can't cross a side of the sheet. One that's turned or redrawn there is pushed back in, and
  the roller can't be narrowed past one. If the circumference shrinks, pieces beyond it wrap around.
- Sliding and filling keep the gap or the strand width, whichever is more. Filling is quick, and
  doesn't always find the most that would fit.
- The file is saved within a second of each change, or once the key that's then being handled is
  done, and at the end. If something else has changed or removed it, even with no change here, or it
  can't be written, it's left alone, the title bar says so, and the layout is printed at the end. It
  goes to no second file. A save that fails is tried again each second.
- While `X` or `D` is asking, `y` does it as one step of undo, and `n` or Esc leaves everything as it
  was, even a piece that's held. Other keys do nothing, except that Ctrl-C ends the program. With no
  pieces, or a shape that can't be deleted, they say so and don't ask.
- After `p` or Tab goes to a piece, keys act on that piece until the cursor moves, even if another
  is under the cursor.
- A piece that's too thin to draw at the current zoom is shown by dots.
- Esc in the Name dialog puts back the name that the dialog opened with, and leaves the drawing open.
- A drawing is only saved once it's kept with Enter, so Ctrl-C, which never asks, loses one that's
  unfinished. Undo doesn't reach back past the start of the session.
