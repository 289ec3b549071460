# Notes

## Open questions
SPEC.md is a short brief, so these were decided without the owner.

- **Is a millimetre fine enough?** Shapes and positions are whole squares of 1 mm, which makes every
  area and distance exact. Pieces turn by quarter turns and can be mirrored, so their area never
  changes.
- **When is a strand likely to tear?** When it's narrower than the roller's strand width, which the
  technician sets. The dough's strength and the pull on it aren't modelled.
- **What is a lane's load?** The lanes share the width equally. A biscuit goes whole to the lane
  that holds its centre of area, and the load is the lane's biscuits and their area in one turn.

## Rules that must always hold
1. Spacing is checked across the wraparound exactly as it is everywhere else, even between a piece
   and its own cut from the next turn.
2. A piece counts once in the mix and once in the oven lanes, even if it crosses the wraparound.
3. Every scrap that's cut off from the continuing web is marked, and no other scrap is.
4. Product and scrap areas add up to the roller's whole surface.
5. Where the web is narrower than the strand width, I'm warned.
6. A layout opens as I left it, and a file that the program can't read is never overwritten.
