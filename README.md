# Rolling Cutter Layout
This is a full-screen terminal program for laying out biscuit shapes on a cutting roller. A bakery
stamps biscuits from a moving sheet of dough with such a roller, and then lifts the leftover scrap,
called the *web*, away in one piece. A good layout wastes little dough, and leaves a web that holds.

You arrange the pieces on the roller's unrolled surface, where anything that leaves the top comes
back at the bottom. After each key, the program marks pieces that are too close, scraps that would
stay behind, and thin *strands* of web that are likely to tear. It also shows the yield, the mix of
shapes per turn and the load on each oven lane.

## From a new file to a sound layout
Build the program and open a new file, in a terminal of at least 80 by 24 characters.

```sh
stet build -o tmp/cutter
tmp/cutter tmp/demo.json
```

A new file has an empty roller and six shapes. It's made at your first change, and saved as you work.

1. Press `6` to choose the Ring, Enter to place one, and Space to put it down.
2. Press `1` to choose the Round, and `f` to fill the rest of the roller with those.
3. The panel now says "Web leaves scrap behind". Press `p` to go to that problem, which is the dough
   in the Ring's hole. The screen then looks like this.

```text
 Roller 300 × 240 mm   gap 3 mm   strand 4 mm
         1          2          3         4          Yield                  61.5%
         ▐████▌▗▄▄▄▄ ████▛ ▄▟█▄▖▀████▘ ▗▟███▖       Product           44,296 mm²
   ▸ ▄██▙▄▝▀▀▘ █████▌  ▀  ▐█████   ▄▄▖ ▐████▛  ◂    Scrap             27,704 mm²
     █████  ▄▄▖▝▜██▀ ▟███▙ ▀▜█▀▘  █████ ▝▀▀▀        Web leaves scrap behind
     ▝▀▀▀▘▗████▙     █████  ▗▄▄▄▄ ▜███▛ ▄██▙▖       ▒ Pieces too close         0
     ▗▄▄▄▖▝████▀▗▟██▄ ▀▀▀   █████▌     ▐█████       × Scraps left behind       1
     █████      █████▌▗████▖▝▜██▀ ▟███▙ ▀▀▀▀        ! Thin strands             0
     ▀██▛▀▗████▄ ▀▀▀▀ ▐████▌ ▄▄▄▄ █████             Mix per turn              35
     ▗▄▄▄ ▝████▛ ▄▄▄▄  ▝▀▀▘ ▐████▌ ▝▀▀▗▄▄▖          █▸1 Round         97%     34
     █████  ▀▀▘ █████▌ ▄██▙▄▝▜██▛▘   ▐████▌         █ 2 Finger                 0
     ▀███▀▗▟███▖▝▜██▀ ▐█×××█▌   ▄██▙▄▝████▘         █ 3 Heart                  0
      ▄▄▄ ▐████▛ ▄▄▄▖  ▀×××▀    █████  ▄▄▖          █ 4 Star                   0
     █████ ▝▀▀▀ ▟████▌     ▄██▙▖▝▀▀▀▘▗████▙         █ 5 Wedge                  0
     ▜███▛ ▄██▙▖▝███▛▘ ▄  ▐█████ ▗▄▄ ▝████▀         █ 6 Ring           3%      1
       ▄  ▐█████     ████▙ ▀▀▀▀ ▟████▖              Oven lanes        cm²  count
     ████▙ ▀▀▀▀▗▄▄▄▄ ████▛ ▄▟█▄▖▀████▘▄███▄         1  ■■■■■■■■■■■    126     10
     ████▛     █████▌  ▀  ▐█████  ▄▖  █████         2  ■■■■■■■■■■     114      9
       ▀ ▗▟██▙▖▝▜██▀ ▟███▙ ▀▜█▀▘▟████▖▝▀▀▀▘         3  ■■■■■■■■■■     114      9
         ▐████▌ ▄▄▄▖ █████ ▄▄▄▄ ▜████▘  ▄██▙▖       4  ■■■■■■■■        88      7
   ▸ ▗▄▄▄▖▀▀▀▀ █████▖ ▀▀▀ ▐█████  ▀▘   ▐█████  ◂
     █████     ▀███▛ ▄███▄ ▀██▛▘  ▟███▙ ▀▀▀▀
1 of 1: 208 mm² of scrap stays behind, at 147, 112
? help  Enter place  Space lift  1-9 shape  n draw  f fill  o roller  q quit
```

4. Press `x` to remove the Ring, and `f` to put a Round in its place. The panel now says "Web lifts
   off whole", and its three counts of problems are all 0.
5. Press `q` to quit, and then print the report.

```sh
tmp/cutter tmp/demo.json --report
```

```text
Roller 300 mm wide and 240 mm around
Gap 3 mm, strand width 4 mm

Yield 61.4%
  Product            44,240 mm²
  Scrap in the web   27,760 mm²
  Scrap left behind       0 mm²
  Whole surface      72,000 mm²

Mix per turn: 35 biscuits
  Round   35  44,240 mm²
  Finger   0       0 mm²
  Heart    0       0 mm²
  Star     0       0 mm²
  Wedge    0       0 mm²
  Ring     0       0 mm²

Oven lanes per turn
  Lane 1  10  12,640 mm²
  Lane 2  10  12,640 mm²
  Lane 3   8  10,112 mm²
  Lane 4   7   8,848 mm²

Web lifts off whole
```

This layout is *sound*, which means that it has no problems, so the command exits with 0. For a
layout that isn't, the report ends with a list of its problems, and the command exits with 3.

For a layout of your own, press `o` to set the roller's size, and `n` to draw a shape. `?` lists the
keys. The sections below have the fine points, and the last two say [what's proved](#whats-proved)
and [what's only tested](#whats-only-tested).

## Marks and keys
The picture uses these marks. A larger window shows more detail.

| Mark | Meaning |
|-|-|
| `▸ ◂` | The wraparound. The turns before and after are dimmed beyond it |
| `▒`, pink | A piece that overlaps, or is under the gap from another cut or a side of the sheet. Where it doesn't fill a character, it's only pink. At any zoom it has at least one pink character, unless `×`, `!`, the cursor or a held piece covers them all |
| `×`, red | Scrap that's cut off from the web, and would stay behind |
| `!`, yellow | A strand that's narrower than the strand width |
| `?`, brown | Web that would stay behind if the strands tore |
| `▲`, red | In the panel, a lane that's over the lane limit |
| `·` | A piece that's too thin or too small to draw at this zoom |
| `+`, cyan | The cursor. On a `×` or a `!`, it colors and underlines that mark and doesn't hide it |

If the web runs in separate ribbons, each but the largest is a problem that the report lists and `p`
visits. Ribbons aren't cut off, so they have no mark.

| Key | On the roller |
|-|-|
| Arrows or `hjkl` | Move the cursor, or the piece that it holds, by 1 mm, or by 10 with Shift |
| `1` to `9`, `[` `]` | Choose a shape |
| Enter, Space | Place a piece and hold it; pick one up or put it down |
| `r`, `m`, `x`, `X` | Turn, mirror or remove a piece; remove them all, after a `y` |
| `w` `a` `s` `d` | Slide a piece up to the next one |
| `f`, `F` | Fill the free space with the chosen shape, or with whole packs |
| `T` | Trim away the spare pieces |
| `n`, `e`, `D` | Draw a new shape; edit the chosen one; delete it, after a `y` |
| `o` | Set the roller's size, gap, strand width, lanes and lane limit |
| `P` | Set how many of each shape go in a pack |
| `p`, Tab, `R` | Go to the next problem, or the next piece; read the whole report |
| `+` `-`, `u` `U`, `?`, `q` | Zoom; undo and redo; help; quit |
| Ctrl-Z | Save, and go to the shell until `fg`. If the save fails, the title bar then says so |

Where pieces overlap, the keys stay on the one that `p` or Tab went to, or that you put down, until
you move the cursor, or that piece is gone or has left the cursor. The status line names it.

To draw, choose a box, an oval or a polygon with `b`, `o` or `p`, and set its corners with Space.
`c` switches to cutting away, `m` makes the drawing symmetrical, `n` names it and Enter keeps it.
Once a polygon has two corners, Esc, `b` and `o` ask for a `y` before they discard it.

Alt with a key never opens, closes or answers a dialog, or acts on the layout or a drawing. In a
field it may move in the text or edit it. A terminal sends it as Esc and then the key, so Esc with
another key within 50 ms is taken as Alt. So are Esc and the next key if you type both while the
program is busy, as in a long fill.

## Packs and the lane limit
The program can fill the roller with whole assorted packs, within a limit on each lane's load.

`P` gives each shape a number from 0 to 99, which is how many go in one pack. All zeros means no
pack. The panel and the report then show the packs per turn, which is the most whole packs that the
pieces make up, and how many pieces are spare. Spares aren't problems.

`F` adds pieces to make as many whole packs as it can find room for. Your own pieces stay where they
are and count toward the packs, and it never adds a spare. It keeps the same clearance as `f`, and
may turn pieces but never mirrors them. It may not find the most that would fit, but the same layout
always gives the same result. On a new roller, a pack of 2 Round, 1 Heart and 1 Star fits 8 times.
`F` takes under a second for that pack on a roller of 1,000 by 800 mm, and about 15 seconds on the
largest roller with 40 shapes in the pack, or with a quarter of a million pieces. A 200 mm comb
of 1 mm teeth, with no gap or strand width, takes `f` 20 seconds and `F` 3 minutes.

`T` removes the spare pieces, as one step of undo. Of each shape it takes as many as the report calls
spare, which is all of a shape that's outside the pack. The newest go: those that were placed or
filled last, however they've been moved or turned since. If the pieces make no whole pack, they're
all spare, so `T` asks for a `y` before it removes them, as `X` does.

The last field of `o` is the lane limit, from 0 to 40,000 cm², where 0 means no limit. `f` and `F`
never add a piece that leaves its lane over it, and still fill the other lanes. You can overload a
lane by hand. It's then marked `▲` in the panel, and is a problem that the report lists first and
`p` visits. The verdict on the web doesn't change. `u` undoes a change to the pack or the limit.

## The file
A layout is saved as JSON, along with its pack and its lane limit. Older files open with neither, and
a file with either out of range is refused. Earlier versions of the program refuse a file that this
one has saved.

A file with a key that the program doesn't know is refused, and left alone. The message gives the key
and its place, such as `pieces[1].mirored`, counting from 0.

## What counts as a strand
Web that's narrower than the strand width is a strand if it lies between two separate cuts, or
between a cut and a side of the sheet that it doesn't touch. Raising the strand width never takes a
warning away, though marks that grow together count as one strand.

Every inside corner narrows to nothing. So within one outline, a narrow place such as the neck of a
pocket only counts if the way from one side of it to the other, along the edge, is over three times
its width plus 3 mm. A diagonal step on the grid counts as 1 mm. That gives these limits:

| Shape | Warned of |
|-|-|
| A straight slot, along or across the roller, that's narrower than the strand width | If it's at least 3 mm deeper than it's wide, such as 2 mm wide and 5 mm deep. Not if it's shallower |
| A V-shaped notch of 10 to 20 degrees, 20 mm deep | At a strand width of 4 mm, the default, or more |
| Any other notch under 50 degrees, or a slanting slot | Not always. It depends on its depth, the strand width and how it lies on the 1 mm grid. At the default width, some notches of 25 or 30 degrees are missed, most of 35, and nearly all of 40 |
| A notch of 50 degrees or more, or a right-angled corner | Never |

## Limits
- Only its owner can read a new file, though an existing one keeps its permissions. Saving breaks a
  hard link, so the file's other name keeps the old layout.
- `P` and the panel cut long names short, so two shapes can look the same there.
- A long path can hide why a save failed, since they share the title bar. A layout that's "Not saved"
  is printed when you quit, but is lost if the terminal is closed.
- `F` can't be stopped once it has started.
- A 200 mm piece among tens of thousands of tiny ones makes each change take seconds, or longer.

## What's proved
Stet's prover has shown that these hold for any layout on any roller. They're about the answers that
the program gives, and don't say that it never panics. Where a rule names a key, the proof is of that
key's command. That the key runs that command is only tested. `stet prove` checks the proofs.

**Pieces**
- Every piece is between the sides of the sheet, after any change. It cuts its shape as drawn,
  mirrored and turned as it lies, with its middle at the piece's place.
- Redrawing or renaming a shape never changes how a piece is turned or mirrored, or where it is
  around the roller, and loses no piece.
- A piece is flagged as too close exactly when it overlaps another cut, or is under the gap from
  another cut or a side. Cuts from every turn count, including its own next one. Rolling two pieces
  around together never changes whether they're too close, so the wraparound is like anywhere else.
- Each piece counts once in the mix, under its own shape, and once in the lanes, in the one that
  holds its centre of area. A shape's or a lane's area is the sum of its pieces' whole areas, even
  where they overlap.

**Packs, filling and trimming**
- Packs per turn is the most whole packs that the pieces make up. Every piece is in one of them or
  is spare, and counts once.
- `f` and `F` leave the pieces that were there as they were. After either, no lane that gained a
  piece is over the limit.
- If `F` adds anything, there are more packs than before, and no shape that it added has a spare.
  That it finds room when there is some is only tested.
- When there's a whole pack, `T` removes just each shape's spares, from the end of the list of
  pieces. That leaves as many packs as before, and no spare. The pieces that stay keep their order,
  places, turns and mirroring, and the shapes, the pack, the roller and the cursor don't change.
- With no whole pack, `T` by itself removes nothing, so it never takes all the pieces. Its question
  then, and what `y` does there, are only tested.
- Redrawing or renaming a shape leaves the pack as it was, and deleting one leaves the other shapes
  their numbers.

**Scrap**
- A square is product exactly when a piece cuts it. A square of scrap is classed as left behind
  exactly when no path through scrap leads from it to the same square in another turn. Each separate
  scrap that stays behind is listed once, with its area.
- Each separate ribbon of web is found once, with its whole area and its leftmost square in row 0.
- Product, web and scrap left behind add up to the roller's whole surface, and each is the count of
  its own squares. The yield is product over surface, rounded down.

**Strands**
- A strand is where a straight line across the web is shorter than the strand width, unless the line
  only cuts across a corner, as described above. Just the squares along such lines count as strands.
  Each strand is listed once, with its least width.
- Other web counts as held only by strands exactly when it would stay behind if they tore.
- Wherever two separate cuts, or a cut and a side, are under the strand width apart, there's a strand
  between them. Separate means that they don't touch, even by way of other cuts, a side or scrap that
  stays behind.
- A straight slot, along or across the roller, that's under the strand width and at least 3 mm
  deeper than it's wide, is marked across its mouth, whichever way it opens and across the
  wraparound too. The proof leaves out a slot that has its own outline, or a cut that's joined to it,
  within its width plus 2 mm in front of its mouth.
- Raising the strand width leaves every strand square a strand, and changes no product or scrap left
  behind.

**The verdict**
- The list of problems starts with each lane that's over the limit, from left to right, with its
  excess and its left edge. It then has each flagged piece, scrap left behind, strand and ribbon, at
  its place, and nothing else. No finding is listed twice. Ribbons come last, from left to right,
  and leave out just the largest, or the leftmost of those that tie.
- A layout is sound exactly when no lane is over the limit, no piece is too close, no scrap stays
  behind, there's no strand, and the web isn't in separate ribbons.
- There's a problem in the list, and `p` has one to go to, exactly when the layout isn't sound.
- Once `--report` has read a layout from the file, it exits with 0 if that's sound, and 3 if not.
- The verdict is "Web lifts off whole" exactly when there's one web, with no strand and no scrap left
  behind. Pieces may still be too close, or a lane over its limit. The other verdicts are only given
  when they're true.

**The screen and the file**
- The findings that the screen is drawn from are always those of the current layout.
- At any zoom, the character for a patch of the sheet is a `×` exactly when a square in it stays
  behind, and otherwise a `!` exactly when one is a strand. The picture's other marks, such as pink,
  `▒` and `?`, aren't proved.
- The part of the sheet that's chosen for the window has the cursor in it. Zoomed right out, it has a
  whole turn.
- A save only goes ahead if the file is still missing, or still holds the layout that the program
  read, or last wrote or tried to write. That's checked just before each write, so another program's
  change in that instant could be lost.
- The commands that remove all the pieces and that delete a shape only ever run at a `y`.

## What's only tested
Tests check the following on examples and generated inputs, but no proof covers them.
`stet test --scripts` runs the tests.

- The picture's characters go in their right places on the screen, at any zoom and in any window. A
  window under 32 columns or 5 rows may have no room for the roller.
- Every piece shows in the picture, and one that's too close is pink at every zoom.
- The panel and the report have the right figures and words, and the panel marks a lane that's over
  the limit. After `p`, the cursor is at the place that the report gives.
- A slot with its own outline just in front of it is a strand, and shallow slots and right angles
  aren't. The limits for notches were measured, at many headings and places on the grid.
- A key acts on the right piece, which is checked against a model for generated sessions.
- `X`, `D` and `T` ask, and other keys wait for the answer. No other key but undo and redo takes away
  a shape or more than one piece.
- New pieces go at the end of the list, and keep their place in it when they're moved or turned.
- The dialogs set the roller and the pack, and Esc in a dialog changes nothing. Esc asks before it
  discards what was drawn, and Esc, `b` and `o` ask before they discard a polygon.
- Alt with a key leaves the dialogs, the layout and the drawing alone.
- Drawing, sliding and undo work as described. A shape has the squares of its drawing, or of its
  picture in the file, and is one biscuit.
- Filling keeps its clearance, `F` mirrors nothing, and a second `F` finds no more. How much filling
  finds room for, and how fast, is checked on examples.
- The layout on the screen is saved in time and before Ctrl-Z suspends, or else is printed at the
  end. A change to the file by something else is noticed.
- A saved layout reads back as it was, and an unknown key in it is named. A power cut or a failing
  disk leaves the old layout or the new one.

The findings, including the strands, are also tested against plain models, in src/survey.tests and
src/strands.tests, in case a claim has the same mistake as the code.
