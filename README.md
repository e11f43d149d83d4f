# Elephants Across the Cotton

Draw once, see a whole block-printed cloth repeat it, and get a printing block for each color. It's
a web page written in Stet. Stet's pages are experimental, and this one has only been tried in
Chromium.

    stet run --watch    # serves it at http://127.0.0.1:8080
    stet test           # needs Node 22.15 or later, and Chromium
    stet test --scripts # also measures the carver's pack as a PDF, and times the eraser
    stet prove
    stet release        # writes the site to site/dist

## Using it

1. **Draw** anywhere with the brush, filled shapes or dots, in five dyes. Bare cotton carves dye
   away. Choose a straight, half-drop, mirrored or rotated repeat, from 10 to 28 cm. The block's
   boundary backs away from the brush as you draw, and is marked in pink where it has to cut ink.
2. **Blocks** shows a carved block for each dye, with an SVG template at its real size, and prints
   the carver's pack.
3. **Print** stamps 120 × 60 cm of cotton, a dye at a time and with uneven pressure, and saves it as
   a picture.

Scroll or use two fingers to move the cloth, and pinch or Ctrl+scroll to zoom. B, S, D, E and M pick
the tools, Ctrl+Z undoes, and Escape drops a stroke. A keyboard works every control, and moves and
zooms the cloth, but doesn't draw or erase.

The browser keeps one drawing, and starting another replaces it. Undo holds 100 steps, until the page
is left or another tab draws.

### Which copy a stroke goes with

A stroke belongs to one copy of the drawing, and moves with it when the repeat or the size changes.

- Where an end of the stroke lies on dye that shows, and that dye is one copy's alone, the stroke goes
  with that copy. Covered dye doesn't count, and nor does a ground where it overlaps its own copies.
- If the two ends disagree, or neither settles it, the page has to guess, and favors the copy that was
  drawn on last. So a line from one elephant to the next stays on just one of them. And once a drawing
  outgrows its tile, an eye in the next elephant's empty outline may go with the wrong one. So may a
  stroke that only crosses its dye, with both ends on bare cloth.

### Where a drawing is mirrored or turned

- Drawing or erasing in Straight or Half drop centers the mirror lines and turning points on the
  rectangle round the dye that shows, to the nearest cell. Bare cotton has no say, and nor has dye that's
  erased or covered. With no dye showing, they go back to where they were when the page was new.
- That may part a wing from the mirror line that it was drawn against. To keep a butterfly whole, draw
  and erase only in Mirrored, or use Undo.
- Drawing or erasing in Mirrored or Rotated doesn't move them, and nor does looking at another repeat,
  or opening a saved drawing.
- A stroke of Bare cotton is still part of the drawing, and carves whatever it comes to lie on.

### What the eraser takes

Bare cotton counts like any dye, and a single click with any drawing tool counts as a dot.

- If the stroke that shows right under the pointer is a line or dots, it takes that stroke.
- If it's a filled shape, it takes that shape. But where the topmost stroke within five pixels is a
  line or dots, it takes that instead, so that a thin detail stays easy to hit.
- If no stroke is under the pointer, it takes the topmost within five pixels, or nothing.

Every copy of the stroke goes. So do its exact duplicates, since a double click leaves two dots that
look like one. A swipe follows the same rule at each spot on its way, and is one step to undo. What
fades under a hovering eraser is just what a click there would take.

### The saw line

A block's boundary is a staircase, whose steps are an 80th of the repeat. A template's red line
follows it in longer straight cuts, at any angle. Every dye has the same line, in its download, on its
sheets and in the plan's picture, and a back's is its front's reversed. Draw, Print and the pictures
on Blocks go by the boundary, and so do the sizes of the wood, the templates and the pack.

- No part of either line is more than a step from the other. The saw line stays within the rectangle
  round the boundary, never has more corners, and never crosses or touches itself.
- Black runs right up to the saw line, and none lies beyond it.
- One cut stands in for a run of steps wherever it can. But the block's older rules come before that,
  and each may keep a corner:
  - **Sawn blocks still fit together.** An edge gets the same cuts as the edge that it lies against on
    the cloth, and the points where three or four presses meet don't move. So a mirrored block's sides
    stay straight and upright.
  - **Joins still avoid the animal.** A cut goes through ink only in a cell that touches a place where
    the boundary does, which Draw marks in pink. So a very tight gap may keep some of its steps.
  - **A guide line's notches stay half a repeat apart.**

### The carver's pack

On Blocks, its button and the browser's own Print command both print the pack alone, for the design
as it is now. With nothing to carve there's no pack.

- **The plan** is sheet 1. It says what to cut, how to rule the cloth with chalk, and how to stamp
  this repeat, with a picture of six presses.
- **Each template** follows at its real size, in the order of Blocks, and a mirrored block's front is
  followed by its back. Every sheet is upright, and fits A4 and US Letter with 6 mm clear all round.
- **A sheet's window** is 190 × 230 mm, and shares a 10 mm strip with each neighbor. Ticks outside the
  frame show where the neighbor's edge goes. Windows are turned sideways only if that saves sheets.
- **Four blue guide marks** run in from a template's edge until they first meet the saw line, where
  the notches go. They're the ends of an upright and a level line, and a line's notches are at least
  half a repeat apart. All the dyes and both faces share them. The downloaded templates have none.
- **Chalk lines** are a repeat apart, or half that for a half drop's level ones. Every press has all
  four notches on them.

## The rules that it keeps

The proofs are about what the page works out. That the screen, the downloads and the pack show it
faithfully, at the right size, is only tested. No proof says that an answer comes quickly, or covers
coordinates large enough to overflow. The files named here are in site/src/rules.

**Copies of the block cover every cell of the cloth exactly once.**
- Proved for the block of whole cells that's inside the boundary, in all four repeats (`block.stet`).
- Proved: a design's block is in one piece, and its outline runs along all of its edge and nowhere
  else (`carving.stet`).
- Checked on every call: that the routes enclose just one copy of each cell. If they didn't, carving
  would panic, and not give a wrong block. That they always do is only tested.
- Only tested: that the outline is a single loop, and that a print presses each copy once for each
  dye. The outline on screen is smoothed, and a template's is straightened.
- Only tested: that blocks sawn along a template's red line cover the cloth once too, even right
  beside a slanting cut. So is that a template is black just where its dye shows, with nothing beyond
  the line. The tests read each SVG with a small viewer of their own.

**The boundary follows the route that crosses the least ink within its allowed band.**
- Proved: every edge of the block lies on the route of a side or of the top, or on a copy of one.
  Each route is unbroken and stays in its band, and no other path on the cloth that could take its
  place crosses less ink, however far it doubles back (`carving.stet`, `boundary.stet`, `seam.stet`).
  A straight or half-drop side has to meet its own next copy, a rotated side has to join the points
  that it turns about, and a top has to join the two sides. A mirrored block's sides have no choice.
- That's the least for each route by itself. It doesn't say that no other block would cut less, or
  that a mirrored or rotated repeat flips the drawing about lines that miss the animal.
- Proved: the edges that are picked to be marked in pink are just those with ink on both sides
  (`carving.stet`).
- Proved: of a band's routes that tie, the search takes the least crowded by ink (`route.stet`).
  Measuring the crowding is only tested.
- Only tested: that the search ends, a band's width and place, and that the shaded bands are the
  ones that were searched. The tests also count the ink that finished blocks split, and compare it
  with what a separate, plain search of those bands finds.
- Only tested: which cells hold ink, and which dyes get a block. The proofs take those as given. The
  tests compare them with a plain model that paints generated layers of strokes.
- Only tested: that the saw line goes through no ink away from the boundary's own cuts.

**The saw line never strays more than one step from the boundary.**
- Proved: every point of the saw line is within a step of the boundary, and the other way round. The
  line is closed, and all its corners are on the boundary (`saw_line.stet`).
- Only tested: that it takes any steps out, never has more corners than the boundary, stays clear of
  itself, and keeps a mirrored block's sides upright. That no corner could be dropped is tested
  without ink, and not in a rotated repeat.

**Every dye's block has the same saw line, and a back's is its front's reversed.**
- Only tested, by reading the line back from each download, each sheet and the plan. It's worked out
  by one function, which isn't told the dye or the face.

**Erasing any copy of a stroke erases all of them.**
- Proved: at one spot, the eraser chooses as "What the eraser takes" says, given which strokes are
  under the spot or in reach. It takes only one of those, and takes nothing only if none is in reach
  (`layers.stet`).
- Proved: it chooses the same stroke on every copy, erasing removes just the chosen strokes and their
  exact duplicates, and one that's gone can't be found anywhere on the cloth (`layers.stet`,
  `design.stet`).
- Proved: a stroke counts as in reach whenever the brush's round mark is, at any of the points that
  the stroke is kept as (`footprint.stet`).
- Only tested: that the line between those points and a shape's inside count too, that nothing
  further off does, and that the reach is five pixels at every zoom.
- Only tested: that a hover, a click and a swipe make that choice at each of their spots, and that
  every copy vanishes from the picture.
- Only tested: that a long stroke doesn't hold the eraser up. A script allows five seconds for a swipe
  at 25%, after scribbles of up to 32 meters with each tool. One line that's retraced exactly, 40 times
  across the whole window at 10 cm, takes longer: about 7 seconds, or 18 if it's a shape.

The rules above rest on finding the copies of a stroke or a block that reach a part of the cloth. It's
proved that each copy whose rectangle does is listed once, and that no other is (`area.stet`).

**Stamped with their notches on the chalk lines, the blocks print just the cloth that was drawn.**
- Proved, in all four repeats: with the block's two lines on the chalk grid, and every other column
  dropped, turned over or given a half turn, each cell of the cloth is covered by just one press, and
  by the block's copy of that very cell (`guides.stet`). That's for a block of whole cells. That the
  saw line gives each neighbor just what it takes from the block is only tested.
- Proved: a line's notches are its first and last meetings with the saw line (`notches.stet`).
- Checked on every call: that they're at least half a repeat apart. If no line would do, the pack
  would panic, and not give a poor one. That one always does is only tested.
- Only tested: that the blue marks end at those notches on every dye and face, and the plan's words,
  figures and picture. The tests join the sheets, stamp them by their marks on the plan's grid, and
  compare each dye with the drawing.

**Joined at their marks, a block's sheets give its whole template at real size.**
- Proved: with each window laid over the strips of those before it, every point of a template shows
  on just one. No fewer windows would do, either way round, and they aren't turned on a tie. The
  places that are worked out for the ticks are just the neighbors' edges (`paper.stet`).
- Only tested: that each window gets a sheet, in order, and all that's drawn on it. The tests join
  the sheets by their ticks, and compare them with the downloaded file. A script prints to PDF on both
  papers, counts the pages, and measures the template sheets' windows, bars and margins.

**A detail that's drawn on one copy's visible dye stays on it, in every repeat and size.**
- Only tested, on generated drawings, with a plain model of whose dye shows under each end. "Which
  copy a stroke goes with" gives the limits.

**After drawing or erasing in Straight or Half drop, a stroke that's been erased or wholly covered has
no say in where the drawing is mirrored or turned.**
- Proved: erasing leaves the other strokes where they were on the cloth. It doesn't move the lines in
  Mirrored or Rotated, or when it takes nothing (`design.stet`).
- Only tested: where the lines go, against a plain model of the dye that shows. They're rounded to the
  cloth's cells, so if a stroke on another copy changed which one stays put while the size changed,
  they may round the other way.

**The wood that you're told to cut is never smaller than the block.**
- Proved: the wood is as wide and as tall as the block's boundary, and less than a millimeter more than
  the rectangle round it (`template.stet`). So each side is rounded up to a whole millimeter.
- Only tested: that Blocks and the plan say those sizes, and that a template's saw line fits them.

**A drawing isn't lost by accident.**
- Proved: Fresh cloth and Sample elephant replace a drawing only after a yes, or after finding that it
  isn't the person's own (site/src/app.stet). Telling whether it's their own is only tested.
- Proved: the page decides to ignore a new touch while a pen is down, or once a finger has drawn for
  over 0.3 seconds and 20 pixels. It decides that a pen takes over from any touch, such as a palm
  (`second_pointer.stet`). Measuring the stroke and acting on those decisions are only tested, and not with
  a pen.
- Only tested: that the design is saved in the storage that outlasts a crash, and that a drawing
  stays as it was drawn when the repeat changes. If the browser's storage is full, the page says so,
  and what it couldn't save is lost when the page is left.

All that's painted, and every other gesture and control, is only tested.

## Where the brief was silent

- A tile is 80 cells square, so a cell is 2 mm at the first size. A cell holds ink if dye shows at
  any of its points, which are a quarter of a millimeter apart. A join crosses ink when it passes
  between two such cells, so a gap of less than a cell or two counts as ink.
- A band is half a tile wide. Where it's free to slide, five places are tried for it, and no more.
  That choice is an estimate, and isn't claimed to be the best.
- The sides are routed first, and then the top between them. Each is the best in its own band, but
  other sides might have allowed a better top.
- A side's band has no ends, so a side may double back into the tiles above and below. Only the
  stretch beside the block is shaded. The top may meet a side anywhere in its own band.
- A mirrored block's sides are straight, since one that crossed a mirror line would overlap its
  reflection. Its back is carved too, to print the mirrored columns. A rotated repeat gives every
  other column a half turn, and its sides have to pass through the points that it turns about.
- The eraser's spots and its reach are measured in those quarter millimeters, so its five pixels may
  be out by one of them. That's half a pixel at 100%, and two at 400%.
- A guide line is as near the block's middle as it can be. A mirrored or rotated block's upright one
  is midway between the lines or points that it's flipped about, and a rotated block's level one goes
  through two turning points. Notches don't avoid ink, so cut shallow ones where black meets the edge.
- The saw line turns only at the boundary's corners, and where presses meet. It takes the fewest such
  cuts that it finds, and of those the most even in length. Parts of it that would pass within a
  quarter of a step count as touching, since their red lines might on paper.
- A turned window has the block's top on the left. Every window gets a sheet, even if it shows only
  an empty corner.
- When the screen's pixel density changes, the cloth keeps its place and scale, and is painted at the
  new density as soon as anything on it changes. That's only been tried by Chromium's emulation.
- A touch that the system interrupts leaves no mark.
- Colors don't overprint. A later stroke is carved out of the other dyes' blocks.

## The code

In site/src, `rules/` has the pure rules and their claims, `state/` the vars and gestures, `paint/`
the canvas code, and `views/` the markup. The page tests are beside app.stet. For the
saw line, `rules/shortcuts.stet` proposes cuts and `rules/saw_line.stet` accepts them. A stroke may be
meters long, so ask its `Footprint` about a place, and don't go through its points for each copy.

It uses Stet's look, icons, tabs, dialog, toasts, tooltips, shortcuts, extra/undo and
extra/gestures. It leaves extra/zoomable, which is for a picture that has edges.
