# Elephants Across the Cotton

This page is for people who print fabric by hand. You draw once, and see a whole cloth repeat it. The
page then finds a block's shape whose joins avoid your drawing, and gives you a template to carve for
each dye. It's written in Stet, whose pages are experimental. It has only been tried in Chromium, and
never on paper or wood.

## Your first block

You need Stet and Node 22.15 or later. Run this in the project's folder, and open
http://127.0.0.1:8080.

    stet run --watch

1. The page opens on **Draw**, with a sample elephant. Press **Fresh cloth**, and pick **Straight**.
2. Pick **Indigo**, slide **Width** to 16 mm, and click once on the cloth. The dot appears in every
   repeat.
3. Pick **Madder red**, slide **Width** to 6 mm, and click the middle of any dot. Every dot gets a red
   eye, and the page says "Every join misses your drawing."
4. Go to **Blocks**. It says "2 blocks of 16.0 × 16.0 cm" and "3 sheets", and shows an indigo ring and
   a red dot.
5. Press **Carver's pack**, and print it at 100%. Sheet 1 is the plan, which tells you how to carve
   and stamp. Sheets 2 and 3 are the indigo and red templates, to trace onto wood.

To see the cloth before you carve it, go to **Print**.

## What is proved, and what is only tested

A proof covers every drawing, and a test covers only those that it tries. The proofs are about what
the page works out. All painting, downloads and sheets are only tested, as is any rule that isn't
called proved here. No proof covers speed, or coordinates large enough to overflow. The files named
here are in site/src/rules.

- **Copies of the block cover every cell of the cloth exactly once.** This is proved for the block of
  whole cells, in all four repeats (`block.stet`). It's also proved that the block is in one piece,
  and that its outline is exactly its edge (`carving.stet`). Every call checks that the routes enclose
  one copy of each cell and that the outline is one loop, and would panic otherwise. That those checks
  always pass, and that sawn blocks fit together too, is only tested.
- **The boundary crosses the least ink within its band.** It's proved that every edge of the block is
  on a route or a copy of one, that each route is unbroken and in its band, and that no path that could
  replace it crosses less ink (`boundary.stet`, `seam.stet`). It's proved that a tie in a band goes to
  the least crowded route (`route.stet`), and that the edges picked for pink are just those with ink on
  both sides (`carving.stet`). Finding the ink and the dyes, measuring the crowding, placing the bands
  and that the search ends are only tested.
- **The saw line and the boundary are never more than a step apart.** This is proved both ways round,
  as is that the line is closed and has its corners on the boundary (`saw_line.stet`). Its other rules
  are only tested. That no corner could be dropped is tested only without ink, and not in Rotated.
- **Stamped on the chalk lines, the blocks print the cloth that was drawn.** This is proved for the
  block of whole cells, in all four repeats (`guides.stet`). It's proved that a guide line's notches
  are its first and last meetings with the saw line (`notches.stet`). Every call checks that they're
  far enough apart, and would panic otherwise. That they always are is only tested, as are the plan's
  words and the blue marks.
- **Joined sheets show each point of a template just once.** This is proved of their windows, as is
  that they're the fewest, and that the ticks' places are the neighbors' edges (`paper.stet`). That
  each window gets its sheet, at real size, is only tested.
- **The wood is never smaller than the block.** It's proved to hold the boundary, with less than a
  millimeter to spare (`template.stet`).
- **Erasing any copy of a stroke erases all of them.** Given which strokes are in reach of a spot, the
  eraser is proved to choose there as below, and alike on every copy (`layers.stet`). It's proved
  that just the chosen strokes and their duplicates go, that the rest stay put, and that the mirror
  lines don't move in Mirrored or Rotated or when nothing goes (`design.stet`). The brush's dab at
  each of a stroke's points is proved to count as in reach (`footprint.stet`). The rest of a stroke,
  the limit of the reach, and hovers and swipes are only tested.
- **The copies that reach a part of the cloth are all found.** It's proved that each copy whose
  rectangle does is listed once, and that no other is (`area.stet`).
- **A drawing isn't lost by accident.** It's proved that the page replaces one only after a yes, or
  after finding that it isn't your own (site/src/app.stet). Its decisions about a second finger or a
  pen are proved too (`second_pointer.stet`). Telling whose a drawing is, saving it, and measuring and
  acting on touches are only tested, and never with a real pen.

Which copy a stroke goes with, and where the mirror lines go, are only tested, against plain models.

## Rules and limits

### Drawing and saving

- You draw with a brush, filled shapes or dots, in five dyes. A single click with any of them is a
  dot. Colors don't overprint, so a later stroke is carved out of the other dyes' blocks. Bare cotton
  is a stroke like any other, and carves away whatever it comes to lie on.
- The repeat is straight, half-drop, mirrored or rotated, and from 10 to 28 cm. Mirrored reflects
  every other column, and Rotated gives it a half turn. A drawing stays as it was drawn when the repeat
  changes.
- Scroll, or drag with two fingers or the middle button, to move the cloth. Pinch or Ctrl+scroll to
  zoom. On Draw, B, S, D, E and M pick the tools, Ctrl+Z undoes, Ctrl+Shift+Z or Ctrl+Y redoes, and
  Escape drops a stroke. A keyboard works every control, and moves and zooms the cloth, but doesn't
  draw or erase.
- A pen takes over from any touch, such as a palm. A new touch is ignored while a pen is down, or once
  a finger has drawn for over 0.3 seconds and 20 pixels. An interrupted touch leaves nothing.
- The browser keeps one drawing, in storage that outlasts a crash. Fresh cloth and Sample elephant
  replace it, and ask first if it's your own. If storage is full, the page says so, and what it
  couldn't save is lost when you leave. Undo holds 100 steps, until you leave or another tab draws.
- When the screen's pixel density changes, the cloth keeps its place and scale, and is sharp from its
  next change. That has only been tried by Chromium's emulation.

### Which copy a stroke goes with

A stroke belongs to one copy of the drawing, and moves with it when the repeat or the size changes.

- If an end of the stroke lies on dye that shows, and that dye is one copy's alone, the stroke goes
  with that copy. Covered dye doesn't count, and nor does a ground where it overlaps its own copies.
- If the ends disagree, or neither settles it, the page guesses, and favors the copy that was drawn on
  last. So a line between two elephants stays on just one. Once a drawing outgrows its tile, an eye in
  the next elephant's empty outline may go with the wrong one, and so may a stroke that only crosses
  its dye.

### Where a drawing is mirrored or turned

- Drawing or erasing in Straight or Half drop centers the mirror lines and turning points on the
  rectangle round the dye that shows. Bare cotton, and dye that's erased or covered, have no say. With
  no dye showing, the lines go back to where they began.
- They don't move when you draw or erase in Mirrored or Rotated, look at another repeat, or open a
  saved drawing. So to keep a butterfly's wing against its mirror line, draw and erase only in
  Mirrored, or use Undo.
- They're rounded to the nearest cell. If a stroke on another copy changed which one stayed put while
  the size changed, they may round the other way, even after it's erased. They aren't sure to miss the
  animal.

### The eraser

- It takes the stroke that shows under the pointer. But if that's a filled shape, and the topmost
  stroke within five pixels is a line or dots, it takes that instead. With no stroke under the pointer,
  it takes the topmost within five pixels, or nothing.
- Every copy goes, and so do exact duplicates, such as the two dots of a double click. What fades under
  a hover is what a click would take. A swipe follows the same rule at each spot, and is one step to
  undo.
- It measures in quarter millimeters, so its reach may be out by half a pixel at 100%, or two at 400%.
- A swipe at 25% takes under five seconds after scribbles of up to 32 meters. One line that's retraced
  exactly, 40 times across the window at 10 cm, takes about 7 seconds, or 18 if it's a shape.

### The block's boundary

The boundary is a staircase that backs away from the brush as you draw. Draw shows it smoothed, and
in pink where it has to cut ink.

- A tile is 80 cells square, so a cell, or a step, is 2 mm at 16 cm. A cell holds ink if dye shows at
  any of its points, which are a quarter of a millimeter apart. A join crosses ink when it passes
  between two such cells, so a gap of less than a cell or two counts as ink.
- Joins count a dyed ground like any other ink. So they may cut through an animal on one, and a larger
  size only makes the cut longer.
- The sides are routed first, and then the top, which may meet them anywhere in its band. Each is the
  best by itself, so another block might cut less.
- A band is half a tile wide. Where it's free to slide, only five places are tried for it. A side's
  band has no ends, so a side may double back into the tiles above and below, though only the stretch
  beside the block is shaded.
- A straight or half-drop side meets its own next copy, and a rotated side passes through the points
  that it turns about. A mirrored block's sides lie on the mirror lines, or it would overlap its
  reflection. Its back is carved too, to print the mirrored columns.

### Blocks, templates and the saw line

Blocks shows a block for each dye that shows, with an SVG template at real size. The wood is the
rectangle round the boundary, rounded up to whole millimeters. Print stamps 120 × 60 cm of cotton, a
dye at a time and with uneven pressure, presses each copy once for each dye, and saves a picture.

- A template's red saw line follows the boundary in longer straight cuts, at any angle. Every dye has
  the same line, in its download, its sheets and the plan, and a back's is its front's reversed. The
  pictures on screen, and all sizes, go by the boundary.
- A template is black just where its dye shows, right up to the saw line and never beyond it.
- The saw line stays within the boundary's rectangle, and never has more corners. It never crosses
  itself, or passes within a quarter of a step of itself.
- It turns only at the boundary's corners, and where presses meet. It takes the fewest cuts that it
  finds, and of those the most even in length. But it keeps a corner if one of these rules needs it:
  - An edge gets the same cuts as the edge that it lies against, and the points where three or four
    presses meet don't move. So sawn blocks fit together, and a mirrored block's sides stay upright.
  - A cut goes through ink only in a cell that touches a pink edge. So a tight gap may keep its steps.
  - A guide line's two notches stay at least half a repeat apart.

### The carver's pack

On Blocks, its button and the browser's Print command both print the pack alone, for the design as it
is now. With nothing to carve there's no pack. A huge scribble makes it slow to print: after a zigzag
across the window at 25%, six sheets took 35 seconds, as a PDF of 54 MB.

- The plan says what to cut, how to rule the cloth with chalk, and how to stamp, with a picture of six
  presses. The templates follow in the order of Blocks, each front before its back. Every sheet is
  upright, and fits A4 and US Letter with 6 mm clear all round.
- A sheet's window is 190 × 230 mm, and shares a 10 mm strip with each neighbor, whose edge goes on the
  ticks outside the frame. Windows are turned, with the block's top on the left, only if that saves
  sheets. Every window gets a sheet, even an empty corner.
- A block has an upright and a level guide line, each as near its middle as it can be. In Mirrored and
  Rotated, the upright one is midway between the lines or points that the block is flipped about. In
  Rotated, the level one goes through two turning points.
- Four blue guide marks run in along those lines until they meet the saw line, where the notches go.
  All dyes and both faces share them, and the downloads have none. Notches don't avoid ink, so cut
  shallow ones where black meets the edge.
- Chalk lines are a repeat apart, or half that for a half drop's level ones. Every press has all four
  notches on them.

## The code

    stet test           # needs Chromium too
    stet test --scripts # also measures the pack as a PDF, times the eraser, and tries mouse buttons
    stet prove
    stet release        # writes the site to site/dist

In site/src, `rules/` has the pure rules and their claims, `state/` the vars and gestures, `paint/`
the canvas code, and `views/` the markup. A module's tests are beside it, and the page's are beside
app.stet. Their shared helpers and plain models are in `rules/support/` and `helpers.tests`.

A `Design` is the saved drawing, a `Carving` is its block, and a `Template` is what a download or a
sheet shows. `shortcuts.stet` proposes the saw's cuts, and `saw_line.stet` accepts them. A stroke may
be meters long, so ask its `Footprint` about a place, and don't go through its points for each copy.

The page uses Stet's look, icons, tabs, dialog, toasts, tooltips, shortcuts, extra/undo and
extra/gestures. It leaves extra/zoomable, which is for a picture that has edges.
