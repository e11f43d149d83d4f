# Elephants Across the Cotton

Draw once, see a whole block-printed cloth repeat it, and get a printing block for each color. It's
a web page written in Stet. Stet's pages are experimental, and this one has only been tried in
Chromium.

    stet run --watch    # serves it at http://127.0.0.1:8080
    stet test           # needs Node 22.15 or later, and Chromium
    stet prove
    stet release        # writes the site to site/dist

## Using it

1. **Draw** anywhere with the brush, filled shapes or dots, in five dyes. Bare cotton carves dye
   away. Choose a straight, half-drop, mirrored or rotated repeat, from 10 to 28 cm. The block's
   boundary backs away from the brush as you draw, and is marked in pink where it has to cut ink.
2. **Blocks** shows a carved block for each dye, with an SVG template at its real size.
3. **Print** stamps 120 × 60 cm of cotton, a dye at a time and with uneven pressure, and saves it as
   a picture.

Scroll or use two fingers to move the cloth, and pinch or Ctrl+scroll to zoom. B, S, D, E and M pick
the tools, Ctrl+Z undoes, and Escape drops a stroke. Drawing needs a mouse, a pen or a finger. The
design is kept in the browser.

## The rules that it keeps

The proofs cover calls that return, and so leave out coordinates large enough to overflow.

**Copies of the block cover every cell of the cloth exactly once.**
- Proved for every block in all four repeats (`rules/block.stet`).
- Only tested: that the outline encloses one tile's worth of cells, and that a print presses each
  copy once for each dye. The outline on screen is smoothed, and a template's is exact.

**The boundary follows the route that crosses the least ink within its allowed band.**
- Proved: the search returns an unbroken route through the band that it's given, and no other crosses
  less ink, even one that doubles back. Of those that tie, it returns the one that's least crowded by
  nearby ink (`rules/route.stet`). That's among the routes that end in line with where they began,
  so that they meet their own next copy. A rotated side and a top also have a fixed start.
- Only tested: that the search ends, which cells hold ink, what each step costs, and turning the
  routes into a block. One test counts the ink that finished blocks split, cell by cell, and compares
  that with the least that their bands allow.

**Erasing any copy of a stroke erases all of them.**
- Proved: the eraser finds the same stroke on every copy, erasing removes just the chosen strokes,
  and the eraser can't find one that's gone anywhere on the cloth (`rules/design.stet`).
- Only tested: that it finds the topmost stroke under the pointer, and that every copy vanishes from
  the picture.

All that's painted, and every gesture and control, is only tested.

## Where the brief was silent

- A tile is 80 cells square, so a cell is 2 mm at the first size. A cell holds ink if a stroke comes
  near enough that it may touch it, and a join crosses ink when it passes between two such cells. So
  a gap of less than a cell or two counts as ink.
- A band is half a tile wide. Where it's free to slide, five places are tried for it. That choice is
  an estimate, and isn't claimed to be the best.
- The sides are routed first, and then the top between them. Each is the best in its own band, but
  other sides might have allowed a better top. If the top slices a sliver off a bulge in a side,
  that goes to the block that it touches.
- A mirrored block's sides are straight, since one that crossed a mirror line would overlap its
  reflection. Its back is carved too, to print the mirrored columns. A rotated repeat gives every
  other column a half turn, and its sides have to pass through the points that it turns about.
- Colors don't overprint. A later stroke is carved out of the other dyes' blocks.

## The code

In site/src, `rules/` has the pure rules and their claims, `state/` the vars and gestures, `paint/`
the canvas code, and `views/` the markup. The page tests are beside app.stet.

It uses Stet's look, icons, tabs, toasts, tooltips, shortcuts, extra/undo and extra/gestures. It
leaves extra/zoomable, which is for a picture that has edges, and dialog, since clearing the cloth
can be undone and so needs no question.
