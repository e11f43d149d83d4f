# Reviews

## 2027-01-08, at 30175fc

Two bugs, both seen in the released page, in Chromium at 1440 × 900. Positions are in pixels from the
canvas's middle, with y running down.

### Bugs, worst first

**1. A stroke that's been erased still decides where the drawing is mirrored or rotated.**
- Input: on the sample, set Size to 18 cm. Brush a line from (140, 60) to (400, 60), and click the
  eraser on it at (160, 60). The sample's 47 strokes are left, each just where it was. Pick Mirrored.
- Right: the sample's own mirrored cloth, with whole elephants and "Every join misses your drawing."
  That's what comes if the line is never drawn, or is taken back by Undo. An erased stroke is gone,
  and SPEC.md says that joins avoid the animal.
- Seen: the mirror line runs through the saddle. Each elephant merges with its reflection into one
  with two heads, and "108 mm of the block's edge cuts through ink. Try a larger size." At 28 cm it
  still cuts 14 mm. Rotated at 18 cm cuts 90 mm, and should cut none. A reload changes nothing. A line
  only as far as (260, 60) gives 59 mm and 5 mm. One more dot, drawn before leaving the half drop,
  puts it right, but nothing tells the user that.

**2. After one long stroke on zoomed-out cloth, a swipe of the eraser takes minutes.**
- Input: on the sample, zoom out to 25%. Brush one zigzag through (-500, -380), (500, -300),
  (-500, -100), (500, 100), (-500, 300) and (500, 380). Swipe the eraser from (-150, 0) to (150, 20),
  in 20 moves.
- Right: a second or so. The same swipe takes 1 s without the zigzag, and SPEC.md invites drawing
  anywhere on the cloth. Rubbing out such a scribble is the natural next step.
- Seen: the page is busy for 152 s, and 153 s on another run, at about 7 s for each move. With one
  oval of 1000 × 760 pixels in place of the zigzag it's 96 s, and with the zigzag at 51% it's 12 s.
  The pack is slow with that zigzag too: its 6 sheets take 35 s to print, as a PDF of 54 MB.

### For the owner to decide

README.md names both of these gaps.

- **Should a detail in the next copy's empty outline stay in it?** On fresh cloth in a 16 cm straight
  repeat, draw a circle of radius 80 round (0, 0), and a trunk from (0, -80) to (330, -130). Click an
  eye at (320, 0), in the middle of the next circle. At 28 cm every circle is empty, and the eye is
  alone on bare cloth. There's no warning, and it has to be erased and drawn again.
- **Should notches avoid ink, or the plan warn of it?** On the sample, two of the four are in ink at
  10 cm in every repeat, and at 12 cm in all but the half drop. A notch there takes a bite out of every
  press. README.md says to cut shallow ones, but the plan that the carver works from doesn't.

### What held

- 10,000 generated designs, in all four repeats and at all sizes: grooves in solid ink, fields of
  dots, short strokes and a few thick lines. None panicked. Each saw line had its notches and no more
  corners than its boundary, stayed clear of itself, and covered the cloth once beside its cuts.
- The sample's saw line in every repeat and size. The only corners that distance alone doesn't need
  are in the half drop at 12 and 14 cm, where the boundary meets ink.
- Packs of 41 and 21 sheets as PDFs, the first on both papers, and the second after another tab had
  changed the repeat under it. Each had as many pages as Blocks said.
- Two tabs, a reload, Undo after Fresh cloth, keys behind the dialog, a drag off the canvas, and a pen
  with a palm before or after it. With storage full, the page says that it couldn't save.
- 2,000 random clicks, keys, strokes and touches, at a desktop's size and a phone's, raised no error.

Nothing was tried in another browser, or on paper or wood.

## 2027-01-08, at b882628

Three more bugs, seen in the released page, in Chromium at 1440 × 900. Positions are as above. The code
hasn't changed since the review above, so its two bugs are still open.

### Bugs, worst first

**1. A stroke that's drawn on the next copy's ink comes off it when the repeat or the size changes.**
- Input, a tail: on the sample, brush from (210, -160), on the next elephant's rump, to (145, -160), on
  bare cloth. It touches no other ink. Set Size to 28 cm, or pick Straight.
- Input, an eye: on fresh cloth in a 16 cm half drop, fill an indigo shape from (-400, -300) to
  (400, 300), as a ground. Fill a turmeric circle of radius 80 round (0, 0). Click a madder eye at
  (320, 160), in the middle of the next circle. Pick Straight, or set Size to 20 cm.
- Right: the tail stays on the rump, and the eye in the middle of its circle. README.md says that "a
  stroke belongs to the copy whose ink it's drawn on, and moves with that one", and only admits to
  guessing on bare cloth. A tail that stops at (165, -160) does stay on.
- Seen: no elephant has the tail, which floats beside the lotus. In Straight every circle is empty, and
  the eye is on the ground halfway between two. At 20 cm it's on the circle's rim. There's no warning.

**2. A line that's been scrubbed out with bare cotton still decides where the drawing is mirrored.**
This looks like the first bug of the review above, but needs no eraser.
- Input: on the sample, set Size to 28 cm. Brush from (140, 60) to (520, 60), and go over that with
  6 mm of Bare cotton, so that the cloth looks just like the sample again. Pick Mirrored.
- Right: whole elephants and "Every join misses your drawing.", as without the two strokes. No dye of
  theirs shows, and SPEC.md says that joins avoid the animal.
- Seen: two-headed elephants, and "109 mm of the block's edge cuts through ink.", at the largest size.

**3. After the screen's pixel density changes, the drawing is at the wrong scale during the next stroke.**
- Input: open the sample at a device pixel ratio of 1, and change that to 2 at the same window size, as
  moving the window to a laptop's sharper screen does. Press at (0, 0), and drag to (100, 100). The
  change was made by Chromium's emulation, and not with two screens.
- Right: the cloth stays as it was, so that the stroke lands on what's seen under the pointer.
- Seen: the elephants shrink into the canvas's top left quarter, and the rest is bare. From 2 to 1 they
  double in size, and the joins seem to run through them. The picture comes right when the stroke
  ends, with the stroke on another part of the drawing than it was seen on.

### For the owner to decide

- **Should a drawing that was made against a mirror line stay against it?** On fresh cloth, Mirrored at
  16 cm, fill a wing whose edge is on the line x = 160, so that it makes a butterfly. Pick Straight,
  click one dot on the wing, and pick Mirrored again. Every butterfly is now two wings, far apart.
  README.md doesn't say that drawing can move the mirror lines.
- **Should joins avoid the animal on a dyed ground?** On bug 1's indigo ground, fill the circle round
  (150, 0). Straight joins cut each circle in three, though there's plain ground all round it. That's
  within the rule, since all dyes count alike. The page says "Try a larger size.", which takes the cut
  from 640 mm to 1120 mm at 28 cm.

### What held

- 40 drawings of random mouse strokes, each then given a repeat and a size. Their downloaded fronts,
  drawn by Chromium and laid out in that repeat, covered the cloth once and matched the saved strokes,
  dye by dye. The dyes shared one saw line, which met no ink when the page said that the joins missed.
- Erasing a copy 1,000 columns and 700 rows from home, and undoing that, in all four repeats.
- A drawing of 1,500 strokes, Mirrored at 28 cm: drawing, erasing, panning, Blocks, its pack of 41
  sheets and Print each took under 4 s. A stroke of 3,000 moves took about a frame for each.
- Quitting the browser straight after a stroke, crashing it a second after one, and going Back to the
  page after another tab had drawn. No stroke was lost.
- The rotated pack from a phone-sized window in dark mode with a large default font, a phone on its
  side, the zoom after a visit to Blocks, and shortcuts with the focus on the slider or on nothing.

Nothing was tried in another browser, or on paper or wood.
