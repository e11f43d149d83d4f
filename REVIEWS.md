# Reviews

## 2027-01-08, at 30175fc

Two bugs, both seen in the released page, in Chromium at 1440 × 900. Positions are in pixels from the
canvas's middle, with y running down.

### Bugs, worst first

**1. A stroke that's been erased still decides where the drawing is mirrored or rotated.**
- Input: on the sample, set Size to 18 cm. Brush a line from (140, 60) to (400, 60), and click the
  eraser on it at (160, 60). The sample's 47 strokes are left, each just where it was. Pick Mirrored.
- Right: the sample's own mirrored cloth, with whole elephants and "Every join misses your drawing."
  That's what comes if the line is never drawn, or is taken back by Undo. An erased stroke is gone,
  and SPEC.md says that joins avoid the animal.
- Seen: the mirror line runs through the saddle. Each elephant merges with its reflection into one
  with two heads, and "108 mm of the block's edge cuts through ink. Try a larger size." At 28 cm it
  still cuts 14 mm. Rotated at 18 cm cuts 90 mm, and should cut none. A reload changes nothing. A line
  only as far as (260, 60) gives 59 mm and 5 mm. One more dot, drawn before leaving the half drop,
  puts it right, but nothing tells the user that.

**2. After one long stroke on zoomed-out cloth, a swipe of the eraser takes minutes.**
- Input: on the sample, zoom out to 25%. Brush one zigzag through (-500, -380), (500, -300),
  (-500, -100), (500, 100), (-500, 300) and (500, 380). Swipe the eraser from (-150, 0) to (150, 20),
  in 20 moves.
- Right: a second or so. The same swipe takes 1 s without the zigzag, and SPEC.md invites drawing
  anywhere on the cloth. Rubbing out such a scribble is the natural next step.
- Seen: the page is busy for 152 s, and 153 s on another run, at about 7 s for each move. With one
  oval of 1000 × 760 pixels in place of the zigzag it's 96 s, and with the zigzag at 51% it's 12 s.
  The pack is slow with that zigzag too: its 6 sheets take 35 s to print, as a PDF of 54 MB.

### For the owner to decide

README.md names both of these gaps.

- **Should a detail in the next copy's empty outline stay in it?** On fresh cloth in a 16 cm straight
  repeat, draw a circle of radius 80 round (0, 0), and a trunk from (0, -80) to (330, -130). Click an
  eye at (320, 0), in the middle of the next circle. At 28 cm every circle is empty, and the eye is
  alone on bare cloth. There's no warning, and it has to be erased and drawn again.
- **Should notches avoid ink, or the plan warn of it?** On the sample, two of the four are in ink at
  10 cm in every repeat, and at 12 cm in all but the half drop. A notch there takes a bite out of every
  press. README.md says to cut shallow ones, but the plan that the carver works from doesn't.

### What held

- 10,000 generated designs, in all four repeats and at all sizes: grooves in solid ink, fields of
  dots, short strokes and a few thick lines. None panicked. Each saw line had its notches and no more
  corners than its boundary, stayed clear of itself, and covered the cloth once beside its cuts.
- The sample's saw line in every repeat and size. The only corners that distance alone doesn't need
  are in the half drop at 12 and 14 cm, where the boundary meets ink.
- Packs of 41 and 21 sheets as PDFs, the first on both papers, and the second after another tab had
  changed the repeat under it. Each had as many pages as Blocks said.
- Two tabs, a reload, Undo after Fresh cloth, keys behind the dialog, a drag off the canvas, and a pen
  with a palm before or after it. With storage full, the page says that it couldn't save.
- 2,000 random clicks, keys, strokes and touches, at a desktop's size and a phone's, raised no error.

Nothing was tried in another browser, or on paper or wood.
