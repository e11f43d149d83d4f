// Keeps the block's boundary up to date. The search runs in a worker, again and again while a
// stroke is drawn, so the boundary backs away from the brush.
import worker
import ../rules/carving { Carving }
import ../rules/stroke { Stroke }
import ./easel
import ./studio

// This may be a moment behind the drawing. It has the design that it was made from.
pub var latest: Carving? = none

// The unfinished stroke that the latest search took account of.
var wet_when_carved: Stroke? = none

pub live finished = if @latest?.design == studio.current { @latest } else { none }

live is_behind = if easel.wet is none { @finished is none } else { easel.wet != @wet_when_carved }

task carve {
  loop {
    await until @is_behind
    @wet_when_carved = easel.wet

    // Adding a stroke to a crowded drawing takes longer than a frame, so the worker does that too.
    (drawing, wet) = (studio.current, easel.wet)
    @latest =
      await worker.run(() => Carving.of(drawing.plus(wet))) else Carving.of(drawing.plus(wet))
  }
}
