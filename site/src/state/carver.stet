// Keeps the block's boundary up to date. The search runs in a worker, again and again while a
// stroke is drawn, so the boundary backs away from the brush without slowing it.
import worker
import ../rules/carving { Carving }
import ./easel

// This may be a moment behind the drawing. It has the design that it was made from.
pub var latest: Carving? = none

pub live finished = if @latest?.design == easel.draft { @latest } else { none }

task carve {
  loop {
    await until @finished is none
    drawing = copy easel.draft
    @latest = await worker.run(() => Carving.of(drawing)) else Carving.of(drawing)
  }
}
