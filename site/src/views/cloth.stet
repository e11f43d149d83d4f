// The canvas that's drawn on.
import browser
import ../paint/cloth { Scene, paint }
import ../state/easel
import ../state/toolbox

fn follow_size(canvas: HTMLCanvasElement) {
  ResizeObserver(_ => {
    box = canvas.get_bounding_client_rect()
    easel.resize(box.width, box.height)
  }).observe(canvas)
}

pub view Cloth() {
  live scene = Scene { design: easel.draft, camera: easel.lens, faded: easel.doomed }

  task repaint {
    restart on @scene

    await next_draw()
    paint(document.element("canvas#cloth"), @scene)
  }

  <div class="cloth">
    <canvas
      id="cloth"
      role="img"
      aria-label="The cloth, with {easel.draft.strokes.size.with_noun("stroke", "strokes")} in each repeat"
      on.mount={follow_size(element)}
      on.pointerdown={easel.press(event)}
      on.pointermove={easel.move(event)}
      on.pointerup={easel.lift(event)}
      on.pointerleave={easel.leave()}
      on.pointercancel={easel.abandon()}
    ></canvas>
    <p class="hint">{toolbox.tool.hint}</p>
  </div>
}
