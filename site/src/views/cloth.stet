// The canvas that's drawn on.
import browser
import icons { Icon }
import extra/gestures
import ../rules/camera { least_zoom, most_zoom }
import ../paint/cloth { Overlay, backdrop_of, paint }
import ../state/carver
import ../state/easel
import ../state/toolbox
import ../state/viewport
import ../state/studio

fn follow_size(canvas: HTMLCanvasElement) {
  ResizeObserver(_ => {
    box = canvas.get_bounding_client_rect()
    viewport.resize(box.width, box.height)
    viewport.set_density(window.device_pixel_ratio)
  }).observe(canvas)
}

fn scroll_by_key(event: KeyEvent) {
  motion = gestures.key(event, viewport.lens.width, viewport.lens.height) else return
  event.prevent_default()
  easel.scroll(motion)
}

pub view Cloth() {
  var backdrop: HTMLCanvasElement? = none
  live stroke_count = studio.current.strokes.size + if easel.wet is none { 0 } else { 1 }
  live overlay = Overlay {
    wet: easel.wet,
    carved: carver.latest,
    shows_joins: viewport.shows_joins,
    shows_bands: viewport.shows_bands,
  }

  task paint_backdrop {
    restart on studio.current, easel.doomed, viewport.lens

    @backdrop = backdrop_of(studio.current, easel.doomed, viewport.lens)
  }

  task paint_canvas {
    restart on @backdrop, @overlay

    await next_draw()
    behind = @backdrop else return
    paint(document.element("canvas#cloth"), behind, studio.current, viewport.lens, @overlay)

    // No event is sure to tell of a new density. If there is one, this paints it all again.
    viewport.set_density(window.device_pixel_ratio)
  }

  <div class="cloth">
    <canvas
      id="cloth"
      role="img"
      tabindex="0"
      class.movable={toolbox.tool == :move}
      aria-label="The cloth, with {@stroke_count.with_noun("stroke", "strokes")} in each repeat"
      on.mount={follow_size(element)}
      on.pointerdown={easel.press(event)}
      on.pointermove={easel.move(event)}
      on.pointerup={easel.lift(event)}
      on.pointerleave={easel.leave()}
      on.pointercancel={easel.release(event)}
      on.wheel.prevent={easel.scroll(gestures.wheel(event))}
      on.keydown={scroll_by_key(event)}
    ></canvas>
    <p class="hint">{toolbox.tool.hint}</p>
    <Zoom/>
  </div>
}

view Zoom() {
  <div class="zoom">
    <button
      class="ghost icon"
      aria-label="Zoom out"
      disabled={viewport.lens.zoom <= least_zoom}
      on.click={viewport.zoom_out()}
    >
      <Icon name={icons.minus}/>
    </button>
    <button class="ghost" data-tip="Back to the usual view" on.click={viewport.reset()}>
      "{viewport.lens.percent()}%"
    </button>
    <button
      class="ghost icon"
      aria-label="Zoom in"
      disabled={viewport.lens.zoom >= most_zoom}
      on.click={viewport.zoom_in()}
    >
      <Icon name={icons.plus}/>
    </button>
  </div>
}
