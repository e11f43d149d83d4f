// The canvas that's drawn on.
import browser
import ../paint/cloth { Scene, paint }
import ../rules/camera { Camera }
import ../rules/elephant

var view_of_cloth = Camera {}
live scene = Scene { design: elephant.sample(), camera: @view_of_cloth }

fn follow_size(canvas: HTMLCanvasElement) {
  ResizeObserver(_ => {
    box = canvas.get_bounding_client_rect()
    @view_of_cloth.width = box.width
    @view_of_cloth.height = box.height
  }).observe(canvas)
}

pub view Cloth() {
  task repaint {
    restart on @scene

    await next_draw()
    paint(document.element("canvas#cloth"), @scene)
  }

  <div class="cloth">
    <canvas id="cloth" role="img" aria-label="The cloth" on.mount={follow_size(element)}></canvas>
  </div>
}
