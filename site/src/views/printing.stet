// The table where a length of cotton is stamped.
import browser
import icons { Icon }
import widgets/toasts
import ../paint/held_block { paint_held_block }
import ../paint/printer { Printer }
import ../rules/carving { Carving }
import ../rules/printing { Percent, impressions_of, length_cm, width_cm }

// Once the printer is up to speed, a whole length takes about this long.
const seconds_for_length = 10.0

var unevenness: Percent = 40
var seed = Random.below(1_000_000)

// The first few presses are slow enough to follow.
fn presses_a_second(done: Int, total: Int) -> F64 {
  min(1.5 + F64(done), F64(total) / seconds_for_length)
}

action save_picture() {
  skip if running

  source = document.element("canvas#cotton")
  picture = OffscreenCanvas(source.width, source.height)
  pen = picture.get_context("2d") else panic("a new canvas has a 2D context")
  pen.draw_image(source, 0, 0)
  blob = await picture.convert_to_blob() catch _ {
    toasts.show("This browser couldn't make the picture.", kind: :error)
    return
  }

  Files.download(File([blob], "printed-cotton.png", type: "image/png"))
}

pub view PrintingTable(carved: Carving) {
  var done = 0
  var is_hurried = false
  live presses = impressions_of(carved, @unevenness, @seed)
  live is_finished = @done == @presses.size

  task stamp {
    restart on @presses

    @done = 0
    await next_draw()
    printer = Printer(document.element("canvas#cotton"), carved)
    is_still = Window.matches_media("(prefers-reduced-motion: reduce)")
    var progress = 0.0, last_frame = await Window.next_frame()
    for i, press in copy @presses {
      while progress < F64(i + 1) and not @is_hurried and not is_still {
        previous = @presses[max(i - 1, 0)]
        paint_held_block(
          document.element("canvas#hand"),
          carved,
          previous,
          press,
          progress - F64(i),
        )
        now = await Window.next_frame()
        progress += min(now - last_frame, 250.0) / 1000.0 * presses_a_second(i, @presses.size)
        last_frame = now
      }

      printer.stamp(press)
      @done = i + 1
    }
  }

  <div class="workshop">
    <header>
      <hgroup>
        <h2>"A length of cotton, {length_cm} × {width_cm} cm"</h2>
        <p class="progress">
          if @presses.get(@done) is some(next) {
            "{next.dye.label}: press {@done + 1} of {@presses.size}"
          } else {
            "Printed in {@presses.size} presses."
          }
        </p>
      </hgroup>
      <div class="row">
        <label class="slider dark">
          "Unevenness"
          <input
            type="range"
            aria-label="Unevenness"
            min="0"
            max="100"
            step="10"
            value={@unevenness}
            on.change={
              @is_hurried = true
              @unevenness = value
            }
          />
        </label>
        <button
          class="pace"
          on.click={
            @is_hurried = not @is_finished
            if @is_finished { @seed += 1 }
          }
        >
          if @is_finished { "Print another" } else { "Finish now" }
        </button>
        <button disabled={not @is_finished} on.click={save_picture()}>
          <Icon name={icons.download}/>"Save picture"
        </button>
      </div>
    </header>
    <div class="table">
      <div class="length">
        <canvas id="cotton" role="img" aria-label="The printed cotton"></canvas>
        <canvas id="hand" aria-hidden="true" hidden={@is_finished}></canvas>
      </div>
    </div>
  </div>
}
