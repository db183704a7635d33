// The two canvases: a still picture of the palace, and a clear one over it for whatever moves.
import browser
import extra/gestures
import ./art/life { draw_life }
import ./art/scene { Frame, Still, paint_still, prepare }
import ./builder
import ./camera { aim_at, fit }
import ./guides { draw_guides }
import ./palaces

// For someone who has asked for less motion, time stands still in the middle of a leap.
const frozen_seconds = 2.45

var width = 1.0
var height = 1.0
var pixel_ratio = 1.0
var pointers = gestures.Pointers()

live camera = fit(palaces.palace.plan(), @width, @height)
live frame = Frame { width: @width, height: @height, pixel_ratio: @pixel_ratio, camera: @camera }
live still = Still { frame: @frame, palace: palaces.palace, ship_count: palaces.earned.size }

fn keep_painted(canvas: HTMLCanvasElement) {
  var painted: Still? = none
  loop {
    @width = max(F64(canvas.client_width), 1.0)
    @height = max(F64(canvas.client_height), 1.0)
    @pixel_ratio = min(window.device_pixel_ratio, 2.0)
    if painted != @still {
      paint_still(canvas, @still)
      painted = @still
    }

    _ = await Window.next_frame()
  }
}

fn animate(canvas: HTMLCanvasElement) {
  loop {
    now = await Window.next_frame()
    is_calm = Window.matches_media("(prefers-reduced-motion: reduce)")
    seconds = if is_calm { frozen_seconds } else { now / 1000.0 }
    pen = prepare(canvas, @frame)
    draw_life(pen, palaces.palace, seconds)
    draw_guides(pen, seconds)
  }
}

fn move_pointer(event: PointerEvent) {
  _ = @pointers.move(event)
  builder.take_aim(aim_at(@camera, event.x, event.y))
}

fn lift_pointer(event: PointerEvent) {
  if not @pointers.lift(event) { return }
  builder.take_aim(aim_at(@camera, event.x, event.y))
  builder.use_tool()
}

pub view Stage() {
  <div class="stage">
    <canvas
      id="still"
      role="img"
      aria-label="The palace"
      on.mount={await keep_painted(element)}
    ></canvas>
    <canvas
      id="moving"
      aria-hidden="true"
      on.mount={await animate(element)}
      on.pointerdown={if event.button == 0 { @pointers.press(event) }}
      on.pointermove={move_pointer(event)}
      on.pointerup={lift_pointer(event)}
      on.pointercancel={@pointers.cancel(event)}
      on.pointerleave={if not event.touch { builder.take_aim(none) }}
    ></canvas>
  </div>
}
