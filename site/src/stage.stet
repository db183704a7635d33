// The two canvases: a still picture of the palace, and a clear one over it for whatever moves.
import browser
import extra/gestures
import extra/zoomable/buttons
import ./aiming
import ./art/court { mid_leap_seconds }
import ./art/life { draw_life }
import ./art/scene { Still, paint_still, prepare }
import ./builder
import ./drafts
import ./guides { draw_guides }
import ./palaces
import ./taps
import ./viewport

var pointers = gestures.Pointers()

// The second half of a double tap may still pan the picture, even when it mustn't use the tool.
var is_press_stray = false

live still = Still {
  frame: viewport.frame,
  palace: palaces.palace,
  ship_count: palaces.earned.size,
  draft: drafts.current,
}

fn keep_painted(canvas: HTMLCanvasElement) {
  var painted: Still? = none
  loop {
    viewport.resize(canvas.client_width, canvas.client_height, window.device_pixel_ratio)
    if painted != @still {
      paint_still(canvas, @still)
      painted = @still
    }

    _ = await Window.next_frame()
  }
}

fn animate(canvas: HTMLCanvasElement) {
  loop {
    now = await Window.next_frame()

    // For someone who has asked for less motion, time stands still.
    is_calm = Window.matches_media("(prefers-reduced-motion: reduce)")
    seconds = if is_calm { mid_leap_seconds } else { now / 1000.0 }
    pen = prepare(canvas, viewport.frame)
    draw_life(pen, drafts.pictured, seconds)
    draw_guides(pen, seconds)
  }
}

fn press_pointer(event: PointerEvent) {
  @is_press_stray = taps.is_stray_press(event)
  @pointers.press(event)
}

fn move_pointer(event: PointerEvent) {
  if @pointers.move(event) is some(motion) { viewport.follow(motion) }
  aiming.point(event)
}

fn lift_pointer(event: PointerEvent) {
  if not @pointers.lift(event) or @is_press_stray { return }
  aiming.point(event)
  builder.use_tool()
}

fn turn_wheel(event: PointerEvent) {
  viewport.follow(gestures.wheel(event, always_zooms: true))
  aiming.point(event)
}

pub view Stage() {
  live subject = if drafts.is_open { "A draft of {palaces.name}" } else { palaces.name }

  <div class="stage" on.mount={taps.listen()}>
    <canvas id="still" aria-hidden="true" on.mount={await keep_painted(element)}></canvas>
    <canvas
      id="moving"
      role="application"
      aria-label="{@subject}, cut away. Aim with the arrows, and use the tool with Enter."
      tabindex="0"
      on.keydown.enter.prevent={if not event.repeat { builder.use_tool() }}
      on.keydown.space.prevent={if not event.repeat { builder.use_tool() }}
      on.mount={await animate(element)}
      on.pointerdown={if event.button == 0 { press_pointer(event) }}
      on.pointermove={move_pointer(event)}
      on.pointerup={lift_pointer(event)}
      on.pointercancel={@pointers.cancel(event)}
      on.pointerleave={if not event.touch { aiming.leave() }}
      on.wheel.prevent={turn_wheel(event)}
    ></canvas>
    <buttons.Buttons
      can_zoom_in={viewport.can_zoom_in}
      can_zoom_out={viewport.can_zoom_out}
      on.zoom={viewport.zoom_by(value)}
    />
  </div>
}
