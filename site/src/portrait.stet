// A large picture of the whole palace, to keep or to send to a friend.
import browser
import widgets/toasts
import ./art/court { mid_leap_seconds }
import ./art/life { draw_life }
import ./art/pen { Pen }
import ./art/scene { Frame, Still, paint_still }
import ./camera { fit }
import ./palaces

const width = 2400.0
const height = 1100.0

pub action download() {
  skip if running

  canvas = document.create_element("canvas")
  camera = fit(palaces.palace.plan(), width, height)
  frame = Frame { width, height, pixel_ratio: 1.0, camera }
  paint_still(canvas, Still { frame, palace: palaces.palace, ship_count: palaces.earned.size })
  draw_life(Pen.for_canvas(canvas), palaces.palace, mid_leap_seconds)

  file_name = "{palaces.name}.png"
  match await canvas.blob("image/png") {
    some(image) => Files.download(File([image], file_name))
    none => toasts.show("This browser couldn't make the picture.", kind: :error)
  }
}
