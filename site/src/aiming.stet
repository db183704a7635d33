// Aims the tool by pointer or by keys, and keeps that aim true when the picture moves.
import ./builder
import ./camera { aim_at }
import ./rules/spot { Spot, court_east }
import ./tools { Aim }
import ./viewport

// What's holding the aim. A finger doesn't, since it leaves the picture as soon as it has tapped.
type Holder = nothing | keys | mouse(x: F64, y: F64)
var holder = Holder.nothing

pub fn point(event: PointerEvent) {
  @holder = if event.touch { :nothing } else { :mouse(event.x, event.y) }
  builder.take_aim(aim_at(viewport.placement, event.x, event.y))
}

pub fn leave() {
  @holder = :nothing
  builder.take_aim(none)
}

fn is_in_reach(spot: Spot) -> Bool {
  not spot.is_sky() and not spot.is_edge() and viewport.can_show(spot)
}

// With no aim in reach, a step starts beside the court. The picture takes the focus, so that Enter
// goes to it.
pub fn step(east: Int, up: Int) {
  viewport.focus_picture()
  spot = match builder.aim {
    some(aim) if is_in_reach(aim.spot) =>
      Spot.find(aim.spot.column + east, aim.spot.story + up) else return
    else => Spot(court_east + 1, 0)
  }

  if not is_in_reach(spot) { return }
  @holder = :keys
  builder.take_aim(Aim { spot })
  viewport.center_on(spot)
}

// A pan is left out, since it only comes from a drag or a step, which take their own aim.
task keep_up_with_the_picture {
  restart on viewport.overview, viewport.placement.scale

  match @holder {
    :keys => if builder.aim is some(aim) { viewport.center_on(aim.spot) }
    :mouse(x, y) => builder.take_aim(aim_at(viewport.placement, x, y))
    :nothing => return
  }
}
