// The finished palace that a first visit opens on.
import ./palace { Palace }
import ./sketch { plan_from }

const layout = """
  . . . P W P . . . . . . . . . . .
  . . H H W H . . . . . P H/H W P .
  . H S H W H P . . . P H S H W H .
  P|S S H W H P . . . P H S H/W H P
  P|S S H/W/H P . . ./H/H S S|W/H P
  """

// The painters have had long enough to leave only a few rooms for the visitor to watch.
pub fn knossos() -> Palace {
  var palace = Palace(plan_from(layout))
  for _ in 0..112 {
    palace.apply(:work) catch _ { panic("work is never refused") }
  }

  palace
}
