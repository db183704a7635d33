// Tells when a tap or click is the second half of a double one, and lands on something that the
// first half wasn't aimed at.
import browser
import page { Rect }
import extra/gestures { Placement }
import ./viewport

// The second half comes this soon after the first is lifted, and this close to it.
const longest_gap_ms = 500.0
const furthest_pixels = 24.0

// Every question, menu, panel and toast is one of these, and so is the backdrop round it.
const overlay = "dialog, [popover]"

// Where the cells are in the window.
type Picture { box: Rect?, placement: Placement }

// A press anywhere in the page, and what the player saw as it was made.
type Press { x: F64, y: F64, was_on_an_overlay: Bool, picture: Picture }
type Tap { press: Press, lifted_ms: F64 }

var held: Press? = none

// The latest tap, and any that it repeated.
var recent: List<Tap> = []

fn picture_now() -> Picture {
  Picture { box: page.rect("#moving"), placement: viewport.placement }
}

fn Press.is_near(self, x: F64, y: F64) -> Bool { (x - @x).hypot(y - @y) <= furthest_pixels }

fn taps_repeated_at(x: F64, y: F64, time_ms: F64) -> List<Tap> {
  @recent.filter(tap => tap.press.is_near(x, y) and time_ms - tap.lifted_ms <= longest_gap_ms)
}

fn note_press(event: browser.PointerEvent) {
  @held = Press {
    x: event.client_x,
    y: event.client_y,
    was_on_an_overlay: event.target?.as<Element>()?.closest(overlay) is not none,
    picture: picture_now(),
  }
}

fn note_lift(event: browser.PointerEvent) {
  press = @held.take() else return

  // One that's lifted somewhere else was a drag.
  if not press.is_near(event.client_x, event.client_y) { return }
  now = window.performance.now()
  @recent = taps_repeated_at(press.x, press.y, now) + [Tap { press, lifted_ms: now }]
}

// A dialog keeps a press on its backdrop from bubbling, so these hear each one on its way down.
pub fn listen() {
  window.on_pointerdown(event => note_press(event), capture: true)
  window.on_pointerup(event => note_lift(event), capture: true)
}

// The event's own time is used, since a page that's busy with the first half hears the second late.
fn taps_repeated_by(event: PointerEvent) -> List<Tap> {
  taps_repeated_at(event.client_x, event.client_y, event.time_stamp)
}

// Whether a press on the picture repeats a tap that closed something over it, or moved it.
pub fn is_stray_press(event: PointerEvent) -> Bool {
  picture = picture_now()
  taps_repeated_by(event).any(tap => tap.press.was_on_an_overlay or tap.press.picture != picture)
}

// The same for a click on a button, which stays where it is when the picture moves.
pub fn is_stray_click(event: PointerEvent) -> Bool {
  taps_repeated_by(event).any(tap => tap.press.was_on_an_overlay)
}
