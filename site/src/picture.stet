// The canvas, and what a mouse or a finger does on it: pointing, tapping, dragging and zooming.
import extra/gestures { Pointers }
import ./doubles
import ./pointing
import ./viewpoint

const main_button = 0

var presses = Pointers()
var is_pinching = false

// The button can appear right under the pointer. So a mouse that's over it hasn't left the picture,
// and a tap on the canvas is kept from ending in a click, which would land on it.
pub view Picture(...canvas) {
  <div on.pointerleave={exit(event)}>
    <canvas
      role="img"
      aria-label="A flower head, which grows by one seed at a time"
      on.pointerdown={press(event)}
      on.pointermove={move(event)}
      on.pointerup={release(event)}
      on.pointercancel={@presses.cancel(event)}
      on.wheel={turn_wheel(event)}
      on.touchend={event.prevent_default()}
      ...
    ></canvas>
    if pointing.has_pinned_ring {
      <button class="back" on.click={pointing.clear()}>"Back to the rim"</button>
    }
  </div>
}

fn press(event: PointerEvent) {
  doubles.mark_press(:picture)
  if event.button == main_button { @presses.press(event) }

  // A pinch lasts until its last finger has gone.
  @is_pinching = @presses.count() > 1
}

fn move(event: PointerEvent) {
  if @presses.move(event) is some(motion) {
    viewpoint.follow(motion)
    if not (@is_pinching and pointing.has_pinned_ring) { pointing.clear() }
  } else if not event.touch {
    pointing.point_at(event)
  }
}

fn release(event: PointerEvent) {
  is_tap = @presses.lift(event)
  if not is_tap or doubles.is_stray { return }
  pointing.point_at(event)

  // Once a finger has gone, only a pinned ring is still pointed at.
  if pointing.wedge_offered_pebble() or (event.touch and not pointing.has_pinned_ring) {
    pointing.clear()
  }
}

// Only a mouse's own pointer goes with it. It may not even have moved, if the hint grew under it.
fn exit(event: PointerEvent) {
  if not event.touch { pointing.clear_if_mouse() }
}

fn turn_wheel(event: PointerEvent) {
  event.prevent_default()
  viewpoint.follow(gestures.wheel(event, always_zooms: true))
}
